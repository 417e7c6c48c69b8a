// What a survey keeps of the chases that it has finished, which come in the order of their starts.
import ./chase { Chase, Count }
import ./number { Number }

pub data Record { number: Number, steps: Count, palindrome: Number }
pub data Thread { seed: Number, members: Count }

pub data Findings {
  palindromes: Count = 0,
  candidates: Count = 0,
  records: List<Record> = [],
  threads: Map<Number, Thread> = Map(),  // by the number that each ends on, in the order of seeds
}

pub fn Findings.surveyed(self) -> Int { @palindromes + @candidates }

// Counts a chase that's over.
pub fn Findings.add(edit self, chase: Chase) {
  if chase.has_palindrome() {
    @palindromes += 1
    if @records.is_empty() or chase.steps > @records[@records.size - 1].steps {
      @records.push(Record { number: chase.start, steps: chase.steps, palindrome: chase.number })
    }
  } else {
    @candidates += 1
    if edit @threads.get(chase.number) is some(thread) {
      thread.members += 1
    } else {
      @threads[chase.number] = Thread { seed: chase.start, members: 1 }
    }
  }
}

pub fn Findings.report(self) -> Text {
  var text = ""
  for record in @records {
    text.add("record {record.number.decimal()} {record.steps} {record.palindrome.decimal()}\n")
  }

  for _, thread in @threads { text.add("seed {thread.seed.decimal()} {thread.members}\n") }
  text.add("surveyed {@surveyed()} palindromes {@palindromes} ")
  text.add("candidates {@candidates} threads {@threads.size}\n")
  text
}
