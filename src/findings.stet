// What a survey keeps of the chases that it has finished, which come in the order of their starts.
import ./chase { Chase, Count }
import ./number { Number }

pub data Record { number: Number, steps: Count, palindrome: Number }
pub data Thread { seed: Number, members: Count }

pub data Findings {
  palindromes: Count = 0,
  candidates: Count = 0,
  records: List<Record> = [],
  threads: List<Thread> = [],
  thread_by_end: Map<Number, Size> = Map(),  // indexes into `threads`
}

pub fn Findings.surveyed(self) -> Int { @palindromes + @candidates }

// Counts a chase that's over.
pub fn Findings.add(edit self, chase: Chase) {
  if chase.has_palindrome() {
    @palindromes += 1
    if @records.is_empty() or chase.steps > @records[@records.size - 1].steps {
      @records.push(Record { number: chase.start, steps: chase.steps, palindrome: chase.number })
    }
  } else {
    @candidates += 1
    if @thread_by_end.get(chase.number) is some(index) {
      @threads[index].members += 1
    } else {
      @thread_by_end[chase.number] = @threads.size
      @threads.push(Thread { seed: chase.start, members: 1 })
    }
  }
}

pub fn Findings.report(self) -> Text {
  var text = ""
  for record in @records {
    text.add("record {record.number.decimal()} {record.steps} {record.palindrome.decimal()}\n")
  }

  for thread in @threads { text.add("seed {thread.seed.decimal()} {thread.members}\n") }
  text.add("surveyed {@surveyed()} palindromes {@palindromes} ")
  text.add("candidates {@candidates} threads {@threads.size}\n")
  text
}
