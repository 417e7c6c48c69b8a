// What a survey keeps of the chases that it has finished, which come in the order of their starts.
import ./chase { Chase, Count }
import ./number { Number, digits_decide_the_number }
import ./verdicts { Verdict, members, records_in, seeds_in, verdict_of }

pub data Record { number: Number, steps: Count, palindrome: Number }
pub data Thread { seed: Number, members: Count }

pub data Findings {
  palindromes: Count = 0,
  candidates: Count = 0,
  records: List<Record> = [],
  threads: List<Thread> = [],
  thread_by_end: Map<Number, Size> = Map(),  // indexes into `threads`
}

pub fn Findings.surveyed(self) -> Int { @palindromes + @candidates }

// Returns the index that a candidate's thread has, or will have once the candidate is added.
pub fn Findings.thread_for(self, end: Number) -> Size { @thread_by_end.get(end) else @threads.size }

// These are the counts, the records and the threads that the verdicts show.
pub spec fn Findings.sum_up(self, judged: [Verdict]) -> Bool {
  @palindromes == judged.count(verdict => verdict.finds_palindrome)
    and @palindromes + @candidates == judged.size
    and are_records(@records, judged)
    and are_threads(@threads, judged)
    and is_index(@thread_by_end, judged)
}

spec fn are_records(records: [Record], judged: [Verdict]) -> Bool {
  expected = records_in(judged)
  records.size == expected.size and every at in 0..records.size {
    records[at].number.digits() == expected[at].start
      and records[at].steps == expected[at].steps
      and records[at].palindrome.digits() == expected[at].end
  }
}

spec fn are_threads(threads: [Thread], judged: [Verdict]) -> Bool {
  seeds = seeds_in(judged)
  threads.size == seeds.size and every at in 0..threads.size {
    threads[at].seed.digits() == seeds[at].start
      and threads[at].members == members(judged, seeds[at].end)
  }
}

spec fn is_index(thread_by_end: Map<Number, Size>, judged: [Verdict]) -> Bool {
  every end: Number { is_thread_of(thread_by_end.get(end), end, judged) }
}

spec fn is_thread_of(index: Size?, end: Number, judged: [Verdict]) -> Bool {
  at = index else return members(judged, end.digits()) == 0
  at < seeds_in(judged).size and seeds_in(judged)[at].end == end.digits()
}

pub spec fn Findings.keeps_threads_of(self, earlier: Findings) -> Bool {
  every end, index in earlier.thread_by_end { @thread_by_end.get(end) == index }
}

// The verdicts so far, which are only for proofs.
type Judged = ProofOnly<List<Verdict>>

// Counts a chase that's over.
pub fn Findings.add(edit self, chase: Chase, judged: Judged) {
  claim if (old self).sum_up(judged) { @sum_up(judged + [verdict_of(chase)]) }
  claim @keeps_threads_of(old self)
  claim chase.has_palindrome()
    or @thread_by_end.get(chase.number) == (old self).thread_for(chase.number)

  spec before = self
  if chase.has_palindrome() {
    @palindromes += 1
    if @records.is_empty() or chase.steps > @records[@records.size - 1].steps {
      @records.push(Record { number: chase.start, steps: chase.steps, palindrome: chase.number })
    }
  } else {
    @candidates += 1
    if @thread_by_end.get(chase.number) is some(index) {
      @threads[index].members += 1
    } else {
      @thread_by_end[chase.number] = @threads.size
      @threads.push(Thread { seed: chase.start, members: 1 })
    }
  }

  spec all = judged + [verdict_of(chase)]
  prove all[..all.size - 1] == judged
  prove if are_records(before.records, judged) { are_records(@records, all) } by {
    verdicts.the_last_record_is_the_one_to_beat(judged, chase.steps)
  }

  prove if before.sum_up(judged) { are_threads(@threads, all) } by {
    verdicts.each_thread_has_one_seed(judged)
  }

  prove if before.sum_up(judged) { is_index(@thread_by_end, all) } by {
    prove every end: Number { is_thread_of(@thread_by_end.get(end), end, all) } by {
      digits_decide_the_number(end, chase.number)
    }
  }
}

// A candidate whose thread is known, so that its chase needn't be finished.
pub data Member { thread: Size, ended: ProofOnly<Chase> }

// The member's chase does end on its thread's last number.
pub spec fn Findings.has_thread_of(self, member: Member) -> Bool {
  member.ended.is_over()
    and not verdict_of(member.ended).finds_palindrome
    and @thread_by_end.get(member.ended.number) == member.thread
}

pub fn Findings.add_member(edit self, member: Member, judged: Judged) {
  claim if (old self).sum_up(judged) and (old self).has_thread_of(member) {
    @sum_up(judged + [verdict_of(member.ended)])
  }

  spec before = self
  @candidates += 1
  @threads[member.thread].members += 1

  spec all = judged + [verdict_of(member.ended)]
  spec is_given = before.sum_up(judged) and before.has_thread_of(member)
  prove if is_given { are_threads(@threads, all) } by { verdicts.each_thread_has_one_seed(judged) }
}

pub fn Findings.report(self) -> Text {
  var text = ""
  for record in @records {
    text.add("record {record.number.decimal()} {record.steps} {record.palindrome.decimal()}\n")
  }

  for thread in @threads { text.add("seed {thread.seed.decimal()} {thread.members}\n") }
  text.add("surveyed {@surveyed()} palindromes {@palindromes} ")
  text.add("candidates {@candidates} threads {@threads.size}\n")
  text
}

// The report is made from nothing but these.
pub spec fn Findings.report_alike(self, other: Findings) -> Bool {
  @palindromes == other.palindromes
    and @candidates == other.candidates
    and @records == other.records
    and @threads == other.threads
}

pub proof fn verdicts_decide_the_report(a: Findings, b: Findings, judged: [Verdict]) {
  require a.sum_up(judged), b.sum_up(judged)
  claim a.report_alike(b)

  prove every at in 0..a.threads.size { a.threads[at] == b.threads[at] } by {
    digits_decide_the_number(a.threads[at].seed, b.threads[at].seed)
  }
}
