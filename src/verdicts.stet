// What the proofs take a survey to mean: each number is chased alone with pencil and paper, and the
// verdicts are compared. None of it is compiled.
import ./chase { Chase, Limits, must_stop }
import ./pencil { Digit, after_steps, counted_on, is_palindrome }

pub spec data Verdict { start: List<Digit>, steps: Int, end: List<Digit>, finds_palindrome: Bool }

// The first step, counting from `step`, at which a chase has to stop.
spec fn last_step(start: [Digit], limits: Limits, step: Int) -> Int {
  decreases limits.steps - step

  if must_stop(limits, step, after_steps(start, step)) { return step }
  last_step(start, limits, step + 1)
}

pub spec fn verdict_on(start: [Digit], limits: Limits) -> Verdict {
  opaque

  steps = last_step(start, limits, 0)
  end = after_steps(start, steps)
  Verdict { start, steps, end, finds_palindrome: steps > 0 and is_palindrome(end) }
}

// One verdict for each of `count` numbers in a row.
pub spec fn verdicts_from(first: [Digit], limits: Limits, count: Int) -> [Verdict] {
  decreases count
  claim result.size == max(count, 0)

  if count <= 0 { return [] }
  verdicts_from(first, limits, count - 1) + [verdict_on(counted_on(first, count - 1), limits)]
}

// Those that find a palindrome, in more steps than every earlier one that finds one.
pub spec fn records_in(verdicts: [Verdict]) -> [Verdict] {
  last = verdicts.last() else return []
  earlier = verdicts[..verdicts.size - 1]
  if last.finds_palindrome and beats(last.steps, earlier) {
    records_in(earlier) + [last]
  } else {
    records_in(earlier)
  }
}

pub spec fn beats(steps: Int, verdicts: [Verdict]) -> Bool {
  every verdict in verdicts { not verdict.finds_palindrome or verdict.steps < steps }
}

// How many candidates end on this number.
pub spec fn members(verdicts: [Verdict], end: [Digit]) -> Int {
  claim result >= 0

  last = verdicts.last() else return 0
  is_member = not last.finds_palindrome and last.end == end
  members(verdicts[..verdicts.size - 1], end) + if is_member { 1 } else { 0 }
}

// The candidates that are the first to end on their number.
pub spec fn seeds_in(verdicts: [Verdict]) -> [Verdict] {
  last = verdicts.last() else return []
  earlier = verdicts[..verdicts.size - 1]
  if not last.finds_palindrome and members(earlier, last.end) == 0 {
    seeds_in(earlier) + [last]
  } else {
    seeds_in(earlier)
  }
}

// What a chase that's over has shown.
pub spec fn verdict_of(chase: Chase) -> Verdict {
  Verdict {
    start: chase.start.digits(),
    steps: chase.steps,
    end: chase.number.digits(),
    finds_palindrome: chase.steps > 0 and is_palindrome(chase.number.digits()),
  }
}

pub proof fn a_finished_chase_gives_the_verdict(chase: Chase) {
  require chase.is_right(), chase.is_over()
  claim verdict_of(chase) == verdict_on(chase.start.digits(), chase.limits)

  no_stop_comes_sooner(chase, 0)
}

proof fn no_stop_comes_sooner(chase: Chase, step: Int) {
  require chase.is_right(), chase.is_over(), 0 <= step <= chase.steps
  decreases chase.steps - step
  claim last_step(chase.start.digits(), chase.limits, step) == chase.steps

  if step < chase.steps { no_stop_comes_sooner(chase, step + 1) }
}

pub proof fn the_last_record_is_the_one_to_beat(verdicts: [Verdict], steps: Int) {
  decreases verdicts.size

  spec records = records_in(verdicts)
  claim beats(steps, verdicts) == (records.size == 0 or steps > records[records.size - 1].steps)

  if verdicts.last() is some(last) {
    the_last_record_is_the_one_to_beat(verdicts[..verdicts.size - 1], steps)
    the_last_record_is_the_one_to_beat(verdicts[..verdicts.size - 1], last.steps)
  }
}

pub proof fn each_thread_has_one_seed(verdicts: [Verdict]) {
  decreases verdicts.size

  spec seeds = seeds_in(verdicts)
  claim every at in 0..seeds.size {
    members(verdicts, seeds[at].end) > 0
      and every other in 0..at { seeds[other].end != seeds[at].end }
  }

  if verdicts.size > 0 { each_thread_has_one_seed(verdicts[..verdicts.size - 1]) }
}
