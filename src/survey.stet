// A survey judges each number in a range by its chase.
import bytes { Bytes }
import ./chase { Chase, Count, Limits }
import ./findings { Findings, Member }
import ./number { Number }
import ./pencil { counted_on, whole_value }
import ./verdicts { Verdict, verdicts_from }

// Both ends of the range are included.
pub data Plan { first: Number, last: Number, digits: Count }

pub fn Plan.limits(self) -> Limits { Limits { digits: @digits } }

spec fn Plan.size(self) -> Int {
  whole_value(@last.digits()) - whole_value(@first.digits()) + 1
}

spec fn Plan.verdicts(self, count: Int) -> [Verdict] {
  verdicts_from(@first.digits(), Limits { digits: @digits }, count)
}

// The chase is a state of the one from the range's number at `index`.
pub spec fn Plan.has_chase(self, index: Int, chase: Chase) -> Bool {
  chase.start.digits() == counted_on(@first.digits(), index)
    and chase.limits == Limits { digits: @digits }
    and chase.is_right()
}

// A survey is nothing but this state, so it can be put down and picked up between any two steps.
pub data Survey {
  plan: Plan,
  findings: Findings,        // of the finished numbers, which run unbroken from the first
  current: Chase?,           // of the number after those, if it's in the range
  set_aside: Chase? = none,  // that number's chase, if the end was moved to just before it
}

pub Survey is Bytes { is_saved = true }

pub spec fn Survey.finished(self) -> Int { @findings.palindromes + @findings.candidates }

pub spec fn Survey.steps_of_next(self) -> Int { @current?.steps else @set_aside?.steps else 0 }

// It has just what chasing each finished number alone shows, and it's only over after the last.
pub spec fn Survey.is_right(self) -> Bool {
  @findings.sum_up(@plan.verdicts(@finished())) and match @current {
    some(chase) =>
      @plan.has_chase(@finished(), chase) and @finished() < @plan.size() and @set_aside is none
    none => @finished() > 0
      and counted_on(@plan.first.digits(), @finished() - 1) == @plan.last.digits()
      and if @set_aside is some(chase) { @plan.has_chase(@finished(), chase) }
  }
}

// What's read from a file is only as right as what was saved there, hence the `if`.
pub spec fn Survey.leads_to(self, later: Survey) -> Bool {
  later.plan == @plan and if @is_right() { later.is_right() }
}

pub fn Survey.new(plan: Plan) -> Survey {
  require not plan.first.is_above(plan.last)
  claim result.plan == plan and result.is_right() and result.finished() == 0

  Survey { plan, findings: Findings {}, current: Chase.new(plan.first, plan.limits()) }
}

pub fn Survey.is_over(self) -> Bool { @current is none }

// How many numbers are finished, and how many steps of the next.
pub fn Survey.position(self) -> (Int, Int) {
  (@findings.surveyed(), @current?.steps else @set_aside?.steps else 0)
}

// Returns the chase of the number after the finished ones, even if that's beyond the range.
fn Survey.next_chase(self) -> Chase {
  claim if @is_right() { @plan.has_chase(@finished(), result) }
  claim result.steps == @steps_of_next()

  if (@current else @set_aside) is some(chase) { return chase }

  var start = copy @plan.last
  start.add_one()
  Chase.new(start, @plan.limits())
}

// `moved` has the new end, and all else that this survey has.
pub spec fn Survey.moves_to(self, moved: Survey, last: Number) -> Bool {
  moved.plan == Plan { ..@plan, last }
    and identical(moved.findings, @findings)
    and moved.steps_of_next() == @steps_of_next()
    and if @is_right() { moved.is_right() }
}

pub type BadEnd = below_first | leaves_out_finished(next: Number)

// Replaces the last number of the range. A finished number can't be left out, since that would lose
// progress, and the findings don't say which thread it was counted in.
pub fn Survey.move_end(edit self, last: Number) {
  claim if succeeds { (old self).moves_to(self, last) } else { identical(self, old self) }
  claim if last == old @plan.last { identical(self, old self) }

  // It's refused just when the range would be empty, or too short for the finished numbers.
  claim if (old self).is_right() {
    fails == (Plan { ..@plan, last }.size() < max((old self).finished(), 1))
  }

  proof pencil.counting_adds(@plan.first.digits(), @finished())
  proof pencil.counting_adds(last.digits(), 1)
  if @plan.first.is_above(last) { fail BadEnd.below_first }

  next = @next_chase()
  var beyond = copy last
  beyond.add_one()
  if next.start.is_above(beyond) { fail BadEnd.leaves_out_finished(next.start) }
  if last == @plan.last { return }

  @plan.last = last
  proof pencil.the_value_decides_the_digits(next.start.digits(), beyond.digits())
  if next.start == beyond {
    proof if @finished() > 0 {
      pencil.counting_adds(@plan.first.digits(), @finished() - 1)
      pencil.the_value_decides_the_digits(
        counted_on(@plan.first.digits(), @finished() - 1),
        last.digits(),
      )
    }

    @current = none
    @set_aside = next
  } else {
    @current = next
    @set_aside = none
  }
}

// Takes a later state of the current chase. If that's over, the next number's chase begins.
pub fn Survey.catch_up(edit self, chase: Chase) {
  require not @is_over()
  claim @plan == old @plan
  claim if (old self).is_right() and @plan.has_chase((old self).finished(), chase) { @is_right() }

  claim @finished() == (old self).finished() + if chase.is_over() { 1 } else { 0 }
  claim @is_over() == (chase.is_over() and (old @current)?.start == @plan.last)
  claim @findings.keeps_threads_of(old @findings)
  claim if chase.ending() == :digit_limit {
    @findings.thread_by_end.get(chase.number) == (old @findings).thread_for(chase.number)
  }

  if chase.ending() is none {
    @current = chase
    return
  }

  proof if chase.is_right() { verdicts.a_finished_chase_gives_the_verdict(chase) }
  @findings.add(chase, proof_only(@plan.verdicts(@finished())))
  @move_on()
}

// Counts the current number in a thread that's already found.
pub fn Survey.add_member(edit self, member: Member) {
  require not @is_over()
  claim @plan == old @plan and @finished() == (old self).finished() + 1
  claim identical(@findings.thread_by_end, old @findings.thread_by_end)
  claim if (old self).is_right()
      and @plan.has_chase((old self).finished(), member.ended)
      and (old @findings).has_thread_of(member) {
    @is_right() and @is_over() == (member.ended.start == @plan.last)
  }

  proof if member.ended.is_right() and member.ended.is_over() {
    verdicts.a_finished_chase_gives_the_verdict(member.ended)
  }

  @findings.add_member(member, proof_only(@plan.verdicts(@finished())))
  @move_on()
}

// Goes on to the number after the one that has just been counted, if there is one.
fn Survey.move_on(edit self) {
  proved require @finished() > 0

  edit chase = @current else panic("a number was counted")
  if chase.start == @plan.last {
    @current = none
  } else {
    proof pencil.counting_adds(@plan.first.digits(), @finished() - 1)
    proof pencil.the_value_decides_the_digits(chase.start.digits(), @plan.last.digits())
    chase.start.add_one()
    chase.steps = 0
    chase.number = chase.start
  }
}

// No number is skipped, and none is counted twice.
pub proof fn a_survey_counts_its_whole_range(survey: Survey) {
  require survey.is_right(), survey.is_over()
  claim survey.findings.palindromes + survey.findings.candidates
    == whole_value(survey.plan.last.digits()) - whole_value(survey.plan.first.digits()) + 1

  pencil.counting_adds(survey.plan.first.digits(), survey.finished() - 1)
}

// However its work is shared out or broken off, a survey can end with only one report.
pub proof fn a_survey_has_one_end(end: Survey, other_end: Survey) {
  require end.is_right(), end.is_over(), other_end.is_right(), other_end.is_over()
  require end.plan == other_end.plan
  claim end.findings.report_alike(other_end.findings)

  // Both have counted the whole range, so they sum up the same verdicts.
  a_survey_counts_its_whole_range(end)
  a_survey_counts_its_whole_range(other_end)
  findings.verdicts_decide_the_report(
    end.findings,
    other_end.findings,
    end.plan.verdicts(end.finished()),
  )
}

// Each comes from the one before by some work, or by a move of the end.
spec fn are_stages(stages: [Survey]) -> Bool {
  stages.size > 0 and stages[0].is_right() and every at in 1..stages.size {
    stages[at - 1].leads_to(stages[at]) or stages[at - 1].moves_to(stages[at], stages[at].plan.last)
  }
}

// However often its end is moved, a survey ends as one that had the final range from the start.
pub proof fn stages_end_as_one_survey(stages: [Survey], whole: Survey) {
  require are_stages(stages), stages[stages.size - 1].is_over()
  require whole.is_right(), whole.is_over()
  require whole.plan == Plan { ..stages[0].plan, last: stages[stages.size - 1].plan.last }
  claim stages[stages.size - 1].findings.report_alike(whole.findings)

  a_stage_is_right(stages, stages.size - 1)
  a_survey_has_one_end(stages[stages.size - 1], whole)
}

proof fn a_stage_is_right(stages: [Survey], at: Int) {
  require are_stages(stages), 0 <= at < stages.size
  decreases at
  claim stages[at].is_right()
    and stages[at].plan == Plan { ..stages[0].plan, last: stages[at].plan.last }

  if at > 0 { a_stage_is_right(stages, at - 1) }
}
