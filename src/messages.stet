// The sentences that say where a job stands, or what went wrong. They go to standard error, unlike
// a survey's report, which findings.stet writes.
import ./chase { Chase }
import ./job { Goal, Job }
import ./number { Number }
import ./survey { BadEnd, Survey }

const max_digits_in_sentence = 30

// A warning sets two LASTs side by side, and they may differ only in the middle.
const max_digits_in_goal = 1000

// Shortens a number that has more than `max_digits` digits to its two ends.
pub fn abbreviated(number: Number, max_digits: Int = max_digits_in_sentence) -> Text {
  require max_digits >= 24

  digits = number.decimal()
  if digits.size <= max_digits { return digits }
  "{digits.first_bytes(12)}...{digits.last_bytes(12)}"
}

fn counted(count: Int, noun: Str) -> Text {
  "{count.with_commas()} {noun}{if count == 1 { "" } else { "s" }}"
}

// Says where a job stands.
pub fn standing(job: Job) -> Text {
  match job {
    :chase(chase) => chase_standing(chase)
    :survey(survey) => survey_standing(survey)
  }
}

fn chase_standing(chase: Chase) -> Text {
  start = abbreviated(chase.start)
  size = counted(chase.number.digit_count(), "digit")
  steps = counted(chase.steps, "step")
  if chase.has_palindrome() {
    return "{start} reaches a palindrome of {size} after {steps}."
  }

  "{start} has {size} after {steps}, and no palindrome yet."
}

fn survey_standing(survey: Survey) -> Text {
  range = "{abbreviated(survey.plan.first)} to {abbreviated(survey.plan.last)}"
  subject = "The survey of {range}, with a limit of {counted(survey.plan.digits, "digit")},"
  numbers = counted(survey.findings.surveyed(), "number")
  chase = survey.current else return "{subject} is complete after {numbers}."
  "{subject} has finished {numbers}, and {counted(chase.steps, "step")} of the next."
}

// Says why a run stopped, and where.
pub fn conclusion(job: Job) -> Text {
  if not job.is_over() { return "Interrupted. {standing(job)}" }

  :chase(chase) = job else return standing(job)
  match chase.ending() {
    some(:step_limit) => "Reached the step limit. {standing(job)}"
    some(:digit_limit) => "Reached the digit limit. {standing(job)}"
    else => standing(job)
  }
}

// Names what a save would have kept.
pub fn unsaved(job: Job) -> Text {
  match job {
    :chase(chase) => "step {chase.steps}"
    :survey(_) => "the survey"
  }
}

// Gives a goal in the command line's words.
fn goal_text(goal: Goal) -> Text {
  match goal {
    :last(last) => "LAST {abbreviated(last, max_digits_in_goal)}"
    :limits(limits) => match (limits.steps < Int.max_value(), limits.digits < Int.max_value()) {
      (true, true) => "--steps {limits.steps} --digits {limits.digits}"
      (true, false) => "--steps {limits.steps}"
      (false, true) => "--digits {limits.digits}"
      (false, false) => "no limit"
    }
  }
}

// Says that the checkpoint had a goal that isn't this job's.
pub fn other_goal(goal: Goal, job: Job) -> Text {
  "another run saved the checkpoint with {goal_text(goal)}, but this run has "
    + "{goal_text(job.goal())}. The file keeps what the run that's furthest on has."
}

// Says why a survey's end wasn't moved.
pub fn bad_end(reason: BadEnd, survey: Survey) -> Text {
  match reason {
    :below_first => "--last can't be below FIRST, which is {abbreviated(survey.plan.first)}"
    :leaves_out_finished(next) =>
      "--last can't leave out finished numbers, and all below {abbreviated(next)} are finished"
  }
}
