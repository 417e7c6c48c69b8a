// Numbers, chases and surveys for the tests to work on.
import random
import ./chase { Chase, Limits }
import ./job { Job }
import ./number { Number }
import ./survey { Plan, Survey }

// Takes an integer, or a text of digits.
pub fn number<T: Shown>(value: T) -> Number { Number.parse("{value}") else panic("not a number") }

pub table Mix | digits: Str {
  uniform     | "0123456789"
  extreme     | "09"
  middle      | "45"
  sparse      | "000000000000000000000009"
}

// Returns digits that are drawn from `choices`, after a first one that isn't 0.
pub fn random_digits(size: Int, choices: Str, seed: u64) -> Text {
  var rng = random.new(seed)
  var text = "{1 + rng.below(9)}"
  while text.size < size { text.push(choices[rng.below(choices.size)]) }
  text
}

// This makes its first palindrome at step 261, as each of its two ends would alone.
pub fn late_palindrome() -> Text { "1186060307891929990{"0".repeat(9000)}1186060307891929990" }

// This is ordinary until step 279, when a carry runs through nearly all of it. A search found it.
pub fn late_long_carry() -> Text { "10004589".repeat(1625) }

// Returns a chase that has taken this many steps, or else is over. That count is also its step
// limit, unless it's given a higher one.
pub fn chase_of(start: i128, steps: Int, limit: Int? = none) -> Job {
  var chase = Chase.new(number(start), Limits { steps })
  chase.advance(Int.max_value())
  chase.limits.steps = limit else steps
  :chase(chase)
}

// Takes this many steps between the survey's chases, one at a time, unless they're all over sooner.
pub fn take_steps(edit survey: Survey, steps: Int) {
  for _ in 0..steps {
    var chase = copy survey.current else return
    chase.advance(1)
    survey.catch_up(chase)
  }
}

pub fn survey_of(first: Int, last: Int, digits: Int, steps: Int) -> Job {
  var survey = Survey.new(Plan { first: number(first), last: number(last), digits })
  take_steps(edit survey, steps)
  :survey(survey)
}
