// A chase takes reverse-and-add steps until it finds a palindrome or meets a limit.
import ./number { Number }

pub type Count = Int where it >= 0, "can't be negative"

// A chase is nothing but this state, so it can be put down and picked up between any two steps.
pub data Chase { start: Number, limits: Limits, steps: Count, number: Number }

// Both limits are totals for the whole chase. Each default is too large ever to be met.
pub data Limits { steps: Count = Int.max_value(), digits: Count = Int.max_value() }

pub type Ending = palindrome | step_limit | digit_limit

pub fn Chase.new(start: Number, limits: Limits) -> Chase {
  Chase { start, limits, steps: 0, number: start }
}

// By the hobby's convention the starting number doesn't count, so 9999 is there to be chased.
pub fn Chase.has_palindrome(self) -> Bool { @steps > 0 and @number.is_palindrome() }

// Says why the chase is over, or returns none if it should go on.
pub fn Chase.ending(self) -> Ending? {
  if @has_palindrome() { return :palindrome }
  if @steps >= @limits.steps { return :step_limit }
  if @number.digit_count() >= @limits.digits { return :digit_limit }
  none
}

// Takes steps until the chase is over or it has taken `step_budget` more. The count of
// cores only says how to share out the work.
pub fn Chase.advance(edit self, step_budget: Int, cores: Int = 1) {
  require step_budget > 0, cores > 0
  claim @start == old @start and @limits == old @limits
  claim @steps <= max(old @steps, @limits.steps)
  claim if (old self).ending() is none { @steps > old @steps } else { self == old self }

  var budget = step_budget
  while budget > 0 and @ending() is none {
    // A step adds one digit at most, so this many can't pass either limit.
    allowed = min(@limits.steps - @steps, @limits.digits - @number.digit_count())
    taken = @number.advance(min(budget, allowed), cores)
    @steps += taken
    budget -= taken
  }
}
