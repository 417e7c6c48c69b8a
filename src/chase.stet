// A chase takes reverse-and-add steps until it finds a palindrome or meets a limit.
import ./number { Number }
import ./pencil { Digit, after_steps, is_palindrome }

pub type Count = Int where it >= 0, "can't be negative"

// A chase is nothing but this state, so it can be put down and picked up between any two steps.
pub data Chase { start: Number, limits: Limits, steps: Count, number: Number }

// Both limits are totals for the whole chase. Each default is too large ever to be met.
pub data Limits { steps: Count = Int.max_value(), digits: Count = Int.max_value() }

pub type Ending = palindrome | step_limit | digit_limit

// Whether a chase has to stop at this number, which it has reached in this many steps.
pub spec fn must_stop(limits: Limits, steps: Int, number: [Digit]) -> Bool {
  (steps > 0 and is_palindrome(number)) or steps >= limits.steps or number.size >= limits.digits
}

pub spec fn Chase.is_over(self) -> Bool { must_stop(@limits, @steps, @number.digits()) }

// With pencil and paper, this chase gets to `later` and has no reason to stop on the way.
pub spec fn Chase.leads_to(self, later: Chase) -> Bool {
  (from, taken) = (@number.digits(), later.steps - @steps)
  later.start == @start
    and later.limits == @limits
    and taken >= 0
    and later.number.digits() == after_steps(from, taken)
    and every step in 0..taken {
      not must_stop(@limits, @steps + step, after_steps(from, step))
    }
}

// Its starting number leads to it.
pub spec fn Chase.is_right(self) -> Bool {
  Chase { ..self, steps: 0, number: @start }.leads_to(self)
}

pub fn Chase.new(start: Number, limits: Limits) -> Chase {
  claim result.number == start and result.steps == 0
  claim result.start == start and result.limits == limits

  Chase { start, limits, steps: 0, number: start }
}

// By the hobby's convention the starting number doesn't count, so 9999 is there to be chased.
pub fn Chase.has_palindrome(self) -> Bool { @steps > 0 and @number.is_palindrome() }

// Says why the chase is over, or returns none if it should go on.
pub fn Chase.ending(self) -> Ending? {
  claim (result is not none) == @is_over()
  claim (result == :palindrome) == (@steps > 0 and is_palindrome(@number.digits()))
  claim if result == :step_limit { @steps >= @limits.steps }
  claim if result == :digit_limit { @number.digits().size >= @limits.digits }

  if @has_palindrome() { return :palindrome }
  if @steps >= @limits.steps { return :step_limit }
  if @number.digit_count() >= @limits.digits { return :digit_limit }
  none
}

// Returns how many steps to take between two looks at the world outside. At a million digits they
// take some tens of milliseconds. A longer number takes fewer, down to what's worth a leap.
pub fn batch_steps(number: Number) -> Int { ((1 << 28) / number.words.size).clamp(256, 4096) }

// Takes steps until the chase is over or it has taken `step_budget` more. The count of
// cores only says how to share out the work.
pub fn Chase.advance(edit self, step_budget: Int, cores: Int = 1) {
  require step_budget > 0, cores > 0
  claim @start == old @start and @limits == old @limits
  claim @steps <= max(old @steps, @limits.steps)
  claim @number.digits().size <= max((old self).number.digits().size, @limits.digits)
  claim (old self).leads_to(self)
  claim @steps <= old @steps + step_budget and (@is_over() or @steps == old @steps + step_budget)
  claim if (old self).ending() is none { @steps > old @steps } else { self == old self }

  var budget = step_budget
  while budget > 0 and @ending() is none {
    invariant (old self).leads_to(self) and 0 <= budget == step_budget - (@steps - old @steps)

    spec before = self

    // A step adds one digit at most, so this many can't pass either limit.
    allowed = min(@limits.steps - @steps, @limits.digits - @number.digit_count())
    taken = @number.advance(min(budget, allowed), cores)
    @steps += taken
    budget -= taken
    prove every step in 0..taken + 1 {
      after_steps(before.number.digits(), step).size <= before.number.digits().size + step
    } by {
      // This is what `allowed` relies on.
      pencil.a_step_adds_at_most_one_digit(before.number.digits(), step)
    }

    proof legs_join_up(old self, before, self)
  }
}

pub proof fn legs_join_up(first: Chase, middle: Chase, last: Chase) {
  require first.leads_to(middle), middle.leads_to(last)
  claim first.leads_to(last)

  (from, taken) = (first.number.digits(), middle.steps - first.steps)
  pencil.steps_add_up(from, taken, last.steps - middle.steps)
  prove every step in taken..last.steps - first.steps {
    not must_stop(first.limits, first.steps + step, after_steps(from, step))
  } by {
    pencil.steps_add_up(from, taken, step - taken)
  }
}

pub proof fn a_chase_stays_right(earlier: Chase, later: Chase) {
  require earlier.leads_to(later)
  claim if earlier.is_right() { later.is_right() }

  if earlier.is_right() {
    legs_join_up(Chase { ..earlier, steps: 0, number: earlier.start }, earlier, later)
  }
}

// However its steps are batched, and on however many cores, a chase can end in only one way.
pub proof fn a_chase_has_one_end(chase: Chase, end: Chase, other_end: Chase) {
  require chase.leads_to(end), end.is_over(), chase.leads_to(other_end), other_end.is_over()
  claim end == other_end
}
