// Most chases that last have soon joined an earlier one. So each pauses at a *junction*, which is
// its first number of a certain length, and skips ahead if another chase has been there.
import ./chase { Chase, Count, Limits, legs_join_up }
import ./number { Number }
import ./pencil { after_steps, is_palindrome }

// A junction's length is a multiple of this, so that starts of different lengths can share one.
const junction_spacing = 8

// These keep memory from growing with the count of numbers surveyed.
const max_shortcuts = 1 << 14
const max_remembered_digits = 1 << 25

// A number, and the steps that it took to get there.
pub data Stop { steps: Count, number: Number }

spec fn Stop.of(self, chase: Chase) -> Chase { Chase { ..chase, steps: @steps, number: @number } }

// Any chase that gets to `junction` goes on to `end`, with no palindrome or limit on the way.
pub spec fn is_shortcut(junction: Number, end: Stop, digits: Int) -> Bool {
  end.number.digits() == after_steps(junction.digits(), end.steps) and every step in 0..end.steps {
    not is_palindrome(after_steps(junction.digits(), step))
      and after_steps(junction.digits(), step).size < digits
  }
}

// A chase that may take a shortcut, or leave one for others.
pub type Runner { pub readonly chase: Chase, pub readonly junction: Stop? }
  claim if @junction is some(junction) {
    junction.steps > 0 and junction.of(@chase).leads_to(@chase)
  }

pub spec fn Runner.is_right(self) -> Bool {
  @chase.is_right() and if @junction is some(junction) { junction.of(@chase).is_right() }
}

pub fn Runner.new(take chase: Chase) -> Runner { Runner { chase, junction: none } }

// Makes a junction of the number that the chase has reached.
pub fn Runner.mark_junction(edit self) {
  require @chase.steps > 0
  claim @chase == (old self).chase
  claim if (old self).is_right() { @is_right() }

  @junction = Stop { steps: @chase.steps, number: @chase.number }
}

pub fn Runner.advance(edit self, step_budget: Int, cores: Int = 1) {
  require step_budget > 0, cores > 0
  claim @chase.start == (old @chase).start and @chase.limits == (old @chase).limits
  claim if (old self).is_right() { @is_right() }

  @chase.advance(step_budget, cores)
  proof if @junction is some(junction) { legs_join_up(junction.of(old @chase), old @chase, @chase) }
}

// Takes a new chase to its end, by a shortcut if there is one.
pub fn Runner.finish(edit self, shortcuts: Shortcuts) {
  require @junction is none, @chase.limits == Limits { digits: shortcuts.digits }
  claim @chase.start == (old @chase).start and @chase.limits == (old @chase).limits
  claim if (old self).is_right() { @is_right() }

  go_to_junction(edit @chase)
  if @chase.ending() is not none { return }

  spec paused = @chase
  if shortcuts.ends.get(@chase.number) is some(end) {
    @chase.steps += end.steps
    @chase.number = end.number
    proof chase.a_chase_stays_right(paused, @chase)
  } else {
    @mark_junction()
    @advance(Int.max_value())
  }
}

// Lets the chase go on to a higher limit, with no junction yet.
pub fn Runner.deepen(edit self, digits: Count) {
  require digits >= @chase.limits.digits
  claim @chase == Chase { ..old @chase, limits: Limits { ..old @chase.limits, digits } }
  claim if (old self).is_right() { @is_right() }

  @junction = none
  @chase.limits.digits = digits
}

fn go_to_junction(edit chase: Chase) {
  claim (old chase).leads_to(chase) and (chase.steps > 0 or chase.is_over())

  limit = chase.limits.digits
  length = chase.number.digit_count().round_up(junction_spacing) + junction_spacing
  chase.limits.digits = min(length, limit)
  chase.advance(Int.max_value())
  chase.limits.digits = limit
}

// How chases with this digit limit end, counting steps from each junction.
pub type Shortcuts { pub readonly digits: Count, ends: Map<Number, Stop> }
  claim every junction, end in @ends { is_shortcut(junction, end, @digits) }

pub fn Shortcuts.new(digits: Count) -> Shortcuts { Shortcuts { digits, ends: Map() } }

// Remembers where a runner ended. When there's no room, all the others are forgotten first.
pub fn Shortcuts.learn(edit self, runner: Runner) {
  require runner.chase.limits.digits == @digits
  claim @digits == old @digits

  junction = runner.junction else return
  if @ends.size >= min(max_shortcuts, max_remembered_digits / @digits) { @ends.clear() }

  chase = runner.chase
  @ends[junction.number] = Stop { steps: chase.steps - junction.steps, number: chase.number }
}
