// Most chases that last have soon joined an earlier one. So each pauses at a *junction*, which is
// its first number of a certain length, and skips ahead if another chase has been there.
import ./chase { Chase, Count, Limits }
import ./number { Number }

// A junction's length is a multiple of this, so that starts of different lengths can share one.
const junction_spacing = 8

// These keep memory from growing with the count of numbers surveyed.
const max_shortcuts = 1 << 14
const max_remembered_digits = 1 << 25

// A number, and the steps that it took to get there.
data Stop { steps: Count, number: Number }

// A chase that may take a shortcut, or leave one for others.
pub type Runner { pub readonly chase: Chase, junction: Stop? }

pub fn Runner.new(take chase: Chase) -> Runner { Runner { chase, junction: none } }

pub fn Runner.into_chase(take self) -> Chase { take @chase }

// Takes a shortcut if there is one, or else up to `step_budget` steps beyond the junction.
pub fn Runner.advance(edit self, shortcuts: Shortcuts, step_budget: Int, cores: Int = 1) {
  require step_budget > 0, cores > 0

  if @chase.steps == 0 {
    go_to_junction(edit @chase, step_budget)
    if @chase.ending() is not none { return }
    @junction = Stop { steps: @chase.steps, number: @chase.number }
  }

  if @junction is some(junction) and shortcuts.ends.get(junction.number) is some(end) {
    @chase.steps = junction.steps + end.steps
    @chase.number = end.number
    @junction = none
  } else {
    @chase.advance(step_budget, cores)
  }
}

fn go_to_junction(edit chase: Chase, step_budget: Int) {
  require step_budget > 0

  limit = chase.limits.digits
  length = chase.start.digit_count().round_up(junction_spacing) + junction_spacing
  chase.limits.digits = min(length, limit)
  chase.advance(step_budget)
  chase.limits.digits = limit
}

// How chases with these limits end, counting steps from each junction.
pub type Shortcuts { pub readonly limits: Limits, ends: Map<Number, Stop> }

pub fn Shortcuts.new(limits: Limits) -> Shortcuts { Shortcuts { limits, ends: Map() } }

// Remembers where a runner ended. When there's no room, all the others are forgotten first.
pub fn Shortcuts.learn(edit self, runner: Runner) {
  junction = runner.junction else return
  if @ends.size >= min(max_shortcuts, max_remembered_digits / @limits.digits) { @ends.clear() }

  chase = runner.chase
  @ends[junction.number] = Stop { steps: chase.steps - junction.steps, number: chase.number }
}
