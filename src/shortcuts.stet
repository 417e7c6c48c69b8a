// Most chases that last have soon joined an earlier one. So each pauses at a *junction*, which is
// its first number of a certain length, and skips ahead if another chase has been there.
import ./chase { Count, Limits }
import ./number { Number }
import ./runner { Runner, Stop, is_shortcut }

// A junction's length is a multiple of this, so that starts of different lengths can share one.
const junction_spacing = 8

// These keep memory from growing with the count of numbers surveyed.
const max_shortcuts = 1 << 14
const max_remembered_digits = 1 << 25

// Returns how many digits a chase from this number has at its junction.
fn junction_length(start: Number) -> Int {
  start.digit_count().round_up(junction_spacing) + junction_spacing
}

// How chases with this digit limit end, counting steps from each junction.
pub type Shortcuts { pub readonly digits: Count, ends: Map<Number, Stop> }
  claim every junction, end in @ends { is_shortcut(junction, end, @digits) }

pub fn Shortcuts.new(digits: Count) -> Shortcuts { Shortcuts { digits, ends: Map() } }

// Takes a new runner as far as this digit limit lets it go, by a shortcut if there is one.
pub fn Shortcuts.guide(self, edit runner: Runner) {
  require runner.stage is :setting_out, runner.chase.limits == Limits { digits: @digits }
  claim runner.chase.start == (old runner).chase.start
    and runner.chase.limits == (old runner).chase.limits
  claim if (old runner).is_right() { runner.is_right() }

  runner.go_to_junction(junction_length(runner.chase.number))
  if runner.chase.ending() is not none { return }

  if @ends.get(runner.chase.number) is some(end) {
    runner.take_shortcut(end)
  } else {
    runner.pass_junction()
    runner.advance(Int.max_value())
  }
}

// Remembers where a runner got to. When there's no room, all the others are forgotten first.
pub fn Shortcuts.learn(edit self, runner: Runner) {
  require runner.chase.limits.digits == @digits
  claim @digits == old @digits

  :past_junction(junction) = runner.stage else return
  if @ends.size >= min(max_shortcuts, max_remembered_digits / @digits) { @ends.clear() }

  chase = runner.chase
  @ends[junction.number] = Stop { steps: chase.steps - junction.steps, number: chase.number }
}
