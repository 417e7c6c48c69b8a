// A *runner* is one number's chase on its way through a survey. It pauses twice to see whether it
// has joined an earlier chase: at its junction (shortcuts.stet), and at its landmark
// (landmarks.stet).
import ./chase { Chase, Count, Limits, legs_join_up }
import ./number { Number }
import ./pencil { after_steps, is_palindrome }

// A number, and the steps that it took to get there.
pub data Stop { steps: Count, number: Number }

spec fn Stop.of(self, chase: Chase) -> Chase { Chase { ..chase, steps: @steps, number: @number } }

// Any chase that gets to `from` goes on to `end`, with no palindrome or limit on the way.
pub spec fn is_shortcut(from: Number, end: Stop, digits: Int) -> Bool {
  end.number.digits() == after_steps(from.digits(), end.steps) and every step in 0..end.steps {
    not is_palindrome(after_steps(from.digits(), step))
      and after_steps(from.digits(), step).size < digits
  }
}

// A runner goes through these in order, though it may skip some, and its chase may end in any. In
// the first two, the chase's digit limit is its landmark's length, and after them it's the
// survey's.
pub type Stage =
  | setting_out          // it's new, or it has taken a shortcut
  | past_junction(Stop)  // it found no shortcut there, so it will leave one
  | at_landmark          // it's waiting to be counted in a known thread, or chosen to go on
  | past_landmark(Stop)  // it was chosen, and will show which thread that landmark leads to

spec fn Stage.passed(self) -> Stop? {
  match self {
    :past_junction(stop) | :past_landmark(stop) => stop
    :setting_out | :at_landmark => none
  }
}

pub type Runner { pub readonly chase: Chase, pub readonly stage: Stage }
  claim if @stage.passed() is some(stop) { stop.steps > 0 and stop.of(@chase).leads_to(@chase) }

pub spec fn Runner.is_right(self) -> Bool {
  @chase.is_right() and if @stage.passed() is some(stop) { stop.of(@chase).is_right() }
}

pub fn Runner.new(take chase: Chase) -> Runner { Runner { chase, stage: :setting_out } }

// Takes up a chase from a checkpoint, which doesn't say what the chase's landmark was. The number
// where it was saved stands in for that. It leads to the same thread, and it's the real landmark if
// the chase was waiting there.
pub fn Runner.resumed(take chase: Chase) -> Runner {
  require chase.steps > 0
  claim result.chase == chase
  claim if chase.is_right() { result.is_right() }

  var runner = Runner { chase, stage: :at_landmark }
  runner.pass_landmark()
  runner
}

pub fn Runner.advance(edit self, step_budget: Int, cores: Int = 1) {
  require step_budget > 0, cores > 0
  claim @chase.start == (old @chase).start and @chase.limits == (old @chase).limits
  claim if (old self).is_right() { @is_right() }

  @chase.advance(step_budget, cores)
  proof if @stage.passed() is some(stop) { legs_join_up(stop.of(old @chase), old @chase, @chase) }
}

// Takes steps until the number has `length` digits, unless the chase ends first.
pub fn Runner.go_to_junction(edit self, length: Count) {
  require @stage is :setting_out, length > @chase.number.digit_count()
  claim (old @chase).leads_to(@chase) and (@chase.steps > 0 or @chase.is_over())
  claim @stage is :setting_out
  claim if (old self).is_right() { @is_right() }

  limit = @chase.limits.digits
  @chase.limits.digits = min(length, limit)
  @chase.advance(Int.max_value())
  @chase.limits.digits = limit
  proof chase.a_chase_stays_right(old @chase, @chase)
}

pub fn Runner.take_shortcut(edit self, end: Stop) {
  require @stage is :setting_out, @chase.limits.steps == Int.max_value()
  proved require is_shortcut(@chase.number, end, @chase.limits.digits)
  claim @chase.start == (old @chase).start and @chase.limits == (old @chase).limits
  claim if (old self).is_right() { @is_right() }

  @chase.steps += end.steps
  @chase.number = end.number
  proof chase.a_chase_stays_right(old @chase, @chase)
}

pub fn Runner.pass_junction(edit self) {
  require @stage is :setting_out, @chase.steps > 0
  claim @chase == (old self).chase
  claim if (old self).is_right() { @is_right() }

  @stage = :past_junction(@here())
}

// Gives the chase the survey's own digit limit, once it has come as far as its landmark.
pub fn Runner.wait_at_landmark(edit self, digits: Count) {
  require digits >= @chase.limits.digits
  claim @chase == Chase { ..old @chase, limits: Limits { ..old @chase.limits, digits } }
  claim if (old self).is_right() { @is_right() }

  @stage = :at_landmark
  @chase.limits.digits = digits
}

pub fn Runner.pass_landmark(edit self) {
  require @stage is :at_landmark, @chase.steps > 0
  claim @chase == (old self).chase
  claim if (old self).is_right() { @is_right() }

  @stage = :past_landmark(@here())
}

fn Runner.here(self) -> Stop { Stop { steps: @chase.steps, number: @chase.number } }
