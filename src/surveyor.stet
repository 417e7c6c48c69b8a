// Does a survey's work. The cores scout the coming numbers as far as their landmarks, and then one
// member of each new thread further, which finishes every short chase. A long one is then finished
// in its turn, when it has all the cores and is saved as it goes.
import ./chase { Chase, Count, Limits, batch_steps }
import ./landmarks { Landmarks, landmark_length }
import ./number { Number }
import ./pencil { counted_on }
import ./runner { Runner }
import ./shortcuts { Shortcuts }
import ./survey { Plan, Survey }

// A digit takes 2.4 steps on average, so this many is nearly always enough.
const ample_steps_per_digit = 4

// A new thread is scouted with ample steps for this many digits at most, which take a short number
// to about 4,000. The rest of its chase waits for its turn.
const max_new_thread_gain = 2500

const max_batch_size = 4096

// A core steps this many words in some tens of milliseconds.
const words_per_batch = 1 << 25

// None of this is saved, and a survey can go on with a new surveyor at any time.
pub type Surveyor {
  scouted: List<Runner>,  // the coming numbers' chases, with the survey's current one last
  shortcuts: Shortcuts,   // as far as the landmarks
  landmarks: Landmarks,
}

// Read from the last, the runners have the range's numbers from `index` on, and none beyond it.
spec fn are_coming(runners: [Runner], plan: Plan, index: Int) -> Bool {
  every at in 0..runners.size {
    runners[at].is_right()
      and plan.has_chase(index + runners.size - 1 - at, runners[at].chase)
      and (at == 0 or runners[at].chase.start != plan.last)
  }
}

// The survey is right, and what's been scouted comes next in it.
pub spec fn Surveyor.is_on_course(self, survey: Survey) -> Bool {
  survey.is_right()
    and are_coming(@scouted, survey.plan, survey.finished())
    and @landmarks.are_right(survey.plan.digits, survey.findings)
    and (@scouted.size == 0 or survey.current is not none)
}

pub fn Surveyor.new() -> Surveyor {
  Surveyor { scouted: [], shortcuts: Shortcuts.new(0), landmarks: Landmarks.new() }
}

// Does one batch of work. The count of cores only says how to share it out.
pub fn Surveyor.advance(edit self, edit survey: Survey, cores: Int) {
  require cores > 0
  claim survey.plan == (old survey).plan
  claim if (old self).is_on_course(old survey) { @is_on_course(survey) }

  current = survey.current else return
  if edit @scouted.last() is some(runner) {
    match runner.stage {
      :at_landmark => scout_new_threads(edit @scouted, @landmarks, cores)
      :past_landmark(_) => runner.advance(batch_steps(current.number), cores)
      :setting_out | :past_junction(_) => panic("a scouted runner has come to its landmark")
    }
  } else if current.steps > 0 {
    // A resumed chase may be too long by now to take a scout's steps in one batch.
    var runner = Runner.resumed(current)
    runner.advance(batch_steps(current.number), cores)
    @scouted = [runner]
  } else {
    @scouted = scout_to_landmarks(survey, edit @shortcuts, cores)
  }

  prove if (old self).is_on_course(survey) { are_coming(@scouted, survey.plan, survey.finished()) }
  @hand_in(edit survey)
}

// Gives the survey each chase in turn, up to and including the first whose end isn't known.
fn Surveyor.hand_in(edit self, edit survey: Survey) {
  claim survey.plan == (old survey).plan
  claim if (old self).is_on_course(old survey) { @is_on_course(survey) }

  while @scouted.pop() is some(runner) {
    invariant if (old self).is_on_course(old survey) { @is_on_course(survey) }

    if runner.chase.ending() is not none {
      @landmarks.learn(runner, survey.findings)
      survey.catch_up(runner.chase)
    } else if @landmarks.member_at(runner.chase) is some(member) {
      proof if (old self).is_on_course(old survey) {
        chase.a_chase_stays_right(runner.chase, member.ended)
      }

      survey.add_member(member)
    } else {
      survey.catch_up(runner.chase)
      @scouted.push(runner)
      return
    }
  }
}

// Returns up to `size` runners, for the survey's current number and those after it, in reverse.
fn line_up(survey: Survey, size: Int, digits: Count) -> List<Runner> {
  spec plan = Plan { ..survey.plan, digits }
  claim if survey.is_right() { are_coming(result, plan, survey.finished()) }

  current = survey.current else return []
  var start = copy current.start
  var runners: List<Runner> = [Runner.new(Chase.new(start, Limits { digits }))]
  while runners.size < size and start != survey.plan.last {
    invariant runners.size > 0 and start == runners[runners.size - 1].chase.start
    invariant if survey.is_right() {
      every at in 0..runners.size {
        runners[at].is_right()
          and plan.has_chase(survey.finished() + at, runners[at].chase)
          and (at == runners.size - 1 or runners[at].chase.start != survey.plan.last)
      }
    }

    start.add_one()
    runners.push(Runner.new(Chase.new(start, Limits { digits })))
  }

  runners.reverse()
  runners
}

// Returns how many digits a number lacks of this length. Even a short way is allowed a few steps.
fn gain_to(length: Count, from: Number) -> Int { max(length - from.digit_count(), 4) }

// Returns how many runners make a batch, if each is to add `gain` digits to a number like this.
fn batch_size(from: Number, gain: Int, cores: Int) -> Int {
  // A step's overhead is worth 16 words.
  words_per_runner = ample_steps_per_digit * gain * (16 + from.words.size + gain / 32)
  min(cores * words_per_batch.ceil_div(words_per_runner), max_batch_size)
}

// Takes the coming numbers as far as their landmarks.
fn scout_to_landmarks(survey: Survey, edit shortcuts: Shortcuts, cores: Int) -> List<Runner> {
  claim if survey.is_right() { are_coming(result, survey.plan, survey.finished()) }

  current = survey.current else return []
  digits = min(landmark_length(current.start), survey.plan.digits)
  if shortcuts.digits != digits { shortcuts = Shortcuts.new(digits) }

  size = batch_size(current.start, gain_to(digits, current.start), cores)
  var runners = line_up(survey, size, digits)
  runners.parallel_each((_, edit runner) => shortcuts.guide(edit runner))
  for edit runner in runners {
    shortcuts.learn(runner)
    runner.wait_at_landmark(survey.plan.digits)
  }

  runners
}

// Takes the next few runners on from landmarks that are new. Only one goes on from each.
fn scout_new_threads(edit runners: [Runner], landmarks: Landmarks, cores: Int) {
  claim every plan: Plan, index: Int {
    if are_coming(old runners, plan, index) { are_coming(runners, plan, index) }
  }

  next = runners[runners.size - 1].chase
  gain = min(gain_to(next.limits.digits, next.number), max_new_thread_gain)
  size = batch_size(next.number, gain, cores)
  var chosen = Set<Number>(), from = runners.size
  while from > 0 and chosen.size < size {
    from -= 1
    chase = runners[from].chase
    if chase.ending() is none and landmarks.member_at(chase) is none and chosen.add(chase.number) {
      // An earlier batch may have chosen it already.
      if runners[from].stage is :at_landmark { runners[from].pass_landmark() }
    }
  }

  runners[from..].parallel_each((_, edit runner) => {
    if runner.stage is :past_landmark(_) { runner.advance(ample_steps_per_digit * gain) }
  })
}
