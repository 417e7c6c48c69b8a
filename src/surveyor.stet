// Does a survey's work. The cores scout the coming numbers, which finishes every short chase. A
// long one is then finished in its turn, when it has all the cores and is saved as it goes.
import ./chase { Chase, batch_steps }
import ./pencil { counted_on }
import ./shortcuts { Runner, Shortcuts }
import ./survey { Plan, Survey }

// This takes a short number to about 4,000 digits.
const max_scout_steps = 10_000

const max_batch_size = 4096

// A core steps this many words in some tens of milliseconds.
const words_per_batch = 1 << 25

// None of this is saved, and a survey can go on with a new surveyor at any time.
pub type Surveyor {
  scouted: List<Runner>,  // the coming numbers' chases, with the survey's current one last
  shortcuts: Shortcuts,
}

// Read from the last, the runners have the range's numbers from `index` on, and none beyond it.
spec fn are_coming(runners: [Runner], plan: Plan, index: Int) -> Bool {
  every at in 0..runners.size {
    runners[at].is_right()
      and plan.has_chase(index + runners.size - 1 - at, runners[at].chase)
      and (at == 0 or runners[at].chase.start != plan.last)
  }
}

// The survey is right, and what's been scouted comes next in it.
pub spec fn Surveyor.is_on_course(self, survey: Survey) -> Bool {
  survey.is_right()
    and are_coming(@scouted, survey.plan, survey.finished())
    and (@scouted.size == 0 or survey.current is not none)
}

pub fn Surveyor.new() -> Surveyor { Surveyor { scouted: [], shortcuts: Shortcuts.new(0) } }

// Does one batch of work. The count of cores only says how to share it out.
pub fn Surveyor.advance(edit self, edit survey: Survey, cores: Int) {
  require cores > 0
  claim survey.plan == (old survey).plan
  claim if (old self).is_on_course(old survey) { @is_on_course(survey) }

  current = survey.current else return
  if @shortcuts.digits != survey.plan.digits { @shortcuts = Shortcuts.new(survey.plan.digits) }

  // A resumed chase may be too long by now to take a scout's steps in one batch.
  if @scouted.is_empty() and current.steps > 0 { @scouted = line_up(survey, 1) }
  if edit @scouted.last() is some(runner) {
    runner.advance(@shortcuts, batch_steps(current.number), cores)
  } else {
    @scouted = scout(survey, @shortcuts, cores)
  }

  @hand_in(edit survey)
}

// Gives the survey each chase in turn, up to and including the first that isn't over.
fn Surveyor.hand_in(edit self, edit survey: Survey) {
  claim survey.plan == (old survey).plan
  claim if (old self).is_on_course(old survey) { @is_on_course(survey) }

  while @scouted.pop() is some(runner) {
    invariant if (old self).is_on_course(old survey) { @is_on_course(survey) }

    if runner.chase.ending() is none {
      survey.catch_up(runner.chase)
      @scouted.push(runner)
      return
    }

    @shortcuts.learn(runner)
    survey.catch_up(runner.into_chase())
  }
}

// Returns up to `size` runners, for the survey's current number and those after it, in reverse.
fn line_up(survey: Survey, size: Int) -> List<Runner> {
  claim if survey.is_right() { are_coming(result, survey.plan, survey.finished()) }

  current = survey.current else return []
  var runners: List<Runner> = [Runner.new(current)], start = copy current.start
  while runners.size < size and start != survey.plan.last {
    invariant runners.size > 0 and start == runners[runners.size - 1].chase.start
    invariant if survey.is_right() {
      every at in 0..runners.size {
        runners[at].is_right()
          and survey.plan.has_chase(survey.finished() + at, runners[at].chase)
          and (at == runners.size - 1 or runners[at].chase.start != survey.plan.last)
      }
    }

    start.add_one()
    runners.push(Runner.new(Chase.new(start, current.limits)))
  }

  runners.reverse()
  runners
}

fn scout(survey: Survey, shortcuts: Shortcuts, cores: Int) -> List<Runner> {
  claim if survey.is_right() { are_coming(result, survey.plan, survey.finished()) }

  current = survey.current else return []

  // A digit takes 2.4 steps on average, and a step's overhead is worth 16 words.
  digits_to_gain = (survey.plan.digits - current.start.digit_count()).clamp(4, max_scout_steps / 4)
  steps = 4 * digits_to_gain
  words_per_chase = steps * (16 + current.start.words.size + digits_to_gain / 32)
  size = min(cores * words_per_batch.ceil_div(words_per_chase), max_batch_size)

  var runners = line_up(survey, size)
  runners.parallel_each((_, edit runner) => runner.advance(shortcuts, steps))
  runners
}
