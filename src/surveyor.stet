// Does a survey's work. The cores scout the coming numbers, which finishes every short chase. A
// long one is then finished in its turn, where it's saved as it goes and has all the cores to
// itself.
import ./chase { Chase, Limits, batch_steps }
import ./shortcuts { Runner, Shortcuts }
import ./survey { Plan, Survey }

// This takes a short number to about 4,000 digits.
const max_scout_steps = 10_000

const max_batch_size = 4096

// A core steps this many words in some tens of milliseconds.
const words_per_batch = 1 << 25

// None of this is saved, and a survey can go on with a new surveyor at any time.
pub type Surveyor {
  scouted: List<Runner>,  // the coming numbers' chases, with the survey's current one last
  shortcuts: Shortcuts,
}

pub fn Surveyor.new() -> Surveyor {
  Surveyor { scouted: [], shortcuts: Shortcuts.new(Limits {}) }
}

// Does one batch of work. The count of cores only says how to share it out.
pub fn Surveyor.advance(edit self, edit survey: Survey, cores: Int) {
  require cores > 0

  current = survey.current else return
  if @shortcuts.limits != current.limits { @shortcuts = Shortcuts.new(current.limits) }
  if edit @scouted.last() is some(runner) {
    runner.advance(@shortcuts, batch_steps(current.number), cores)
  } else {
    @scouted = scout(current, survey.plan, @shortcuts, cores)
  }

  while @scouted.pop() is some(runner) {
    if runner.chase.ending() is none {
      survey.catch_up(runner.chase)
      @scouted.push(runner)
      return
    }

    @shortcuts.learn(runner)
    survey.catch_up(runner.into_chase())
  }
}

fn scout(current: Chase, plan: Plan, shortcuts: Shortcuts, cores: Int) -> List<Runner> {
  // A digit takes 2.4 steps on average, and a step's overhead is worth 16 words.
  digits_to_gain = (plan.digits - current.start.digit_count()).clamp(4, max_scout_steps / 4)
  steps = 4 * digits_to_gain
  words_per_chase = steps * (16 + current.start.words.size + digits_to_gain / 32)
  size = min(cores * words_per_batch.ceil_div(words_per_chase), max_batch_size)

  var runners: List<Runner> = [Runner.new(current)], start = copy current.start
  while runners.size < size and start != plan.last {
    start.add_one()
    runners.push(Runner.new(Chase.new(start, plan.limits())))
  }

  runners.parallel_each((_, edit runner) => runner.advance(shortcuts, steps))
  runners.reverse()
  runners
}
