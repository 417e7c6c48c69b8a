// Does a survey's work. The cores scout the coming numbers, which finishes every short chase. A
// long one is then finished in its turn, where it's saved as it goes and has all the cores to
// itself.
import ./chase { Chase, batch_steps }
import ./number { Number }
import ./survey { Plan, Survey }

// This takes a short number to about 4,000 digits.
const max_scout_steps = 10_000

const max_batch_size = 4096

// A core steps this many words in some tens of milliseconds.
const words_per_batch = 1 << 25

// None of this is saved, and a survey can go on with a new surveyor at any time.
pub type Surveyor {
  scouted: List<Chase>,  // the coming numbers' chases, with the survey's current one last
}

pub fn Surveyor.new() -> Surveyor { Surveyor { scouted: [] } }

// Does one batch of work. The count of cores only says how to share it out.
pub fn Surveyor.advance(edit self, edit survey: Survey, cores: Int) {
  require cores > 0

  current = survey.current else return
  if edit @scouted.last() is some(chase) {
    chase.advance(batch_steps(chase.number), cores)
  } else {
    @scouted = scout(current, survey.plan, cores)
  }

  while @scouted.pop() is some(chase) {
    if chase.ending() is none {
      survey.catch_up(chase)
      @scouted.push(chase)
      return
    }

    survey.catch_up(chase)
  }
}

fn scout(current: Chase, plan: Plan, cores: Int) -> List<Chase> {
  // A digit takes 2.4 steps on average, and a step's overhead is worth 16 words.
  digits_to_gain = (plan.digits - current.start.digit_count()).clamp(4, max_scout_steps / 4)
  steps = 4 * digits_to_gain
  words_per_chase = steps * (16 + current.start.words.size + digits_to_gain / 32)
  size = min(cores * words_per_batch.ceil_div(words_per_chase), max_batch_size)

  var chases: List<Chase> = [current], start = copy current.start
  while chases.size < size and start != plan.last {
    start.add_one()
    chases.push(Chase.new(start, plan.limits()))
  }

  chases.parallel_each((_, edit chase) => chase.advance(steps))
  chases.reverse()
  chases
}
