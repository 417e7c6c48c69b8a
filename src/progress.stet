// Shows how far a job has come. A step costs more as the number grows, so a chase's progress is
// measured in digits added and not in steps. A survey's is measured in numbers.
import exec
import net
import tasks
import ./chase { Chase }
import ./job { Job }

// This is 196's average, and others are close. It only feeds estimates.
const digits_gained_per_step = 0.414
const bar_width = 16
const max_write_wait = 1ms

fn work_done(chase: Chase) -> F64 {
  F64(chase.steps) * F64(chase.start.digit_count() + chase.number.digit_count()) / 2.0
}

// Estimates the work up to the nearer limit, for a chase that isn't over.
fn work_left(chase: Chase) -> F64 {
  digits = chase.number.digit_count()
  steps = min(
    F64(chase.limits.steps - chase.steps),
    F64(chase.limits.digits - digits) / digits_gained_per_step,
  )
  steps * (F64(digits) + steps * digits_gained_per_step / 2.0)
}

fn rough_time(estimate: F64) -> Text {
  seconds = estimate.ceil().to_int(0, 365 * 86_400) else return "over a year"
  if seconds < 60 { return "{seconds}s" }
  if seconds < 3600 { return "{seconds / 60}m {seconds % 60}s" }
  if seconds < 86_400 { return "{seconds / 3600}h {seconds / 60 % 60}m" }
  "{seconds / 86_400}d {seconds / 3600 % 24}h"
}

// Returns the work that's done and the work that's left.
fn work(job: Job) -> (F64, F64) {
  match job {
    :chase(chase) => (work_done(chase), work_left(chase))
    :survey(survey) => {
      finished = F64(survey.findings.surveyed())
      chase = survey.current else return (finished, 0.0)
      part = if chase.steps == 0 {
        0.0
      } else {
        work_done(chase) / (work_done(chase) + work_left(chase))
      }

      (finished + part, survey.plan.last.rough_distance_from(chase.start) + 1.0 - part)
    }
  }
}

fn position(job: Job) -> Text {
  match job {
    :chase(chase) =>
      "step {chase.steps.with_commas()}  {chase.number.digit_count().with_commas()} digits"
    :survey(survey) => {
      (finished, steps) = survey.position()
      next = if steps > 0 { "  next at step {steps.with_commas()}" } else { "" }
      "{finished.with_commas()} surveyed{next}"
    }
  }
}

// `speed` is this run's work per second.
fn status_line(job: Job, speed: F64) -> Text {
  (done, left) = work(job)
  percent = (100.0 * done / (done + left)).to_int_clamped(0, 99)
  bar = "#".repeat((percent * bar_width + 50) / 100).pad_end(bar_width, '-')
  "[{bar}] {"{percent}".pad_start(2)}%  {position(job)}  {rough_time(left / speed)} left"
}

pub table Style | interval: Duration {
  silent        | forever
  lines         | 5s
  redrawn       | 200ms
}

pub type Display {
  style: Style,
  stream: net.ConnId?,  // standard error, in a form whose writes can time out
  began: MonotonicTime,
  work_at_start: F64,
  last_shown: MonotonicTime,
  is_on_screen: Bool = false,
  is_closing: Bool = false,
}

pub fn Display.new(job: Job, is_quiet: Bool) -> Display {
  style: Style = if is_quiet {
    :silent
  } else if Terminal.is_terminal(:error) {
    :redrawn
  } else {
    :lines
  }

  stream = if Exec.standard_stream(:error) is :ok(opened) { some(opened) } else { none }
  now = Clock.monotonic()
  Display { style, stream, began: now, work_at_start: work(job).0, last_shown: now }
}

// Until the run is closing, text that can't be written, or that nobody is reading, is no reason to
// stop, so it's dropped. Returns whether it was written.
fn Display.write(self, text: Str) -> ignorable Bool {
  if not @is_closing and @stream is some(stream) {
    outcome = tasks.limit_waits(max_write_wait, () => Net.write(stream, text))

    // The stream may close if a write times out partway, and later warnings mustn't all be lost.
    if outcome is not :closed { return outcome is :sent }
  }

  Stderr.write(text) is :done
}

// Shows a job that isn't over, if it's time to.
pub fn Display.update(edit self, job: Job) {
  now = Clock.monotonic()
  if now - @last_shown < @style.interval { return }

  @last_shown = now
  line = status_line(job, (work(job).0 - @work_at_start) / (now - @began).float_seconds())
  @is_on_screen = @style == :redrawn

  // Wrapping is turned off for the line, or a narrow terminal would scroll at every redraw.
  @write(if @is_on_screen { "\r\x1b[K\x1b[?7l{line}\x1b[?7h" } else { "{line}\n" })
}

// Returns whether it was written.
pub fn Display.warn(edit self, message: Str) -> ignorable Bool {
  text = if @is_on_screen { "\r\x1b[K{message}\n" } else { "{message}\n" }
  @is_on_screen = false
  @write(text)
}

// Makes room for the closing messages. From now on, the display waits for a reader as they do.
pub fn Display.begin_closing(edit self) {
  @is_closing = true
  if @is_on_screen { @write("\r\x1b[K") }
  @is_on_screen = false
}
