import cli
import cores
import error
import io
import sockets
import system
import unix
import ./chase { Chase, Count, Limits, batch_steps, legs_join_up, must_stop }
import ./checkpoint_file { CheckpointFile }
import ./command_line {
  Command, Misuse, ResumeOptions, SessionOptions, StartOptions, SurveyOptions, range_end,
  starting_number,
}
import ./job { Job }
import ./number { Number }
import ./pencil { written }
import ./progress
import ./report
import ./survey { Plan, Survey }
import ./surveyor { Surveyor }

// No file is written but by these, which don't replace saved progress.
claim never uses files except [
  files.read,
  checkpoint_file.create,
  checkpoint_file.reopen,
  CheckpointFile.save,
]

const marathon_digits = 1_000_000
const survey_digits = 200

// A terminal isn't flooded with more digits than this. A file or a pipe gets them all.
const max_digits_on_terminal = 1000

// A long number is printed this many digits at a time, so that it's never all in memory as text.
const max_piece_size = 32 * 1024

fn print_number(number: Number) {
  claim if succeeds and not Terminal.is_terminal(:output) returned true {
    io.printed() == written(number.digits()) + ['\n']
  }

  if Terminal.is_terminal(:output) {
    io.write_stdout(report.abbreviated(number, max_digits_on_terminal) + "\n")
    return
  }

  size = number.digit_count()
  var from = 0
  while from < size {
    invariant 0 <= from <= size and io.printed() == written(number.digits())[..from]

    to = min(from + max_piece_size, size)
    io.write_stdout(number.characters(from, to))
    from = to
  }

  io.write_stdout("\n")
}

fn print_result(job: Job) {
  claim before print_number(number) { job is :chase(chase) and chase.number == number }
  claim if succeeds and job is :chase(_) { print_number returned _ }
  claim if succeeds and job is :survey(survey) { io.printed() == survey.findings.report().bytes }

  match job {
    :chase(chase) => print_number(chase.number)
    :survey(survey) => io.write_stdout(survey.findings.report())
  }
}

// One run of a job, from where it was started or resumed.
type Session {
  job: Job,
  checkpoint: CheckpointFile?,
  save_every: Duration,
  display: progress.Display,
}

// Returns what to tell the user if it fails.
fn Session.try_to_save(edit self) -> Text? {
  edit file = @checkpoint else return none
  file.save(@job) catch e { return "marathon: {report.unsaved(@job)} wasn't saved: {e}" }
  none
}

// A run gives this warning only once, so if nobody is reading, it's left for the next try.
fn Session.warn_of_other_goal(edit self) {
  edit file = @checkpoint else return
  goal = file.untold_goal() else return
  if @display.warn("marathon: warning: {report.other_goal(goal, @job)}") { file.mark_told() }
}

// Advances the job until it's over, or until a signal comes, which is returned.
fn Session.keep_going(edit self, signals: sockets.SignalQueue) -> unix.SignalKind? {
  claim (old @job).leads_to(@job)
  claim (result is none) == @job.is_over()
  claim @checkpoint?.path == (old @checkpoint)?.path

  @warn_of_other_goal()
  var last_saved = Clock.monotonic(), surveyor = Surveyor.new()
  loop {
    invariant (old @job).leads_to(@job) and @checkpoint?.path == (old @checkpoint)?.path
    invariant if old @job is :survey(first) and first.is_right() {
      @job is :survey(survey) and surveyor.is_on_course(survey)
    }

    spec earlier = @job
    match edit @job {
      :chase(chase) => chase.advance(batch_steps(chase.number), cores.count())
      :survey(survey) => surveyor.advance(edit survey, cores.count())
    }

    proof if old @job is :chase(first) and earlier is :chase(middle) and @job is :chase(last) {
      legs_join_up(first, middle, last)
    }

    if @job.is_over() { return none }
    if signals.next(wait: 0s) is some(signal) { return signal }

    if Clock.monotonic() - last_saved >= @save_every {
      // A failed save doesn't stop the run, since the next one may work.
      if @try_to_save() is some(failure) { @display.warn(failure) }
      @warn_of_other_goal()
      last_saved = Clock.monotonic()
    }

    @display.update(@job)
  }
}

// Returns the exit code.
fn run_job(take job: Job, take checkpoint: CheckpointFile?, options: SessionOptions) -> u8 {
  claim before CheckpointFile.save(_, saved) { job.leads_to(saved) }
  claim before report.conclusion(last) { job.leads_to(last) }
  claim before print_result(printed) {
    any report.conclusion(last) returned _ { last.is_over() and identical(last, printed) }
  }

  // Success means that the end was printed, and saved if there's a checkpoint.
  claim if succeeds and result == 0 {
    print_result returned _
      and if checkpoint is some(file) {
        any CheckpointFile.save(to, saved) returned _ { to.path == file.path and saved.is_over() }
      }
  }

  display = progress.Display.new(job, options.quiet)
  var session = Session { job, checkpoint, save_every: options.save_every, display }

  // Signals are queued until the last save is done, so that a second Ctrl-C can't spoil it.
  (signal, save_failure) = sockets.receive_signals([:int, :term, :hup], signals => {
    received = session.keep_going(signals)
    failure = session.try_to_save()

    // What's left in the queue is dropped, so looking at it has to come last.
    (received else signals.next(wait: 0s), failure)
  })

  // This takes effect on return, or after a few seconds if nobody reads the last messages.
  if signal is some(kind) { Signals.exit_with_signal(kind) }

  session.display.begin_closing()
  session.warn_of_other_goal()
  if save_failure is some(failure) { io.print_error(failure) }
  io.print_error(report.conclusion(session.job))
  if signal is some(kind) { return kind.exit_code() }

  print_result(session.job)
  if save_failure is none { 0 } else { 1 }
}

fn start(typed: Text?, options: StartOptions) -> u8 {
  claim before run_job(job, _, _) {
    job is :chase(first)
      and first.steps == 0
      and first.limits == (options.chase.limits() else Limits { digits: 1_000_000 })
      and any starting_number returned number { first.start == number and first.number == number }
  }

  claim before run_job(first, file, _) {
    (file is none) == (options.checkpoint is none)
      and if file is some(made) { checkpoint_file.create(made.path, first) returned _ }
  }

  limits = options.chase.limits() else Limits { digits: marathon_digits }
  job = Job.chase(Chase.new(starting_number(typed, options.from), limits))
  checkpoint = options.checkpoint.map(file => checkpoint_file.create(file.path(), job))
  run_job(job, checkpoint, options.chase.session)
}

fn start_survey(first: Str, last: Str, options: SurveyOptions) -> u8 {
  claim before run_job(job, _, _) {
    job is :survey(survey)
      and survey.is_right()
      and survey.finished() == 0
      and Number.parse(first) == survey.plan.first
      and Number.parse(last) == survey.plan.last
      and survey.plan.digits == (options.digits else 200)
  }

  // Unless the user chose the limit, no number is called a candidate without taking a step.
  claim before run_job(job, _, _) {
    options.digits is not none
      or (job is :survey(survey)
        and not must_stop(survey.plan.limits(), 0, survey.plan.last.digits()))
  }

  claim before run_job(job, file, _) {
    (file is none) == (options.checkpoint is none)
      and if file is some(made) { checkpoint_file.create(made.path, job) returned _ }
  }

  digits = options.digits else survey_digits
  plan = Plan { first: range_end(first), last: range_end(last), digits }
  if plan.first.is_above(plan.last) { fail Misuse { message: "FIRST can't be above LAST" } }
  if options.digits is none and plan.last.digit_count() >= survey_digits {
    fail Misuse {
      message: "LAST has {survey_digits} digits or more, so give a limit with --digits",
    }
  }

  job = Job.survey(Survey.new(plan))
  checkpoint = options.checkpoint.map(file => checkpoint_file.create(file.path(), job))
  run_job(job, checkpoint, options.session)
}

fn move_end(edit job: Job, last: Number) {
  match edit job {
    :chase(_) => fail Misuse { message: "a chase can't be resumed with --last" }
    :survey(survey) => survey.move_end(last) catch e {
      fail Misuse { message: system.unquoted_line(report.bad_end(e, survey)) }
    }
  }
}

fn resume(checkpoint: Path, options: ResumeOptions) -> u8 {
  claim before run_job(first, file, _) {
    file?.path == checkpoint and any checkpoint_file.load(from) returned saved {
      from == checkpoint and match saved {
        :chase(chase) =>
          first == :chase(Chase { ..chase, limits: options.chase.limits() else chase.limits })
        :survey(survey) => match options.last {
          none => identical(first, saved)
          some(typed) => first is :survey(moved)
            and Number.parse(typed) is some(last)
            and survey.moves_to(moved, last)
        }
      }
    }
  }

  claim before run_job(first, _, _) {
    any checkpoint_file.reopen(to, saved, _) returned _ {
      to == checkpoint and identical(saved, first)
    }
  }

  new_end = options.new_end()
  var job = checkpoint_file.load(checkpoint)
  loaded_goal = job.goal()
  if options.chase.limits() is some(limits) {
    match edit job {
      :chase(chase) => chase.limits = limits
      :survey(_) => fail Misuse { message: "a survey can't be resumed with --steps or --digits" }
    }
  }

  if new_end is some(last) { move_end(edit job, last) }
  file = checkpoint_file.reopen(checkpoint, job, loaded_goal)
  run_job(job, file, options.chase.session)
}

fn show(checkpoint: Path) -> u8 {
  claim never uses files except [files.read]
  claim before print_result(printed) {
    any checkpoint_file.load(from) returned saved {
      from == checkpoint and identical(saved, printed)
    }
  }

  job = checkpoint_file.load(checkpoint)
  io.print_error(report.standing(job))
  print_result(job)
  0
}

fn dispatch(command: Command) -> u8 {
  match command {
    :start(typed, options) => start(typed, options)
    :survey(first, last, options) => start_survey(first, last, options)
    :resume(checkpoint, options) => resume(checkpoint.path(), options)
    :show(checkpoint) => show(checkpoint.path())
  }
}

fn main() -> u8 {
  // A bad command line writes no file.
  claim if result == 2 {
    checkpoint_file.create never called
      and checkpoint_file.reopen never called
      and CheckpointFile.save never called
  }

  command = cli.read<Command>("marathon") catch e { return cli.report(e) }
  dispatch(command) catch e {
    return match e {
      Misuse(misuse) => cli.report(cli.invalid("marathon", misuse.message))
      io.Error(problem) => io.report(1, "marathon: {problem}")
      error.Error(problem) => io.report(1, "marathon: {problem}")
    }
  }
}
