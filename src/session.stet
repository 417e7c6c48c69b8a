// One run of a job, from where it was started or resumed, with its saves, signals and progress.
import cores
import io
import sockets
import unix
import ./chase { batch_steps, legs_join_up }
import ./checkpoint_file { CheckpointFile }
import ./command_line { SessionOptions }
import ./job { Job }
import ./messages
import ./output { print_result }
import ./progress
import ./surveyor { Surveyor }

type Session {
  job: Job,
  checkpoint: CheckpointFile?,
  save_every: Duration,
  display: progress.Display,
}

// Returns what to tell the user if it fails.
fn Session.try_to_save(edit self) -> Text? {
  edit file = @checkpoint else return none
  file.save(@job) catch e {
    return "marathon: {messages.unsaved(@job)} wasn't saved: {e}"
  }

  none
}

// A run gives this warning only once, so if nobody is reading, it's left for the next try.
fn Session.warn_of_other_goal(edit self) {
  edit file = @checkpoint else return
  goal = file.untold_goal() else return
  if @display.warn("marathon: warning: {messages.other_goal(goal, @job)}") { file.mark_told() }
}

// Advances the job until it's over, or until a signal comes, which is returned.
fn Session.keep_going(edit self, signals: sockets.SignalQueue) -> unix.SignalKind? {
  claim (old @job).leads_to(@job)
  claim (result is none) == @job.is_over()
  claim @checkpoint?.path == (old @checkpoint)?.path

  @warn_of_other_goal()
  var last_saved = Clock.monotonic(), surveyor = Surveyor.new()
  loop {
    invariant (old @job).leads_to(@job) and @checkpoint?.path == (old @checkpoint)?.path
    invariant if old @job is :survey(first) and first.is_right() {
      @job is :survey(survey) and surveyor.is_on_course(survey)
    }

    spec earlier = @job
    match edit @job {
      :chase(chase) => chase.advance(batch_steps(chase.number), cores.count())
      :survey(survey) => surveyor.advance(edit survey, cores.count())
    }

    proof if old @job is :chase(first) and earlier is :chase(middle) and @job is :chase(last) {
      legs_join_up(first, middle, last)
    }

    if @job.is_over() { return none }
    if signals.next(wait: 0s) is some(signal) { return signal }

    if Clock.monotonic() - last_saved >= @save_every {
      // A failed save doesn't stop the run, since the next one may work.
      if @try_to_save() is some(failure) { @display.warn(failure) }
      @warn_of_other_goal()
      last_saved = Clock.monotonic()
    }

    @display.update(@job)
  }
}

// Works on a job whose first save is made, and prints its result. Returns the exit code.
pub fn run_job(take job: Job, take checkpoint: CheckpointFile?, options: SessionOptions) -> u8 {
  claim before CheckpointFile.save(_, saved) { job.leads_to(saved) }
  claim before messages.conclusion(last) { job.leads_to(last) }
  claim before print_result(printed) {
    any messages.conclusion(last) returned _ { last.is_over() and identical(last, printed) }
  }

  // Success means that the end was printed, and saved if there's a checkpoint.
  claim if succeeds and result == 0 {
    print_result returned _
      and if checkpoint is some(file) {
        any CheckpointFile.save(to, saved) returned _ { to.path == file.path and saved.is_over() }
      }
  }

  display = progress.Display.new(job, options.quiet)
  var session = Session { job, checkpoint, save_every: options.save_every, display }

  // Signals are queued until the last save is done, so that a second Ctrl-C can't spoil it.
  (signal, save_failure) = sockets.receive_signals([:int, :term, :hup], signals => {
    received = session.keep_going(signals)
    failure = session.try_to_save()

    // What's left in the queue is dropped, so looking at it has to come last.
    (received else signals.next(wait: 0s), failure)
  })

  // This takes effect on return, or after a few seconds if nobody reads the last messages.
  if signal is some(kind) { Signals.exit_with_signal(kind) }

  session.display.begin_closing()
  session.warn_of_other_goal()
  if save_failure is some(failure) { io.print_error(failure) }
  io.print_error(messages.conclusion(session.job))
  if signal is some(kind) { return kind.exit_code() }

  print_result(session.job)
  if save_failure is none { 0 } else { 1 }
}
