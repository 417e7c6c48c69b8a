// The four commands. Each gets its job ready, and session.stet does the work.
import cli
import error
import io
import system
import ./chase { Chase, Limits, must_stop }
import ./checkpoint_file { CheckpointFile }
import ./command_line {
  Command, Misuse, ResumeOptions, SessionOptions, StartOptions, SurveyOptions, range_end,
  starting_number,
}
import ./job { Job }
import ./messages
import ./number { Number }
import ./output { print_result }
import ./session { run_job }
import ./survey { Plan, Survey }

// No file is written but by these, which don't replace saved progress.
claim never uses files except [
  files.read,
  checkpoint_file.create,
  checkpoint_file.reopen,
  CheckpointFile.save,
]

const default_chase_digits = 1_000_000
const default_survey_digits = 200

// The job has a file just if one was asked for, and that file was made for it.
spec fn has_new_file(job: Job, file: CheckpointFile?, asked_for: cli.File?) -> Bool {
  (file is none) == (asked_for is none)
    and if file is some(made) { checkpoint_file.create(made.path, job) returned _ }
}

fn run_new_job(take job: Job, checkpoint: cli.File?, options: SessionOptions) -> u8 {
  file = checkpoint.map(named => checkpoint_file.create(named.path(), job))
  run_job(job, file, options)
}

fn start(typed: Text?, options: StartOptions) -> u8 {
  claim before run_job(job, _, _) {
    job is :chase(first)
      and first.steps == 0
      and first.limits == (options.chase.limits() else Limits { digits: 1_000_000 })
      and any starting_number returned number { first.start == number and first.number == number }
  }

  claim before run_job(job, file, _) { has_new_file(job, file, options.checkpoint) }

  limits = options.chase.limits() else Limits { digits: default_chase_digits }
  chase = Chase.new(starting_number(typed, options.from), limits)
  run_new_job(:chase(chase), options.checkpoint, options.chase.session)
}

fn start_survey(first: Str, last: Str, options: SurveyOptions) -> u8 {
  claim before run_job(job, _, _) {
    job is :survey(survey)
      and survey.is_right()
      and survey.finished() == 0
      and Number.parse(first) == survey.plan.first
      and Number.parse(last) == survey.plan.last
      and survey.plan.digits == (options.digits else 200)
  }

  // Unless the user chose the limit, no number is called a candidate without taking a step.
  claim before run_job(job, _, _) {
    options.digits is not none
      or (job is :survey(survey)
        and not must_stop(survey.plan.limits(), 0, survey.plan.last.digits()))
  }

  claim before run_job(job, file, _) { has_new_file(job, file, options.checkpoint) }

  digits = options.digits else default_survey_digits
  plan = Plan { first: range_end(first), last: range_end(last), digits }
  if plan.first.is_above(plan.last) { fail Misuse { message: "FIRST can't be above LAST" } }
  if options.digits is none and plan.last.digit_count() >= default_survey_digits {
    fail Misuse {
      message: "LAST has {default_survey_digits} digits or more, so give a limit with --digits",
    }
  }

  run_new_job(:survey(Survey.new(plan)), options.checkpoint, options.session)
}

fn move_end(edit job: Job, last: Number) {
  match edit job {
    :chase(_) => fail Misuse { message: "a chase can't be resumed with --last" }
    :survey(survey) => survey.move_end(last) catch e {
      fail Misuse { message: system.unquoted_line(messages.bad_end(e, survey)) }
    }
  }
}

fn resume(checkpoint: Path, options: ResumeOptions) -> u8 {
  claim before run_job(first, file, _) {
    file?.path == checkpoint and any checkpoint_file.load(from) returned saved {
      from == checkpoint and match saved {
        :chase(chase) =>
          first == :chase(Chase { ..chase, limits: options.chase.limits() else chase.limits })
        :survey(survey) => match options.last {
          none => identical(first, saved)
          some(typed) => first is :survey(moved)
            and Number.parse(typed) is some(last)
            and survey.moves_to(moved, last)
        }
      }
    }
  }

  claim before run_job(first, _, _) {
    any checkpoint_file.reopen(to, saved, _) returned _ {
      to == checkpoint and identical(saved, first)
    }
  }

  new_end = options.new_end()
  var job = checkpoint_file.load(checkpoint)
  loaded_goal = job.goal()
  if options.chase.limits() is some(limits) {
    match edit job {
      :chase(chase) => chase.limits = limits
      :survey(_) => fail Misuse { message: "a survey can't be resumed with --steps or --digits" }
    }
  }

  if new_end is some(last) { move_end(edit job, last) }
  file = checkpoint_file.reopen(checkpoint, job, loaded_goal)
  run_job(job, file, options.chase.session)
}

fn show(checkpoint: Path) -> u8 {
  claim never uses files except [files.read]
  claim before print_result(printed) {
    any checkpoint_file.load(from) returned saved {
      from == checkpoint and identical(saved, printed)
    }
  }

  job = checkpoint_file.load(checkpoint)
  io.print_error(messages.standing(job))
  print_result(job)
  0
}

fn dispatch(command: Command) -> u8 {
  match command {
    :start(typed, options) => start(typed, options)
    :survey(first, last, options) => start_survey(first, last, options)
    :resume(checkpoint, options) => resume(checkpoint.path(), options)
    :show(checkpoint) => show(checkpoint.path())
  }
}

fn main() -> u8 {
  // A bad command line writes no file.
  claim if result == 2 {
    checkpoint_file.create never called
      and checkpoint_file.reopen never called
      and CheckpointFile.save never called
  }

  command = cli.read<Command>("marathon") catch e { return cli.report(e) }
  dispatch(command) catch e {
    return match e {
      Misuse(misuse) => cli.report(cli.invalid("marathon", misuse.message))
      io.Error(problem) => io.report(1, "marathon: {problem}")
      error.Error(problem) => io.report(1, "marathon: {problem}")
    }
  }
}
