// Keeps a job in a file. Every write replaces the file whole, so a crash can't leave half of one.
import error
import file_changes
import io
import ./checkpoint
import ./job { Goal, Job }

// Never overwrites, so repeating a command can't wipe out the progress that it made.
pub fn create(path: Path, job: Job) {
  claim never uses files except [io.save_new]
  claim before io.save_new(to, file, _) { to == path and checkpoint.decode(file) == job }
  claim if succeeds { io.save_new returned _ }

  proof checkpoint.a_job_reads_back(job)
  io.save_new(path, checkpoint.encode(job)) catch io.Error { reason: :exists, .. } {
    fail error.other("{path} already exists, so resume it or choose another name")
  }
}

pub fn load(path: Path) -> Job {
  claim if succeeds {
    any io.read(from, _) returned file { from == path and checkpoint.decode(file) == result }
  }

  checkpoint.decode(io.read(path)) else fail error.other("{path} is damaged, or isn't a checkpoint")
}

// A save found this goal in the file, and not its own job's.
pub data OtherGoal { goal: Goal, is_kept: Bool }

// Another run may have written the file since this one read it, so look before replacing it.
// Runs take turns, and this fails if its turn hasn't come within `wait`.
// Returns whether it wrote the file, which it doesn't if that would change nothing. If it finds
// another goal there, it sets `other_goal`, even if it goes on to fail.
pub fn save(
  path: Path,
  job: Job,
  edit other_goal: OtherGoal?,
  wait: Duration = forever,
) -> ignorable Bool {
  claim never uses files except [io.update]
  claim if succeeds { io.update(path: path) returned _ }

  var is_changed = false
  io.update(path, wait: wait, contents => {
    claim if succeeds { replacement(contents, job)?.file == result }

    Replacement { file, found } = replacement(contents, job) else fail clash(path, contents, job)
    if found is not none { other_goal = found }
    is_changed = contents != file[..]
    file
  })

  is_changed
}

// Writes the file again just as it is, to find out whether it can be written.
pub fn rewrite(path: Path) {
  claim never uses files except [files.read, file_changes.Snapshot.replace_if_unchanged]
  claim before file_changes.Snapshot.replace_if_unchanged(seen, to, file, _) {
    to == path and seen.bytes is some(contents) and contents == file
  }

  claim if succeeds { file_changes.Snapshot.replace_if_unchanged returned _ }

  loop {
    seen = file_changes.snapshot(path)
    contents = seen.bytes else fail io.error(path, :missing)

    // That another run has just saved doesn't show that this one can.
    seen.replace_if_unchanged(path, contents) catch io.Error { reason: :changed, .. } { continue }
    return
  }
}

fn clash(path: Path, contents: [u8]?, job: Job) -> error.Error {
  holds_survey = contents is some(file) and checkpoint.decode(file) is some(:survey(_))
  match (holds_survey, job is :survey(_)) {
    (false, false) => error.other("{path} now holds a different chase")
    (false, true) => error.other("{path} now holds a chase")
    (true, false) => error.other("{path} now holds a survey")
    (true, true) => error.other("{path} now holds a different survey")
  }
}

// `kept` is the same chase or survey as `job`, and has come at least as far.
spec fn has_progress_of(kept: Job, job: Job) -> Bool {
  match job {
    :chase(chase) =>
      kept is :chase(later) and later.start == chase.start and later.steps >= chase.steps
    :survey(survey) => {
      :survey(later) = kept else return false
      gain = later.findings.palindromes
        + later.findings.candidates
        - (survey.findings.palindromes + survey.findings.candidates)
      later.plan.first == survey.plan.first
        and later.plan.digits == survey.plan.digits
        and (gain > 0 or (gain == 0 and later.steps_of_next() >= survey.steps_of_next()))
    }
  }
}

data Replacement { file: List<u8>, found: OtherGoal? }

// Returns what the file should hold once the job is saved, or none if it has another job.
fn replacement(contents: [u8]?, job: Job) -> Replacement? {
  // What's written can be resumed, and loses neither this run's progress nor the file's. A survey's
  // reader builds a Map, so it isn't known to return, and is only supposed to.
  claim if result?.file is some(file) and job is :chase(_) { checkpoint.decode(file) is not none }
  claim if result?.file is some(file) and checkpoint.decode(file) returns decoded {
    decoded is some(kept) and has_progress_of(kept, job)
  }

  claim if result?.file is some(file)
      and contents is some(earlier)
      and checkpoint.decode(earlier) is some(saved)
      and checkpoint.decode(file) returns decoded {
    decoded is some(kept) and has_progress_of(kept, saved)
  }

  // Nor is it made up: it's this very job, or else what the file had, if that's further on.
  claim if result?.file is some(file) and checkpoint.decode(file) returns decoded {
    decoded is some(kept)
      and (kept == job
        or (not has_progress_of(job, kept) and contents is some(earlier) and file == earlier))
  }

  claim if result is none {
    contents is some(earlier)
      and checkpoint.decode(earlier) is some(saved)
      and not has_progress_of(saved, job)
      and not has_progress_of(job, saved)
  }

  // No goal is dropped unnoticed, whether it's the file's or this job's.
  claim if result is some(replaced)
      and contents is some(earlier)
      and checkpoint.decode(earlier) is some(saved) {
    replaced.found?.goal == if saved.goal() == job.goal() { none } else { some(saved.goal()) }
  }

  var found: OtherGoal? = none
  if contents is some(file) and checkpoint.decode(file) is some(saved) {
    if not saved.is_same_as(job) { return none }

    is_kept = saved.is_ahead_of(job)
    if saved.goal() != job.goal() { found = OtherGoal { goal: saved.goal(), is_kept } }
    if is_kept { return Replacement { file: copy file, found } }
  }

  proof checkpoint.a_job_reads_back(job)
  Replacement { file: checkpoint.encode(job), found }
}
