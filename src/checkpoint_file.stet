// Keeps a job in a file. Every write replaces the file whole, so a crash can't leave half of one.
import error
import file_changes
import io
import ./checkpoint
import ./job { Goal, Job }

// Another run may be suspended in the middle of a save, and signals are held while this one waits.
const max_save_wait = 5s

// A run's hold on its checkpoint, which it gets by making its first save.
pub type CheckpointFile { pub readonly path: Path, other_goal: OtherGoal = :unseen }

// A save may find a goal in the file that isn't its own job's. The user is told of that only once.
type OtherGoal = unseen | untold(Goal) | told

// Returns the latest other goal that a save has found, unless the user has been told of one.
pub fn CheckpointFile.untold_goal(self) -> Goal? {
  if @other_goal is :untold(goal) { goal } else { none }
}

pub fn CheckpointFile.mark_told(edit self) { @other_goal = :told }

// Makes a new job's first save. It never overwrites, so repeating a command can't wipe out the
// progress that it made.
pub fn create(path: Path, job: Job) -> CheckpointFile {
  claim never uses files except [io.save_new]
  claim before io.save_new(to, file, _) { to == path and checkpoint.decode(file) == job }
  claim if succeeds { io.save_new returned _ and result.path == path }

  proof checkpoint.a_job_reads_back(job)
  io.save_new(path, checkpoint.encode(job)) catch io.Error { reason: :exists, .. } {
    fail error.other("{path} already exists, so resume it or choose another name")
  }

  CheckpointFile { path }
}

pub fn load(path: Path) -> Job {
  claim if succeeds {
    any io.read(from, _) returned file { from == path and checkpoint.decode(file) == result }
  }

  checkpoint.decode(io.read(path)) else fail error.other("{path} is damaged, or isn't a checkpoint")
}

// Makes a resumed job's first save. That records any goal that it has in place of `loaded_goal`,
// and finds out before the work whether it can be saved.
pub fn reopen(path: Path, job: Job, loaded_goal: Goal) -> CheckpointFile {
  claim never uses files except [save_resumed, rewrite]
  claim if succeeds { result.path == path }

  // No work is begun until the file has really been written.
  claim if succeeds {
    any save_resumed(to, saved, _) returned first {
      to == path
        and identical(saved, job)
        and (first.is_written or job.is_over() or rewrite(path) returned _)
    }
  }

  first = save_resumed(path, job, loaded_goal)
  if not first.is_written and not job.is_over() { rewrite(path) }
  CheckpointFile { path, other_goal: first.other_goal }
}

// The file isn't written if that would change nothing.
data FirstSave { is_written: Bool = false, other_goal: OtherGoal = :unseen }

// Waits for its turn as long as it takes, since signals aren't held yet.
fn save_resumed(path: Path, job: Job, loaded_goal: Goal) -> FirstSave {
  claim never uses files except [io.update]
  claim if succeeds { io.update(path: path) returned _ }

  var first = FirstSave {}
  io.update(path, contents => {
    claim if succeeds { replacement(contents, job)?.file == result }

    Replacement { file, other_goal } =
      replacement(contents, job) else fail clash(path, contents, job)
    first.is_written = contents != file[..]
    if other_goal is some(goal) {
      // To replace the goal that was loaded is just what the user asked for.
      is_asked_for = first.is_written and goal == loaded_goal
      first.other_goal = if is_asked_for { :unseen } else { :untold(goal) }
    }

    file
  })

  first
}

// Makes a later save. Another run may have written the file meanwhile, so this takes its turn and
// looks before replacing it. Any other goal that it finds is noted, even if it then can't write.
pub fn CheckpointFile.save(edit self, job: Job) {
  claim never uses files except [io.update]
  claim @path == old @path
  claim if succeeds { io.update(path: old @path) returned _ }

  path = @path
  io.update(path, wait: max_save_wait, contents => {
    claim if succeeds { replacement(contents, job)?.file == result }

    Replacement { file, other_goal } =
      replacement(contents, job) else fail clash(path, contents, job)
    if other_goal is some(goal) and @other_goal is not :told { @other_goal = :untold(goal) }
    file
  })
}

// Writes the file again just as it is, to find out whether it can be written.
fn rewrite(path: Path) {
  claim never uses files except [files.read, file_changes.Snapshot.replace_if_unchanged]
  claim before file_changes.Snapshot.replace_if_unchanged(seen, to, file, _) {
    to == path and seen.bytes is some(contents) and contents == file
  }

  claim if succeeds { file_changes.Snapshot.replace_if_unchanged returned _ }

  loop {
    seen = file_changes.snapshot(path)
    contents = seen.bytes else fail io.error(path, :missing)

    // That another run has just saved doesn't show that this one can.
    seen.replace_if_unchanged(path, contents) catch io.Error { reason: :changed, .. } { continue }
    return
  }
}

fn clash(path: Path, contents: [u8]?, job: Job) -> error.Error {
  holds_survey = contents is some(file) and checkpoint.decode(file) is some(:survey(_))
  match (holds_survey, job is :survey(_)) {
    (false, false) => error.other("{path} now holds a different chase")
    (false, true) => error.other("{path} now holds a chase")
    (true, false) => error.other("{path} now holds a survey")
    (true, true) => error.other("{path} now holds a different survey")
  }
}

// `kept` is the same chase or survey as `job`, and has come at least as far.
spec fn has_progress_of(kept: Job, job: Job) -> Bool {
  match job {
    :chase(chase) =>
      kept is :chase(later) and later.start == chase.start and later.steps >= chase.steps
    :survey(survey) => {
      :survey(later) = kept else return false
      gain = later.findings.palindromes
        + later.findings.candidates
        - (survey.findings.palindromes + survey.findings.candidates)
      later.plan.first == survey.plan.first
        and later.plan.digits == survey.plan.digits
        and (gain > 0 or (gain == 0 and later.steps_of_next() >= survey.steps_of_next()))
    }
  }
}

data Replacement { file: List<u8>, other_goal: Goal? }

// Returns what the file should hold once the job is saved, or none if it has another job.
fn replacement(contents: [u8]?, job: Job) -> Replacement? {
  // What's written can be resumed, and loses neither this run's progress nor the file's. A survey's
  // reader builds a Map, so it isn't known to return, and is only supposed to.
  claim if result?.file is some(file) and job is :chase(_) { checkpoint.decode(file) is not none }
  claim if result?.file is some(file) and checkpoint.decode(file) returns decoded {
    decoded is some(kept) and has_progress_of(kept, job)
  }

  claim if result?.file is some(file)
      and contents is some(earlier)
      and checkpoint.decode(earlier) is some(saved)
      and checkpoint.decode(file) returns decoded {
    decoded is some(kept) and has_progress_of(kept, saved)
  }

  // Nor is it made up: it's this very job, or else what the file had, if that's further on.
  claim if result?.file is some(file) and checkpoint.decode(file) returns decoded {
    decoded is some(kept)
      and (kept == job
        or (not has_progress_of(job, kept) and contents is some(earlier) and file == earlier))
  }

  claim if result is none {
    contents is some(earlier)
      and checkpoint.decode(earlier) is some(saved)
      and not has_progress_of(saved, job)
      and not has_progress_of(job, saved)
  }

  // No goal is dropped unnoticed, whether it's the file's or this job's.
  claim if result is some(replaced)
      and contents is some(earlier)
      and checkpoint.decode(earlier) is some(saved) {
    replaced.other_goal == if saved.goal() == job.goal() { none } else { some(saved.goal()) }
  }

  var other_goal: Goal? = none
  if contents is some(file) and checkpoint.decode(file) is some(saved) {
    if not saved.is_same_as(job) { return none }
    if saved.goal() != job.goal() { other_goal = saved.goal() }
    if saved.is_ahead_of(job) { return Replacement { file: copy file, other_goal } }
  }

  proof checkpoint.a_job_reads_back(job)
  Replacement { file: checkpoint.encode(job), other_goal }
}
