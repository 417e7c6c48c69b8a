import system { FakeDisk }
import ./chase { Limits }
import ./samples { chase_of, survey_of }

with Fs, Disk, FileInfo, FileControl = FakeDisk.new()

// Saves the job as a run that's under way would, and returns any other goal that it finds.
fn save_job(path: Path, job: Job) -> ignorable Goal? {
  var file = CheckpointFile { path }
  file.save(job)
  file.untold_goal()
}

test "a checkpoint never goes backward" {
  save_job("saved", chase_of(196, 40))
  save_job("saved", chase_of(196, 39))
  expect load("saved") == chase_of(196, 40)
}

test "a save doesn't replace a different chase" {
  _ = create("saved", chase_of(879, 5))
  expect save_job("saved", chase_of(196, 40)) fails error.Error { .. }
  expect load("saved") == chase_of(879, 5)
}

test "a save repairs a file that was damaged during the run" {
  io.save("saved", "noise")
  job = each(chase_of(196, 40), survey_of(190, 200, 9, 30))
  save_job("saved", job)
  expect load("saved") == job
}

test "a survey's checkpoint only goes forward, even within one number's chase" {
  steps = each(0..60)
  (earlier, later) = (survey_of(190, 200, 9, steps), survey_of(190, 200, 9, steps + 1))
  for job in [earlier, later, earlier] { save_job("saved", job) }
  expect load("saved") == later
}

test "a survey with another end is the same survey, and whichever is further on is kept" {
  (behind, ahead) = (survey_of(196, 200, 9, 5), survey_of(196, each(196, 201), 9, each(6, 99)))
  for job in [behind, ahead, behind] { save_job("saved", job) }
  expect load("saved") == ahead
}

test "a save records a new end, even with no new progress" {
  moved = survey_of(196, each(199, 201), 9, 5)
  for job in [survey_of(196, 200, 9, 5), moved] { save_job("saved", job) }
  expect load("saved") == moved
}

test "a survey neither replaces another job, nor is replaced by one" {
  survey = survey_of(196, 200, 9, each(0, 99))
  other = each(chase_of(196, 5), survey_of(195, 200, 9, 5), survey_of(196, 200, 10, 5))
  (saved, job) = each((survey, other), (other, survey))
  _ = create("saved", saved)
  expect save_job("saved", job) fails error.Error { .. }
  expect load("saved") == saved
}

test "a save tells of another goal in the file, even if it can't write" {
  _ = create("saved", chase_of(196, 40))
  theirs = Goal.limits(Limits { steps: 40 })
  expect save_job("saved", chase_of(196, 40)) is none
  expect save_job("saved", chase_of(196, 39)) == theirs and load("saved").goal() == theirs

  Fs.free_bytes = 0
  var file = CheckpointFile { path: "saved" }
  expect file.save(chase_of(196, 41)) fails io.Error { reason: :full, .. }
  expect file.untold_goal() == theirs
}

test "the latest other goal stays untold through later saves, until one has been told" {
  var file = create("saved", chase_of(196, 40))
  for steps in [5, 6] {
    io.save("saved", checkpoint.encode(chase_of(196, steps)))
    for _ in 0..2 { file.save(chase_of(196, 40)) }
    expect file.untold_goal() == Goal.limits(Limits { steps })
  }

  file.mark_told()
  io.save("saved", checkpoint.encode(chase_of(196, 7)))
  file.save(chase_of(196, 40))
  expect file.untold_goal() is none
}

test "a resumed job's first save tells of the goal that was loaded only if the file keeps it" {
  loaded = chase_of(196, 40)
  _ = create("saved", loaded)
  expect reopen("saved", chase_of(196, 39), loaded.goal()).untold_goal() == loaded.goal()
  expect reopen("saved", chase_of(196, 41), loaded.goal()).untold_goal() is none
}
