// Runs that can't write their checkpoint, from the start or later on.
import file_details
import server/scenarios { main_host, read_file_bytes, run_command, set_disk_fault, write_file }
import ../checkpoint
import ../main { long_chase, refusal, start_long_run, with_tool }
import ../samples { chase_of, survey_of }

type Obstacle = no_space | size_limit | read_only_file | read_only_folder | failing_sync

fn obstruct_saves(obstacle: Obstacle) {
  match obstacle {
    :no_space => set_disk_fault(:full, optional: true)
    :size_limit => main_host().edit_disk(disk => { disk.max_file_size = 20 })
    :read_only_file => main_host().run_function(() => file_details.chmod("saved", 0o444))
    :read_only_folder => main_host().run_function(() => file_details.chmod(".", 0o555))
    :failing_sync => set_disk_fault(:error, optional: true)
  }
}

// A run that has begun ends with a closing sentence, which would be a second line.
fn expect_stop_before_first_step(command: Str) {
  result = run_command(command)
  expect result.exit_code == 1 and result.stdout == "" and result.stderr.lines().size == 1
}

test "whatever keeps it from saving, a new run stops at once" with scenarios {
  with_tool(() => {
    obstruct_saves(each(Obstacle.no_space, :size_limit, :read_only_folder, :failing_sync))
    expect_stop_before_first_step(
      "{each("start 196", "start 196 -s 50", "survey 195 200")} -c saved"
    )
  })
}

test "whatever keeps it from saving, a resume with work to do stops at once" (steps: u8)
    with scenarios {
  (chase, survey) = (chase_of(196, 1 + steps % 40, 50), survey_of(195, 200, 20, steps % 40))
  (job, options) = each(
    (chase, ""),
    (chase, "-s 50"),
    (chase, "-d 50"),
    (survey, ""),
    (survey, "--last 200"),
    (survey, "--last 201"),
  )
  with_tool(() => {
    write_file("saved", checkpoint.encode(job))
    obstruct_saves(each(Obstacle.all))
    expect_stop_before_first_step("resume saved {options}")
    expect read_file_bytes("saved") == checkpoint.encode(job)
  })
}

test "on a full disk, a plain resume stops at once" with scenarios {
  file = checkpoint.encode(each(chase_of(196, 5, 50), survey_of(195, 200, 20, 9)))
  with_tool(() => {
    write_file("saved", file)
    set_disk_fault(:full)
    expect run_command("resume saved") == refusal("\"saved\": the disk is full")
    expect read_file_bytes("saved") == file
  })
}

test "a resume with nothing left to do doesn't need room to save" with scenarios {
  file = checkpoint.encode(each(chase_of(196, 50, 50), survey_of(195, 200, 20, 999)))
  with_tool(() => {
    write_file("saved", file)
    expected = run_command("resume saved")
    obstruct_saves(each(Obstacle.no_space, :size_limit))
    expect expected.exit_code == 0 and run_command("resume saved") == expected
  })
}

test "a disk that fills up costs neither the result nor the last checkpoint" with scenarios {
  with_tool(() => {
    process = start_long_run(long_chase)
    set_disk_fault(:full)
    expect process.wait_for_exit(1m) == 1
    expect process.stderr().contains("wasn't saved")

    set_disk_fault(:ok)
    unbroken = run_command(long_chase)
    expect process.stdout() == unbroken.stdout
    expect run_command("resume saved") == unbroken
  })
}
