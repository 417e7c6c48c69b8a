// Two runs on one checkpoint.
import server/scenarios {
  HostProcess, check_concurrent, read_file_bytes, run_command, set_disk_fault, start_command,
  write_file,
}
import ../checkpoint
import ../main { long_chase, long_survey, start_long_run, with_tool }
import ../samples { survey_of }

// Returns a run that's under way, and a second on its checkpoint that got Ctrl-Z after `time`.
fn start_beside_suspended_run(time: Duration) -> (HostProcess, HostProcess) {
  process = start_long_run(long_chase)
  process.signal(:stop)
  suspended = start_command("resume saved --save-every 0s")
  scenarios.wait(time)
  suspended.signal(:stop)
  process.signal(:cont)
  (process, suspended)
}

test "two runs at once act as if one ran after the other" with scenarios {
  (first, second) = each(
    ("resume saved -s 20", "resume saved -s 40"),
    ("resume saved -s 40", "resume saved -s 20"),
    ("start 89 -c new", "start 196 -c new -s 5"),
  )
  with_tool(() => {
    _ = run_command("start 196 -c saved --steps 10")
    check_concurrent(first, second, reads: ["show saved", "show new"])
  })
}

test "a survey and another run at once act as if one ran after the other" with scenarios {
  (first, second) = each(
    ("resume saved", "resume saved"),
    ("survey 1 9 -c new", "survey 1 8 -c new"),
    ("survey 89 89 -c new", "start 89 -c new"),
  )
  with_tool(() => {
    write_file("saved", checkpoint.encode(survey_of(195, 200, 20, 9)))
    check_concurrent(first, second, reads: ["show saved", "show new"])
  })
}

test "runs with different ends share a checkpoint, which keeps the furthest" with scenarios {
  (last, moment) = (each(195, 198, 205), each(0, 20, 50))
  with_tool(() => {
    process = start_long_run(long_survey)
    process.signal(:stop)
    other = start_command("resume saved --last {last} --save-every 0s")
    scenarios.wait(10ms + 1ms * moment)
    process.signal(:cont)

    expect process.wait_for_exit(1m) == 0 and other.wait_for_exit(1m) == 0
    expect process.stdout() == run_command("survey 190 200").stdout
    expect other.stdout() == run_command("survey 190 {last}").stdout
    expect run_command("show saved") == run_command("survey 190 {max(last, 200)} -d 8000")
  })
}

test "a run whose checkpoint is taken by another job leaves it, and still prints" with scenarios {
  (command, other, holding) = each(
    (long_survey, "start 190", "a chase"),
    (long_survey, "survey 190 200", "a different survey"),
    (long_chase, "survey 196 196", "a survey"),
  )
  with_tool(() => {
    _ = run_command("{other} -c other")
    file = read_file_bytes("other") else panic("nothing was saved")
    process = start_long_run(command)
    write_file("saved", file)
    expect process.wait_for_exit(1m) == 1 and read_file_bytes("saved") == file
    expect process.stderr().contains("wasn't saved: \"saved\" now holds {holding}\n")
    expect process.stdout() == run_command(command).stdout
  })
}

test "wherever another run is suspended, both reach the right end" with scenarios {
  moment = each(0..20)
  with_tool(() => {
    (process, suspended) = start_beside_suspended_run(4ms * moment)
    unbroken = run_command(long_chase)
    exit_code = process.wait_for_exit(1m)
    expect exit_code == Int(process.stderr().contains("step 12066 wasn't saved"))
    suspended.signal(:cont)
    expect suspended.wait_for_exit(1m) == 0
    for stdout in [process.stdout(), suspended.stdout(), run_command("show saved").stdout] {
      expect stdout == unbroken.stdout
    }
  })
}

test "Ctrl-C works while another run is suspended in the middle of a save" with scenarios {
  with_tool(() => {
    (process, _) = start_beside_suspended_run(19ms)
    process.signal(:int)
    expect process.wait_for_exit(1m) == 130
    expect process.stderr().contains("wasn't saved")
  })
}

test "Ctrl-C ends a run that's waiting for its first turn at the checkpoint" with scenarios {
  command = each("start 196 -c new -s 20", "resume saved -s 20")
  with_tool(() => {
    _ = run_command("start 196 -c saved -s 10")
    set_disk_fault(:slow(1s))
    suspended = start_command(command)
    scenarios.wait(500ms)
    suspended.signal(:stop)
    process = start_command(command)
    expect process.wait_for_exit(1m) is none
    process.signal(:int)
    expect process.wait_for_exit(1m) == 130
  })
}
