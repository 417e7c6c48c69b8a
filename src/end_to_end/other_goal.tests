// The warning that a save has found another run's LAST or limits in the checkpoint.
import server/scenarios {
  HostProcess, read_file_bytes, run_command, set_disk_fault, start_command, write_file,
}
import ../checkpoint
import ../main { long_chase, long_survey, start_long_run, with_tool }
import ../samples { chase_of, survey_of }

fn warnings(process: HostProcess) -> List<Text> {
  process.stderr().lines().filter(line => line.contains("warning")).map(line => copy line)
}

test "a run warns once of another goal, even if it's quiet, and ends as it would have"
    with scenarios {
  (command, other, theirs, ours) = each(
    (long_survey, "survey 190 190 -d 8000", "LAST 190", "LAST 200"),
    (long_survey, "survey 190 300 -d 8000", "LAST 300", "LAST 200"),
    (long_chase, "start 196 -s 5", "--steps 5", "--digits 5000"),
    (long_chase, "start 196 -s 13000 -d 9000", "--steps 13000 --digits 9000", "--digits 5000"),
  )
  with_tool(() => {
    _ = run_command("{other} -c other")
    process = start_long_run("{command} --quiet")
    write_file("saved", read_file_bytes("other") else panic("nothing was saved"))
    expect process.wait_for_exit(1m) == 0

    alone = run_command(command)
    expect process.stdout() == alone.stdout
    expect process.stderr()
      == "marathon: warning: another run saved the checkpoint with {theirs}, "
        + "but this run has {ours}. The file keeps what the run that's furthest on has.\n"
        + alone.stderr
  })
}

test "a run that undoes a new end says so" with scenarios {
  with_tool(() => {
    process = start_long_run(long_survey)

    // This is what an interrupted `resume saved --last 90000` leaves.
    write_file("saved", checkpoint.encode(survey_of(190, 90_000, 8000, 9)))
    expect process.wait_for_exit(1m) == 0
    expect process.stderr().contains("with LAST 90000, but this run has LAST 200.")
  })
}

test "a run whose only later save is its last still warns, even if it's interrupted"
    with scenarios {
  is_interrupted = each(false, true)
  with_tool(() => {
    set_disk_fault(:slow(1s))  // So the first save's file is there from 1s, and it's done at 2s.
    process = start_command("start 196 -s 10 -c saved")
    scenarios.wait(1.5s)
    write_file("saved", checkpoint.encode(chase_of(196, 5, 50)))
    scenarios.wait(1s)
    if is_interrupted { process.signal(:int) }
    expect process.wait_for_exit(1m) == if is_interrupted { 130 } else { 0 }
    expect warnings(process).size == 1
  })
}

test "a first save warns, unless it just replaces the goal that was loaded" with scenarios {
  // The run loads step 5 of 50, and the file has changed by the time that its turn comes.
  (steps, limit, warns) = each((5, 50, false), (4, 50, false), (6, 50, true), (5, 60, true))
  with_tool(() => {
    write_file("saved", checkpoint.encode(chase_of(196, 5, 50)))
    set_disk_fault(:slow(1s))
    holder = start_command("resume saved")
    scenarios.wait(500ms)
    holder.signal(:stop)
    process = start_command("resume saved -s 70")
    scenarios.wait(2s)
    holder.signal(:kill)
    write_file("saved", checkpoint.encode(chase_of(196, steps, limit)))
    expect process.wait_for_exit(1m) == 0 and warnings(process).size == Int(warns)
  })
}

test "whenever two runs overlap, a new end or limit is either kept or warned of" with scenarios {
  (command, option, old_goal) = each(
    (long_survey, "--last 195", "LAST 200"),
    (long_survey, "--last 198", "LAST 200"),
    (long_survey, "--last 205", "LAST 200"),
    (long_chase, "--steps 9000", "--digits 5000"),
    (long_chase, "--digits 6000", "--digits 5000"),
  )
  (new_goal, moment) = (option.replace("--last", "LAST"), each(0, 20, 50))
  with_tool(() => {
    process = start_long_run("{command} --quiet")
    process.signal(:stop)
    other = start_command("resume saved {option} --save-every 0s --quiet")
    scenarios.wait(10ms + 1ms * moment)
    process.signal(:cont)
    expect process.wait_for_exit(1m) == 0 and other.wait_for_exit(1m) == 0

    told = warnings(process) + warnings(other)
    expect warnings(process).size <= 1 and warnings(other).size <= 1
    expect told.all(line => line.contains(old_goal) and line.contains(new_goal))

    // If the option was kept, giving it again makes no difference.
    file = read_file_bytes("saved")
    is_kept =
      run_command("resume saved {option}").exit_code == 0 and read_file_bytes("saved") == file
    expect is_kept or told.size > 0
  })
}
