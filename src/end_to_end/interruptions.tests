// Runs that are cut off by a signal, a kill, a power cut or a failing disk.
import unix
import server/scenarios {
  check_all_or_nothing, power_loss, run_command, set_disk_fault, start_command, write_file,
}
import ../checkpoint
import ../main { long_chase, long_survey, saved_steps, start_long_run, with_tool }
import ../samples { survey_of }

test "a signal saves the chase, which then resumes to the same end" with scenarios {
  signal = each(unix.SignalKind.int, unix.SignalKind.term, unix.SignalKind.hup)
  with_tool(() => {
    process = start_long_run(long_chase)
    process.signal(signal)
    expect process.wait_for_exit(1m) == Int(signal.exit_code())
    expect process.stdout() == ""
    expect process.stderr() == "Interrupted. " + run_command("show saved").stderr
    expect run_command("resume saved") == run_command(long_chase)
  })
}

test "a signal ends a run whenever it comes, and the chase then resumes" with scenarios {
  signal = each(unix.SignalKind.int, unix.SignalKind.term, unix.SignalKind.hup)
  seconds = each(0..=6)
  with_tool(() => {
    // Two batches make three saves, and each of those takes two seconds.
    set_disk_fault(:slow(1s))
    process = start_command("start 196 --steps 4100 -c saved --save-every 0s")
    scenarios.wait(1s * seconds + 500ms)
    expect (process.exit_code() is none) == (seconds < 6)  // So no part of the run is left out.
    if seconds == 6 { return }

    process.signal(signal)
    expect process.wait_for_exit(1m) == Int(signal.exit_code()) and process.stdout() == ""

    // Before the first save is done, there may be nothing to resume.
    if seconds > 0 {
      expect run_command("resume saved") == run_command("start 196 --steps 4100")
    }
  })
}

test "Ctrl-C during the last save still ends the run" with scenarios {
  with_tool(() => {
    set_disk_fault(:slow(1s))  // A save syncs twice, so the last one runs from 2s to 4s.
    process = start_command("start 196 --steps 10 -c saved")
    scenarios.wait(3.5s)
    expect saved_steps() == 10 and process.exit_code() is none
    process.signal(:int)
    expect process.wait_for_exit(1m) == 130
  })
}

test "a survey that's stopped in a long chase keeps its steps, and resumes" with scenarios {
  signal: unix.SignalKind? = each(:int, :term, :hup, none)
  with_tool(() => {
    process = start_long_run(long_survey)
    if signal is some(kind) {
      process.signal(kind)
      expect process.wait_for_exit(1m) == Int(kind.exit_code()) and process.stdout() == ""
      expect process.stderr() == "Interrupted. " + run_command("show saved").stderr
    } else {
      // A save can be seen before it's synced, so only the next one shows that it has finished.
      seen = saved_steps()
      while saved_steps() == seen { scenarios.wait(1ms) }
      power_loss()
      expect saved_steps() >= seen
    }

    expect saved_steps() > 0
    expect run_command("show saved").stdout == run_command("survey 190 195").stdout
    expect run_command("resume saved") == run_command(long_survey)
  })
}

test "after a power cut, the chase resumes to the same end" with scenarios {
  with_tool(() => {
    _ = start_long_run(long_chase)
    power_loss()
    unbroken = run_command(long_chase)
    expect run_command("show saved").stdout.size < unbroken.stdout.size
    expect run_command("resume saved") == unbroken
  })
}

test "whatever fails, the checkpoint is the old one or the new one" with scenarios {
  with_tool(() => {
    _ = run_command("start 196 -c saved --steps 10")
    check_all_or_nothing("resume saved --steps 50", reads: ["show saved"])
  })
}

test "whatever fails, a survey's checkpoint is the old one or the new one" with scenarios {
  with_tool(() => {
    write_file("saved", checkpoint.encode(survey_of(195, 200, 20, 9)))
    check_all_or_nothing("resume saved", reads: ["show saved"])
  })
}

test "whatever fails, a survey whose end is being moved loses nothing" with scenarios {
  (steps, last) = each((999, 205), (9, 195), (9, 197))
  with_tool(() => {
    write_file("saved", checkpoint.encode(survey_of(195, 200, 20, steps)))
    check_all_or_nothing("resume saved --last {last}", reads: ["show saved"])
  })
}
