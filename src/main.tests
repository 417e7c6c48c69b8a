// These tests run the real main on a simulated machine.
import ./checkpoint
import ./samples { random_digits, survey_of }
import ./schoolbook
import server/scenarios {
  CommandResult, HostProcess, check_all_or_nothing, check_concurrent, power_loss, read_file_bytes,
  run_command, set_disk_fault, start_command, write_file,
}

fn with_tool(scene: fn()) { scenarios.run(main, autostart: false, scene) }

fn refusal(message: Str) -> CommandResult {
  CommandResult { exit_code: 1, stderr: "marathon: {message}\n" }
}

test "a chase prints its last number, and says why it ended" with scenarios {
  with_tool(() => {
    expect run_command("start 89") == CommandResult {
      stdout: "8813200023188\n",
      stderr: "89 reaches a palindrome of 13 digits after 24 steps.\n",
    }

    expect run_command("start 196 --steps 1") == CommandResult {
      stdout: "887\n",
      stderr: "Reached the step limit. 196 has 3 digits after 1 step, and no palindrome yet.\n",
    }

    expect run_command("start 196 --digits 5 --steps 9") == CommandResult {
      stdout: "13783\n",
      stderr: "Reached the digit limit. 196 has 5 digits after 4 steps, and no palindrome yet.\n",
    }

    expect run_command("start 00196 -s 0").stdout == "196\n"
  })
}

test "the starting number can come from a file" with scenarios {
  with_tool(() => {
    write_file("lines", "109\r\n11\n")
    write_file("words", "one hundred")
    expect run_command("start --from lines").stdout == "4668731596684224866951378664\n"
    expect run_command("start --from words")
      == refusal("\"words\" doesn't hold a number in decimal digits")
    expect run_command("start --from missing") == refusal("\"missing\": no such file or folder")
  })
}

test "a command line that makes no sense is refused" with scenarios {
  with_tool(() => {
    for (arguments, message) in [
      ("start", "either a NUMBER or --from FILE"),
      ("start 196 --from lines", "either a NUMBER or --from FILE"),
      ("start -196", "only have the digits 0 to 9"),
      ("start 196 --steps -1", "can't be negative"),
    ] {
      result = run_command(arguments)
      expect result.exit_code == 2 and result.stdout == "" and result.stderr.contains(message)
    }
  })
}

test "a number that's printed in several pieces is whole" with scenarios {
  text = random_digits(2 * max_piece_size + each(-16, -1, 0, 1, 16), "0123456789", 1)
  with_tool(() => {
    write_file("long", text)
    expect run_command("start --from long --steps 0").stdout == text + "\n"
  })
}

test "only a terminal gets a long number in short" with scenarios {
  with_tool(() => {
    write_file("long", "1" + "0".repeat(1000))
    expect run_command("start --from long").stdout == "1" + "0".repeat(999) + "1\n"

    process = start_command("start --from long", has_terminal: true)
    expect process.wait_for_exit(1m) == 0
    expect process.terminal_output().contains("\n100000000000...000000000001")
  })
}

test "a chase in legs ends as an unbroken one does" (start: u32, legs: [u8; 3]) with scenarios {
  with_tool(() => {
    var steps = Int(legs[0])
    var last = run_command("start {start} -c saved -s {steps}")
    for leg in legs[1..] {
      steps += leg
      last = run_command("resume saved -s {steps}")
    }

    expect last.exit_code == 0 and last == run_command("start {start} -s {steps}")
    expect run_command("show saved").stdout == last.stdout
  })
}

test "a resumed chase keeps its limits until it's given new ones" with scenarios {
  with_tool(() => {
    first = run_command("start 196 -c saved --steps 3")
    expect run_command("resume saved") == first
    second = run_command("resume saved --digits 20")
    expect second == run_command("start 196 --digits 20")
    expect run_command("resume saved") == second
    expect run_command("resume saved --steps 1").stdout == second.stdout
  })
}

test "show says where a chase stands" with scenarios {
  with_tool(() => {
    _ = run_command("start 196 -c saved --steps 3")
    expect run_command("show saved") == CommandResult {
      stdout: "7436\n",
      stderr: "196 has 4 digits after 3 steps, and no palindrome yet.\n",
    }
  })
}

test "a damaged checkpoint is refused and left alone" with scenarios {
  with_tool(() => {
    _ = run_command("start 196 -c saved --steps 100")
    var file = read_file_bytes("saved") else panic("nothing was saved")
    file[file.size - 10] ^= 1
    write_file("saved", file)
    for command in ["resume saved -s 200", "show saved"] {
      expect run_command(command) == refusal("\"saved\" is damaged, or isn't a checkpoint")
    }

    expect read_file_bytes("saved") == file
    expect run_command("resume missing") == refusal("\"missing\": no such file or folder")
  })
}

test "start never overwrites a file" with scenarios {
  with_tool(() => {
    _ = run_command("start 196 -c saved --steps 100")
    before = read_file_bytes("saved")
    expect run_command("start 196 -c saved --steps 5")
      == refusal("\"saved\" already exists, so resume it or choose another name")
    expect read_file_bytes("saved") == before
  })
}

test "a full disk is found before any work is done" with scenarios {
  with_tool(() => {
    set_disk_fault(:full)
    result = run_command("start 196 -c saved")
    expect result.exit_code == 1 and result.stdout == ""
  })
}

test "whatever fails, the checkpoint is the old one or the new one" with scenarios {
  with_tool(() => {
    _ = run_command("start 196 -c saved --steps 10")
    check_all_or_nothing("resume saved --steps 50", reads: ["show saved"])
  })
}

test "two runs at once act as if one ran after the other" with scenarios {
  (first, second) = each(
    ("resume saved -s 20", "resume saved -s 40"),
    ("resume saved -s 40", "resume saved -s 20"),
    ("start 89 -c new", "start 196 -c new -s 5"),
  )
  with_tool(() => {
    _ = run_command("start 196 -c saved --steps 10")
    check_concurrent(first, second, reads: ["show saved", "show new"])
  })
}

// This takes several batches, and saves after each. Simulated time only passes while it saves.
const long_chase = "start 196 --digits 5000"

fn saved_steps() -> Int {
  file = read_file_bytes("saved") else return 0
  job = checkpoint.decode(file) else panic("a checkpoint was seen half written")
  match job {
    :chase(chase) => chase.steps
    :survey(survey) => survey.position().1
  }
}

fn start_long_chase() -> HostProcess {
  process = start_command("{long_chase} -c saved --save-every 0s")
  while saved_steps() == 0 {
    expect process.exit_code() is none
    scenarios.wait(1ms)
  }

  process
}

test "a signal saves the chase, which then resumes to the same end" with scenarios {
  signal = each(unix.SignalKind.int, unix.SignalKind.term, unix.SignalKind.hup)
  with_tool(() => {
    process = start_long_chase()
    process.signal(signal)
    expect process.wait_for_exit(1m) == Int(signal.exit_code())
    expect process.stdout() == ""
    expect process.stderr() == "Interrupted. " + run_command("show saved").stderr
    expect run_command("resume saved") == run_command(long_chase)
  })
}

test "Ctrl-C during the last save still ends the run" with scenarios {
  with_tool(() => {
    set_disk_fault(:slow(1s))  // A save syncs twice, so the last one runs from 2s to 4s.
    process = start_command("start 196 --steps 10 -c saved")
    scenarios.wait(3.5s)
    expect saved_steps() == 10 and process.exit_code() is none
    process.signal(:int)
    expect process.wait_for_exit(1m) == 130
  })
}

test "a signal ends a run whenever it comes, and the chase then resumes" with scenarios {
  signal = each(unix.SignalKind.int, unix.SignalKind.term, unix.SignalKind.hup)
  seconds = each(0..=6)
  with_tool(() => {
    // Two batches make three saves, and each of those takes two seconds.
    set_disk_fault(:slow(1s))
    process = start_command("start 196 --steps 4100 -c saved --save-every 0s")
    scenarios.wait(1s * seconds + 500ms)
    expect (process.exit_code() is none) == (seconds < 6)  // So no part of the run is left out.
    if seconds == 6 { return }

    process.signal(signal)
    expect process.wait_for_exit(1m) == Int(signal.exit_code()) and process.stdout() == ""

    // Before the first save is done, there may be nothing to resume.
    if seconds > 0 {
      expect run_command("resume saved") == run_command("start 196 --steps 4100")
    }
  })
}

test "after a power cut, the chase resumes to the same end" with scenarios {
  with_tool(() => {
    _ = start_long_chase()
    power_loss()
    unbroken = run_command(long_chase)
    expect run_command("show saved").stdout.size < unbroken.stdout.size
    expect run_command("resume saved") == unbroken
  })
}

test "a disk that fills up costs neither the result nor the last checkpoint" with scenarios {
  with_tool(() => {
    process = start_long_chase()
    set_disk_fault(:full)
    expect process.wait_for_exit(1m) == 1
    expect process.stderr().contains("wasn't saved")

    set_disk_fault(:ok)
    unbroken = run_command(long_chase)
    expect process.stdout() == unbroken.stdout
    expect run_command("resume saved") == unbroken
  })
}

// Returns a run that's under way, and a second on its checkpoint that got Ctrl-Z after `time`.
fn start_beside_suspended_run(time: Duration) -> (HostProcess, HostProcess) {
  process = start_long_chase()
  process.signal(:stop)
  suspended = start_command("resume saved --save-every 0s")
  scenarios.wait(time)
  suspended.signal(:stop)
  process.signal(:cont)
  (process, suspended)
}

test "Ctrl-C works while another run is suspended in the middle of a save" with scenarios {
  with_tool(() => {
    (process, _) = start_beside_suspended_run(19ms)
    process.signal(:int)
    expect process.wait_for_exit(1m) == 130
    expect process.stderr().contains("wasn't saved")
  })
}

test "wherever another run is suspended, both reach the right end" with scenarios {
  moment = each(0..20)
  with_tool(() => {
    (process, suspended) = start_beside_suspended_run(4ms * moment)
    unbroken = run_command(long_chase)
    exit_code = process.wait_for_exit(1m)
    expect exit_code == Int(process.stderr().contains("step 12066 wasn't saved"))
    suspended.signal(:cont)
    expect suspended.wait_for_exit(1m) == 0
    for stdout in [process.stdout(), suspended.stdout(), run_command("show saved").stdout] {
      expect stdout == unbroken.stdout
    }
  })
}

test "Ctrl-C ends a run that's waiting for its first turn at the checkpoint" with scenarios {
  command = each("start 196 -c new -s 20", "resume saved -s 20")
  with_tool(() => {
    _ = run_command("start 196 -c saved -s 10")
    set_disk_fault(:slow(1s))
    suspended = start_command(command)
    scenarios.wait(500ms)
    suspended.signal(:stop)
    process = start_command(command)
    expect process.wait_for_exit(1m) is none
    process.signal(:int)
    expect process.wait_for_exit(1m) == 130
  })
}

test "progress is a line at a time in a log, redrawn on a terminal, and absent if quiet"
    with scenarios {
  with_tool(() => {
    set_disk_fault(:slow(2s))  // This makes time pass between the batches.
    command = "{long_chase} --save-every 0s -c"
    conclusion =
      "Reached the digit limit. 196 has 5,000 digits after 12,066 steps, and no palindrome yet."

    logged = run_command("{command} a").stderr.lines()
    expect logged.size > 1 and logged.last() == conclusion
    expect logged[..logged.size - 1].all(line => line.starts_with("[#") and line.ends_with(" left"))

    expect run_command("{command} b --quiet").stderr == "{conclusion}\n"

    process = start_command("{command} c", has_terminal: true)
    expect process.wait_for_exit(10m) == 0
    expect process.terminal_output().contains(" left\x1b[?7h\r\x1b[K{conclusion}")
  })
}

test "show reports a survey's finished numbers, and resume reports them all" with scenarios {
  (steps, finished, standing) = each(
    (0, 0, "has finished 0 numbers, and 0 steps of the next"),
    (1, 0, "has finished 0 numbers, and 1 step of the next"),
    (9, 1, "has finished 1 number, and 5 steps of the next"),
    (9999, 106, "is complete after 106 numbers"),
  )
  with_tool(() => {
    write_file("saved", checkpoint.encode(survey_of(195, 300, 20, steps)))
    expect run_command("show saved") == CommandResult {
      stdout: schoolbook.survey_report(195, finished, 20),
      stderr: "The survey of 195 to 300, with a limit of 20 digits, {standing}.\n",
    }

    for command in ["resume saved", "show saved", "resume saved"] {
      expect run_command(command) == CommandResult {
        stdout: schoolbook.survey_report(195, 106, 20),
        stderr: "The survey of 195 to 300, with a limit of 20 digits, is complete after 106 numbers.\n",
      }
    }
  })
}

test "a survey can't be resumed with a limit" with scenarios {
  file = checkpoint.encode(survey_of(195, 300, 20, each(9, 9999)))
  with_tool(() => {
    write_file("saved", file)
    for limit in ["--steps 500", "--digits 20"] {
      result = run_command("resume saved {limit}")
      expect result.exit_code == 2 and result.stdout == "" and read_file_bytes("saved") == file
    }
  })
}
