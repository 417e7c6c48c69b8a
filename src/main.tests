// These tests run the real main on a simulated machine.
import server/scenarios {
  CommandResult, HostProcess, read_file_bytes, run_command, start_command, write_file,
}
import ./checkpoint
import ./output { max_piece_size }
import ./samples { random_digits }
import ./schoolbook

pub fn with_tool(scene: fn()) { scenarios.run(main, autostart: false, scene) }

pub fn refusal(message: Str) -> CommandResult {
  CommandResult { exit_code: 1, stderr: "marathon: {message}\n" }
}

// In each of these, 196's chase takes several batches. Simulated time only passes during a save.
pub const long_chase = "start 196 --digits 5000"
pub const long_survey = "survey 190 200 --digits 8000"

// Returns the steps that the file "saved" has of a chase, or of a survey's next number.
pub fn saved_steps() -> Int {
  file = read_file_bytes("saved") else return 0
  job = checkpoint.decode(file) else panic("a checkpoint was seen half written")
  match job {
    :chase(chase) => chase.steps
    :survey(survey) => survey.position().1
  }
}

// Starts a run that saves after every batch, and returns once "saved" has some of its steps.
pub fn start_long_run(command: Str) -> HostProcess {
  process = start_command("{command} -c saved --save-every 0s")
  while saved_steps() == 0 {
    expect process.exit_code() is none
    scenarios.wait(1ms)
  }

  process
}

test "a chase prints its last number, and says why it ended" with scenarios {
  with_tool(() => {
    expect run_command("start 89") == CommandResult {
      stdout: "8813200023188\n",
      stderr: "89 reaches a palindrome of 13 digits after 24 steps.\n",
    }

    expect run_command("start 196 --steps 1") == CommandResult {
      stdout: "887\n",
      stderr: "Reached the step limit. 196 has 3 digits after 1 step, and no palindrome yet.\n",
    }

    expect run_command("start 196 --digits 5 --steps 9") == CommandResult {
      stdout: "13783\n",
      stderr: "Reached the digit limit. 196 has 5 digits after 4 steps, and no palindrome yet.\n",
    }

    expect run_command("start 00196 -s 0").stdout == "196\n"
    expect run_command("start 0121") == CommandResult {
      stdout: "242\n",
      stderr: "121 reaches a palindrome of 3 digits after 1 step.\n",
    }
  })
}

test "the starting number can come from a file" with scenarios {
  with_tool(() => {
    write_file("lines", "109\r\n11\n")
    write_file("words", "one hundred")
    expect run_command("start --from lines").stdout == "4668731596684224866951378664\n"
    expect run_command("start --from words")
      == refusal("\"words\" doesn't hold a number in decimal digits")
    expect run_command("start --from missing") == refusal("\"missing\": no such file or folder")
  })
}

test "a command line that makes no sense is refused" with scenarios {
  with_tool(() => {
    for (arguments, message) in [
      ("start", "either a NUMBER or --from FILE"),
      ("start 196 --from lines", "either a NUMBER or --from FILE"),
      ("start -196", "only have the digits 0 to 9"),
      ("start 196 --steps -1", "can't be negative"),
      ("survey 10 9", "FIRST can't be above LAST"),
      ("survey 10 009", "FIRST can't be above LAST"),
      ("survey -1 9", "only have the digits 0 to 9"),
      ("survey 1 1,000", "only have the digits 0 to 9"),
      ("survey 1", "LAST"),
      ("survey 1 9 --steps 5", "--steps"),
      ("survey 1 9 --digits -1", "can't be negative"),
    ] {
      result = run_command(arguments)
      expect result.exit_code == 2 and result.stdout == "" and result.stderr.contains(message)
    }
  })
}

test "a number that's printed in several pieces is whole" with scenarios {
  text = random_digits(2 * max_piece_size + each(-16, -1, 0, 1, 16), "0123456789", 1)
  with_tool(() => {
    write_file("long", text)
    expect run_command("start --from long --steps 0").stdout == text + "\n"
  })
}

test "only a terminal gets a long number in short" with scenarios {
  with_tool(() => {
    write_file("long", "1" + "0".repeat(1000))
    expect run_command("start --from long").stdout == "1" + "0".repeat(999) + "1\n"

    process = start_command("start --from long", has_terminal: true)
    expect process.wait_for_exit(1m) == 0
    expect process.terminal_output().contains("\n100000000000...000000000001")
  })
}

test "a chase in legs ends as an unbroken one does" (start: u32, legs: [u8; 3]) with scenarios {
  with_tool(() => {
    var steps = Int(legs[0])
    var last = run_command("start {start} -c saved -s {steps}")
    for leg in legs[1..] {
      steps += leg
      last = run_command("resume saved -s {steps}")
    }

    expect last.exit_code == 0 and last == run_command("start {start} -s {steps}")
    expect run_command("show saved").stdout == last.stdout
  })
}

test "a resumed chase keeps its limits until it's given new ones" with scenarios {
  with_tool(() => {
    first = run_command("start 196 -c saved --steps 3")
    expect run_command("resume saved") == first
    second = run_command("resume saved --digits 20")
    expect second == run_command("start 196 --digits 20")
    expect run_command("resume saved") == second
    expect run_command("resume saved --steps 1").stdout == second.stdout
  })
}

test "a new step limit lifts the digit limit, and a lower one winds nothing back" with scenarios {
  var expected = "196"
  for _ in 0..5200 { expected = schoolbook.reverse_and_add(expected) }
  expect expected.starts_with("735709176489244") and expected.ends_with("333093680917526")

  with_tool(() => {
    first = run_command("start 196 --digits 5 --steps 9 --checkpoint saved")
    expect first.exit_code == 0 and first.stdout == "13783\n"
    expect first.stderr.contains("digit limit")
    for steps in [5200, 3] {
      expect run_command("resume saved --steps {steps}") == CommandResult {
        stdout: "{expected}\n",
        stderr: "Reached the step limit. "
          + "196 has 2,172 digits after 5,200 steps, and no palindrome yet.\n",
      }
    }
  })
}

test "show says where a chase stands" with scenarios {
  with_tool(() => {
    _ = run_command("start 196 -c saved --steps 3")
    expect run_command("show saved") == CommandResult {
      stdout: "7436\n",
      stderr: "196 has 4 digits after 3 steps, and no palindrome yet.\n",
    }
  })
}

test "a damaged checkpoint is refused and left alone" with scenarios {
  first = each("start 196 -c saved --steps 100", "survey 190 200 -c saved")
  with_tool(() => {
    _ = run_command(first)
    var file = read_file_bytes("saved") else panic("nothing was saved")
    file[file.size - 10] ^= 1
    write_file("saved", file)
    for command in ["resume saved -s 200", "resume saved", "show saved"] {
      expect run_command(command) == refusal("\"saved\" is damaged, or isn't a checkpoint")
    }

    expect read_file_bytes("saved") == file
    expect run_command("resume missing") == refusal("\"missing\": no such file or folder")
  })
}

test "a checkpoint with nothing but its heading is refused" with scenarios {
  with_tool(() => {
    write_file("cut", "reverse-and-add checkpoint\n")
    expect run_command("show cut") == refusal("\"cut\" is damaged, or isn't a checkpoint")
  })
}

test "start never overwrites a file" with scenarios {
  with_tool(() => {
    _ = run_command("start 196 -c saved --steps 100")
    before = read_file_bytes("saved")
    expect run_command("start 196 -c saved --steps 5")
      == refusal("\"saved\" already exists, so resume it or choose another name")
    expect read_file_bytes("saved") == before
  })
}

test "a --from file holds one number over any count of lines, as the help says" with scenarios {
  with_tool(() => {
    write_file("wrapped", "196\n879\n")
    expect run_command("start --from wrapped --steps 1").stdout == "1175570\n"
    expect run_command("start --help").stdout.contains("holds one number; white space is skipped")
  })
}
