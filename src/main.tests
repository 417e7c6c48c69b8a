// These tests run the real main on a simulated machine.
import server/scenarios {
  CommandResult, HostProcess, read_file_bytes, run_command, set_disk_fault, start_command,
  write_file,
}
import ./checkpoint
import ./output { max_piece_size }
import ./samples { random_digits, survey_of }
import ./schoolbook

pub fn with_tool(scene: fn()) { scenarios.run(main, autostart: false, scene) }

pub fn refusal(message: Str) -> CommandResult {
  CommandResult { exit_code: 1, stderr: "marathon: {message}\n" }
}

// In each of these, 196's chase takes several batches. Simulated time only passes during a save.
pub const long_chase = "start 196 --digits 5000"
pub const long_survey = "survey 190 200 --digits 8000"

// Returns the steps that the file "saved" has of a chase, or of a survey's next number.
pub fn saved_steps() -> Int {
  file = read_file_bytes("saved") else return 0
  job = checkpoint.decode(file) else panic("a checkpoint was seen half written")
  match job {
    :chase(chase) => chase.steps
    :survey(survey) => survey.position().1
  }
}

// Starts a run that saves after every batch, and returns once "saved" has some of its steps.
pub fn start_long_run(command: Str) -> HostProcess {
  process = start_command("{command} -c saved --save-every 0s")
  while saved_steps() == 0 {
    expect process.exit_code() is none
    scenarios.wait(1ms)
  }

  process
}

test "a chase prints its last number, and says why it ended" with scenarios {
  with_tool(() => {
    expect run_command("start 89") == CommandResult {
      stdout: "8813200023188\n",
      stderr: "89 reaches a palindrome of 13 digits after 24 steps.\n",
    }

    expect run_command("start 196 --steps 1") == CommandResult {
      stdout: "887\n",
      stderr: "Reached the step limit. 196 has 3 digits after 1 step, and no palindrome yet.\n",
    }

    expect run_command("start 196 --digits 5 --steps 9") == CommandResult {
      stdout: "13783\n",
      stderr: "Reached the digit limit. 196 has 5 digits after 4 steps, and no palindrome yet.\n",
    }

    expect run_command("start 00196 -s 0").stdout == "196\n"
    expect run_command("start 0121") == CommandResult {
      stdout: "242\n",
      stderr: "121 reaches a palindrome of 3 digits after 1 step.\n",
    }
  })
}

test "the starting number can come from a file" with scenarios {
  with_tool(() => {
    write_file("lines", "109\r\n11\n")
    write_file("words", "one hundred")
    expect run_command("start --from lines").stdout == "4668731596684224866951378664\n"
    expect run_command("start --from words")
      == refusal("\"words\" doesn't hold a number in decimal digits")
    expect run_command("start --from missing") == refusal("\"missing\": no such file or folder")
  })
}

test "a command line that makes no sense is refused" with scenarios {
  with_tool(() => {
    for (arguments, message) in [
      ("start", "either a NUMBER or --from FILE"),
      ("start 196 --from lines", "either a NUMBER or --from FILE"),
      ("start -196", "only have the digits 0 to 9"),
      ("start 196 --steps -1", "can't be negative"),
      ("survey 10 9", "FIRST can't be above LAST"),
      ("survey 10 009", "FIRST can't be above LAST"),
      ("survey -1 9", "only have the digits 0 to 9"),
      ("survey 1 1,000", "only have the digits 0 to 9"),
      ("survey 1", "LAST"),
      ("survey 1 9 --steps 5", "--steps"),
      ("survey 1 9 --digits -1", "can't be negative"),
    ] {
      result = run_command(arguments)
      expect result.exit_code == 2 and result.stdout == "" and result.stderr.contains(message)
    }
  })
}

test "a number that's printed in several pieces is whole" with scenarios {
  text = random_digits(2 * max_piece_size + each(-16, -1, 0, 1, 16), "0123456789", 1)
  with_tool(() => {
    write_file("long", text)
    expect run_command("start --from long --steps 0").stdout == text + "\n"
  })
}

test "only a terminal gets a long number in short" with scenarios {
  with_tool(() => {
    write_file("long", "1" + "0".repeat(1000))
    expect run_command("start --from long").stdout == "1" + "0".repeat(999) + "1\n"

    process = start_command("start --from long", has_terminal: true)
    expect process.wait_for_exit(1m) == 0
    expect process.terminal_output().contains("\n100000000000...000000000001")
  })
}

test "a chase in legs ends as an unbroken one does" (start: u32, legs: [u8; 3]) with scenarios {
  with_tool(() => {
    var steps = Int(legs[0])
    var last = run_command("start {start} -c saved -s {steps}")
    for leg in legs[1..] {
      steps += leg
      last = run_command("resume saved -s {steps}")
    }

    expect last.exit_code == 0 and last == run_command("start {start} -s {steps}")
    expect run_command("show saved").stdout == last.stdout
  })
}

test "a resumed chase keeps its limits until it's given new ones" with scenarios {
  with_tool(() => {
    first = run_command("start 196 -c saved --steps 3")
    expect run_command("resume saved") == first
    second = run_command("resume saved --digits 20")
    expect second == run_command("start 196 --digits 20")
    expect run_command("resume saved") == second
    expect run_command("resume saved --steps 1").stdout == second.stdout
  })
}

test "a new step limit lifts the digit limit, and a lower one winds nothing back" with scenarios {
  var expected = "196"
  for _ in 0..5200 { expected = schoolbook.reverse_and_add(expected) }
  expect expected.starts_with("735709176489244") and expected.ends_with("333093680917526")

  with_tool(() => {
    first = run_command("start 196 --digits 5 --steps 9 --checkpoint saved")
    expect first.exit_code == 0 and first.stdout == "13783\n"
    expect first.stderr.contains("digit limit")
    for steps in [5200, 3] {
      expect run_command("resume saved --steps {steps}") == CommandResult {
        stdout: "{expected}\n",
        stderr: "Reached the step limit. "
          + "196 has 2,172 digits after 5,200 steps, and no palindrome yet.\n",
      }
    }
  })
}

test "show says where a chase stands" with scenarios {
  with_tool(() => {
    _ = run_command("start 196 -c saved --steps 3")
    expect run_command("show saved") == CommandResult {
      stdout: "7436\n",
      stderr: "196 has 4 digits after 3 steps, and no palindrome yet.\n",
    }
  })
}

test "a damaged checkpoint is refused and left alone" with scenarios {
  first = each("start 196 -c saved --steps 100", "survey 190 200 -c saved")
  with_tool(() => {
    _ = run_command(first)
    var file = read_file_bytes("saved") else panic("nothing was saved")
    file[file.size - 10] ^= 1
    write_file("saved", file)
    for command in ["resume saved -s 200", "resume saved", "show saved"] {
      expect run_command(command) == refusal("\"saved\" is damaged, or isn't a checkpoint")
    }

    expect read_file_bytes("saved") == file
    expect run_command("resume missing") == refusal("\"missing\": no such file or folder")
  })
}

test "a checkpoint with nothing but its heading is refused" with scenarios {
  with_tool(() => {
    write_file("cut", "reverse-and-add checkpoint\n")
    expect run_command("show cut") == refusal("\"cut\" is damaged, or isn't a checkpoint")
  })
}

test "start never overwrites a file" with scenarios {
  with_tool(() => {
    _ = run_command("start 196 -c saved --steps 100")
    before = read_file_bytes("saved")
    expect run_command("start 196 -c saved --steps 5")
      == refusal("\"saved\" already exists, so resume it or choose another name")
    expect read_file_bytes("saved") == before
  })
}

test "an extended survey joins its threads, and its records carry on" with scenarios {
  with_tool(() => {
    records = "record 190 7 45254\nrecord 193 8 233332\n"
      + "record 266 11 88555588\nrecord 276 15 8836886388\n"
    expect run_command("survey 190 294 --digits 12 --checkpoint saved").stdout
      == "{records}seed 196 1\nseed 286 1\nsurveyed 105 palindromes 103 candidates 2 threads 2\n"
    expect run_command("resume saved --last 0295").stdout
      == "{records}seed 196 2\nseed 286 1\nsurveyed 106 palindromes 103 candidates 3 threads 2\n"

    for command in ["resume saved --last 1200", "show saved", "resume saved --last 1200"] {
      expect run_command(command) == CommandResult {
        stdout: """
          {records}record 739 17 5233333325
          record 989 19 89540004598
          seed 196 11
          seed 286 9
          seed 879 2
          seed 899 2
          surveyed 1011 palindromes 987 candidates 24 threads 4

          """,
        stderr: "The survey of 190 to 1200, with a limit of 12 digits, "
          + "is complete after 1,011 numbers.\n",
      }

      expect run_command("resume saved --last 5000 --digits 200").exit_code == 2
    }
  })
}

test "a survey that's extended in stages ends as a whole one does" (first: u32, stages: [u8; 3])
    with scenarios {
  with_tool(() => {
    var last = Int(first)
    _ = run_command("survey {first} {last} -d 20 -c saved")
    for stage in stages {
      last += stage
      result = run_command("resume saved --last {last}")
      expect result.exit_code == 0 and result == run_command("survey {first} {last} -d 20")
    }
  })
}

// 190 to 195 are finished, and 196 has taken some steps.
fn survey_in_196() -> List<u8> { checkpoint.encode(survey_of(190, 300, 20, 40)) }

test "an unfinished survey's end moves either way, and stays there" with scenarios {
  last = each(195, 196, 197, 299, 300, 301, 400)
  with_tool(() => {
    write_file("saved", survey_in_196())
    whole = run_command("survey 190 {last} -d 20")
    for command in ["resume saved --last {last}", "show saved", "resume saved"] {
      expect run_command(command) == whole
    }

    expect run_command("resume --last 500 saved") == run_command("survey 190 500 -d 20")
  })
}

test "the LAST that a survey already has makes a plain resume" with scenarios {
  file = checkpoint.encode(survey_of(195, 300, 20, each(9, 9999)))
  with_tool(() => {
    for name in ["saved", "plain"] { write_file(name, file) }
    expect run_command("resume saved --last 0300") == run_command("resume plain")
    expect read_file_bytes("saved") == read_file_bytes("plain")
  })
}

test "a bad --last is refused, and changes no file" with scenarios {
  with_tool(() => {
    write_file("saved", survey_in_196())
    write_file("fresh", checkpoint.encode(survey_of(190, 300, 20, 0)))
    _ = run_command("survey 190 300 -c done")
    expect run_command("start 196 --steps 4 --checkpoint chase").stdout == "13783\n"

    names = ["saved", "fresh", "done", "chase", "new"]
    before = names.map(name => read_file_bytes(name))
    for (arguments, message) in [
      ("resume saved --last 1,000", "only have the digits 0 to 9"),
      ("resume saved --last -400", "only have the digits 0 to 9"),
      ("resume saved --last=", "only have the digits 0 to 9"),
      ("resume new --last x", "only have the digits 0 to 9"),
      ("resume saved --last", "--last"),
      ("resume saved --last 0", "below FIRST, which is 190"),
      ("resume fresh --last 0189", "below FIRST, which is 190"),
      ("resume saved --last 190", "all below 196 are finished"),
      ("resume saved --last 194", "all below 196 are finished"),
      ("resume done --last 299", "all below 301 are finished"),
      ("resume saved --last 400 --steps 5", "with --steps or --digits"),
      ("resume done --last 400 --digits 200", "with --steps or --digits"),
      ("resume chase --last 1000", "a chase can't be resumed with --last"),
      ("resume chase --last 1000 --steps 9", "a chase can't be resumed with --last"),
      ("show saved --last 400", "--last"),
      ("start 196 -c new --last 400", "--last"),
      ("survey 1 9 -c new --last 400", "--last"),
    ] {
      result = run_command(arguments)
      expect result.exit_code == 2 and result.stdout == "" and result.stderr.contains(message)
      expect names.map(name => read_file_bytes(name)) == before
    }
  })
}

test "a new end is saved before the first step, and is in the closing sentence" with scenarios {
  with_tool(() => {
    write_file("saved", checkpoint.encode(survey_of(195, 300, 8000, 9)))
    expect run_command("resume saved --last 195").exit_code == 0

    set_disk_fault(:slow(1s))
    process = start_command("resume saved --last 200")
    scenarios.wait(1.5s)
    process.signal(:stop)
    expect read_file_bytes("saved") == checkpoint.encode(survey_of(195, 200, 8000, 9))
    process.signal(:cont)
    expect process.wait_for_exit(1m) == 0 and process.stderr().contains("survey of 195 to 200,")
  })
}

test "the help describes --last" with scenarios {
  with_tool(() => {
    expect run_command("resume --help").stdout.contains("--last NUMBER")
  })
}

test "a --from file holds one number over any count of lines, as the help says" with scenarios {
  with_tool(() => {
    write_file("wrapped", "196\n879\n")
    expect run_command("start --from wrapped --steps 1").stdout == "1175570\n"
    expect run_command("start --help").stdout.contains("holds one number; white space is skipped")
  })
}
