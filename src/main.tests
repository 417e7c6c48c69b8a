// These tests run the real main on a simulated machine.
import server/scenarios {
  CommandResult, HostProcess, read_file_bytes, run_command, set_disk_fault, start_command,
  write_file,
}
import ./checkpoint
import ./output { max_piece_size }
import ./samples { random_digits, survey_of }
import ./schoolbook

pub fn with_tool(scene: fn()) { scenarios.run(main, autostart: false, scene) }

pub fn refusal(message: Str) -> CommandResult {
  CommandResult { exit_code: 1, stderr: "marathon: {message}\n" }
}

// In each of these, 196's chase takes several batches. Simulated time only passes during a save.
pub const long_chase = "start 196 --digits 5000"
pub const long_survey = "survey 190 200 --digits 8000"

// Returns the steps that the file "saved" has of a chase, or of a survey's next number.
pub fn saved_steps() -> Int {
  file = read_file_bytes("saved") else return 0
  job = checkpoint.decode(file) else panic("a checkpoint was seen half written")
  match job {
    :chase(chase) => chase.steps
    :survey(survey) => survey.position().1
  }
}

// Starts a run that saves after every batch, and returns once "saved" has some of its steps.
pub fn start_long_run(command: Str) -> HostProcess {
  process = start_command("{command} -c saved --save-every 0s")
  while saved_steps() == 0 {
    expect process.exit_code() is none
    scenarios.wait(1ms)
  }

  process
}

test "a chase prints its last number, and says why it ended" with scenarios {
  with_tool(() => {
    expect run_command("start 89") == CommandResult {
      stdout: "8813200023188\n",
      stderr: "89 reaches a palindrome of 13 digits after 24 steps.\n",
    }

    expect run_command("start 196 --steps 1") == CommandResult {
      stdout: "887\n",
      stderr: "Reached the step limit. 196 has 3 digits after 1 step, and no palindrome yet.\n",
    }

    expect run_command("start 196 --digits 5 --steps 9") == CommandResult {
      stdout: "13783\n",
      stderr: "Reached the digit limit. 196 has 5 digits after 4 steps, and no palindrome yet.\n",
    }

    expect run_command("start 00196 -s 0").stdout == "196\n"
    expect run_command("start 0121") == CommandResult {
      stdout: "242\n",
      stderr: "121 reaches a palindrome of 3 digits after 1 step.\n",
    }
  })
}

test "the starting number can come from a file" with scenarios {
  with_tool(() => {
    write_file("lines", "109\r\n11\n")
    write_file("words", "one hundred")
    expect run_command("start --from lines").stdout == "4668731596684224866951378664\n"
    expect run_command("start --from words")
      == refusal("\"words\" doesn't hold a number in decimal digits")
    expect run_command("start --from missing") == refusal("\"missing\": no such file or folder")
  })
}

test "a command line that makes no sense is refused" with scenarios {
  with_tool(() => {
    for (arguments, message) in [
      ("start", "either a NUMBER or --from FILE"),
      ("start 196 --from lines", "either a NUMBER or --from FILE"),
      ("start -196", "only have the digits 0 to 9"),
      ("start 196 --steps -1", "can't be negative"),
      ("survey 10 9", "FIRST can't be above LAST"),
      ("survey 10 009", "FIRST can't be above LAST"),
      ("survey -1 9", "only have the digits 0 to 9"),
      ("survey 1 1,000", "only have the digits 0 to 9"),
      ("survey 1", "LAST"),
      ("survey 1 9 --steps 5", "--steps"),
      ("survey 1 9 --digits -1", "can't be negative"),
    ] {
      result = run_command(arguments)
      expect result.exit_code == 2 and result.stdout == "" and result.stderr.contains(message)
    }
  })
}

test "a number that's printed in several pieces is whole" with scenarios {
  text = random_digits(2 * max_piece_size + each(-16, -1, 0, 1, 16), "0123456789", 1)
  with_tool(() => {
    write_file("long", text)
    expect run_command("start --from long --steps 0").stdout == text + "\n"
  })
}

test "only a terminal gets a long number in short" with scenarios {
  with_tool(() => {
    write_file("long", "1" + "0".repeat(1000))
    expect run_command("start --from long").stdout == "1" + "0".repeat(999) + "1\n"

    process = start_command("start --from long", has_terminal: true)
    expect process.wait_for_exit(1m) == 0
    expect process.terminal_output().contains("\n100000000000...000000000001")
  })
}

test "a chase in legs ends as an unbroken one does" (start: u32, legs: [u8; 3]) with scenarios {
  with_tool(() => {
    var steps = Int(legs[0])
    var last = run_command("start {start} -c saved -s {steps}")
    for leg in legs[1..] {
      steps += leg
      last = run_command("resume saved -s {steps}")
    }

    expect last.exit_code == 0 and last == run_command("start {start} -s {steps}")
    expect run_command("show saved").stdout == last.stdout
  })
}

test "a resumed chase keeps its limits until it's given new ones" with scenarios {
  with_tool(() => {
    first = run_command("start 196 -c saved --steps 3")
    expect run_command("resume saved") == first
    second = run_command("resume saved --digits 20")
    expect second == run_command("start 196 --digits 20")
    expect run_command("resume saved") == second
    expect run_command("resume saved --steps 1").stdout == second.stdout
  })
}

test "a new step limit lifts the digit limit, and a lower one winds nothing back" with scenarios {
  var expected = "196"
  for _ in 0..5200 { expected = schoolbook.reverse_and_add(expected) }
  expect expected.starts_with("735709176489244") and expected.ends_with("333093680917526")

  with_tool(() => {
    first = run_command("start 196 --digits 5 --steps 9 --checkpoint saved")
    expect first.exit_code == 0 and first.stdout == "13783\n"
    expect first.stderr.contains("digit limit")
    for steps in [5200, 3] {
      expect run_command("resume saved --steps {steps}") == CommandResult {
        stdout: "{expected}\n",
        stderr: "Reached the step limit. "
          + "196 has 2,172 digits after 5,200 steps, and no palindrome yet.\n",
      }
    }
  })
}

test "show says where a chase stands" with scenarios {
  with_tool(() => {
    _ = run_command("start 196 -c saved --steps 3")
    expect run_command("show saved") == CommandResult {
      stdout: "7436\n",
      stderr: "196 has 4 digits after 3 steps, and no palindrome yet.\n",
    }
  })
}

test "a damaged checkpoint is refused and left alone" with scenarios {
  first = each("start 196 -c saved --steps 100", "survey 190 200 -c saved")
  with_tool(() => {
    _ = run_command(first)
    var file = read_file_bytes("saved") else panic("nothing was saved")
    file[file.size - 10] ^= 1
    write_file("saved", file)
    for command in ["resume saved -s 200", "resume saved", "show saved"] {
      expect run_command(command) == refusal("\"saved\" is damaged, or isn't a checkpoint")
    }

    expect read_file_bytes("saved") == file
    expect run_command("resume missing") == refusal("\"missing\": no such file or folder")
  })
}

test "a checkpoint with nothing but its heading is refused" with scenarios {
  with_tool(() => {
    write_file("cut", "reverse-and-add checkpoint\n")
    expect run_command("show cut") == refusal("\"cut\" is damaged, or isn't a checkpoint")
  })
}

test "start never overwrites a file" with scenarios {
  with_tool(() => {
    _ = run_command("start 196 -c saved --steps 100")
    before = read_file_bytes("saved")
    expect run_command("start 196 -c saved --steps 5")
      == refusal("\"saved\" already exists, so resume it or choose another name")
    expect read_file_bytes("saved") == before
  })
}

test "show reports a survey's finished numbers, and resume reports them all" with scenarios {
  (steps, finished, standing) = each(
    (0, 0, "has finished 0 numbers, and 0 steps of the next"),
    (1, 0, "has finished 0 numbers, and 1 step of the next"),
    (9, 1, "has finished 1 number, and 5 steps of the next"),
    (9999, 106, "is complete after 106 numbers"),
  )
  with_tool(() => {
    write_file("saved", checkpoint.encode(survey_of(195, 300, 20, steps)))
    expect run_command("show saved") == CommandResult {
      stdout: schoolbook.survey_report(195, finished, 20),
      stderr: "The survey of 195 to 300, with a limit of 20 digits, {standing}.\n",
    }

    for command in ["resume saved", "show saved", "resume saved"] {
      expect run_command(command) == CommandResult {
        stdout: schoolbook.survey_report(195, 106, 20),
        stderr: "The survey of 195 to 300, with a limit of 20 digits, "
          + "is complete after 106 numbers.\n",
      }
    }
  })
}

test "a survey can't be resumed with a limit" with scenarios {
  file = checkpoint.encode(survey_of(195, 300, 20, each(9, 9999)))
  with_tool(() => {
    write_file("saved", file)
    for limit in ["--steps 500", "--digits 20"] {
      result = run_command("resume saved {limit}")
      expect result.exit_code == 2 and result.stdout == "" and read_file_bytes("saved") == file
    }
  })
}

test "a survey prints its records, its seeds and its totals" with scenarios {
  with_tool(() => {
    expect run_command("survey 200 1000") == CommandResult {
      stdout: """
        record 200 1 202
        record 208 2 1111
        record 249 3 5115
        record 265 5 45254
        record 266 11 88555588
        record 276 15 8836886388
        record 286 23 8813200023188
        seed 295 10
        seed 879 2
        surveyed 801 palindromes 789 candidates 12 threads 2

        """,
      stderr: "The survey of 200 to 1000, with a limit of 200 digits, "
        + "is complete after 801 numbers.\n",
    }

    expect run_command("survey 089 101 --digits 3").stdout == """
      record 90 1 99
      seed 89 2
      seed 91 1
      seed 93 1
      seed 94 1
      seed 95 1
      seed 96 1
      seed 97 1
      seed 99 1
      seed 100 1
      seed 101 1
      surveyed 13 palindromes 2 candidates 11 threads 10

      """

    palindrome = "880226615529888473330265269768646444333433887733883465996765424854"
      + "458424567699564388337788334333444646867962562033374888925516622088"
    long = run_command("survey 1000206827388999999095748 1000206827388999999095752")
    expect long.stdout == """
      record 1000206827388999999095750 293 {palindrome}
      seed 1000206827388999999095748 1
      seed 1000206827388999999095749 1
      seed 1000206827388999999095752 1
      surveyed 5 palindromes 2 candidates 3 threads 3

      """
  })
}

test "a finished survey is neither overwritten nor changed, and reports again" with scenarios {
  with_tool(() => {
    first = run_command("survey 1 10000 --checkpoint saved")
    expect first.exit_code == 0 and first.stdout == """
      record 1 1 2
      record 5 2 11
      record 59 3 1111
      record 69 4 4884
      record 79 6 44044
      record 89 24 8813200023188
      seed 196 113
      seed 879 72
      seed 1997 30
      seed 7059 33
      seed 9999 1
      surveyed 10000 palindromes 9751 candidates 249 threads 5

      """

    file = read_file_bytes("saved")
    for command in ["survey 1 500 -c saved", "survey 1 10000 -c saved", "start 89 -c saved"] {
      expect run_command(command)
        == refusal("\"saved\" already exists, so resume it or choose another name")
    }

    expect run_command("resume saved --steps 500").exit_code == 2
    expect run_command("resume saved") == first
    expect read_file_bytes("saved") == file
  })
}

test "an extended survey joins its threads, and its records carry on" with scenarios {
  with_tool(() => {
    records = "record 190 7 45254\nrecord 193 8 233332\n"
      + "record 266 11 88555588\nrecord 276 15 8836886388\n"
    expect run_command("survey 190 294 --digits 12 --checkpoint saved").stdout
      == "{records}seed 196 1\nseed 286 1\nsurveyed 105 palindromes 103 candidates 2 threads 2\n"
    expect run_command("resume saved --last 0295").stdout
      == "{records}seed 196 2\nseed 286 1\nsurveyed 106 palindromes 103 candidates 3 threads 2\n"

    for command in ["resume saved --last 1200", "show saved", "resume saved --last 1200"] {
      expect run_command(command) == CommandResult {
        stdout: """
          {records}record 739 17 5233333325
          record 989 19 89540004598
          seed 196 11
          seed 286 9
          seed 879 2
          seed 899 2
          surveyed 1011 palindromes 987 candidates 24 threads 4

          """,
        stderr: "The survey of 190 to 1200, with a limit of 12 digits, "
          + "is complete after 1,011 numbers.\n",
      }

      expect run_command("resume saved --last 5000 --digits 200").exit_code == 2
    }
  })
}

test "a survey that's extended in stages ends as a whole one does" (first: u32, stages: [u8; 3])
    with scenarios {
  with_tool(() => {
    var last = Int(first)
    _ = run_command("survey {first} {last} -d 20 -c saved")
    for stage in stages {
      last += stage
      result = run_command("resume saved --last {last}")
      expect result.exit_code == 0 and result == run_command("survey {first} {last} -d 20")
    }
  })
}

// 190 to 195 are finished, and 196 has taken some steps.
fn survey_in_196() -> List<u8> { checkpoint.encode(survey_of(190, 300, 20, 40)) }

test "an unfinished survey's end moves either way, and stays there" with scenarios {
  last = each(195, 196, 197, 299, 300, 301, 400)
  with_tool(() => {
    write_file("saved", survey_in_196())
    whole = run_command("survey 190 {last} -d 20")
    for command in ["resume saved --last {last}", "show saved", "resume saved"] {
      expect run_command(command) == whole
    }

    expect run_command("resume --last 500 saved") == run_command("survey 190 500 -d 20")
  })
}

test "the LAST that a survey already has makes a plain resume" with scenarios {
  file = checkpoint.encode(survey_of(195, 300, 20, each(9, 9999)))
  with_tool(() => {
    for name in ["saved", "plain"] { write_file(name, file) }
    expect run_command("resume saved --last 0300") == run_command("resume plain")
    expect read_file_bytes("saved") == read_file_bytes("plain")
  })
}

test "a bad --last is refused, and changes no file" with scenarios {
  with_tool(() => {
    write_file("saved", survey_in_196())
    write_file("fresh", checkpoint.encode(survey_of(190, 300, 20, 0)))
    _ = run_command("survey 190 300 -c done")
    expect run_command("start 196 --steps 4 --checkpoint chase").stdout == "13783\n"

    names = ["saved", "fresh", "done", "chase", "new"]
    before = names.map(name => read_file_bytes(name))
    for (arguments, message) in [
      ("resume saved --last 1,000", "only have the digits 0 to 9"),
      ("resume saved --last -400", "only have the digits 0 to 9"),
      ("resume saved --last=", "only have the digits 0 to 9"),
      ("resume new --last x", "only have the digits 0 to 9"),
      ("resume saved --last", "--last"),
      ("resume saved --last 0", "below FIRST, which is 190"),
      ("resume fresh --last 0189", "below FIRST, which is 190"),
      ("resume saved --last 190", "all below 196 are finished"),
      ("resume saved --last 194", "all below 196 are finished"),
      ("resume done --last 299", "all below 301 are finished"),
      ("resume saved --last 400 --steps 5", "with --steps or --digits"),
      ("resume done --last 400 --digits 200", "with --steps or --digits"),
      ("resume chase --last 1000", "a chase can't be resumed with --last"),
      ("resume chase --last 1000 --steps 9", "a chase can't be resumed with --last"),
      ("show saved --last 400", "--last"),
      ("start 196 -c new --last 400", "--last"),
      ("survey 1 9 -c new --last 400", "--last"),
    ] {
      result = run_command(arguments)
      expect result.exit_code == 2 and result.stdout == "" and result.stderr.contains(message)
      expect names.map(name => read_file_bytes(name)) == before
    }
  })
}

test "a new end is saved before the first step, and is in the closing sentence" with scenarios {
  with_tool(() => {
    write_file("saved", checkpoint.encode(survey_of(195, 300, 8000, 9)))
    expect run_command("resume saved --last 195").exit_code == 0

    set_disk_fault(:slow(1s))
    process = start_command("resume saved --last 200")
    scenarios.wait(1.5s)
    process.signal(:stop)
    expect read_file_bytes("saved") == checkpoint.encode(survey_of(195, 200, 8000, 9))
    process.signal(:cont)
    expect process.wait_for_exit(1m) == 0 and process.stderr().contains("survey of 195 to 200,")
  })
}

test "the help describes --last" with scenarios {
  with_tool(() => {
    expect run_command("resume --help").stdout.contains("--last NUMBER")
  })
}

test "a survey of a 200-digit number needs --digits" with scenarios {
  long = "1" + "0".repeat(199)
  with_tool(() => {
    result = run_command("survey {long} {long}")
    expect result.exit_code == 2 and result.stdout == "" and result.stderr.contains("--digits")
    expect run_command("survey {long} {long} --digits 300").stdout
      == "record {long} 1 1{"0".repeat(198)}1\nsurveyed 1 palindromes 1 candidates 0 threads 0\n"
    expect run_command("survey {long} {long} --digits 200").stdout
      == "seed {long} 1\nsurveyed 1 palindromes 0 candidates 1 threads 1\n"
  })
}

test "only a new survey's LAST has to be under the default limit" with scenarios {
  (first, nines, long) = ("9".repeat(198) + "8", "9".repeat(199), "1" + "0".repeat(199))
  with_tool(() => {
    result = run_command("survey {first} {long} --checkpoint saved")
    expect result.exit_code == 2 and result.stdout == "" and result.stderr.contains("--digits")
    expect read_file_bytes("saved") is none

    seeds = "seed {first} 1\nseed {nines} 1\n"
    expect run_command("survey {first} 0{nines} --checkpoint saved").stdout
      == "{seeds}surveyed 2 palindromes 0 candidates 2 threads 2\n"
    for command in ["resume saved --last {long}", "resume saved"] {
      extended = run_command(command)
      expect extended.exit_code == 0
      expect extended.stdout
        == "{seeds}seed {long} 1\nsurveyed 3 palindromes 0 candidates 3 threads 3\n"
    }
  })
}

test "a --from file holds one number over any count of lines, as the help says" with scenarios {
  with_tool(() => {
    write_file("wrapped", "196\n879\n")
    expect run_command("start --from wrapped --steps 1").stdout == "1175570\n"
    expect run_command("start --help").stdout.contains("holds one number; white space is skipped")
  })
}

test "a deep survey reports what an ordinary one does" with scenarios {
  with_tool(() => {
    expect run_command("survey 190 400 --digits 3000").stdout == """
      record 190 7 45254
      record 193 8 233332
      record 266 11 88555588
      record 276 15 8836886388
      record 286 23 8813200023188
      seed 196 3
      surveyed 211 palindromes 208 candidates 3 threads 1

      """
  })
}

test "a deep survey finds a palindrome beyond its number's landmark" with scenarios {
  head = "100020682738899999909575{"0".repeat(151)}10002068273889999990957"
  half = "880226615529888473330265269768646444333433887733883465996765424854"
    + "458424567699564388337788334333444646867962562033374888925516622088"
  with_tool(() => {
    result = run_command("survey {head}48 {head}52 --digits 400")
    expect result.exit_code == 0 and result.stdout == """
      record {head}50 293 {half}{"0".repeat(43)}{half}
      seed {head}48 1
      seed {head}49 1
      seed {head}51 1
      seed {head}52 1
      surveyed 5 palindromes 1 candidates 4 threads 4

      """
  })
}

test "a deep survey can cross a power of ten, and its end can't then move back" with scenarios {
  with_tool(() => {
    result = run_command("survey 9990 10600 --digits 250 --checkpoint saved")
    expect result.exit_code == 0 and result.stdout == """
      record 9990 15 8939779398
      record 9996 20 16668488486661
      record 10548 30 17858768886785871
      seed 9999 1
      seed 10538 1
      seed 10553 1
      seed 10563 1
      seed 10577 1
      seed 10583 1
      seed 10585 1
      surveyed 611 palindromes 604 candidates 7 threads 7

      """

    refused = run_command("resume saved --last 10599")
    expect refused.exit_code == 2 and refused.stdout == "" and refused.stderr.contains("finished")
  })
}
