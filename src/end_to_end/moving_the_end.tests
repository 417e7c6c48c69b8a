// `resume --last`, which moves a survey's end.
import server/scenarios {
  CommandResult, read_file_bytes, run_command, set_disk_fault, start_command, write_file,
}
import ../checkpoint
import ../main { with_tool }
import ../samples { survey_of }

// 190 to 195 are finished, and 196 has taken some steps.
fn survey_in_196() -> List<u8> { checkpoint.encode(survey_of(190, 300, 20, 40)) }

test "an extended survey joins its threads, and its records carry on" with scenarios {
  with_tool(() => {
    records = "record 190 7 45254\nrecord 193 8 233332\n"
      + "record 266 11 88555588\nrecord 276 15 8836886388\n"
    expect run_command("survey 190 294 --digits 12 --checkpoint saved").stdout
      == "{records}seed 196 1\nseed 286 1\nsurveyed 105 palindromes 103 candidates 2 threads 2\n"
    expect run_command("resume saved --last 0295").stdout
      == "{records}seed 196 2\nseed 286 1\nsurveyed 106 palindromes 103 candidates 3 threads 2\n"

    for command in ["resume saved --last 1200", "show saved", "resume saved --last 1200"] {
      expect run_command(command) == CommandResult {
        stdout: """
          {records}record 739 17 5233333325
          record 989 19 89540004598
          seed 196 11
          seed 286 9
          seed 879 2
          seed 899 2
          surveyed 1011 palindromes 987 candidates 24 threads 4

          """,
        stderr: "The survey of 190 to 1200, with a limit of 12 digits, "
          + "is complete after 1,011 numbers.\n",
      }

      expect run_command("resume saved --last 5000 --digits 200").exit_code == 2
    }
  })
}

test "a survey that's extended in stages ends as a whole one does" (first: u32, stages: [u8; 3])
    with scenarios {
  with_tool(() => {
    var last = Int(first)
    _ = run_command("survey {first} {last} -d 20 -c saved")
    for stage in stages {
      last += stage
      result = run_command("resume saved --last {last}")
      expect result.exit_code == 0 and result == run_command("survey {first} {last} -d 20")
    }
  })
}

test "an unfinished survey's end moves either way, and stays there" with scenarios {
  last = each(195, 196, 197, 299, 300, 301, 400)
  with_tool(() => {
    write_file("saved", survey_in_196())
    whole = run_command("survey 190 {last} -d 20")
    for command in ["resume saved --last {last}", "show saved", "resume saved"] {
      expect run_command(command) == whole
    }

    expect run_command("resume --last 500 saved") == run_command("survey 190 500 -d 20")
  })
}

test "the LAST that a survey already has makes a plain resume" with scenarios {
  file = checkpoint.encode(survey_of(195, 300, 20, each(9, 9999)))
  with_tool(() => {
    for name in ["saved", "plain"] { write_file(name, file) }
    expect run_command("resume saved --last 0300") == run_command("resume plain")
    expect read_file_bytes("saved") == read_file_bytes("plain")
  })
}

test "a new end is saved before the first step, and is in the closing sentence" with scenarios {
  with_tool(() => {
    write_file("saved", checkpoint.encode(survey_of(195, 300, 8000, 9)))
    expect run_command("resume saved --last 195").exit_code == 0

    set_disk_fault(:slow(1s))
    process = start_command("resume saved --last 200")
    scenarios.wait(1.5s)
    process.signal(:stop)
    expect read_file_bytes("saved") == checkpoint.encode(survey_of(195, 200, 8000, 9))
    process.signal(:cont)
    expect process.wait_for_exit(1m) == 0 and process.stderr().contains("survey of 195 to 200,")
  })
}

test "a bad --last is refused, and changes no file" with scenarios {
  with_tool(() => {
    write_file("saved", survey_in_196())
    write_file("fresh", checkpoint.encode(survey_of(190, 300, 20, 0)))
    _ = run_command("survey 190 300 -c done")
    expect run_command("start 196 --steps 4 --checkpoint chase").stdout == "13783\n"

    names = ["saved", "fresh", "done", "chase", "new"]
    before = names.map(name => read_file_bytes(name))
    for (arguments, message) in [
      ("resume saved --last 1,000", "only have the digits 0 to 9"),
      ("resume saved --last -400", "only have the digits 0 to 9"),
      ("resume saved --last=", "only have the digits 0 to 9"),
      ("resume new --last x", "only have the digits 0 to 9"),
      ("resume saved --last", "--last"),
      ("resume saved --last 0", "below FIRST, which is 190"),
      ("resume fresh --last 0189", "below FIRST, which is 190"),
      ("resume saved --last 190", "all below 196 are finished"),
      ("resume saved --last 194", "all below 196 are finished"),
      ("resume done --last 299", "all below 301 are finished"),
      ("resume saved --last 400 --steps 5", "with --steps or --digits"),
      ("resume done --last 400 --digits 200", "with --steps or --digits"),
      ("resume chase --last 1000", "a chase can't be resumed with --last"),
      ("resume chase --last 1000 --steps 9", "a chase can't be resumed with --last"),
      ("show saved --last 400", "--last"),
      ("start 196 -c new --last 400", "--last"),
      ("survey 1 9 -c new --last 400", "--last"),
    ] {
      result = run_command(arguments)
      expect result.exit_code == 2 and result.stdout == "" and result.stderr.contains(message)
      expect names.map(name => read_file_bytes(name)) == before
    }
  })
}

test "the help describes --last" with scenarios {
  with_tool(() => {
    expect run_command("resume --help").stdout.contains("--last NUMBER")
  })
}
