// What a survey reports, at the default limit and at others.
import server/scenarios { CommandResult, read_file_bytes, run_command, write_file }
import ../checkpoint
import ../main { refusal, with_tool }
import ../samples { survey_of }
import ../schoolbook

test "a survey prints its records, its seeds and its totals" with scenarios {
  with_tool(() => {
    expect run_command("survey 200 1000") == CommandResult {
      stdout: """
        record 200 1 202
        record 208 2 1111
        record 249 3 5115
        record 265 5 45254
        record 266 11 88555588
        record 276 15 8836886388
        record 286 23 8813200023188
        seed 295 10
        seed 879 2
        surveyed 801 palindromes 789 candidates 12 threads 2

        """,
      stderr: "The survey of 200 to 1000, with a limit of 200 digits, "
        + "is complete after 801 numbers.\n",
    }

    expect run_command("survey 089 101 --digits 3").stdout == """
      record 90 1 99
      seed 89 2
      seed 91 1
      seed 93 1
      seed 94 1
      seed 95 1
      seed 96 1
      seed 97 1
      seed 99 1
      seed 100 1
      seed 101 1
      surveyed 13 palindromes 2 candidates 11 threads 10

      """

    palindrome = "880226615529888473330265269768646444333433887733883465996765424854"
      + "458424567699564388337788334333444646867962562033374888925516622088"
    long = run_command("survey 1000206827388999999095748 1000206827388999999095752")
    expect long.stdout == """
      record 1000206827388999999095750 293 {palindrome}
      seed 1000206827388999999095748 1
      seed 1000206827388999999095749 1
      seed 1000206827388999999095752 1
      surveyed 5 palindromes 2 candidates 3 threads 3

      """
  })
}

test "a deep survey reports what an ordinary one does" with scenarios {
  with_tool(() => {
    expect run_command("survey 190 400 --digits 3000").stdout == """
      record 190 7 45254
      record 193 8 233332
      record 266 11 88555588
      record 276 15 8836886388
      record 286 23 8813200023188
      seed 196 3
      surveyed 211 palindromes 208 candidates 3 threads 1

      """
  })
}

test "a deep survey finds a palindrome beyond its number's landmark" with scenarios {
  head = "100020682738899999909575{"0".repeat(151)}10002068273889999990957"
  half = "880226615529888473330265269768646444333433887733883465996765424854"
    + "458424567699564388337788334333444646867962562033374888925516622088"
  with_tool(() => {
    result = run_command("survey {head}48 {head}52 --digits 400")
    expect result.exit_code == 0 and result.stdout == """
      record {head}50 293 {half}{"0".repeat(43)}{half}
      seed {head}48 1
      seed {head}49 1
      seed {head}51 1
      seed {head}52 1
      surveyed 5 palindromes 1 candidates 4 threads 4

      """
  })
}

test "a deep survey can cross a power of ten, and its end can't then move back" with scenarios {
  with_tool(() => {
    result = run_command("survey 9990 10600 --digits 250 --checkpoint saved")
    expect result.exit_code == 0 and result.stdout == """
      record 9990 15 8939779398
      record 9996 20 16668488486661
      record 10548 30 17858768886785871
      seed 9999 1
      seed 10538 1
      seed 10553 1
      seed 10563 1
      seed 10577 1
      seed 10583 1
      seed 10585 1
      surveyed 611 palindromes 604 candidates 7 threads 7

      """

    refused = run_command("resume saved --last 10599")
    expect refused.exit_code == 2 and refused.stdout == "" and refused.stderr.contains("finished")
  })
}

test "a survey of a 200-digit number needs --digits" with scenarios {
  long = "1" + "0".repeat(199)
  with_tool(() => {
    result = run_command("survey {long} {long}")
    expect result.exit_code == 2 and result.stdout == "" and result.stderr.contains("--digits")
    expect run_command("survey {long} {long} --digits 300").stdout
      == "record {long} 1 1{"0".repeat(198)}1\nsurveyed 1 palindromes 1 candidates 0 threads 0\n"
    expect run_command("survey {long} {long} --digits 200").stdout
      == "seed {long} 1\nsurveyed 1 palindromes 0 candidates 1 threads 1\n"
  })
}

test "only a new survey's LAST has to be under the default limit" with scenarios {
  (first, nines, long) = ("9".repeat(198) + "8", "9".repeat(199), "1" + "0".repeat(199))
  with_tool(() => {
    result = run_command("survey {first} {long} --checkpoint saved")
    expect result.exit_code == 2 and result.stdout == "" and result.stderr.contains("--digits")
    expect read_file_bytes("saved") is none

    seeds = "seed {first} 1\nseed {nines} 1\n"
    expect run_command("survey {first} 0{nines} --checkpoint saved").stdout
      == "{seeds}surveyed 2 palindromes 0 candidates 2 threads 2\n"
    for command in ["resume saved --last {long}", "resume saved"] {
      extended = run_command(command)
      expect extended.exit_code == 0
      expect extended.stdout
        == "{seeds}seed {long} 1\nsurveyed 3 palindromes 0 candidates 3 threads 3\n"
    }
  })
}

test "show reports a survey's finished numbers, and resume reports them all" with scenarios {
  (steps, finished, standing) = each(
    (0, 0, "has finished 0 numbers, and 0 steps of the next"),
    (1, 0, "has finished 0 numbers, and 1 step of the next"),
    (9, 1, "has finished 1 number, and 5 steps of the next"),
    (9999, 106, "is complete after 106 numbers"),
  )
  with_tool(() => {
    write_file("saved", checkpoint.encode(survey_of(195, 300, 20, steps)))
    expect run_command("show saved") == CommandResult {
      stdout: schoolbook.survey_report(195, finished, 20),
      stderr: "The survey of 195 to 300, with a limit of 20 digits, {standing}.\n",
    }

    for command in ["resume saved", "show saved", "resume saved"] {
      expect run_command(command) == CommandResult {
        stdout: schoolbook.survey_report(195, 106, 20),
        stderr: "The survey of 195 to 300, with a limit of 20 digits, "
          + "is complete after 106 numbers.\n",
      }
    }
  })
}

test "a finished survey is neither overwritten nor changed, and reports again" with scenarios {
  with_tool(() => {
    first = run_command("survey 1 10000 --checkpoint saved")
    expect first.exit_code == 0 and first.stdout == """
      record 1 1 2
      record 5 2 11
      record 59 3 1111
      record 69 4 4884
      record 79 6 44044
      record 89 24 8813200023188
      seed 196 113
      seed 879 72
      seed 1997 30
      seed 7059 33
      seed 9999 1
      surveyed 10000 palindromes 9751 candidates 249 threads 5

      """

    file = read_file_bytes("saved")
    for command in ["survey 1 500 -c saved", "survey 1 10000 -c saved", "start 89 -c saved"] {
      expect run_command(command)
        == refusal("\"saved\" already exists, so resume it or choose another name")
    }

    expect run_command("resume saved --steps 500").exit_code == 2
    expect run_command("resume saved") == first
    expect read_file_bytes("saved") == file
  })
}

test "a survey can't be resumed with a limit" with scenarios {
  file = checkpoint.encode(survey_of(195, 300, 20, each(9, 9999)))
  with_tool(() => {
    write_file("saved", file)
    for limit in ["--steps 500", "--digits 20"] {
      result = run_command("resume saved {limit}")
      expect result.exit_code == 2 and result.stdout == "" and read_file_bytes("saved") == file
    }
  })
}
