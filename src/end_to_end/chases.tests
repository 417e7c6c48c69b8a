// What a chase prints, and how it resumes.
import server/scenarios { CommandResult, run_command, start_command, write_file }
import ../main { with_tool }
import ../output { max_piece_size }
import ../samples { random_digits }
import ../schoolbook

test "a chase prints its last number, and says why it ended" with scenarios {
  with_tool(() => {
    expect run_command("start 89") == CommandResult {
      stdout: "8813200023188\n",
      stderr: "89 reaches a palindrome of 13 digits after 24 steps.\n",
    }

    expect run_command("start 196 --steps 1") == CommandResult {
      stdout: "887\n",
      stderr: "Reached the step limit. 196 has 3 digits after 1 step, and no palindrome yet.\n",
    }

    expect run_command("start 196 --digits 5 --steps 9") == CommandResult {
      stdout: "13783\n",
      stderr: "Reached the digit limit. 196 has 5 digits after 4 steps, and no palindrome yet.\n",
    }

    expect run_command("start 00196 -s 0").stdout == "196\n"
    expect run_command("start 0121") == CommandResult {
      stdout: "242\n",
      stderr: "121 reaches a palindrome of 3 digits after 1 step.\n",
    }
  })
}

test "a number that's printed in several pieces is whole" with scenarios {
  text = random_digits(2 * max_piece_size + each(-16, -1, 0, 1, 16), "0123456789", 1)
  with_tool(() => {
    write_file("long", text)
    expect run_command("start --from long --steps 0").stdout == text + "\n"
  })
}

test "only a terminal gets a long number in short" with scenarios {
  with_tool(() => {
    write_file("long", "1" + "0".repeat(1000))
    expect run_command("start --from long").stdout == "1" + "0".repeat(999) + "1\n"

    process = start_command("start --from long", has_terminal: true)
    expect process.wait_for_exit(1m) == 0
    expect process.terminal_output().contains("\n100000000000...000000000001")
  })
}

test "a chase in legs ends as an unbroken one does" (start: u32, legs: [u8; 3]) with scenarios {
  with_tool(() => {
    var steps = Int(legs[0])
    var last = run_command("start {start} -c saved -s {steps}")
    for leg in legs[1..] {
      steps += leg
      last = run_command("resume saved -s {steps}")
    }

    expect last.exit_code == 0 and last == run_command("start {start} -s {steps}")
    expect run_command("show saved").stdout == last.stdout
  })
}

test "a resumed chase keeps its limits until it's given new ones" with scenarios {
  with_tool(() => {
    first = run_command("start 196 -c saved --steps 3")
    expect run_command("resume saved") == first
    second = run_command("resume saved --digits 20")
    expect second == run_command("start 196 --digits 20")
    expect run_command("resume saved") == second
    expect run_command("resume saved --steps 1").stdout == second.stdout
  })
}

test "a new step limit lifts the digit limit, and a lower one winds nothing back" with scenarios {
  var expected = "196"
  for _ in 0..5200 { expected = schoolbook.reverse_and_add(expected) }
  expect expected.starts_with("735709176489244") and expected.ends_with("333093680917526")

  with_tool(() => {
    first = run_command("start 196 --digits 5 --steps 9 --checkpoint saved")
    expect first.exit_code == 0 and first.stdout == "13783\n"
    expect first.stderr.contains("digit limit")
    for steps in [5200, 3] {
      expect run_command("resume saved --steps {steps}") == CommandResult {
        stdout: "{expected}\n",
        stderr: "Reached the step limit. "
          + "196 has 2,172 digits after 5,200 steps, and no palindrome yet.\n",
      }
    }
  })
}

test "show says where a chase stands" with scenarios {
  with_tool(() => {
    _ = run_command("start 196 -c saved --steps 3")
    expect run_command("show saved") == CommandResult {
      stdout: "7436\n",
      stderr: "196 has 4 digits after 3 steps, and no palindrome yet.\n",
    }
  })
}
