// These tests run the real main on a simulated machine.
import server/scenarios { CommandResult, run_command, start_command, write_file }

fn with_tool(scene: fn()) { scenarios.run(main, autostart: false, scene) }

fn refusal(message: Str) -> CommandResult {
  CommandResult { exit_code: 1, stderr: "marathon: {message}\n" }
}

test "a chase prints its last number, and says why it ended" with scenarios {
  with_tool(() => {
    expect run_command("start 89") == CommandResult {
      stdout: "8813200023188\n",
      stderr: "89 reaches a palindrome of 13 digits after 24 steps.\n",
    }

    expect run_command("start 196 --steps 1") == CommandResult {
      stdout: "887\n",
      stderr: "Reached the step limit. 196 has 3 digits after 1 step, and no palindrome yet.\n",
    }

    expect run_command("start 196 --digits 5 --steps 9") == CommandResult {
      stdout: "13783\n",
      stderr: "Reached the digit limit. 196 has 5 digits after 4 steps, and no palindrome yet.\n",
    }

    expect run_command("start 00196 -s 0").stdout == "196\n"
  })
}

test "the starting number can come from a file" with scenarios {
  with_tool(() => {
    write_file("lines", "109\r\n11\n")
    write_file("words", "one hundred")
    expect run_command("start --from lines").stdout == "4668731596684224866951378664\n"
    expect run_command("start --from words")
      == refusal("\"words\" doesn't hold a number in decimal digits")
    expect run_command("start --from missing") == refusal("\"missing\": no such file or folder")
  })
}

test "a command line that makes no sense is refused" with scenarios {
  with_tool(() => {
    for (arguments, message) in [
      ("start", "either a NUMBER or --from FILE"),
      ("start 196 --from lines", "either a NUMBER or --from FILE"),
      ("start -196", "only have the digits 0 to 9"),
      ("start 196 --steps -1", "can't be negative"),
    ] {
      result = run_command(arguments)
      expect result.exit_code == 2 and result.stdout == "" and result.stderr.contains(message)
    }
  })
}

test "only a terminal gets a long number in short" with scenarios {
  with_tool(() => {
    write_file("long", "1" + "0".repeat(1000))
    expect run_command("start --from long").stdout == "1" + "0".repeat(999) + "1\n"

    process = start_command("start --from long", has_terminal: true)
    expect process.wait_for_exit(1m) == 0
    expect process.terminal_output().contains("\n100000000000...000000000001")
  })
}
