// Command lines and files that are refused.
import server/scenarios { read_file_bytes, run_command, write_file }
import ../main { refusal, with_tool }

test "a command line that makes no sense is refused" with scenarios {
  with_tool(() => {
    for (arguments, message) in [
      ("start", "either a NUMBER or --from FILE"),
      ("start 196 --from lines", "either a NUMBER or --from FILE"),
      ("start -196", "only have the digits 0 to 9"),
      ("start 196 --steps -1", "can't be negative"),
      ("survey 10 9", "FIRST can't be above LAST"),
      ("survey 10 009", "FIRST can't be above LAST"),
      ("survey -1 9", "only have the digits 0 to 9"),
      ("survey 1 1,000", "only have the digits 0 to 9"),
      ("survey 1", "LAST"),
      ("survey 1 9 --steps 5", "--steps"),
      ("survey 1 9 --digits -1", "can't be negative"),
    ] {
      result = run_command(arguments)
      expect result.exit_code == 2 and result.stdout == "" and result.stderr.contains(message)
    }
  })
}

test "a damaged checkpoint is refused and left alone" with scenarios {
  first = each("start 196 -c saved --steps 100", "survey 190 200 -c saved")
  with_tool(() => {
    _ = run_command(first)
    var file = read_file_bytes("saved") else panic("nothing was saved")
    file[file.size - 10] ^= 1
    write_file("saved", file)
    for command in ["resume saved -s 200", "resume saved", "show saved"] {
      expect run_command(command) == refusal("\"saved\" is damaged, or isn't a checkpoint")
    }

    expect read_file_bytes("saved") == file
    expect run_command("resume missing") == refusal("\"missing\": no such file or folder")
  })
}

test "a checkpoint with nothing but its heading is refused" with scenarios {
  with_tool(() => {
    write_file("cut", "reverse-and-add checkpoint\n")
    expect run_command("show cut") == refusal("\"cut\" is damaged, or isn't a checkpoint")
  })
}

test "start never overwrites a file" with scenarios {
  with_tool(() => {
    _ = run_command("start 196 -c saved --steps 100")
    before = read_file_bytes("saved")
    expect run_command("start 196 -c saved --steps 5")
      == refusal("\"saved\" already exists, so resume it or choose another name")
    expect read_file_bytes("saved") == before
  })
}
