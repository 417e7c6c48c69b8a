// `start --from`, which reads the starting number from a file.
import server/scenarios { run_command, write_file }
import ../main { refusal, with_tool }

test "the starting number can come from a file" with scenarios {
  with_tool(() => {
    write_file("lines", "109\r\n11\n")
    write_file("words", "one hundred")
    expect run_command("start --from lines").stdout == "4668731596684224866951378664\n"
    expect run_command("start --from words")
      == refusal("\"words\" doesn't hold a number in decimal digits")
    expect run_command("start --from missing") == refusal("\"missing\": no such file or folder")
  })
}

test "a --from file holds one number over any count of lines, as the help says" with scenarios {
  with_tool(() => {
    write_file("wrapped", "196\n879\n")
    expect run_command("start --from wrapped --steps 1").stdout == "1175570\n"
    expect run_command("start --help").stdout.contains("holds one number; white space is skipped")
  })
}
