// The progress that a run shows.
import server/scenarios { run_command, set_disk_fault, start_command, write_file }
import ../checkpoint
import ../main { long_chase, long_survey, with_tool }
import ../samples { survey_of }

test "progress is a line at a time in a log, redrawn on a terminal, and absent if quiet"
    with scenarios {
  with_tool(() => {
    set_disk_fault(:slow(2s))  // This makes time pass between the batches.
    command = "{long_chase} --save-every 0s -c"
    conclusion =
      "Reached the digit limit. 196 has 5,000 digits after 12,066 steps, and no palindrome yet."

    logged = run_command("{command} a").stderr.lines()
    expect logged.size > 1 and logged.last() == conclusion
    expect logged[..logged.size - 1].all(line => line.starts_with("[#") and line.ends_with(" left"))

    expect run_command("{command} b --quiet").stderr == "{conclusion}\n"

    process = start_command("{command} c", has_terminal: true)
    expect process.wait_for_exit(10m) == 0
    expect process.terminal_output().contains(" left\x1b[?7h\r\x1b[K{conclusion}")
  })
}

test "a survey shows progress during a long chase, unless it's quiet" with scenarios {
  with_tool(() => {
    set_disk_fault(:slow(3s))
    command = "{long_survey} --save-every 0s -c"
    expect run_command("{command} a").stderr.contains("%  6 surveyed  next at step ")
    expect run_command("{command} b --quiet").stderr.lines().size == 1
  })
}

test "progress is measured against the new end" with scenarios {
  with_tool(() => {
    write_file("saved", checkpoint.encode(survey_of(195, 99_999, 8000, 9)))
    set_disk_fault(:slow(3s))
    expect run_command("resume saved --last 196 --save-every 0s").stderr.contains("52%  1 surveyed")
  })
}
