import ./chase { Chase }
import ./samples { number }

fn new_chase(start: Int, digits: Int) -> Chase { Chase.new(number(start), Limits { digits }) }

fn Shortcuts.learn_from(edit self, start: Int) {
  var runner = Runner.new(new_chase(start, @digits))
  @guide(edit runner)
  @learn(runner)
}

test "a chase that joins another skips to its own end and step count" {
  // The last two pairs make a palindrome after the junction, in 55 and 54 steps.
  (earlier, later) = each((196, 295), (196, 1675), (1675, 196), (10911, 22812), (22812, 10911))
  var shortcuts = Shortcuts.new(each(16, 17, 28, 200))
  shortcuts.learn_from(earlier)

  var alone = new_chase(later, shortcuts.digits)
  var runner = Runner.new(alone)
  alone.advance(Int.max_value())
  shortcuts.guide(edit runner)
  expect runner.chase == alone and runner.stage is :setting_out
}

test "only so many shortcuts are kept" {
  var shortcuts = Shortcuts.new(33), most = 0
  for offset in 0..3 * max_shortcuts {
    shortcuts.learn_from(1_234_567_898_765_400_000 + offset)
    most = max(most, shortcuts.ends.size)
  }

  expect most == max_shortcuts
}
