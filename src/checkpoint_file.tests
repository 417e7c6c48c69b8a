import system { FakeDisk }
import ./chase { Limits }
import ./number { Number }

with Fs, Disk, FileInfo, FileControl = FakeDisk.new()

fn chase_of(start: Str, steps: Int) -> Chase {
  var chase = Chase.new(Number.parse(start) else panic("not a number"), Limits { steps })
  chase.advance(Int.max_value())
  chase
}

test "a checkpoint never goes backward" {
  save("saved", chase_of("196", 40))
  save("saved", chase_of("196", 39))
  expect load("saved") == chase_of("196", 40)
}

test "a save doesn't replace a different chase" {
  create("saved", chase_of("879", 5))
  expect save("saved", chase_of("196", 40)) fails error.Error { .. }
  expect load("saved") == chase_of("879", 5)
}

test "a save repairs a file that was damaged during the run" {
  io.save("saved", "noise")
  save("saved", chase_of("196", 40))
  expect load("saved") == chase_of("196", 40)
}
