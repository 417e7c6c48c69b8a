import ./chase { Limits }
import ./findings { Findings }
import ./samples { number }
import ./survey { Plan, Survey }

fn chase_at(steps: Int, digits: Int, limits: Limits) -> Job {
  :chase(Chase { start: number(196), limits, steps, number: number("7".repeat(digits)) })
}

test "half of the digits is a quarter of the work" {
  expect status_line(chase_at(12_080, 5000, Limits { digits: 10_000 }), 1_000_000.0)
    == "[####------------] 25%  step 12,080  5,000 digits  1m 31s left"
}

test "the nearer limit sets the estimate" {
  expect status_line(chase_at(12_080, 5000, Limits { steps: 12_100, digits: 10_000 }), 10_000.0)
    == "[################] 99%  step 12,080  5,000 digits  11s left"
}

test "a limit that's out of reach can still be shown" {
  expect status_line(chase_at(1, 3, Limits {}), 1.0)
    == "[----------------]  0%  step 1  3 digits  over a year left"
}

fn survey_at_196(first: Int, last: Str, steps: Int, digits: Int) -> Job {
  :chase(current) = chase_at(steps, digits, Limits { digits: 10_000 }) else panic("it's a chase")
  plan = Plan { first: number(first), last: number(last), digits: 10_000 }
  :survey(Survey { plan, findings: Findings { palindromes: 196 - first }, current })
}

test "a survey's progress counts its numbers, and the part of a long chase that's done" {
  expect status_line(survey_at_196(96, "495", 0, 3), 10.0)
    == "[####------------] 25%  100 surveyed  30s left"
  expect status_line(survey_at_196(196, "196", 12_080, 5000), 0.1)
    == "[####------------] 25%  0 surveyed  next at step 12,080  8s left"
  expect status_line(survey_at_196(1, "9".repeat(400), 0, 3), 10.0)
    == "[----------------]  0%  195 surveyed  over a year left"
}

expect rough_time(0.2) == "1s" and rough_time(59.5) == "1m 0s"
expect rough_time(7500.0) == "2h 5m" and rough_time(100_000.0) == "1d 3h"
