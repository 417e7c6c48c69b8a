// A survey judges each number in a range by its chase.
import bytes { Bytes }
import ./chase { Chase, Count, Limits }
import ./findings { Findings }
import ./number { Number }

// Both ends of the range are included.
pub data Plan { first: Number, last: Number, digits: Count }

pub fn Plan.limits(self) -> Limits { Limits { digits: @digits } }

// A survey is nothing but this state, so it can be put down and picked up between any two steps.
pub data Survey {
  plan: Plan,
  findings: Findings,  // of the finished numbers, which run unbroken from the first
  current: Chase?,     // of the number after those, if there is one
}

pub Survey is Bytes { is_saved = true }

pub fn Survey.new(plan: Plan) -> Survey {
  require not plan.first.is_above(plan.last)

  Survey { plan, findings: Findings {}, current: Chase.new(plan.first, plan.limits()) }
}

pub fn Survey.is_over(self) -> Bool { @current is none }

// How many numbers are finished, and how many steps of the next.
pub fn Survey.position(self) -> (Int, Int) { (@findings.surveyed(), @current?.steps else 0) }

// Takes a later state of the current chase. If that's over, the next number's chase begins.
pub fn Survey.catch_up(edit self, take chase: Chase) {
  if chase.ending() is none {
    @current = chase
    return
  }

  @findings.add(chase)
  if chase.start == @plan.last {
    @current = none
  } else {
    chase.start.add_one()
    @current = Chase.new(chase.start, chase.limits)
  }
}
