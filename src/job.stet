// A job is what a run works on and a checkpoint holds.
import ./chase { Chase, Limits }
import ./number { Number }
import ./survey { Survey }

pub type Job = chase(Chase) | survey(Survey)

// Where a job is to stop. Runs that share a checkpoint may each have their own.
pub type Goal = limits(Limits) | last(Number)

pub fn Job.goal(self) -> Goal {
  match self {
    :chase(chase) => :limits(chase.limits)
    :survey(survey) => :last(survey.plan.last)
  }
}

pub fn Job.is_over(self) -> Bool {
  claim if self is :chase(chase) { result == chase.is_over() }
  claim if self is :survey(survey) { result == (survey.current is none) }

  match self {
    :chase(chase) => chase.ending() is not none
    :survey(survey) => survey.is_over()
  }
}

// Whether the two are states of one job. A chase can be given new limits, and a survey a new end.
pub fn Job.is_same_as(self, other: Job) -> Bool {
  match self {
    :chase(chase) => other is :chase(theirs) and chase.start == theirs.start
    :survey(survey) => other is :survey(theirs)
      and survey.plan.first == theirs.plan.first
      and survey.plan.digits == theirs.plan.digits
  }
}

pub fn Job.is_ahead_of(self, other: Job) -> Bool {
  match self {
    :chase(chase) => other is :chase(theirs) and chase.steps > theirs.steps
    :survey(survey) => other is :survey(theirs) and survey.position() > theirs.position()
  }
}

pub spec fn Job.leads_to(self, later: Job) -> Bool {
  match self {
    :chase(chase) => later is :chase(reached) and chase.leads_to(reached)
    :survey(survey) => later is :survey(reached) and survey.leads_to(reached)
  }
}
