// A deep survey chases each thread only once. Its chases all pause at a *landmark*, which is their
// first number of a length so great that a thread's members have joined by then. One that gets to a
// known thread's landmark is counted there, and its last number is never needed.
import ./chase { Chase, Count }
import ./findings { Findings, Member }
import ./number { Number }
import ./pencil { is_palindrome }
import ./runner { Runner, Stop, is_shortcut }

const landmark_spacing = 100

// Returns how many digits a chase from this number has at its landmark.
pub fn landmark_length(start: Number) -> Int {
  start.digit_count().round_up(landmark_spacing) + landmark_spacing
}

// The rest of a chase, from a landmark to the end of this thread.
data Way { thread: Size, steps: Count, end: ProofOnly<Number> }

// None is forgotten, so they grow with the threads.
pub type Landmarks { ways: Map<Number, Way> = Map() }

pub fn Landmarks.new() -> Landmarks { Landmarks {} }

// With this digit limit, each landmark does lead to its thread.
pub spec fn Landmarks.are_right(self, digits: Int, findings: Findings) -> Bool {
  every landmark, way in @ways {
    is_shortcut(landmark, Stop { steps: way.steps, number: way.end }, digits)
      and way.end.digits().size >= digits
      and not is_palindrome(way.end.digits())
      and findings.thread_by_end.get(way.end) == way.thread
  }
}

// Says how a chase will end, if it's at a known thread's landmark.
pub fn Landmarks.member_at(self, chase: Chase) -> Member? {
  claim every findings: Findings {
    if result is some(member)
        and @are_right(chase.limits.digits, findings)
        and chase.limits.steps == Int.max_value() {
      chase.leads_to(member.ended) and findings.has_thread_of(member)
    }
  }

  way = try @ways.get(chase.number)
  steps = chase.steps + way.steps
  Member { thread: way.thread, ended: proof_only(Chase { ..chase, steps, number: way.end }) }
}

// Remembers the thread of a finished runner, which is about to be added to the findings.
pub fn Landmarks.learn(edit self, runner: Runner, findings: Findings) {
  claim every later: Findings {
    if (old self).are_right(runner.chase.limits.digits, findings)
        and later.keeps_threads_of(findings)
        and (runner.chase.ending() != :digit_limit
          or later.thread_by_end.get(runner.chase.number)
            == findings.thread_for(runner.chase.number)) {
      @are_right(runner.chase.limits.digits, later)
    }
  }

  :past_landmark(landmark) = runner.stage else return
  chase = runner.chase
  if chase.ending() != :digit_limit { return }

  @ways[landmark.number] = Way {
    thread: findings.thread_for(chase.number),
    steps: chase.steps - landmark.steps,
    end: proof_only(chase.number),
  }
}
