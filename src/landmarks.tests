import ./chase { Limits }
import ./samples { number }
import ./survey { Plan, Survey }

test "there's one landmark for each thread, and none for a member or a palindrome" {
  var survey = Survey.new(Plan { first: number(1), last: number(10_000), digits: 40 })
  var landmarks = Landmarks.new()
  while survey.current is some(current) {
    // With landmarks this near, some chases find a palindrome beyond theirs.
    var runner = Runner.new(Chase.new(current.start, Limits { digits: 10 }))
    runner.advance(Int.max_value())
    runner.wait_at_landmark(40)
    runner.pass_landmark()
    member = landmarks.member_at(runner.chase)
    runner.advance(Int.max_value())
    if member is some(known) {
      expect known.thread == survey.findings.thread_for(runner.chase.number)
    }

    landmarks.learn(runner, survey.findings)
    survey.catch_up(runner.chase)
  }

  expect landmarks.ways.size == 5 and survey.findings.threads.size == 5
}
