import random
import ./samples { number }
import ./schoolbook

// The count of cores keeps changing, and the surveyor is sometimes replaced, as it is by a resume.
fn expect_model_report(first: i128, count: Int, digits: Int, seed: u64) {
  var survey = Survey.new(Plan { first: number(first), last: number(first + count - 1), digits })
  var surveyor = Surveyor.new(), rng = random.new(seed)
  while not survey.is_over() {
    if rng.below(3) == 0 { surveyor = Surveyor.new() }
    before = survey.position()
    surveyor.advance(edit survey, 1 + rng.below(5))
    expect survey.position() > before
  }

  expect survey.findings.report() == schoolbook.survey_report(first, count, digits)
}

type Few = Int where 1 <= it <= 120
type Limit = Int where 0 <= it <= 50

test "a survey reports what the model does" (first: u64, count: Few, digits: Limit, seed: u64) {
  expect_model_report(first, count, digits, seed)
}

test "a range can cross into a new word, and reach the limit" {
  expect_model_report(9_999_999_999_999_950, 100, each(16, 17, 18, 40), 1)
}

test "chases that outlast their scouting are finished in their turn" {
  // These are in two threads, with palindromes before, between and after them.
  expect_model_report(1493, 6, 4400, each(1, 2))
}

test "members that are counted at their landmarks are counted in the right threads" (seed: u64) {
  expect_model_report(each(689, 1494), 400, each(200, 201, 230), seed)
}

test "a resumed chase goes on from its saved step, by an ordinary batch" {
  var survey = Survey.new(Plan { first: number(196), last: number(200), digits: 100_000 })
  var first = Surveyor.new(), second = Surveyor.new()
  first.advance(edit survey, 4)
  saved = survey.current else panic("the chase is long")
  second.advance(edit survey, 4)
  expect survey.position() == (0, saved.steps + batch_steps(saved.number))
}

test "a runner that has passed its landmark keeps it when others are chosen" {
  survey = Survey.new(Plan { first: number(879), last: number(887), digits: 100_000 })
  var shortcuts = Shortcuts.new(0)
  var runners = scout_to_landmarks(survey, edit shortcuts, 4)
  scout_new_threads(edit runners[..1], Landmarks.new(), 4)
  stage = runners[0].stage
  expect stage is :past_landmark(_)

  scout_new_threads(edit runners, Landmarks.new(), 4)
  expect runners[0].stage == stage and runners.last()?.stage is some(:past_landmark(_))
}

// Surveys this number next, as if the range skipped to it, and returns how many batches that took.
fn Surveyor.batches_for(edit self, edit survey: Survey, start: Number) -> Int {
  survey.plan.last = start
  survey.current = Chase.new(start, survey.plan.limits())
  var batches = 0
  while not survey.is_over() {
    @advance(edit survey, 2)
    batches += 1
  }

  batches
}

test "only a thread's first member is chased far, wherever the others join it" {
  set_time_limit(120s)
  seed = u64(each(0..16))
  var survey = Survey.new(Plan { first: number(1), last: number(1), digits: 4500 })
  var surveyor = Surveyor.new(), rng = random.new(seed), met = Set<Int>()
  for _ in 0..8 {
    // Any number on the way from a thread's seed is one of its members.
    thread = [196, 879, 1997][rng.below(3)]
    var member = Chase.new(number(thread), survey.plan.limits())
    member.advance(1 + rng.below(100))
    expect (surveyor.batches_for(edit survey, member.number) == 1) == met.has(thread)
    met.add(thread)
  }

  expect survey.findings.threads.size == met.size
}

test "no thread is forgotten, however many there are" {
  first: i128 = 314_159_265_358_979_323_846_264_338_327_950_288
  var survey = Survey.new(Plan { first: number(first), last: number(first + 20_000), digits: 210 })
  var surveyor = Surveyor.new()
  while not survey.is_over() { surveyor.advance(edit survey, 4) }

  // That's more threads than there can be shortcuts.
  threads = copy survey.findings.threads
  expect threads.size > 1 << 14
  for at in 0..threads.size by 100 {
    expect surveyor.batches_for(edit survey, threads[at].seed) == 1
    expect survey.findings.threads[at].members == threads[at].members + 1
  }
}
