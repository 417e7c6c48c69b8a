import ./schoolbook

fn number(text: Str) -> Number { Number.parse(text) else panic("not a number") }

test "after every step, the report is the model's for the numbers that are finished" {
  (first, digits) = each((0, 0), (0, 1), (0, 9), (85, 3), (180, 12), (9990, 20))
  var survey = Survey.new(Plan { first: number("{first}"), last: number("{first + 19}"), digits })
  while survey.current is some(current) {
    finished = (current.start.decimal().to_int() else panic("it's small")) - first
    expect survey.findings.report() == schoolbook.survey_report(first, finished, digits)

    var chase = copy current
    chase.advance(1)
    survey.catch_up(chase)
  }

  expect survey.findings.report() == schoolbook.survey_report(first, 20, digits)
}
