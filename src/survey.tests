import ./samples { number, survey_of, take_steps }
import ./schoolbook

test "after every step, the report is the model's for the numbers that are finished" {
  (first, digits) = each((0, 0), (0, 1), (0, 9), (85, 3), (180, 12), (9990, 20))
  var survey = Survey.new(Plan { first: number(first), last: number(first + 19), digits })
  while survey.current is some(current) {
    finished = (current.start.decimal().to_int() else panic("it's small")) - first
    expect survey.findings.report() == schoolbook.survey_report(first, finished, digits)
    take_steps(edit survey, 1)
  }

  expect survey.findings.report() == schoolbook.survey_report(first, 20, digits)
}

type Offset = Int where -2 <= it <= 12
data Stage { last: Offset, steps: u8 }

test "however its end is moved, a survey loses nothing and reports what the model does" (
  stages: List<Stage>,
) {
  (first, digits) = each((2, 0), (95, 3), (193, 12), (9_999_999_999_999_995, 20))
  var survey = Survey.new(Plan { first: number(first), last: number(first), digits })
  var count = 1
  for stage in stages {
    before = copy survey
    last = number(first + stage.last)
    if stage.last < 0 or stage.last + 1 < before.findings.surveyed() {
      expect survey.move_end(last) fails :below_first | :leaves_out_finished(_)
      expect survey == before
    } else {
      survey.move_end(last)
      count = stage.last + 1
      expect survey.position() == before.position()
    }

    expect survey.is_over() == (survey.findings.surveyed() == count)
    take_steps(edit survey, stage.steps % 32)
  }

  take_steps(edit survey, 9999)
  expect survey.findings.report() == schoolbook.survey_report(first, count, digits)
}

test "a chase that's left out of the range keeps its steps for a later extension" {
  :survey(original) = survey_of(195, 300, 20, 9) else panic("it's a survey")
  var survey = copy original
  survey.move_end(number(195))
  expect survey.is_over() and survey.position() == (1, 5)
  survey.move_end(number(300))
  expect survey == original
}
