// What goes to standard output: a chase's number, or a survey's report.
import io
import ./job { Job }
import ./messages
import ./number { Number }
import ./pencil { written }

// A terminal isn't flooded with more digits than this. A file or a pipe gets them all.
const max_digits_on_terminal = 1000

// A long number is printed this many digits at a time, so that it's never all in memory as text.
pub const max_piece_size = 32 * 1024

fn print_number(number: Number) {
  claim if succeeds and not Terminal.is_terminal(:output) returned true {
    io.printed() == written(number.digits()) + ['\n']
  }

  if Terminal.is_terminal(:output) {
    io.write_stdout(messages.abbreviated(number, max_digits_on_terminal) + "\n")
    return
  }

  size = number.digit_count()
  var from = 0
  while from < size {
    invariant 0 <= from <= size and io.printed() == written(number.digits())[..from]

    to = min(from + max_piece_size, size)
    io.write_stdout(number.characters(from, to))
    from = to
  }

  io.write_stdout("\n")
}

pub fn print_result(job: Job) {
  claim before print_number(number) { job is :chase(chase) and chase.number == number }
  claim if succeeds and job is :chase(_) { print_number returned _ }
  claim if succeeds and job is :survey(survey) { io.printed() == survey.findings.report().bytes }

  match job {
    :chase(chase) => print_number(chase.number)
    :survey(survey) => io.write_stdout(survey.findings.report())
  }
}
