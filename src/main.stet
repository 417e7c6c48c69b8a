import cli
import error
import io
import ./chase { Chase, Count, Limits }
import ./number { Number }
import ./report

const marathon_digits = 1_000_000

// This is how much is done between two looks at the world outside. It takes under a millisecond.
const words_per_batch = 1 << 18

// A terminal isn't flooded with more digits than this. A file or a pipe gets them all.
const max_digits_on_terminal = 1000

// Adds a number to its own reversal until it makes a palindrome or meets a limit. With no limit
// given, it stops at a million digits. The last number goes to standard output.
data Options {
  steps: Count?,   // stop when the chase has taken N steps in all
  digits: Count?,  // stop when the number has N digits
  command: Command,
}

type Command =
  | start(number: Text?, Start)  // begin a new chase

data Start {
  from: cli.File?,  // read the starting number from a file
}

Options is cli.Cli {
  steps as "-s --steps N", digits as "-d --digits N", command as "COMMAND"
}

Start is cli.Cli { from as "--from FILE" }

// A command line that parses but makes no sense.
type Misuse { message: LogLine }

fn Options.limits(self) -> Limits {
  if @steps is none and @digits is none { return Limits { digits: marathon_digits } }
  Limits { steps: @steps else Int.max_value(), digits: @digits else Int.max_value() }
}

// White space is skipped, since long numbers are usually kept in lines.
fn read_number(path: Path) -> Number {
  digits = io.read(path).filter(byte => not byte.is_space())
  Number.parse(digits) else fail error.other("{path} doesn't hold a number in decimal digits")
}

fn starting_number(typed: Text?, from: cli.File?) -> Number {
  match (typed, from) {
    (some(digits), none) => {
      Number.parse(digits) else fail Misuse { message: "NUMBER can only have the digits 0 to 9" }
    }
    (none, some(file)) => read_number(file.path())
    else => fail Misuse { message: "start needs either a NUMBER or --from FILE" }
  }
}

fn print_number(number: Number) {
  is_terminal = Terminal.is_terminal(:output)
  text = if is_terminal {
    report.abbreviated(number, max_digits_on_terminal)
  } else {
    number.decimal()
  }

  io.write_stdout(text + "\n")
}

fn run_chase(take chase: Chase) {
  var scratch = List<u64>()
  loop {
    chase.advance(words_per_batch, edit scratch)
    if chase.ending() is some(ending) {
      io.print_error(report.conclusion(chase, ending))
      print_number(chase.number)
      return
    }
  }
}

fn dispatch(options: Options) {
  match options.command {
    :start(typed, start) =>
      run_chase(Chase.new(starting_number(typed, start.from), options.limits()))
  }
}

fn main() -> u8 {
  options = cli.read<Options>("marathon") catch e { return cli.report(e) }
  dispatch(options) catch e {
    return match e {
      Misuse(misuse) => cli.report(cli.invalid("marathon", misuse.message))
      io.Error(problem) => io.report(1, "marathon: {problem}")
      error.Error(problem) => io.report(1, "marathon: {problem}")
    }
  }

  0
}
