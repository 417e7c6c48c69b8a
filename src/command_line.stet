// The commands and their options, whose comments are the help, and the numbers that they name.
import cli
import error
import io
import ./chase { Count, Limits }
import ./number { Number }

// Adds a number to its own reversal until it makes a palindrome or meets a limit. A new chase with
// no limit stops at a million digits. The last number, or a survey's report, goes to standard
// output.
pub type Command =
  // begin a new chase
  | start(number: Text?, StartOptions)
  // chase each number in a range
  | survey(first: Text, last: Text, SurveyOptions)
  // carry on from a checkpoint, with any new limits or LAST
  | resume(checkpoint: cli.File, ResumeOptions)
  // print a checkpoint's number and step count, or its report
  | show(checkpoint: cli.File)

pub data StartOptions {
  from: cli.File?,        // start from a file that holds one number; white space is skipped
  checkpoint: cli.File?,  // save progress in this new file
  chase: ChaseOptions,
}

pub data ResumeOptions {
  last: Text?,  // move a survey's LAST up, or down as far as its last finished number
  chase: ChaseOptions,
}

pub data ChaseOptions {
  steps: Count?,   // stop when the chase has taken N steps in all
  digits: Count?,  // stop when the number has N digits
  session: SessionOptions,
}

pub data SurveyOptions {
  digits: Count?,         // stop each chase when its number has N digits (200 by default)
  checkpoint: cli.File?,  // save progress in this new file
  session: SessionOptions,
}

pub data SessionOptions {
  save_every: Duration = 10s,  // the time between checkpoints
  quiet: Bool,                 // don't show progress
}

pub Command is cli.Cli
pub StartOptions is cli.Cli { from as "--from FILE", checkpoint as "-c --checkpoint FILE" }
pub ResumeOptions is cli.Cli { last as "--last NUMBER" }
pub ChaseOptions is cli.Cli { steps as "-s --steps N", digits as "-d --digits N" }

pub SurveyOptions is cli.Cli {
  digits as "-d --digits N", checkpoint as "-c --checkpoint FILE"
}

pub SessionOptions is cli.Cli { save_every as "--save-every TIME", quiet as "-q --quiet" }

// A command line that parses but makes no sense.
pub data Misuse { message: LogLine }

// Returns none if the command line gives neither limit.
pub fn ChaseOptions.limits(self) -> Limits? {
  claim (result is none) == (@steps is none and @digits is none)
  claim if @steps is some(steps) { result?.steps == steps }
  claim if @digits is some(digits) { result?.digits == digits }

  if @steps is none and @digits is none { return none }
  Limits { steps: @steps else Int.max_value(), digits: @digits else Int.max_value() }
}

// White space is skipped, since long numbers are usually kept in lines.
fn read_number(path: Path) -> Number {
  digits = io.read(path).filter(byte => not byte.is_space())
  Number.parse(digits) else fail error.other("{path} doesn't hold a number in decimal digits")
}

pub fn starting_number(typed: Text?, from: cli.File?) -> Number {
  match (typed, from) {
    (some(digits), none) => {
      Number.parse(digits) else fail Misuse { message: "NUMBER can only have the digits 0 to 9" }
    }
    (none, some(file)) => read_number(file.path())
    else => fail Misuse { message: "start needs either a NUMBER or --from FILE" }
  }
}

pub fn range_end(typed: Str) -> Number {
  Number.parse(typed) else fail Misuse { message: "FIRST and LAST can only have the digits 0 to 9" }
}

pub fn ResumeOptions.new_end(self) -> Number? {
  typed = try @last
  Number.parse(typed) else fail Misuse { message: "--last can only have the digits 0 to 9" }
}
