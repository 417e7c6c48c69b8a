// The words that the program shows to its user.
import ./chase { Chase }
import ./number { Number }

// Shortens a number that has more than `max_digits` digits to its two ends.
pub fn abbreviated(number: Number, max_digits: Int) -> Text {
  require max_digits >= 24

  digits = number.decimal()
  if digits.size <= max_digits { return digits }
  "{digits.first_bytes(12)}...{digits.last_bytes(12)}"
}

fn counted(count: Int, noun: Str) -> Text {
  "{count.with_commas()} {noun}{if count == 1 { "" } else { "s" }}"
}

// Says where a chase stands.
pub fn standing(chase: Chase) -> Text {
  start = abbreviated(chase.start, 30)
  size = counted(chase.number.digit_count(), "digit")
  steps = counted(chase.steps, "step")
  if chase.has_palindrome() {
    return "{start} reaches a palindrome of {size} after {steps}."
  }

  "{start} has {size} after {steps}, and no palindrome yet."
}

// Says why a run stopped, and where.
pub fn conclusion(chase: Chase) -> Text {
  ending = chase.ending() else return "Interrupted. {standing(chase)}"
  match ending {
    :palindrome => standing(chase)
    :step_limit => "Reached the step limit. {standing(chase)}"
    :digit_limit => "Reached the digit limit. {standing(chase)}"
  }
}
