// The model for the tests: pencil and paper, a digit at a time. It uses none of the program's code.
pub fn is_palindrome(number: Str) -> Bool { number.bytes.reversed() == number.bytes }

pub fn reverse_and_add(number: Str) -> Text {
  var sum = List<u8>(), carry = 0
  for column in 0..number.size {
    total = Int(number[number.size - 1 - column] - '0') + Int(number[column] - '0') + carry
    sum.push('0' + u8(total % 10))
    carry = total / 10
  }

  if carry == 1 { sum.push('1') }
  sum.reverse()
  sum.into_text() else panic("digits are text")
}

expect reverse_and_add("196") == "887"
expect reverse_and_add("887") == "1675"
expect reverse_and_add("100") == "101"

// Returns the steps that a chase takes, and the number that it ends on.
fn chase_alone(start: Str, digits: Int) -> (Int, Text) {
  var steps = 0, number: Text = start
  while number.size < digits and not (steps > 0 and is_palindrome(number)) {
    number = reverse_and_add(number)
    steps += 1
  }

  (steps, number)
}

// The report on `count` numbers, each of which is chased alone.
pub fn survey_report(first: i128, count: Int, digits: Int) -> Text {
  chases = List.filled_by(count, at => chase_alone("{first + at}", digits))
  finds = chases.map(((steps, end)) => steps > 0 and is_palindrome(end))
  var records = "", seeds = ""
  for at, (steps, end) in chases {
    var is_record = finds[at], is_seed = not finds[at], members = 0
    for other, (other_steps, other_end) in chases {
      if finds[other] {
        if other < at and other_steps >= steps { is_record = false }
      } else if other_end == end {
        members += 1
        if other < at { is_seed = false }
      }
    }

    if is_record { records.add("record {first + at} {steps} {end}\n") }
    if is_seed { seeds.add("seed {first + at} {members}\n") }
  }

  palindromes = finds.count(found => found)
  "{records}{seeds}surveyed {count} palindromes {palindromes} "
    + "candidates {count - palindromes} threads {seeds.count("\n")}\n"
}
