import ./number { Number }
import ./samples { Mix, random_digits }

fn number(text: Str) -> Number { Number.parse(text) else panic("not a number") }

// Returns whether the leap was taken. Either way, it must have left the right words.
fn checked_leap(start: Str, steps: Int) -> Bool {
  var expected = number(start), scratch = List<u64>()
  var words = copy expected.words
  is_taken = leap(edit words, start.size, steps)
  for _ in 0..if is_taken { steps } else { 0 } {
    expected.reverse_and_add(edit scratch)
    expect not expected.is_palindrome()
  }

  expect words == expected.words
  is_taken
}

// Giving up is always allowed, which would hide a leap that never works, so test that it does.
test "an ordinary number leaps, however its length falls across words" {
  for size in min_digits..min_digits + 32 {
    expect checked_leap(random_digits(size, "0123456789", u64(size)), 1 + size % 7)
  }
}

test "an ordinary number leaps for several rounds" {
  expect checked_leap(random_digits(9000, "0123456789", 1), longest_leap(9000))
}

type Length = Int where min_digits <= it <= 3 * min_digits

test "generated numbers leap to where single steps go" (size: Length, mix: Mix, seed: u64) {
  _ = checked_leap(random_digits(size, mix.digits, seed), 1 + Int(seed % 128))
}

// Makes `count` columns in a row add up to 9, which a carry then runs through in either half.
fn with_nines(digits: Str, column: Int, count: Int) -> Text {
  var bytes = copy digits.bytes
  for at in column..column + count { (bytes[at], bytes[bytes.size - 1 - at]) = ('4', '5') }
  bytes.into_text() else panic("digits are text")
}

test "a long carry anywhere is either added or makes the leap give up" {
  digits = random_digits(min_digits, "56789", 1)
  count = each(20, 300)
  for column in 0..=min_digits / 2 - count by 13 {
    _ = checked_leap(with_nines(digits, column, count), 2)
  }
}

test "a leap doesn't pass a palindrome" {
  expect not checked_leap("1" + random_digits(min_digits, "01234", 1) + "1", 2)
}
