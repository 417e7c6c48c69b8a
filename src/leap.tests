import ./number { Number }
import ./samples { Mix, random_digits }

fn number(text: Str) -> Number { Number.parse(text) else panic("not a number") }

// Returns whether the leap was taken. Either way, it must have left the right words.
fn checked_leap(start: Str, steps: Int, cores: Int = 1) -> Bool {
  var expected = number(start), scratch = List<u64>()
  var words = copy expected.words
  is_taken = leap(edit words, start.size, steps, cores)
  for _ in 0..if is_taken { steps } else { 0 } {
    expected.reverse_and_add(edit scratch)
    expect not expected.is_palindrome()
  }

  expect words == expected.words
  is_taken
}

// Giving up is always allowed, which would hide a leap that never works, so test that it does.
test "an ordinary number leaps, however its length falls across words" {
  for size in min_digits..min_digits + 32 {
    expect checked_leap(random_digits(size, "0123456789", u64(size)), 1 + size % 7)
  }
}

test "an ordinary number leaps for several rounds" {
  cores = each(1, 2, 3, 4, 256)
  expect checked_leap(random_digits(14_000, "0123456789", 1), longest_leap(14_000), cores)
}

type Length = Int where min_digits <= it <= 3 * min_digits

test "generated numbers leap to where single steps go" (size: Length, mix: Mix, seed: u64) {
  _ = checked_leap(random_digits(size, mix.digits, seed), 1 + Int(seed % 128))
}

// Makes `count` columns in a row add up to 9, which a carry then runs through in either half.
fn with_nines(digits: Str, column: Int, count: Int) -> Text {
  var bytes = copy digits.bytes
  for at in column..column + count { (bytes[at], bytes[bytes.size - 1 - at]) = ('4', '5') }
  bytes.into_text() else panic("digits are text")
}

test "a long carry anywhere is either added or makes the leap give up" {
  digits = random_digits(min_digits, "56789", 1)
  count = each(20, 300)
  for column in 0..=min_digits / 2 - count by 13 {
    _ = checked_leap(with_nines(digits, column, count), 2)
  }
}

// These lanes are longer than the margins, so that only the check of a seam can catch the carry.
test "a carry that runs through a margin is caught at the seam" {
  digits = random_digits(32_000, "56789", 1)
  seam = digits_per_word * section_bounds(32_000, 32_016, 2)[1]
  column = each(seam - 16 * outer_margin - 5, seam - 5)
  expect checked_leap(digits, 1, 2)
  expect not checked_leap(with_nines(digits, column, 16 * (inner_margin + 16) + 10), 1, 2)
}

test "a carry that runs through the middle is caught there" {
  digits = random_digits(32_000, "56789", 1)
  expect not checked_leap(with_nines(digits, 15_600, 400), 1, 2)
}

test "a forecast that a long carry spoils is caught" {
  digits = random_digits(32_000, "56789", 1)
  expect not checked_leap(with_nines(digits, 0, 400), 1, 2)
}

test "sections cover the number, and none is too narrow" (extra: u32, cores: u8) {
  digits = min_digits + Int(extra) % 100_000_000
  room = digits + longest_leap(digits) / 2 + digits_per_word
  bounds = section_bounds(digits, room, Int(cores) + 1)
  (innermost, end) = (bounds[bounds.size - 2], bounds[bounds.size - 1])
  expect bounds[0] == 0 and 2 * 16 * end >= room
  expect digits - 16 * (end + inner_margin) >= 16 * innermost
  for at in 1..bounds.size { expect bounds[at] - bounds[at - 1] >= outer_margin + 3 }
}

test "a leap doesn't pass a palindrome" {
  expect not checked_leap("1" + random_digits(min_digits, "01234", 1) + "1", 2)
}
