import ./samples { Mix, number, random_digits }
import ./schoolbook

expect number("196").words == [0x196]
expect number("12345678901234567").words == [0x2345_6789_0123_4567, 0x1]
expect number("0000000000000000000196") == number("196")
expect number("000").decimal() == "0" and number("000").digit_count() == 1

test "only digits make a number" {
  expect Number.parse(each("", "-1", "+1", "1 2", "1,000", "1a", "1.0", "1/", "1:", "٣")) is none
}

test "a number of any length reads back as it was written" {
  text = "10000000000000000000000000000000023456789098765432".first_bytes(each(1..=50))
  expect number(text).decimal() == text
  expect number(text).digit_count() == text.size
}

fn expect_schoolbook_steps(start: Str, steps: Int) {
  var packed = number(start), expected = copy start, scratch = List<u64>()
  for _ in 0..steps {
    packed.reverse_and_add(edit scratch)
    expected = schoolbook.reverse_and_add(expected)
    expect packed.decimal() == expected
    expect packed.digit_count() == expected.size
    expect packed.is_palindrome() == schoolbook.is_palindrome(expected)
  }
}

test "196 agrees with schoolbook addition as it grows" { expect_schoolbook_steps("196", 800) }

test "zero stays zero" { expect_schoolbook_steps("0", 2) }

test "every length up to twenty words agrees with schoolbook addition" {
  for size in 1..=320 {
    expect_schoolbook_steps(random_digits(size, "0123456789", u64(size)), 2)
    expect_schoolbook_steps("9".repeat(size), 1)
    expect_schoolbook_steps("1" + "0".repeat(size - 1), 1)
  }
}

// Nearly every column of 44…55 adds up to 9, so the carry from the first runs through all the
// words.
test "a carry runs the whole length of a number" {
  for half in 0..160 {
    expect_schoolbook_steps("5" + "4".repeat(half) + "5".repeat(half) + "5", 2)
    expect_schoolbook_steps("5" + "4".repeat(half) + "9" + "5".repeat(half) + "5", 2)
  }
}

type Length = Int where 1 <= it <= 600

test "generated numbers agree with schoolbook addition" (size: Length, mix: Mix, seed: u64) {
  expect_schoolbook_steps(random_digits(size, mix.digits, seed), 3)
}

test "what the scratch list holds doesn't matter" (leftovers: List<u64>) {
  var packed = number("12345678901234567"), scratch = leftovers
  packed.reverse_and_add(edit scratch)
  expect packed.decimal() == "88888889888888888"
}

test "one wrong digit anywhere spoils a palindrome" {
  for size in 1..=70 {
    digits = List.filled_by(size, at => '1' + u8(min(at, size - 1 - at) % 7))
    expect Number.parse(digits)?.is_palindrome() == true
    for at in 0..size {
      var spoiled = copy digits
      spoiled[at] = '9'
      expect Number.parse(spoiled)?.is_palindrome() == (2 * at + 1 == size)
    }
  }
}

test "adding one carries through any count of nines" {
  (head, raised) =
    each(("", "1"), ("8", "9"), ("90", "91"), ("1234567890123456", "1234567890123457"))
  count = each(1..=50)
  before = number(head + "9".repeat(count))
  var after = copy before
  after.add_one()
  expect after == number(raised + "0".repeat(count))
  expect after.is_above(before) and not before.is_above(after) and not after.is_above(after)
  expect after.rough_distance_from(before) == 1.0
}

test "numbers compare and count as integers do" (a: u64, b: u64, gap: u32) {
  var counted = number(a)
  counted.add_one()
  expect counted == number(i128(a) + 1)
  expect number(a).is_above(number(b)) == (a > b)
  expect number(i128(a) + gap).rough_distance_from(number(a)) == F64(gap)
}
