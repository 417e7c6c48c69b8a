// Pencil and paper, a digit at a time: what the proofs take a step to mean. None of it is compiled,
// and it uses none of the program's code. A number is a list of digits, with the lowest first.
pub type Digit = u64 where it <= 9

// A number has zeros on both sides of its digits.
pub spec fn digit_at(number: [Digit], place: Int) -> Digit {
  if 0 <= place < number.size { number[place] } else { 0 }
}

// Counts from the number's first digit, so this is `digit_at` of its reversal.
pub spec fn from_top(number: [Digit], place: Int) -> Digit {
  digit_at(number, number.size - 1 - place)
}

// What's carried into a place when `a` is added to the reversal of `b`.
pub spec fn carry(a: [Digit], b: [Digit], place: Int) -> u64 {
  decreases place
  claim result <= 1

  if place <= 0 { return 0 }
  if digit_at(a, place - 1) + from_top(b, place - 1) + carry(a, b, place - 1) >= 10 { 1 } else { 0 }
}

// What's written down in that place.
pub spec fn sum_digit(a: [Digit], b: [Digit], place: Int) -> Digit {
  (digit_at(a, place) + from_top(b, place) + carry(a, b, place)) % 10
}

// The number plus its reversal.
pub spec fn next(number: [Digit]) -> [Digit] {
  opaque

  claim result.size == number.size + carry(number, number, number.size)
  claim every place in 0..result.size { result[place] == sum_digit(number, number, place) }

  size = number.size + carry(number, number, number.size)
  range_list(0, size).map(place => sum_digit(number, number, place))
}

pub spec fn after_steps(number: [Digit], steps: Int) -> [Digit] {
  decreases steps

  if steps <= 0 { number } else { next(after_steps(number, steps - 1)) }
}

pub spec fn is_palindrome(number: [Digit]) -> Bool {
  every place in 0..number.size { digit_at(number, place) == from_top(number, place) }
}

// None of the next `steps` steps makes a palindrome.
pub spec fn has_no_palindrome(number: [Digit], steps: Int) -> Bool {
  every step in 1..steps + 1 { not is_palindrome(after_steps(number, step)) }
}

// How many nines the number ends with.
pub spec fn last_nines(number: [Digit]) -> Int {
  opaque

  claim 0 <= result <= number.size and digit_at(number, result) != 9
  claim every place in 0..result { digit_at(number, place) == 9 }

  number.find_where(digit => digit != 9) else number.size
}

pub spec fn successor_digit(number: [Digit], place: Int) -> Digit {
  if place < last_nines(number) { return 0 }
  if place == last_nines(number) { digit_at(number, place) + 1 } else { digit_at(number, place) }
}

// The number plus one.
pub spec fn successor(number: [Digit]) -> [Digit] {
  opaque

  claim result.size == max(number.size, last_nines(number) + 1)
  claim every place in 0..result.size { result[place] == successor_digit(number, place) }

  size = max(number.size, last_nines(number) + 1)
  range_list(0, size).map(place => successor_digit(number, place))
}

// The number plus `count`.
pub spec fn counted_on(number: [Digit], count: Int) -> [Digit] {
  decreases count

  if count <= 0 { number } else { successor(counted_on(number, count - 1)) }
}

// The text is the number's digits in ASCII, with the highest first, after any leading zeros.
pub spec fn is_written(number: [Digit], text: [u8]) -> Bool {
  every at in 0..text.size {
    Int(text[at]) == '0' + Int(digit_at(number, text.size - 1 - at))
  }
}

// The same, with no leading zeros added.
pub spec fn written(number: [Digit]) -> [u8] { number.reversed().map(digit => '0' + u8(digit)) }

// It has digits, and no leading zero unless it's 0.
pub spec fn is_trimmed(number: [Digit]) -> Bool {
  number.size == 1 or (number.size > 1 and from_top(number, 0) != 0)
}

// `sum_digit` is right beyond the ends of the sum too.
pub proof fn digit_of_next(number: [Digit], place: Int) {
  claim digit_at(next(number), place) == sum_digit(number, number, place)
}

pub proof fn steps_stay_trimmed(number: [Digit], steps: Int) {
  require is_trimmed(number), steps >= 0
  decreases steps
  claim is_trimmed(after_steps(number, steps))

  if steps > 0 { steps_stay_trimmed(number, steps - 1) }
}

pub proof fn steps_add_up(number: [Digit], first: Int, more: Int) {
  require first >= 0, more >= 0
  claim after_steps(after_steps(number, first), more) == after_steps(number, first + more)
}

pub proof fn no_palindrome_in_two_legs(number: [Digit], first: Int, more: Int) {
  require first >= 0, more >= 0
  require has_no_palindrome(number, first), has_no_palindrome(after_steps(number, first), more)
  claim has_no_palindrome(number, first + more)

  prove every step in first + 1..first + more + 1 {
    not is_palindrome(after_steps(number, step))
  } by {
    steps_add_up(number, first, step - first)
  }
}

pub proof fn a_step_adds_at_most_one_digit(number: [Digit], steps: Int) {
  require steps >= 0
  claim number.size <= after_steps(number, steps).size <= number.size + steps
}

// The whole number that the lowest `count` digits stand for.
spec fn value(number: [Digit], count: Int) -> Int {
  decreases count

  if count <= 0 { return 0 }
  value(number, count - 1) + digit_at(number, count - 1) * 10.power(count - 1)
}

// Checks the definitions above against ordinary arithmetic, which knows nothing of carries.
pub proof fn next_is_the_sum(number: [Digit]) {
  claim value(next(number), next(number).size)
    == value(number, number.size) + value(number.reversed(), number.size)

  low_digits_add_up(number, number.size)
}

proof fn low_digits_add_up(number: [Digit], count: Int) {
  require 0 <= count <= number.size
  decreases count
  claim value(next(number), count) + carry(number, number, count) * 10.power(count)
    == value(number, count) + value(number.reversed(), count)

  if count > 0 {
    low_digits_add_up(number, count - 1)
    digit_of_next(number, count - 1)
    prove digit_at(number.reversed(), count - 1) == from_top(number, count - 1)
  }
}

pub spec fn whole_value(number: [Digit]) -> Int { value(number, number.size) }

// Checks counting against ordinary arithmetic too.
pub proof fn counting_adds(number: [Digit], count: Int) {
  require count >= 0
  decreases count
  claim whole_value(counted_on(number, count)) == whole_value(number) + count
  claim if is_trimmed(number) { is_trimmed(counted_on(number, count)) }

  if count > 0 {
    counting_adds(number, count - 1)
    before = counted_on(number, count - 1)
    low_digits_count_up(before, successor(before).size)
  }
}

proof fn low_digits_count_up(number: [Digit], count: Int) {
  require 0 <= count <= successor(number).size
  decreases count
  claim value(successor(number), count)
      + (if count <= last_nines(number) { 10.power(count) } else { 0 })
    == value(number, count) + 1

  if count > 0 { low_digits_count_up(number, count - 1) }
}

// Checks comparing by digits against ordinary arithmetic.
pub proof fn the_highest_difference_decides(a: [Digit], b: [Digit], place: Int) {
  require digit_at(a, place) != digit_at(b, place)
  require every higher in place + 1..max(a.size, b.size) {
    digit_at(a, higher) == digit_at(b, higher)
  }

  claim whole_value(a) != whole_value(b)
  claim (whole_value(a) > whole_value(b)) == (digit_at(a, place) > digit_at(b, place))

  size = max(a.size, b.size)
  leading_zeros_add_nothing(a, size)
  leading_zeros_add_nothing(b, size)  // So both can be read at one length.
  if digit_at(a, place) > digit_at(b, place) {
    low_digits_compare(a, b, place, size)
  } else {
    low_digits_compare(b, a, place, size)
  }
}

pub proof fn the_value_decides_the_digits(a: [Digit], b: [Digit]) {
  require is_trimmed(a), is_trimmed(b)
  claim (whole_value(a) == whole_value(b)) == (a == b)

  places = range_list(0, max(a.size, b.size))
  if places.find_last_where(place => digit_at(a, place) != digit_at(b, place)) is some(highest) {
    the_highest_difference_decides(a, b, highest)
  }
}

proof fn low_digits_compare(a: [Digit], b: [Digit], place: Int, count: Int) {
  require 0 <= place < count, digit_at(a, place) > digit_at(b, place)
  require every higher in place + 1..count { digit_at(a, higher) == digit_at(b, higher) }
  decreases count
  claim value(a, count) > value(b, count)

  if count > place + 1 {
    low_digits_compare(a, b, place, count - 1)
  } else {
    low_digits_are_small(a, place)  // The digits below `place` are worth less than one there.
    low_digits_are_small(b, place)  // So they can't make up for the difference at `place`.
  }
}

proof fn low_digits_are_small(number: [Digit], count: Int) {
  require count >= 0
  decreases count
  claim 0 <= value(number, count) < 10.power(count)

  if count > 0 { low_digits_are_small(number, count - 1) }
}

proof fn leading_zeros_add_nothing(number: [Digit], count: Int) {
  require count >= number.size
  decreases count
  claim value(number, count) == whole_value(number)

  if count > number.size { leading_zeros_add_nothing(number, count - 1) }
}
