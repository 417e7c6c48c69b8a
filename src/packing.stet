// Ties words to pencil and paper. Each proof about packed numbers says which *window* of a number a
// word holds, and these lemmas say what word.stet's functions do to windows.
import ./pencil { Digit, carry, digit_at, from_top, next, sum_digit }
import ./word { Carry, Place, Sum, digit, is_decimal }

// The word that has a number's sixteen digits from `place` up.
pub spec fn window(number: [Digit], place: Int) -> u64 {
  opaque

  claim every k in 0..16 { digit(result, k) == digit_at(number, place + k) }

  packed(range_list(0, 16).map(k => digit_at(number, place + k)))
}

spec fn packed(digits: [Digit]) -> u64 {
  require digits.size == 16
  claim every k in 0..16 { digit(result, k) == digits[k] } by bits

  var packed: u64 = 0
  for k in 0..16 { packed |= digits[k] <<% (4 * k) }
  packed
}

// These are the number's words, with zeros in the top one's unused places.
pub spec fn are_words_of(words: [u64], number: [Digit]) -> Bool {
  16 * words.size - 16 < number.size <= 16 * words.size
    and every index in 0..words.size { words[index] == window(number, 16 * index) }
}

// The lowest `count` digits of some words. A nibble that isn't a digit reads as 9.
pub spec fn digits_of(words: [u64], count: Int) -> [Digit] {
  opaque

  require 0 <= count <= 16 * words.size
  claim result.size == count
  claim every place in 0..count {
    result[place] == min(digit(words[place / 16], place % 16), 9)
  }

  range_list(0, count).map(place => min(digit(words[place / 16], place % 16), 9))
}

pub proof fn same_digits(a: u64, b: u64) {
  require every k in 0..16 { digit(a, k) == digit(b, k) }
  claim a == b by bits
}

pub proof fn word_is_a_window(words: [u64], index: Int) {
  require 0 <= index < words.size, is_decimal(words[index])
  claim words[index] == window(digits_of(words, 16 * words.size), 16 * index)

  same_digits(words[index], window(digits_of(words, 16 * words.size), 16 * index))
}

pub proof fn window_outside(number: [Digit], place: Int) {
  require place <= -16 or place >= number.size
  claim window(number, place) == 0
}

pub proof fn shift_window_up(number: [Digit], place: Int, places: Place) {
  claim word.shift_up(window(number, place), window(number, place - 16), places)
    == window(number, place - places)

  same_digits(
    word.shift_up(window(number, place), window(number, place - 16), places),
    window(number, place - places),
  )
}

pub proof fn shift_window_down(number: [Digit], place: Int, places: Place) {
  claim word.shift_down(window(number, place + 16), window(number, place), places)
    == window(number, place + places)

  same_digits(
    word.shift_down(window(number, place + 16), window(number, place), places),
    window(number, place + places),
  )
}

pub proof fn palindrome_has_mirrored_windows(number: [Digit], place: Int) {
  require pencil.is_palindrome(number)
  claim window(number, place) == word.mirror(window(number, number.size - 16 - place))

  same_digits(window(number, place), word.mirror(window(number, number.size - 16 - place)))
}

// The word with the sixteen digits from `place` up in the sum of `a` and the reversal of `b`.
pub spec fn sum_window(a: [Digit], b: [Digit], place: Int) -> u64 {
  opaque

  claim every k in 0..16 { digit(result, k) == sum_digit(a, b, place + k) }

  packed(range_list(0, 16).map(k => sum_digit(a, b, place + k)))
}

pub proof fn window_of_next(number: [Digit], place: Int) {
  claim window(next(number), place) == sum_window(number, number, place)

  prove every k in 0..16 {
    digit_at(next(number), place + k) == sum_digit(number, number, place + k)
  }
}

pub proof fn add_windows(a: [Digit], b: [Digit], place: Int) {
  require place >= 0
  claim word.add(window(a, place), word.mirror(window(b, b.size - 16 - place)), carry(a, b, place))
    == Sum { word: sum_window(a, b, place), carry: carry(a, b, place + 16) }

  (x, y) = (window(a, place), word.mirror(window(b, b.size - 16 - place)))
  sum = word.add(x, y, carry(a, b, place))
  prove every k in 0..16 { digit(y, k) == from_top(b, place + k) }
  columns_add_up(x, y, carry(a, b, place))
  prove every k in 0..17 { carry_seen(x, y, sum, k) == carry(a, b, place + k) }
  same_digits(sum.word, sum_window(a, b, place))
}

// The carry into a place, as told by whether its three digits add up to an odd number.
spec fn carry_seen(a: u64, b: u64, sum: Sum, place: Int) -> u64 {
  require 0 <= place <= 16

  if place == 16 {
    sum.carry
  } else {
    (digit(a, place) ^ digit(b, place) ^ digit(sum.word, place)) & 1
  }
}

proof fn columns_add_up(a: u64, b: u64, carry_in: Carry) {
  require is_decimal(a), is_decimal(b)

  spec sum = word.add(a, b, carry_in)
  claim is_decimal(sum.word) by bits
  claim carry_seen(a, b, sum, 0) == carry_in by bits
  claim every k in 0..16 {
    digit(a, k) + digit(b, k) + carry_seen(a, b, sum, k)
      == digit(sum.word, k) + 10 * carry_seen(a, b, sum, k + 1)
  } by bits
}

// The vector loops gather their wrong guesses this way.
pub proof fn miss_shows(misses: u64, carry: u64, guess: u64) {
  claim ((misses | (carry ^ guess)) == 0) == (misses == 0 and carry == guess) by bits
}
