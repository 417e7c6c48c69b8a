// Valid words and trimmed lists of digits stand for each other, one to one.
part of number

spec fn top_digits(top: u64) -> Int {
  claim 1 <= result <= 16
  claim every k in 0..16 { k < result or digit(top, k) == 0 } by bits
  claim if top == 0 {
    result == 1
  } else {
    every k in 0..16 { k != result - 1 or digit(top, k) != 0 }
  } by bits

  max(top.bit_width().ceil_div(4), 1)
}

spec fn digits_in(words: [u64]) -> [Digit] {
  require words.size > 0

  digits_of(words, 16 * (words.size - 1) + top_digits(words[words.size - 1]))
}

proof fn valid_words_are_a_number(words: [u64]) {
  require are_valid(words)
  claim are_words_of(words, digits_in(words)) and is_trimmed(digits_in(words))

  prove every at in 0..words.size { words[at] == window(digits_in(words), 16 * at) } by {
    prove every k in 0..16 {
      digit(words[at], k) == digit_at(digits_in(words), 16 * at + k)
    }

    packing.same_digits(words[at], window(digits_in(words), 16 * at))
  }
}

proof fn words_decide_the_digits(words: [u64], number: [Digit]) {
  require are_words_of(words, number), is_trimmed(number)
  claim are_valid(words) and digits_in(words) == number

  (top, count) = (words[words.size - 1], number.size - 16 * (words.size - 1))
  prove digit(top, count - 1) == pencil.from_top(number, 0)
  prove every k in count..16 { digit(top, k) == 0 }
  prove top_digits(top) == count
  prove every place in 0..number.size { digits_in(words)[place] == number[place] }
}

proof fn writing_a_digit(packed: u64, place: Place, value: u64) {
  require value <= 9, digit(packed, place) == 0
  claim every k in 0..16 {
    digit(packed | (value <<% (4 * place)), k) == if k == place { value } else { digit(packed, k) }
  } by bits
}

proof fn word_is_mirrored(words: [u64], padding: Place, number: [Digit], index: Int) {
  require are_words_of(words, number),
    number.size == 16 * words.size - padding,
    0 <= index < words.size

  spec is_same = words[index] == reversal.reversed_word(words, padding, index)
  claim if pencil.is_palindrome(number) { is_same }
  claim if is_same {
    every place in 16 * index..16 * index + 16 {
      digit_at(number, place) == pencil.from_top(number, place)
    }
  }

  reversal.reversed_word_is_a_window(words, padding, number, index)
  if pencil.is_palindrome(number) { packing.palindrome_has_mirrored_windows(number, 16 * index) }
}
