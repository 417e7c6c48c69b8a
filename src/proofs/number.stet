// Valid words and trimmed lists of digits stand for each other, one to one.
part of number

spec fn top_digits(top: u64) -> Int {
  claim 1 <= result <= 16
  claim every k in 0..16 { k < result or digit(top, k) == 0 } by bits
  claim if top == 0 {
    result == 1
  } else {
    every k in 0..16 { k != result - 1 or digit(top, k) != 0 }
  } by bits

  max(top.bit_width().ceil_div(4), 1)
}

spec fn digits_in(words: [u64]) -> [Digit] {
  require words.size > 0

  digits_of(words, 16 * (words.size - 1) + top_digits(words[words.size - 1]))
}

proof fn valid_words_are_a_number(words: [u64]) {
  require are_valid(words)
  claim are_words_of(words, digits_in(words)) and is_trimmed(digits_in(words))

  prove every at in 0..words.size { words[at] == window(digits_in(words), 16 * at) } by {
    prove every k in 0..16 {
      digit(words[at], k) == digit_at(digits_in(words), 16 * at + k)
    }

    packing.same_digits(words[at], window(digits_in(words), 16 * at))
  }
}

proof fn words_decide_the_digits(words: [u64], number: [Digit]) {
  require are_words_of(words, number), is_trimmed(number)
  claim are_valid(words) and digits_in(words) == number

  (top, count) = (words[words.size - 1], number.size - 16 * (words.size - 1))
  prove digit(top, count - 1) == pencil.from_top(number, 0)
  prove every k in count..16 { digit(top, k) == 0 }
  prove top_digits(top) == count
  prove every place in 0..number.size { digits_in(words)[place] == number[place] }
}

pub proof fn digits_decide_the_number(a: Number, b: Number) {
  claim (a.digits() == b.digits()) == (a == b)
}

proof fn writing_a_digit(packed: u64, place: Place, value: u64) {
  require value <= 9, digit(packed, place) == 0
  claim every k in 0..16 {
    digit(packed | (value <<% (4 * place)), k) == if k == place { value } else { digit(packed, k) }
  } by bits
}

proof fn word_is_mirrored(words: [u64], padding: Place, number: [Digit], index: Int) {
  require are_words_of(words, number),
    number.size == 16 * words.size - padding,
    0 <= index < words.size

  spec is_same = words[index] == reversal.reversed_word(words, padding, index)
  claim if pencil.is_palindrome(number) { is_same }
  claim if is_same {
    every place in 16 * index..16 * index + 16 {
      digit_at(number, place) == pencil.from_top(number, place)
    }
  }

  reversal.reversed_word_is_a_window(words, padding, number, index)
  if pencil.is_palindrome(number) { packing.palindrome_has_mirrored_windows(number, 16 * index) }
}

proof fn digits_of_nines(packed: u64) {
  claim (packed == nines) == every k in 0..16 { digit(packed, k) == 9 } by bits
}

proof fn a_word_counts_up(packed: u64, place: Place) {
  require word.is_decimal(packed), digit(packed, place) != 9
  require every k in 0..16 { k >= place or digit(packed, k) == 9 }
  claim every k in 0..16 {
    digit(word.add(packed, 0, 1).word, k)
      == if k < place { 0 } else if k == place { digit(packed, k) + 1 } else { digit(packed, k) }
  } by bits
}

proof fn window_of_successor(number: [Digit], at: Int) {
  require at >= 0

  spec rising = pencil.last_nines(number) / 16
  spec before = window(number, 16 * at)
  spec after = if at < rising {
    0
  } else if at == rising {
    word.add(before, 0, 1).word
  } else {
    before
  }

  claim window(successor(number), 16 * at) == after
  claim if at <= rising { (before == nines) == (at < rising) }

  digits_of_nines(before)
  if at == rising { a_word_counts_up(before, pencil.last_nines(number) % 16) }
  prove every k in 0..16 {
    digit_at(successor(number), 16 * at + k) == pencil.successor_digit(number, 16 * at + k)
  }

  packing.same_digits(window(successor(number), 16 * at), after)
}

proof fn words_count_up(before: [u64], number: [Digit], rising: Int, after: [u64]) {
  require are_words_of(before, number), is_trimmed(number), 0 <= rising <= before.size
  require every at in 0..rising { before[at] == nines }
  require rising == before.size or before[rising] != nines
  require after.size == max(before.size, rising + 1)
  require after[rising]
    == if rising == before.size { 1 } else { word.add(before[rising], 0, 1).word }
  require every at in 0..before.size {
    at == rising or after[at] == if at < rising { 0 } else { before[at] }
  }

  claim are_words_of(after, successor(number)) and is_trimmed(successor(number))

  window_of_successor(number, rising)
  window_of_successor(number, pencil.last_nines(number) / 16)
  packing.window_outside(number, 16 * before.size)
  prove rising == pencil.last_nines(number) / 16
  prove every at in 0..after.size { after[at] == window(successor(number), 16 * at) } by {
    window_of_successor(number, at)
  }
}
