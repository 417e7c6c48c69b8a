// The loops are proved to add word by word, and that is proved to be pencil and paper.
part of reversal

// What goes into one word of the sum, if they're added from the lowest up.
spec fn carry_into(words: [u64], padding: Place, index: Int) -> Carry {
  require 0 <= index <= words.size
  decreases index

  if index == 0 { return 0 }
  word.add(
    words[index - 1],
    reversed_word(words, padding, index - 1),
    carry_into(words, padding, index - 1),
  ).carry
}

spec fn word_sum(words: [u64], padding: Place, index: Int) -> word.Sum {
  require 0 <= index < words.size

  word.add(words[index], reversed_word(words, padding, index), carry_into(words, padding, index))
}

// The lowest `count` words of the sum are done.
spec fn is_sum(words: [u64], padding: Place, sum: [u64], count: Int) -> Bool {
  count <= min(words.size, sum.size)
    and every index in 0..count { sum[index] == word_sum(words, padding, index).word }
}

pub proof fn reversed_word_is_a_window(words: [u64], padding: Place, number: [Digit], index: Int) {
  require are_words_of(words, number),
    number.size == 16 * words.size - padding,
    0 <= index < words.size
  claim reversed_word(words, padding, index)
    == word.mirror(window(number, number.size - 16 - 16 * index))

  packing.window_outside(number, -16)
  packing.shift_window_up(number, 16 * (words.size - 1 - index), padding)
}

proof fn sum_is_next(words: [u64], padding: Place, number: [Digit]) {
  require are_words_of(words, number), number.size == 16 * words.size - padding
  claim every index in 0..words.size {
    word_sum(words, padding, index).word == window(next(number), 16 * index)
  }

  claim (carry_into(words, padding, words.size) == 1) == (next(number).size > 16 * words.size)
  claim if next(number).size > 16 * words.size { window(next(number), 16 * words.size) == 1 }

  prove every index in 0..words.size + 1 {
    carry_into(words, padding, index) == pencil.carry(number, number, 16 * index)
  } by {
    if index > 0 {
      reversed_word_is_a_window(words, padding, number, index - 1)
      packing.add_windows(number, number, 16 * (index - 1))
    }
  }

  prove every index in 0..words.size {
    word_sum(words, padding, index).word == window(next(number), 16 * index)
  } by {
    packing.add_windows(number, number, 16 * index)
    packing.window_of_next(number, 16 * index)
  }

  if next(number).size > 16 * words.size {
    packing.same_digits(window(next(number), 16 * words.size), 1)
  }
}
