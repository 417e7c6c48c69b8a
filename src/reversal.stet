// The hot loop: adds a number's words to those of its reversal, without building the reversal.
// `padding` is always the count of unused places in the number's top word.
part proofs/reversal

import ./packing { are_words_of, digits_of, window }
import ./pencil { Digit, next }
import ./word { Carry, Place }

// A row of this many words is one AVX-512 vector, or two of AVX2's.
const lanes = 8

// Returns one word of the reversal. Shifting the number up by its padding lines its first digit up
// with the top of a word, and after that each whole word can be mirrored on its own.
pub inline fn reversed_word(words: [u64], padding: Place, index: Size) -> u64 {
  require index < words.size

  opposite = words.size - 1 - index
  below = if opposite > 0 { words[opposite - 1] } else { 0 }
  word.mirror(word.shift_up(words[opposite], below, padding))
}

// Fills `sum` with the number plus its reversal, and returns the carry out of the top word.
pub fn add_reversal(words: [u64], padding: Place, edit sum: [u64]) -> Carry {
  require words.size > 0, sum.size == words.size
  spec number = digits_of(words, 16 * words.size - padding)
  claim same as add_reversal_plainly
  claim if are_words_of(words, number) {
    are_words_of(if result == 1 { sum + [1] } else { sum }, next(number))
  }

  claim result == carry_into(words, padding, words.size) and is_sum(words, padding, sum, words.size)

  proof if are_words_of(words, number) { sum_is_next(words, padding, number) }

  // A row reads one word below its opposite, so the top word is never part of one.
  rows_end = (words.size - 1) / lanes * lanes
  carry = add_rows(words, padding, edit sum[..rows_end])
    else return add_reversal_plainly(words, padding, edit sum)

  add_words(words, padding, edit sum, rows_end, carry)
}

fn add_reversal_plainly(words: [u64], padding: Place, edit sum: [u64]) -> Carry {
  require words.size > 0, sum.size == words.size
  claim result == carry_into(words, padding, words.size) and is_sum(words, padding, sum, words.size)

  add_words(words, padding, edit sum, 0, 0)
}

// Adds one word at a time, from `first` to the top.
fn add_words(words: [u64], padding: Place, edit sum: [u64], first: Size, carry_in: Carry) -> Carry {
  require sum.size == words.size
  proved require first <= words.size, carry_in == carry_into(words, padding, first)
  proved require is_sum(words, padding, sum, first)
  claim result == carry_into(words, padding, words.size) and is_sum(words, padding, sum, words.size)

  var carry = carry_in
  for index in first..words.size {
    invariant carry == carry_into(words, padding, index) and is_sum(words, padding, sum, index)

    added = word.add(words[index], reversed_word(words, padding, index), carry)
    sum[index] = added.word
    carry = added.carry
  }

  carry
}

// Fills the low words of the sum a row at a time, and returns the carry out of them.
//
// So that no word has to wait for the one below it, each word's carry out is guessed as if it had
// no carry in. That's only wrong if a carry comes in and all sixteen columns add up to 9. Every
// guess is checked, and if one was wrong this returns none, and what's in `sum` is of no use.
simd fn add_rows(words: [u64], padding: Place, edit sum: [u64]) -> Carry? {
  require sum.size < words.size, sum.size % lanes == 0
  claim if result is some(carry) {
    carry == carry_into(words, padding, sum.size) and is_sum(words, padding, sum, sum.size)
  }

  var guesses_below = [u64(0); lanes], misses = [u64(0); lanes], at: Size = 0
  while at + lanes <= sum.size {
    invariant at % lanes == 0 and at <= sum.size
    invariant if every k in 0..lanes { misses[k] == 0 } {
      guesses_below[lanes - 1] == carry_into(words, padding, at) and is_sum(words, padding, sum, at)
    }

    spec missed_before = misses
    var shifted = [u64(0); lanes], reversed = [u64(0); lanes], row = [u64(0); lanes]
    var guesses = [u64(0); lanes], carries_in = [u64(0); lanes]
    below = words.size - 1 - lanes - at
    for k in 0..lanes {
      shifted[k] = word.shift_up(words[below + k + 1], words[below + k], padding)
    }

    for k in 0..lanes { reversed[k] = word.mirror(shifted[lanes - 1 - k]) }
    prove every k in 0..lanes { reversed[k] == reversed_word(words, padding, at + k) }
    for k in 0..lanes { row[k] = words[at + k] }
    for k in 0..lanes { guesses[k] = word.add(row[k], reversed[k], 0).carry }
    for k in 0..lanes {
      carries_in[k] = if k == 0 { guesses_below[lanes - 1] } else { guesses[k - 1] }
    }

    for k in 0..lanes {
      invariant every j in 0..k {
        right = word.add(words[at + j], reversed[j], carries_in[j])
        row[j] == right.word
          and (misses[j] == 0) == (missed_before[j] == 0 and guesses[j] == right.carry)
      }

      proof packing.miss_shows(
        misses[k],
        word.add(row[k], reversed[k], carries_in[k]).carry,
        guesses[k],
      )
      added = word.add(row[k], reversed[k], carries_in[k])
      row[k] = added.word
      misses[k] |= added.carry ^ guesses[k]
    }

    spec is_right = every k in 0..lanes { misses[k] == 0 }
    prove if is_right {
      every k in 0..lanes { missed_before[k] == 0 }
    }

    prove if is_right {
      every k in 0..lanes {
        guesses[k] == word.add(words[at + k], reversed[k], carries_in[k]).carry
      }
    }

    prove every k in 0..lanes {
      if is_right { carries_in[k] == carry_into(words, padding, at + k) }
    }

    prove every k in 0..lanes {
      if is_right { row[k] == word_sum(words, padding, at + k).word }
    }

    for k in 0..lanes { sum[at + k] = row[k] }
    guesses_below = guesses
    at += lanes
  }

  if misses.any(miss => miss != 0) { return none }
  guesses_below[lanes - 1]
}
