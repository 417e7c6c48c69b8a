// The hot loop: adds a number's words to those of its reversal, without building the reversal.
// `padding` is always the count of unused places in the number's top word.
import ./word { Carry, Place }

// Returns one word of the reversal. Shifting the number up by its padding lines its first digit up
// with the top of a word, and after that each whole word can be mirrored on its own.
pub inline fn reversed_word(words: [u64], padding: Place, index: Size) -> u64 {
  require index < words.size

  opposite = words.size - 1 - index
  below = if opposite > 0 { words[opposite - 1] } else { 0 }
  word.mirror(word.shift_up(words[opposite], below, padding))
}

// Fills `sum` with the number plus its reversal, and returns the carry out of the top word.
pub fn add_reversal(words: [u64], padding: Place, edit sum: [u64]) -> Carry {
  require sum.size == words.size

  var carry: Carry = 0
  for index in 0..words.size {
    added = word.add(words[index], reversed_word(words, padding, index), carry)
    sum[index] = added.word
    carry = added.carry
  }

  carry
}
