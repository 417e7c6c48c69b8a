// The part of a folded number that one core steps for a round, while it hears from no other.
//
// A section's strip has a margin beyond the pairs that it owns. The carries into the strip's end
// aren't known, so errors creep in from there, and the margin is wide enough that they almost never
// cross it in a round. That isn't taken on trust. After every step, the two columns at the *seam*,
// where the margin begins, are compared with the same digits as their owner has them. Two sums of
// one column agree only if their carries in did, so an error can't pass a seam unseen.
import arrays
import ./forecast { Forecast, forecast_growth }
import ./strip { Pair, Strip }
import ./word { Place, digits_per_word }

// In pairs. Errors cross 45 columns in a round, give or take 6, and this has 96.
pub const inner_margin = 6

// Owns the number's pairs up to `end`, which is past the middle. So what lies beyond its seam is
// its own digits again, with the halves changing places.
pub type Section { strip: Strip, end: Size }

fn padding(digits: Int) -> Place { (-digits).floor_mod(digits_per_word) }

// Returns one pair of a number that has these words.
pub inline fn folded(digits: Int, index: Int, word_at: fn(Int) -> u64) -> Pair {
  opposite = digits.ceil_div(digits_per_word) - 1 - index
  Pair {
    low: word_at(index),
    high: word.shift_up(word_at(opposite), word_at(opposite - 1), padding(digits)),
  }
}

pub fn Section.new(words: [u64], digits: Int, end: Size) -> Section {
  Section { strip: Strip.new(end + inner_margin, at => folded(digits, at, i => words[i])), end }
}

// Returns one of the number's words, which has to come from the pairs that this section owns.
pub inline fn Section.word(self, digits: Int, index: Int) -> u64 {
  if index < @end { return @strip.pair(index).low }

  opposite = digits.ceil_div(digits_per_word) - 1 - index
  above = if opposite > 0 { @strip.pair(opposite - 1).high } else { 0 }
  word.shift_down(above, @strip.pair(opposite).high, padding(digits))
}

pub fn Section.forecast(self) -> Forecast {
  forecast_growth(arrays.filled_by(index => @strip.pair(index)))
}

// Takes a step for each item of `growth`, from a length of `digits`. Returns false, and leaves the
// section of no use, if a check fails or one of the steps may have made a palindrome.
pub fn Section.run(edit self, digits: Int, growth: [Bool]) -> Bool {
  var scratch = @strip.new_scratch(), length = digits
  for grows in growth {
    carried = @strip.step(grows, edit scratch) else return false
    length += Int(grows)
    if carried != grows or @is_mirrored() or not @agrees_with_itself(length) { return false }
  }

  for index in @end..@end + inner_margin {
    pair = folded(length, index, i => @word(length, i))
    @strip.set_pair(index, pair)
  }

  true
}

inline fn Section.is_mirrored(self) -> Bool {
  for index in 0..@end {
    pair = @strip.pair(index)
    if pair.low != word.mirror(pair.high) { return false }
  }

  true
}

// Checks a seam that's past the middle, where the high half's digits are in the low half too.
inline fn Section.agrees_with_itself(self, digits: Int) -> Bool {
  place = digits - 1 - digits_per_word * @end
  @strip.pair(@end).high >> 56 == (@low_digit(place) << 4) | @low_digit(place - 1)
}

inline fn Section.low_digit(self, place: Size) -> u64 {
  word.digit(@strip.pair(place / digits_per_word).low, place % digits_per_word)
}
