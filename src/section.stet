// The part of a folded number that one core steps for a round, while it hears from no other.
//
// A section's strip has margins on both sides of the pairs that it owns. The carries into the
// strip's ends aren't known, so errors creep in from there, and the margins are wide enough that
// they almost never cross one in a round. That isn't taken on trust. A *seam* is the first two
// columns that a section owns, and after every step it and its outer neighbor both note what they
// have there. Two sums of one column agree only if their carries in did, so an error can't pass a
// seam without showing in those notes. One column isn't enough, since the high half may move.
import arrays
import ./forecast { Forecast, forecast_growth, forecast_steps }
import ./strip { Pair, Strip }
import ./word { Place, digits_per_word }

// In pairs. Errors cross 45 columns in a round, give or take 6, and this has 96.
pub const inner_margin = 6

// Errors from outside also ride in on the high half, which moves about 106 columns in a round.
pub const outer_margin = inner_margin + 7

// Owns the number's pairs from `start` to `end`, and its strip begins at `first`. The innermost
// section ends past the middle, so what lies beyond it is its own digits again, with the halves
// changing places.
pub type Section { strip: Strip, first: Size, start: Size, end: Size, is_innermost: Bool }

// What a section has for its neighbor on one side after a round: the four digits of their seam at
// each step, and the pairs for that neighbor's margin.
pub data Side<n> {
  seam: [u16; forecast_steps] = [0; forecast_steps],
  pairs: [Pair; n] = [Pair { low: 0, high: 0 }; n],
}

// If it isn't sound, a check failed or a step may have made a palindrome, and the section is of no
// use. Otherwise its own pairs are right, provided that every section's seams agree.
pub data Report {
  is_sound: Bool = false,
  outer: Side<inner_margin> = Side {},
  inner: Side<outer_margin> = Side {},
}

fn padding(digits: Int) -> Place { (-digits).floor_mod(digits_per_word) }

// Returns one pair of a number that has these words.
inline fn folded(digits: Int, index: Int, word_at: fn(Int) -> u64) -> Pair {
  opposite = digits.ceil_div(digits_per_word) - 1 - index
  Pair {
    low: word_at(index),
    high: word.shift_up(word_at(opposite), word_at(opposite - 1), padding(digits)),
  }
}

pub fn Section.new(
  words: [u64],
  digits: Int,
  start: Size,
  end: Size,
  is_innermost: Bool,
) -> Section {
  require end - start >= outer_margin

  first = if start == 0 { 0 } else { start - outer_margin }
  strip = Strip.new(end + inner_margin - first, at => folded(digits, first + at, i => words[i]))
  Section { strip, first, start, end, is_innermost }
}

inline fn Section.pair(self, index: Int) -> Pair { @strip.pair(index - @first) }

// Returns one of the number's words. It has to lie in this section, or spill into a margin that's
// up to date.
pub inline fn Section.word(self, digits: Int, index: Int) -> u64 {
  if index < @end { return @pair(index).low }

  opposite = digits.ceil_div(digits_per_word) - 1 - index
  above = if opposite > 0 { @pair(opposite - 1).high } else { 0 }
  word.shift_down(above, @pair(opposite).high, padding(digits))
}

// Only the outermost section has the pairs for this.
pub fn Section.forecast(self) -> Forecast {
  forecast_growth(arrays.filled_by(index => @pair(index)))
}

// Brings the margins up to date after a round. This section's report is the one at `at`.
pub fn Section.take_margins(edit self, digits: Int, reports: [Report], at: Size) {
  if @start > 0 {
    for index, pair in reports[at - 1].inner.pairs { @strip.set_pair(index, pair) }
  }

  for index in 0..inner_margin {
    pair = if @is_innermost {
      folded(digits, @end + index, i => @word(digits, i))
    } else {
      reports[at + 1].outer.pairs[index]
    }

    @strip.set_pair(@end + index - @first, pair)
  }
}

// Takes a step for each item of `growth`, from a length of `digits`.
pub fn Section.run(edit self, digits: Int, growth: [Bool]) -> Report {
  require growth.size <= forecast_steps

  var report = Report {}, scratch = @strip.new_scratch(), length = digits
  for step, grows in growth {
    carried = @strip.step(grows, edit scratch) else return report
    length += Int(grows)
    if @start == 0 and (carried != grows or @is_mirrored()) { return report }
    if @is_innermost and not @agrees_with_itself(length) { return report }
    report.outer.seam[step] = @seam_at(@start)
    report.inner.seam[step] = @seam_at(@end)
  }

  report.outer.pairs = arrays.filled_by(index => @pair(@start + index))
  report.inner.pairs = arrays.filled_by(index => @pair(@end - outer_margin + index))
  report.is_sound = true
  report
}

pub fn are_all_right(reports: [Report]) -> Bool {
  for at in 1..reports.size {
    if reports[at - 1].inner.seam != reports[at].outer.seam { return false }
  }

  reports.all(report => report.is_sound)
}

inline fn Section.seam_at(self, index: Int) -> u16 {
  pair = @pair(index)
  u16((pair.high >> 56) << 8 | (pair.low & 0xff))
}

// The number can't be a palindrome unless this is true.
inline fn Section.is_mirrored(self) -> Bool {
  for index in @start..@end {
    pair = @pair(index)
    if pair.low != word.mirror(pair.high) { return false }
  }

  true
}

// Checks the seam that's past the middle, where the high half's digits are in the low half too.
inline fn Section.agrees_with_itself(self, digits: Int) -> Bool {
  place = digits - 1 - digits_per_word * @end
  @pair(@end).high >> 56 == (@low_digit(place) << 4) | @low_digit(place - 1)
}

inline fn Section.low_digit(self, place: Size) -> u64 {
  word.digit(@pair(place / digits_per_word).low, place % digits_per_word)
}
