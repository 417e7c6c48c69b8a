// The part of a folded number that one core steps for a round, while it hears from no other.
//
// A section's strip has margins on both sides of the pairs that it owns. The carries into the
// strip's ends aren't known, so errors creep in from there, and the margins are wide enough that
// they almost never cross one in a round. That isn't taken on trust. A *seam* is the first two
// columns that a section owns, and after every step it and its outer neighbor both note what they
// have there. Two sums of one column agree only if their carries in did, so an error can't pass a
// seam without showing in those notes. One column isn't enough, since the high half may move.
import ./forecast { Forecast, forecast_growth, forecast_steps }
import ./row { Row, lanes, zeros }
import ./strip { Pair }
import ./word { Place, digits_per_word }

// In pairs. Errors cross 45 columns in a round, give or take 6, and this has 96.
pub const inner_margin = 6

// Errors from outside also ride in on the high half, which moves about 106 columns in a round.
pub const outer_margin = inner_margin + 7

// Owns the number's pairs from `start` to `end`, and its strip begins at `first`. The innermost
// section ends past the middle, so what lies beyond it is its own digits again, with the halves
// changing places. The strip is kept by the caller, as the first `row_count` of the rows it passes.
pub type Section {
  first: Size,
  start: Size,
  end: Size,
  pub readonly row_count: Size,
  is_innermost: Bool,
}

// What a section has for its neighbor on one side after a round: the four digits of their seam at
// each step, and the pairs for that neighbor's margin.
pub data Side<n> {
  seam: [u16; forecast_steps] = [0; forecast_steps],
  pairs: [Pair; n] = [Pair { low: 0, high: 0 }; n],
}

// If it isn't sound, a check failed or a step may have made a palindrome, and the section is of no
// use. Otherwise its own pairs are right, provided that every section's seams agree.
pub data Report {
  is_sound: Bool = false,
  outer: Side<inner_margin> = Side {},
  inner: Side<outer_margin> = Side {},
  forecast: Forecast = [false; forecast_steps],  // for the next round, from the outermost section
}

fn padding(digits: Int) -> Place { (-digits).floor_mod(digits_per_word) }

// Returns one pair of a number that has these words.
inline fn folded(digits: Int, index: Int, word_at: fn(Int) -> u64) -> Pair {
  opposite = digits.ceil_div(digits_per_word) - 1 - index
  Pair {
    low: word_at(index),
    high: word.shift_up(word_at(opposite), word_at(opposite - 1), padding(digits)),
  }
}

pub fn Section.new(start: Size, end: Size, is_innermost: Bool) -> Section {
  require end - start >= outer_margin

  first = if start == 0 { 0 } else { start - outer_margin }
  Section { first, start, end, row_count: strip.rows_for(end + inner_margin - first), is_innermost }
}

pub fn Section.load(self, edit rows: [Row], words: [u64], digits: Int) {
  strip.fill(edit rows[..@row_count], at => folded(digits, @first + at, i => words[i]))
}

inline fn Section.pair(self, rows: [Row], index: Int) -> Pair {
  strip.get(rows[..@row_count], index - @first)
}

fn Section.pairs<n>(self, rows: [Row], from: Int) -> [Pair; n] {
  var pairs = [Pair { low: 0, high: 0 }; n]
  for at in 0..n { pairs[at] = @pair(rows, from + at) }
  pairs
}

fn Section.set_pair(self, edit rows: [Row], index: Int, pair: Pair) {
  strip.set(edit rows[..@row_count], index - @first, pair)
}

// Returns one of the number's words. It has to lie in this section, or spill into a margin that's
// up to date.
pub inline fn Section.word(self, rows: [Row], digits: Int, index: Int) -> u64 {
  if index < @end { return @pair(rows, index).low }

  opposite = digits.ceil_div(digits_per_word) - 1 - index
  above = if opposite > 0 { @pair(rows, opposite - 1).high } else { 0 }
  word.shift_down(above, @pair(rows, opposite).high, padding(digits))
}

// Only the outermost section has the pairs for this.
pub fn Section.forecast(self, rows: [Row]) -> Forecast { forecast_growth(@pairs<lanes>(rows, 0)) }

// Brings the margins up to date after a round. This section's report is the one at `at`.
pub fn Section.take_margins(self, edit rows: [Row], digits: Int, reports: [Report], at: Size) {
  if @start > 0 {
    for index, pair in reports[at - 1].inner.pairs { @set_pair(edit rows, @first + index, pair) }
  }

  for index in 0..inner_margin {
    pair = if @is_innermost {
      folded(digits, @end + index, i => @word(rows, digits, i))
    } else {
      reports[at + 1].outer.pairs[index]
    }

    @set_pair(edit rows, @end + index, pair)
  }
}

// Takes a step for each item of `growth`, from a length of `digits`.
pub fn Section.run(self, edit rows: [Row], digits: Int, growth: [Bool]) -> Report {
  require growth.size <= forecast_steps

  var report = Report {}, scratch = List.filled(@row_count / 2, zeros), length = digits
  for step, grows in growth {
    carried = strip.step(edit rows[..@row_count], grows, edit scratch) else return report
    length += Int(grows)
    if @start == 0 and (carried != grows or @is_mirrored(rows)) { return report }
    if @is_innermost and not @agrees_with_itself(rows, length) { return report }
    report.outer.seam[step] = @seam_at(rows, @start)
    report.inner.seam[step] = @seam_at(rows, @end)
  }

  report.outer.pairs = @pairs<inner_margin>(rows, @start)
  report.inner.pairs = @pairs<outer_margin>(rows, @end - outer_margin)
  if @start == 0 { report.forecast = @forecast(rows) }
  report.is_sound = true
  report
}

pub fn are_all_right(reports: [Report]) -> Bool {
  for at in 1..reports.size {
    if reports[at - 1].inner.seam != reports[at].outer.seam { return false }
  }

  reports.all(report => report.is_sound)
}

inline fn Section.seam_at(self, rows: [Row], index: Int) -> u16 {
  pair = @pair(rows, index)
  u16((pair.high >> 56) << 8 | (pair.low & 0xff))
}

// The number can't be a palindrome unless this is true.
inline fn Section.is_mirrored(self, rows: [Row]) -> Bool {
  for index in @start..@end {
    pair = @pair(rows, index)
    if pair.low != word.mirror(pair.high) { return false }
  }

  true
}

// Checks the seam that's past the middle, where the high half's digits are in the low half too.
inline fn Section.agrees_with_itself(self, rows: [Row], digits: Int) -> Bool {
  place = digits - 1 - digits_per_word * @end
  @pair(rows, @end).high >> 56 == (@low_digit(rows, place) << 4) | @low_digit(rows, place - 1)
}

inline fn Section.low_digit(self, rows: [Row], place: Size) -> u64 {
  word.digit(@pair(rows, place / digits_per_word).low, place % digits_per_word)
}
