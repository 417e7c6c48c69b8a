// The part of a folded number that one core steps for a round, while it hears from no other.
//
// A section's strip has margins on both sides of the pairs that it owns. The carries into the
// strip's ends aren't known, so errors creep in from there, and the margins are wide enough that
// they almost never cross one in a round. That isn't taken on trust. A *seam* is the first two
// columns that a section owns, and after every step it and its outer neighbor both note what they
// have there. Two sums of one column agree only if their carries in did, so an error can't pass a
// seam without showing in those notes. One column isn't enough, since the high half may move.
part proofs/section

import ./forecast { Forecast, forecast_growth, forecast_steps }
import ./packing { are_words_of, window }
import ./pencil { Digit, after_steps, digit_at, from_top, is_palindrome, next, sum_digit }
import ./row { Row, lanes, zeros }
import ./seams { gains_digit, has_column, has_columns, moved }
import ./strip { Pair, are_decimal, high_half, is_step, low_half, pairs_in }
import ./word { Place, digit, digits_per_word }

// The number that the sections should hold between them. Only proofs read it.
pub type Truth = ProofOnly<List<Digit>>

// In pairs. Errors cross 45 columns in a round, give or take 6, and this has 96.
pub const inner_margin = 6

// Errors from outside also ride in on the high half, which moves about 106 columns in a round.
pub const outer_margin = inner_margin + 7

// Owns the number's pairs from `start` to `end`, and its strip begins at `first`. The innermost
// section ends past the middle, so what lies beyond it is its own digits again, with the halves
// changing places. The strip is kept by the caller, as the first `row_count` of the rows it passes.
pub type Section {
  first: Size,
  pub readonly start: Size,
  pub readonly end: Size,
  pub readonly row_count: Size,
  pub readonly is_innermost: Bool,
}
  claim @end - @start >= outer_margin
  claim @first == if @start == 0 { 0 } else { @start - outer_margin }
  claim @row_count % 2 == 0
    and 0 <= @first + lanes * (@row_count / 2) - (@end + inner_margin) < lanes

// What a section has for its neighbor on one side after a round: the four digits of their seam at
// each step, and the pairs for that neighbor's margin.
pub data Side<n> {
  seam: [u16; forecast_steps] = [0; forecast_steps],
  pairs: [Pair; n] = [Pair { low: 0, high: 0 }; n],
}

// If it isn't sound, a check failed or a step may have made a palindrome, and the section is of no
// use. Otherwise its own pairs are right, provided that every section's seams agree.
pub data Outcome {
  is_sound: Bool = false,
  outer: Side<inner_margin> = Side {},
  inner: Side<outer_margin> = Side {},
  forecast: Forecast = [false; forecast_steps],  // for the next round, from the outermost section
}

fn padding(digits: Int) -> Place { (-digits).floor_mod(digits_per_word) }

// Returns one pair of a number that has these words.
inline fn folded(digits: Int, index: Int, word_at: fn(Int) -> u64) -> Pair {
  opposite = digits.ceil_div(digits_per_word) - 1 - index
  Pair {
    low: word_at(index),
    high: word.shift_up(word_at(opposite), word_at(opposite - 1), padding(digits)),
  }
}

pub fn Section.new(start: Size, end: Size, is_innermost: Bool) -> Section {
  require end - start >= outer_margin
  claim result.start == start and result.end == end and result.is_innermost == is_innermost

  first = if start == 0 { 0 } else { start - outer_margin }
  Section { first, start, end, row_count: strip.rows_for(end + inner_margin - first), is_innermost }
}

pub fn Section.load(self, edit rows: [Row], words: [u64], digits: Int, number: Truth) {
  spec is_given = are_words_of(words, number)
    and digits == number.size
    and @end + inner_margin + lanes <= words.size
  claim if is_given { @is_up_to_date(rows, number) }

  strip.fill(edit rows[..@row_count], at => folded(digits, @first + at, i => words[i]))
  prove if is_given {
    every at in 0..@strip(rows).size { @strip(rows)[at] == pair_of(number, @first + at) }
  } by {
    prove every at in 0..@strip(rows).size { @strip(rows)[at] == pair_of(number, @first + at) } by {
      folding_makes_a_pair(number, @first + at)
    }
  }
}

inline fn Section.pair(self, rows: [Row], index: Int) -> Pair {
  claim @row_count <= rows.size and 0 <= index - @first < @strip(rows).size
  claim result == @strip(rows)[index - @first]

  strip.get(rows[..@row_count], index - @first)
}

fn Section.pairs<n>(self, rows: [Row], from: Int) -> [Pair; n] {
  claim every at in 0..n { @strip(rows).get(from + at - @first) == result[at] }

  var pairs = [Pair { low: 0, high: 0 }; n]
  for at in 0..n { pairs[at] = @pair(rows, from + at) }
  pairs
}

fn Section.set_pair(self, edit rows: [Row], index: Int, pair: Pair) {
  claim @row_count <= rows.size and 0 <= index - @first < @strip(rows).size
  claim @strip(rows) == @strip(old rows).with_item_at(index - @first, pair)

  strip.set(edit rows[..@row_count], index - @first, pair)
}

// Returns one of the number's words. It has to lie in this section, or spill into a margin that's
// up to date.
pub inline fn Section.word(self, rows: [Row], digits: Int, index: Int, number: Truth) -> u64 {
  claim if @has_pairs(@strip(rows), number, @first, @end)
      and digits == number.size
      and @has_word(digits, index) {
    result == window(number, 16 * index)
  }

  proof unfolding_makes_a_word(number, index)
  if index < @end { return @pair(rows, index).low }

  opposite = digits.ceil_div(digits_per_word) - 1 - index
  above = if opposite > 0 { @pair(rows, opposite - 1).high } else { 0 }
  word.shift_down(above, @pair(rows, opposite).high, padding(digits))
}

// Only the outermost section has the pairs for this.
pub fn Section.forecast(self, rows: [Row]) -> Forecast { forecast_growth(@pairs<lanes>(rows, 0)) }

// Brings the margins up to date after a round. This section's outcome is the one at `at`.
pub fn Section.take_margins(
  self,
  edit rows: [Row],
  digits: Int,
  outcomes: [Outcome],
  at: Size,
  number: Truth,
) {
  spec is_given = @is_right(old rows, number)
    and digits == number.size
    and @has_good_neighbors(outcomes, at, number)
  claim if is_given { @is_up_to_date(rows, number) }

  if @start > 0 {
    for index, pair in outcomes[at - 1].inner.pairs {
      invariant if is_given {
        @is_right(rows, number) and @has_pairs(@strip(rows), number, @first, @first + index)
      }

      @set_pair(edit rows, @first + index, pair)
    }
  }

  for index in 0..inner_margin {
    invariant if is_given {
      @is_right(rows, number) and @has_pairs(@strip(rows), number, @first, @end + index)
    }

    pair = if @is_innermost {
      folded(digits, @end + index, i => @word(rows, digits, i, number))
    } else {
      outcomes[at + 1].outer.pairs[index]
    }

    prove if is_given { pair == pair_of(number, @end + index) } by {
      folding_makes_a_pair(number, @end + index)
    }

    @set_pair(edit rows, @end + index, pair)
  }
}

// Takes a step for each item of `growth`, from a length of `digits`.
pub fn Section.run(self, edit rows: [Row], digits: Int, growth: [Bool], number: Truth) -> Outcome {
  require growth.size <= forecast_steps
  spec is_given = @is_up_to_date(old rows, number)
    and digits == number.size
    and @has_room(digits, digits + gain(growth))
  claim if is_given and result.is_sound { @is_honest(result, growth, number) }
  claim if is_given and result.is_sound and @has_good_notes(result, growth, number, growth.size) {
    @is_right(rows, after_steps(number, growth.size))
      and @has_right_sides(result, after_steps(number, growth.size))
  }

  var outcome = Outcome {}, scratch = List.filled(@row_count / 2, zeros), length = digits
  spec var good = 0  // the steps before the first whose notes weren't good
  proof if is_given { @right_pairs_are_ready(@strip(rows), number) }
  for step, grows in growth {
    invariant not outcome.is_sound and length == digits + gain(growth[..step])
    invariant if is_given { @has_noted(outcome, growth, number, step, good) }
    invariant if is_given and good == step {
      @is_ready(@strip(rows), after_steps(number, step))
        and length == after_steps(number, step).size
    }

    spec (before, current) = (@strip(rows), after_steps(number, step))
    carried = strip.step(edit rows[..@row_count], grows, edit scratch) else return outcome
    length += Int(grows)
    if @start == 0 and (carried != grows or @is_mirrored(rows)) { return outcome }
    if @is_innermost and not @agrees_with_itself(rows, length) { return outcome }
    outcome.outer.seam[step] = seam_of(@pair(rows, @start))
    outcome.inner.seam[step] = seam_of(@pair(rows, @end))

    proof if is_given and good == step {
      @notes_tell_the_truth(before, @strip(rows), current, grows, carried)
    }

    spec is_good = @is_good(current, grows, outcome.outer.seam[step], outcome.inner.seam[step])
    spec good += if good == step and is_good { 1 } else { 0 }
  }

  proof if is_given and good == growth.size {
    @ready_pairs_are_right(@strip(rows), after_steps(number, good))
  }

  outcome.outer.pairs = @pairs<inner_margin>(rows, @start)
  outcome.inner.pairs = @pairs<outer_margin>(rows, @end - outer_margin)
  if @start == 0 { outcome.forecast = @forecast(rows) }
  outcome.is_sound = true
  outcome
}

pub fn are_all_right(outcomes: [Outcome]) -> Bool {
  claim if result {
    every at in 0..outcomes.size { outcomes[at].is_sound }
  }

  claim if result {
    every at in 1..outcomes.size { outcomes[at - 1].inner.seam == outcomes[at].outer.seam }
  }

  for at in 1..outcomes.size {
    if outcomes[at - 1].inner.seam != outcomes[at].outer.seam { return false }
  }

  outcomes.all(outcome => outcome.is_sound)
}

inline fn seam_of(pair: Pair) -> u16 {
  claim digit(u64(result), 0) == digit(pair.low, 0)
    and digit(u64(result), 1) == digit(pair.low, 1) by bits
  claim digit(u64(result), 2) == digit(pair.high, 14)
    and digit(u64(result), 3) == digit(pair.high, 15) by bits

  u16((pair.high >> 56) << 8 | (pair.low & 0xff))
}

// The number can't be a palindrome unless this is true.
inline fn Section.is_mirrored(self, rows: [Row]) -> Bool {
  claim result or @has_mismatch(@strip(rows))

  for index in @start..@end {
    pair = @pair(rows, index)
    if pair.low != word.mirror(pair.high) { return false }
  }

  true
}

// Checks the seam that's past the middle, where the high half's digits are in the low half too.
inline fn Section.agrees_with_itself(self, rows: [Row], digits: Int) -> Bool {
  claim if result { @meets_itself(@strip(rows), digits) }

  place = digits - 1 - digits_per_word * @end
  @pair(rows, @end).high >> 56 == (@low_digit(rows, place) << 4) | @low_digit(rows, place - 1)
}

inline fn Section.low_digit(self, rows: [Row], place: Size) -> u64 {
  word.digit(@pair(rows, place / digits_per_word).low, place % digits_per_word)
}
