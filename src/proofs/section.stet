// A section can't know that it's right, so its claims are conditional: if its notes at the seams
// have been good so far, then its next ones pass the truth on from one seam to the other.
// proofs/leap.stet joins these up, from section to section and from step to step.
part of section

// The number's true pair.
pub spec fn pair_of(number: [Digit], index: Int) -> Pair {
  claim word.is_decimal(result.low) and word.is_decimal(result.high)

  Pair { low: window(number, 16 * index), high: window(number, number.size - 16 - 16 * index) }
}

pub spec fn gain(growth: [Bool]) -> Int { growth.count(grows => grows) }

pub spec fn Section.strip(self, rows: [Row]) -> [Pair] {
  claim result.size == if rows.size < @row_count { 0 } else { lanes * (@row_count / 2) }

  if rows.size < @row_count { [] } else { pairs_in(rows[..@row_count]) }
}

spec fn Section.has_pairs(self, pairs: [Pair], number: [Digit], from: Int, to: Int) -> Bool {
  @first <= from
    and to <= @first + pairs.size
    and every at in from - @first..to - @first { pairs[at] == pair_of(number, @first + at) }
}

// Its own pairs are the number's, and its margins have digits of some kind.
pub spec fn Section.is_right(self, rows: [Row], number: [Digit]) -> Bool {
  are_decimal(@strip(rows)) and @has_pairs(@strip(rows), number, @start, @end)
}

// Its margins are the number's too.
pub spec fn Section.is_up_to_date(self, rows: [Row], number: [Digit]) -> Bool {
  are_decimal(@strip(rows)) and @has_pairs(@strip(rows), number, @first, @end + inner_margin)
}

pub spec fn Section.has_word(self, digits: Int, index: Int) -> Bool {
  if index < @end { index >= @start } else { @start <= digits.ceil_div(16) - 1 - index < @end }
}

// For any length in this range, the innermost section owns the mirror image of its margin.
pub spec fn Section.has_room(self, least_digits: Int, most_digits: Int) -> Bool {
  not @is_innermost
    or (least_digits >= 16 * (@start + @end + inner_margin) + 1 and most_digits <= 32 * @end)
}

pub spec fn Section.has_right_sides(self, outcome: Outcome, number: [Digit]) -> Bool {
  (every at in 0..inner_margin { outcome.outer.pairs[at] == pair_of(number, @start + at) })
    and every at in 0..outer_margin {
      outcome.inner.pairs[at] == pair_of(number, @end - outer_margin + at)
    }
}

pub spec fn Section.has_good_neighbors(
  self,
  outcomes: [Outcome],
  at: Int,
  number: [Digit],
) -> Bool {
  0 <= at < outcomes.size
    and @has_room(number.size, number.size)
    and (@start == 0
      or (at > 0 and every k in 0..outer_margin {
        outcomes[at - 1].inner.pairs[k] == pair_of(number, @start - outer_margin + k)
      }))
    and (@is_innermost
      or (at + 1 < outcomes.size and every k in 0..inner_margin {
        outcomes[at + 1].outer.pairs[k] == pair_of(number, @end + k)
      }))
}

// These three say that a note has a true digit for the step from `number`, at the pair `seam`.
pub spec fn has_right_low(note: u16, number: [Digit], seam: Int) -> Bool {
  digit(u64(note), 0) == sum_digit(number, number, 16 * seam)
}

pub spec fn has_right_first_high(note: u16, number: [Digit], grows: Bool, seam: Int) -> Bool {
  digit(u64(note), 3) == moved(number, number, grows, 16 * seam)
}

pub spec fn has_right_second_high(note: u16, number: [Digit], grows: Bool, seam: Int) -> Bool {
  digit(u64(note), 2) == moved(number, number, grows, 16 * seam + 1)
}

// All that came into the section in this step was true.
pub spec fn Section.is_good(self, number: [Digit], grows: Bool, outer: u16, inner: u16) -> Bool {
  opaque

  grows == gains_digit(number)
    and has_right_second_high(inner, number, grows, @end)
    and (@start == 0
      or (has_right_low(outer, number, @start)
        and has_right_first_high(outer, number, grows, @start)))
}

// The truth goes inward in the low half, turns in the innermost section, goes outward in the high
// half, and confirms the forecast in the outermost section.
pub spec fn Section.vouches(self, number: [Digit], grows: Bool, outer: u16, inner: u16) -> Bool {
  opaque

  low_came_in = @start == 0 or has_right_low(outer, number, @start)
  high_came_in = has_right_second_high(inner, number, grows, @end)
  (not low_came_in or (has_right_low(inner, number, @end) and (high_came_in or not @is_innermost)))
    and (not high_came_in
      or (has_right_first_high(inner, number, grows, @end)
        and has_right_second_high(outer, number, grows, @start)))
    and (not high_came_in
      or @start > 0
      or (grows == gains_digit(number) and not is_palindrome(next(number))))
}

pub spec fn Section.has_good_notes(
  self,
  outcome: Outcome,
  growth: [Bool],
  number: [Digit],
  steps: Int,
) -> Bool {
  steps <= growth.size <= forecast_steps and every step in 0..steps {
    @is_good(
      after_steps(number, step),
      growth[step],
      outcome.outer.seam[step],
      outcome.inner.seam[step],
    )
  }
}

pub spec fn Section.is_honest(self, outcome: Outcome, growth: [Bool], number: [Digit]) -> Bool {
  growth.size <= forecast_steps and every step in 0..growth.size {
    if @has_good_notes(outcome, growth, number, step) {
      @vouches(
        after_steps(number, step),
        growth[step],
        outcome.outer.seam[step],
        outcome.inner.seam[step],
      )
    }
  }
}

// Of the notes on these steps, just the first `good` are good, and each of those vouches, as does
// the one after them.
spec fn Section.has_noted(
  self,
  outcome: Outcome,
  growth: [Bool],
  number: [Digit],
  steps: Int,
  good: Int,
) -> Bool {
  (outer, inner) = (outcome.outer.seam, outcome.inner.seam)
  0 <= good <= steps <= growth.size
    and @has_good_notes(outcome, growth, number, good)
    and (good == steps
      or not @is_good(after_steps(number, good), growth[good], outer[good], inner[good]))
    and every step in 0..min(good + 1, steps) {
      @vouches(after_steps(number, step), growth[step], outer[step], inner[step])
    }
}

// What a step needs and keeps: the section's own columns are right, and so is its inner seam.
spec fn Section.is_ready(self, pairs: [Pair], number: [Digit]) -> Bool {
  opaque

  are_decimal(pairs)
    and pairs.size == lanes * (@row_count / 2)
    and has_columns(
      low_half(pairs),
      high_half(pairs),
      16 * @first,
      number,
      16 * @start,
      16 * @end + 2,
    )
}

spec fn Section.has_mismatch(self, pairs: [Pair]) -> Bool {
  any at in 0..pairs.size {
    @start <= @first + at < @end and pairs[at].low != word.mirror(pairs[at].high)
  }
}

spec fn Section.meets_itself(self, pairs: [Pair], digits: Int) -> Bool {
  place = digits - 2 - 16 * @end
  0 <= place / 16 - @first < pairs.size
    and @end - @first < pairs.size
    and place >= 0
    and digit(pairs[@end - @first].high, 14) == digit(pairs[place / 16 - @first].low, place % 16)
}

proof fn folding_makes_a_pair(number: [Digit], index: Int) {
  spec opposite = number.size.ceil_div(16) - 1 - index
  claim word.shift_up(
    window(number, 16 * opposite),
    window(number, 16 * (opposite - 1)),
    (-number.size).floor_mod(16),
  ) == pair_of(number, index).high

  packing.shift_window_up(number, 16 * opposite, (-number.size).floor_mod(16))
}

proof fn unfolding_makes_a_word(number: [Digit], index: Int) {
  spec opposite = number.size.ceil_div(16) - 1 - index
  claim pair_of(number, -1).high == 0
  claim word.shift_down(
    pair_of(number, opposite - 1).high,
    pair_of(number, opposite).high,
    (-number.size).floor_mod(16),
  ) == window(number, 16 * index)

  packing.window_outside(number, number.size)
  packing.shift_window_down(number, number.size - 16 - 16 * opposite, (-number.size).floor_mod(16))
}

proof fn column_in_pairs(pairs: [Pair], at: Int, k: Place) {
  require are_decimal(pairs), 0 <= at < pairs.size
  claim digit_at(low_half(pairs), 16 * at + k) == digit(pairs[at].low, k)
  claim from_top(high_half(pairs), 16 * at + k) == digit(pairs[at].high, 15 - k)
}

proof fn column_in_number(number: [Digit], index: Int, k: Place) {
  claim digit_at(number, 16 * index + k) == digit(pair_of(number, index).low, k)
  claim from_top(number, 16 * index + k) == digit(pair_of(number, index).high, 15 - k)
}

proof fn Section.right_pairs_are_ready(self, pairs: [Pair], number: [Digit]) {
  require are_decimal(pairs), pairs.size == lanes * (@row_count / 2)
  require @has_pairs(pairs, number, @first, @end + inner_margin)
  claim @is_ready(pairs, number)

  prove every column in 16 * @start..16 * @end + 2 {
    has_column(low_half(pairs), high_half(pairs), 16 * @first, number, column)
  }
}

proof fn Section.ready_pairs_are_right(self, pairs: [Pair], number: [Digit]) {
  require @is_ready(pairs, number)
  claim are_decimal(pairs) and @has_pairs(pairs, number, @start, @end)

  unfold @is_ready(pairs, number)
  prove every at in @start - @first..@end - @first {
    pairs[at] == pair_of(number, @first + at)
  } by {
    truth = pair_of(number, @first + at)
    prove every k in 0..16 { digit(pairs[at].low, k) == digit(truth.low, k) } by {
      column_in_pairs(pairs, at, k)
      column_in_number(number, @first + at, k)
    }

    prove every k in 0..16 { digit(pairs[at].high, k) == digit(truth.high, k) } by {
      column_in_pairs(pairs, at, 15 - k)
      column_in_number(number, @first + at, 15 - k)
    }

    packing.same_digits(pairs[at].low, truth.low)
    packing.same_digits(pairs[at].high, truth.high)
  }
}

proof fn column_after_step(
  before: [Pair],
  after: [Pair],
  grows: Bool,
  carried: Bool,
  at: Int,
  k: Place,
) {
  require is_step(before, after, grows, carried), 0 <= at < after.size

  spec (low, high) = (low_half(before), high_half(before))
  claim digit(after[at].low, k) == sum_digit(low, high, 16 * at + k)
  claim digit(after[at].high, 15 - k) == moved(low, high, grows, 16 * at + k)

  unfold is_step(before, after, grows, carried)
}

proof fn a_step_is_decimal(before: [Pair], after: [Pair], grows: Bool, carried: Bool) {
  require is_step(before, after, grows, carried)
  claim are_decimal(after), after.size == before.size
  claim carried == (pencil.carry(high_half(before), low_half(before), 16 * before.size) == 1)

  prove every at in 0..after.size {
    word.is_decimal(after[at].low) and word.is_decimal(after[at].high)
  }
}

// If the low digit at the outer seam is true, so are all the low digits up to the inner one.
proof fn Section.low_digit_is_right(
  self,
  before: [Pair],
  after: [Pair],
  number: [Digit],
  grows: Bool,
  carried: Bool,
  index: Int,
  k: Place,
) {
  require @is_ready(before, number),
    is_step(before, after, grows, carried),
    after.size == lanes * (@row_count / 2)
  require @start == 0 or has_right_low(seam_of(after[@start - @first]), number, @start)
  require 16 * @start <= 16 * index + k < 16 * @end + 2
  claim digit(after[index - @first].low, k) == sum_digit(number, number, 16 * index + k)

  seams.low_half_stays_right(
    low_half(before),
    high_half(before),
    16 * @first,
    number,
    16 * @start,
    16 * @end + 2,
    16 * index + k,
  )
}

proof fn Section.high_digit_is_right(
  self,
  before: [Pair],
  after: [Pair],
  number: [Digit],
  grows: Bool,
  carried: Bool,
  index: Int,
  k: Place,
) {
  require @is_ready(before, number),
    is_step(before, after, grows, carried),
    after.size == lanes * (@row_count / 2)
  require has_right_second_high(seam_of(after[@end - @first]), number, grows, @end)
  require 16 * @start <= 16 * index + k < 16 * @end + 2
  claim if 16 * index + k > 16 * @start or @start == 0 {
    digit(after[index - @first].high, 15 - k) == moved(number, number, grows, 16 * index + k)
  }

  claim if @start == 0 { carried == gains_digit(number) }

  column_after_step(before, after, grows, carried, @end - @first, 1)
  column_after_step(before, after, grows, carried, index - @first, k)
  seams.high_half_stays_right(
    low_half(before),
    high_half(before),
    16 * @first,
    number,
    16 * @start,
    16 * @end + 2,
    grows,
    16 * index + k,
  )
}

proof fn Section.a_good_step_is_ready(
  self,
  before: [Pair],
  after: [Pair],
  number: [Digit],
  grows: Bool,
  carried: Bool,
) {
  require @is_ready(before, number),
    is_step(before, after, grows, carried),
    after.size == lanes * (@row_count / 2)

  spec (outer, inner) = (seam_of(after[@start - @first]), seam_of(after[@end - @first]))

  require @is_good(number, grows, outer, inner)

  claim @is_ready(after, next(number)) and grows == gains_digit(number)

  a_step_is_decimal(before, after, grows, carried)
  prove every column in 16 * @start..16 * @end + 2 {
    has_column(low_half(after), high_half(after), 16 * @first, next(number), column)
  } by {
    @low_digit_is_right(before, after, number, grows, carried, column / 16, column % 16)
    @high_digit_is_right(before, after, number, grows, carried, column / 16, column % 16)
    seams.column_of_next(number, column)
  }
}

proof fn Section.a_palindrome_has_no_mismatch(self, pairs: [Pair], number: [Digit]) {
  require @is_ready(pairs, number), is_palindrome(number)
  claim not @has_mismatch(pairs)

  @ready_pairs_are_right(pairs, number)
  prove every at in @start - @first..@end - @first {
    pairs[at].low == word.mirror(pairs[at].high)
  } by {
    packing.palindrome_has_mirrored_windows(number, 16 * (@first + at))
  }
}

// This is what the checks in one pass of `Section.run` are for.
proof fn Section.notes_tell_the_truth(
  self,
  before: [Pair],
  after: [Pair],
  number: [Digit],
  grows: Bool,
  carried: Bool,
) {
  require @is_ready(before, number), after.size == lanes * (@row_count / 2)
  require if are_decimal(before) { is_step(before, after, grows, carried) }

  spec length = number.size + if grows { 1 } else { 0 }

  require @has_room(number.size, length)
  require if @start == 0 { carried == grows and @has_mismatch(after) }
  require if @is_innermost { @meets_itself(after, length) }

  spec (outer, inner) = (seam_of(after[@start - @first]), seam_of(after[@end - @first]))
  claim @vouches(number, grows, outer, inner)
  claim if @is_good(number, grows, outer, inner) {
    @is_ready(after, next(number)) and next(number).size == length
  }

  if @start == 0 or has_right_low(outer, number, @start) {
    @low_digit_is_right(before, after, number, grows, carried, @end, 0)
    if @is_innermost {
      place = length - 2 - 16 * @end
      @low_digit_is_right(before, after, number, grows, carried, place / 16, place % 16)
    }
  }

  if has_right_second_high(inner, number, grows, @end) {
    @high_digit_is_right(before, after, number, grows, carried, @end, 0)
    @high_digit_is_right(before, after, number, grows, carried, @start, 1)
    if @start == 0 {
      @a_good_step_is_ready(before, after, number, grows, carried)
      if is_palindrome(next(number)) { @a_palindrome_has_no_mismatch(after, next(number)) }
    }
  }

  if @is_good(number, grows, outer, inner) {
    @a_good_step_is_ready(before, after, number, grows, carried)
  }
}
