// Why seams are enough: what a strip's step has in common with the whole number's, a digit at a
// time. `low` and `high` are the strip's halves, and its first column is the number's `offset`.
import ./pencil { Digit, carry, digit_at, from_top, next, sum_digit }

pub spec fn gains_digit(number: [Digit]) -> Bool { carry(number, number, number.size) == 1 }

// The high half's digit in a column, once it has been added to the low half.
spec fn high_sum(low: [Digit], high: [Digit], column: Int) -> Digit {
  sum_digit(high, low, high.size - 1 - column)
}

// The same after the high half has moved in, which it does if `grows`, rightly or not.
pub spec fn moved(low: [Digit], high: [Digit], grows: Bool, column: Int) -> Digit {
  if not grows { return high_sum(low, high, column) }
  if column == 0 { 1 } else { high_sum(low, high, column - 1) }
}

pub spec fn has_column(
  low: [Digit],
  high: [Digit],
  offset: Int,
  number: [Digit],
  column: Int,
) -> Bool {
  digit_at(low, column - offset) == digit_at(number, column)
    and from_top(high, column - offset) == from_top(number, column)
}

pub spec fn has_columns(
  low: [Digit],
  high: [Digit],
  offset: Int,
  number: [Digit],
  from: Int,
  to: Int,
) -> Bool {
  low.size == high.size
    and every column in from..to { has_column(low, high, offset, number, column) }
}

// A right sum shows that the right carry came in, so the low half is right from there inward.
pub proof fn low_half_stays_right(
  low: [Digit],
  high: [Digit],
  offset: Int,
  number: [Digit],
  from: Int,
  to: Int,
  column: Int,
) {
  require has_columns(low, high, offset, number, from, to), 0 <= offset <= from <= column < to
  require from == 0 or sum_digit(low, high, from - offset) == sum_digit(number, number, from)
  decreases column - from
  claim carry(low, high, column - offset) == carry(number, number, column)
  claim sum_digit(low, high, column - offset) == sum_digit(number, number, column)

  if column > from {
    low_half_stays_right(low, high, offset, number, from, to, column - 1)
  }
}

// In the same way, the high half is right from any column where its sum is, outward.
proof fn high_sum_stays_right(
  low: [Digit],
  high: [Digit],
  offset: Int,
  number: [Digit],
  from: Int,
  to: Int,
  known: Int,
  column: Int,
) {
  require has_columns(low, high, offset, number, from, to), from <= column <= known < to
  require high_sum(low, high, known - offset) == high_sum(number, number, known)
  decreases known - column
  claim high_sum(low, high, column - offset) == high_sum(number, number, column)
  claim carry(high, low, high.size - (column - offset))
    == carry(number, number, number.size - column)

  if column < known {
    high_sum_stays_right(low, high, offset, number, from, to, known, column + 1)
  }
}

// If the half has moved, its first column has come from outside, unless nothing lies there.
pub proof fn high_half_stays_right(
  low: [Digit],
  high: [Digit],
  offset: Int,
  number: [Digit],
  from: Int,
  to: Int,
  grows: Bool,
  column: Int,
) {
  require has_columns(low, high, offset, number, from, to),
    0 <= offset <= from <= column < to,
    from < to - 1
  require moved(low, high, grows, to - 1 - offset) == moved(number, number, grows, to - 1)
  claim if column > from or from == 0 {
    moved(low, high, grows, column - offset) == moved(number, number, grows, column)
  }

  claim if from == 0 {
    carry(high, low, high.size) == carry(number, number, number.size)
  }

  shift = if grows { 1 } else { 0 }
  high_sum_stays_right(low, high, offset, number, from, to, to - 1 - shift, from)
  if column > from {
    high_sum_stays_right(low, high, offset, number, from, to, to - 1 - shift, column - shift)
  }
}

pub proof fn column_of_next(number: [Digit], column: Int) {
  require column >= 0
  claim digit_at(next(number), column) == sum_digit(number, number, column)
  claim from_top(next(number), column) == moved(number, number, gains_digit(number), column)
}
