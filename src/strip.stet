// The hot loop: steps a strip of a number that's folded in half.
//
// Column i of the folded number pairs its i-th digit from the low end with its i-th from the high
// end, which are the two that a step adds. Carries run inward along the low half, and outward along
// the high half. When the number gains a digit, the whole high half moves in by one column.
part proofs/strip

import ./packing { digits_of, sum_window, window }
import ./pencil { Digit, carry }
import ./row { Row, add_lane, lanes, zeros }
import ./word { is_decimal, sixes }

// Sixteen columns. Both words read as they do in the number, so one is added to the other's mirror.
pub data Pair { low: u64, high: u64 }

// A *strip* holds consecutive pairs from the outside in, as rows of low words and then as many rows
// of high words. Each lane has one run of them, so a carry goes from one row to the next and stays
// in its lane. The low half is kept biased by six and the high half plain, so every addition has
// its bias already.
pub fn rows_for(pairs: Size) -> Size { 2 * pairs.ceil_div(lanes) }

// The pairs that a strip holds, from the outside in.
pub spec fn pairs_in(strip: [Row]) -> [Pair] {
  opaque

  claim result.size == lanes * (strip.size / 2)

  height = strip.size / 2
  range_list(0, lanes * height).map(index => pair_in(strip, index / height, index % height))
}

pub spec fn are_decimal(pairs: [Pair]) -> Bool {
  every index in 0..pairs.size {
    is_decimal(pairs[index].low) and is_decimal(pairs[index].high)
  }
}

// The digits of each half, with the lowest first.
pub spec fn low_half(pairs: [Pair]) -> [Digit] {
  digits_of(pairs.map(pair => pair.low), 16 * pairs.size)
}

pub spec fn high_half(pairs: [Pair]) -> [Digit] {
  digits_of(pairs.reversed().map(pair => pair.high), 16 * pairs.size)
}

// A pair after each half has been added to the other's reversal, with pencil and paper.
pub spec fn stepped(pairs: [Pair], grows: Bool, index: Int) -> Pair {
  (low, high) = (low_half(pairs), high_half(pairs))
  sum = sum_window(high, low, high.size - 16 - 16 * index)
  above = if index == 0 { 1 } else { sum_window(high, low, high.size - 16 * index) }
  Pair {
    low: sum_window(low, high, 16 * index),
    high: if grows { word.shift_down(above, sum, 1) } else { sum },
  }
}

pub spec fn is_step(before: [Pair], after: [Pair], grows: Bool, carried: Bool) -> Bool {
  opaque

  after.size == before.size
    and carried == (carry(high_half(before), low_half(before), 16 * before.size) == 1)
    and every index in 0..after.size { after[index] == stepped(before, grows, index) }
}

pub inline fn fill(edit strip: [Row], pair_at: fn(Int) -> Pair) {
  claim every index in 0..lanes * (strip.size / 2) { pairs_in(strip)[index] == pair_at(index) } by {
    where_a_pair_is(strip, index)
  }

  height = strip.size / 2
  for lane in 0..lanes {
    invariant every k in 0..lane {
      every j in 0..height { pair_in(strip, k, j) == pair_at(k * height + j) }
    }

    for at in 0..height {
      invariant every k in 0..lane {
        every j in 0..height { pair_in(strip, k, j) == pair_at(k * height + j) }
      }

      pair = pair_at(lane * height + at)
      (strip[at][lane], strip[height + at][lane]) = (pair.low + sixes, pair.high)
    }
  }
}

pub inline fn get(strip: [Row], index: Size) -> Pair {
  claim index < pairs_in(strip).size and result == pairs_in(strip)[index]

  height = strip.size / 2
  (at, lane) = (index % height, index / height)
  Pair { low: strip[at][lane] - sixes, high: strip[height + at][lane] }
}

pub fn set(edit strip: [Row], index: Size, pair: Pair) {
  claim index < pairs_in(strip).size
    and pairs_in(strip) == pairs_in(old strip).with_item_at(index, pair)

  height = strip.size / 2
  (at, lane) = (index % height, index / height)
  (strip[at][lane], strip[height + at][lane]) = (pair.low + sixes, pair.high)
}

// Takes a step as if no carry came into either half from beyond the strip. If `grows`, the high
// half then moves in by a column, behind a new 1. Returns whether the high half carried out.
//
// So that no lane has to wait for its neighbor, the carry out of its last word is guessed as if
// that word had no carry in. That's only wrong if one comes in and all sixteen columns add up to 9.
// Every guess is checked, and if one was wrong this returns none, and the strip is of no use.
pub simd fn step(edit strip: [Row], grows: Bool, edit scratch: [Row]) -> Bool? {
  require scratch.size > 0, strip.size == 2 * scratch.size
  claim if result is some(carried) and are_decimal(pairs_in(old strip)) {
    is_step(pairs_in(old strip), pairs_in(strip), grows, carried)
  }

  height = scratch.size
  var misses = zeros
  add_to_low(edit strip[..height], strip[height..], edit scratch, edit misses)
  carry_out = add_to_high(edit strip[height..], scratch, grows, edit misses)

  var any_miss: u64 = 0
  for k in 0..lanes {
    invariant if any_miss == 0 {
      every j in 0..k { misses[j] == 0 }
    }

    any_miss |= misses[k]
  }

  if any_miss != 0 { return none }
  proof if are_decimal(pairs_in(old strip)) { lanes_make_a_step(old strip, strip, scratch, grows) }
  carry_out == 1
}

// Leaves the old low half's mirror in `mirrored`, for the high half to add.
inline fn add_to_low(edit low: [Row], high: [Row], edit mirrored: [Row], edit misses: Row) {
  require low.size > 0, high.size == low.size, mirrored.size == low.size
  claim is_mirror(old low, mirrored)
  claim if has_none(misses) { is_low_sum(old low, high, low) }

  last = low.size - 1
  guesses = row.carries_alone(low[last], row.mirror(high[last]))
  var carries = row.from_previous_lane(guesses, 0)
  spec first = carries
  for at in 0..low.size {
    invariant every k in 0..lanes {
      if first[k] == inward(old low, high, k, 0) { carries[k] == inward(old low, high, k, at) }
    }

    invariant every j in 0..at {
      every k in 0..lanes {
        if first[k] == inward(old low, high, k, 0) { low[j][k] == low_sum(old low, high, k, j) }
      }
    }

    words = low[at]
    mirrored[at] = row.mirror(words)
    low[at] = row.add(words, row.mirror(high[at]), edit carries, :biased)
  }

  note_misses(edit misses, carries, guesses)
  prove every k in 0..lanes {
    if has_none(misses) { first[k] == inward(old low, high, k, 0) }
  }
}

// Returns the carry out of the outermost word.
inline fn add_to_high(edit high: [Row], mirrored: [Row], grows: Bool, edit misses: Row) -> u64 {
  require 0 < high.size == mirrored.size
  claim if has_none(misses) {
    has_none(old misses)
      and is_high_sum(old high, mirrored, grows, high)
      and result == outward(old high, mirrored, 0, 0)
  }

  guesses = row.carries_alone(high[0], mirrored[0])
  var carries = row.from_next_lane(guesses)
  spec (before, first) = (high, carries)
  if grows {
    last = high.size - 1
    innermost = row.add(high[last], mirrored[last], edit carries, :plain)
    var below = innermost
    for at in reverse 0..last {
      invariant every k in 0..lanes {
        if first[k] == outward(before, mirrored, k, high.size) {
          carries[k] == outward(before, mirrored, k, at)
            and below[k] == high_sum(before, mirrored, k, at)
        }
      }

      invariant every j in at + 1..high.size {
        every k in 0..lanes {
          if first[k] == outward(before, mirrored, k, high.size) {
            high[j][k] == moved_sum(before, mirrored, k, j)
          }
        }
      }

      sum = row.add(high[at], mirrored[at], edit carries, :plain)
      high[at + 1] = row.shift_down(below, sum)
      below = sum
    }

    high[0] = row.shift_down(below, row.from_previous_lane(innermost, 1))
  } else {
    for at in reverse 0..high.size {
      invariant every k in 0..lanes {
        if first[k] == outward(before, mirrored, k, high.size) {
          carries[k] == outward(before, mirrored, k, at)
        }
      }

      invariant every j in at..high.size {
        every k in 0..lanes {
          if first[k] == outward(before, mirrored, k, high.size) {
            high[j][k] == high_sum(before, mirrored, k, j)
          }
        }
      }

      high[at] = row.add(high[at], mirrored[at], edit carries, :plain)
    }
  }

  note_misses(edit misses, carries, guesses)
  proof if has_none(misses) {
    outward_guesses_are_right(before, mirrored, first, carries, 0)
  }

  carries[0]
}

inline fn note_misses(edit misses: Row, carries: Row, guesses: Row) {
  claim if has_none(misses) {
    has_none(old misses) and every k in 0..lanes { carries[k] == guesses[k] }
  }

  for k in 0..lanes { misses[k] |= carries[k] ^ guesses[k] }
}
