// The hot loop: steps a strip of a number that's folded in half.
//
// Column i of the folded number pairs its i-th digit from the low end with its i-th from the high
// end, which are the two that a step adds. Carries run inward along the low half, and outward along
// the high half. When the number gains a digit, the whole high half moves in by one column.
import ./row { Row, lanes, zeros }
import ./word { sixes }

// Sixteen columns. Both words read as they do in the number, so one is added to the other's mirror.
pub data Pair { low: u64, high: u64 }

// A *strip* holds consecutive pairs from the outside in, as rows of low words and then as many rows
// of high words. Each lane has one run of them, so a carry goes from one row to the next and stays
// in its lane. The low half is kept biased by six and the high half plain, so every addition has
// its bias already.
pub fn rows_for(pairs: Size) -> Size { 2 * pairs.ceil_div(lanes) }

pub inline fn fill(edit strip: [Row], pair_at: fn(Int) -> Pair) {
  height = strip.size / 2
  for lane in 0..lanes {
    for at in 0..height {
      pair = pair_at(lane * height + at)
      (strip[at][lane], strip[height + at][lane]) = (pair.low + sixes, pair.high)
    }
  }
}

pub inline fn get(strip: [Row], index: Size) -> Pair {
  height = strip.size / 2
  (at, lane) = (index % height, index / height)
  Pair { low: strip[at][lane] - sixes, high: strip[height + at][lane] }
}

pub fn set(edit strip: [Row], index: Size, pair: Pair) {
  height = strip.size / 2
  (at, lane) = (index % height, index / height)
  (strip[at][lane], strip[height + at][lane]) = (pair.low + sixes, pair.high)
}

// Takes a step as if no carry came into either half from beyond the strip. If `grows`, the high
// half then moves in by a column, behind a new 1. Returns whether the high half carried out.
//
// So that no lane has to wait for its neighbor, the carry out of its last word is guessed as if
// that word had no carry in. That's only wrong if one comes in and all sixteen columns add up to 9.
// Every guess is checked, and if one was wrong this returns none, and the strip is of no use.
pub simd fn step(edit strip: [Row], grows: Bool, edit scratch: [Row]) -> Bool? {
  require scratch.size > 0, strip.size == 2 * scratch.size

  height = scratch.size
  var misses = zeros
  add_to_low(edit strip[..height], strip[height..], edit scratch, edit misses)
  carry = add_to_high(edit strip[height..], scratch, grows, edit misses)

  var any_miss: u64 = 0
  for k in 0..lanes { any_miss |= misses[k] }
  if any_miss != 0 { return none }
  carry == 1
}

// Leaves the old low half's mirror in `mirrored`, for the high half to add.
inline fn add_to_low(edit low: [Row], high: [Row], edit mirrored: [Row], edit misses: Row) {
  require low.size > 0, high.size == low.size, mirrored.size == low.size

  last = low.size - 1
  guesses = row.carries_alone(low[last], row.mirror(high[last]))
  var carries = row.from_previous_lane(guesses, 0)
  for at in 0..low.size {
    words = low[at]
    mirrored[at] = row.mirror(words)
    low[at] = row.add(words, row.mirror(high[at]), edit carries, :biased)
  }

  for k in 0..lanes { misses[k] |= carries[k] ^ guesses[k] }
}

// Returns the carry out of the outermost word.
inline fn add_to_high(edit high: [Row], mirrored: [Row], grows: Bool, edit misses: Row) -> u64 {
  require 0 < high.size == mirrored.size

  guesses = row.carries_alone(high[0], mirrored[0])
  var carries = row.from_next_lane(guesses)
  if grows {
    last = high.size - 1
    innermost = row.add(high[last], mirrored[last], edit carries, :plain)
    var below = innermost
    for at in reverse 0..last {
      sum = row.add(high[at], mirrored[at], edit carries, :plain)
      high[at + 1] = row.shift_down(below, sum)
      below = sum
    }

    high[0] = row.shift_down(below, row.from_previous_lane(innermost, 1))
  } else {
    for at in reverse 0..high.size {
      high[at] = row.add(high[at], mirrored[at], edit carries, :plain)
    }
  }

  for k in 0..lanes { misses[k] |= carries[k] ^ guesses[k] }
  carries[0]
}
