// The hot loop: steps a strip of a number that's folded in half.
//
// Column i of the folded number pairs its i-th digit from the low end with its i-th from the high
// end, which are the two that a step adds. Carries run inward along the low half, and outward along
// the high half. When the number gains a digit, the whole high half moves in by one column.
import ./row { Row, lanes, zeros }
import ./word { sixes }

// Sixteen columns. Both words read as they do in the number, so one is added to the other's mirror.
pub data Pair { low: u64, high: u64 }

// Consecutive pairs, from the outside in. Each lane holds one run of them, so a carry goes from one
// row to the next and stays in its lane. The low half is kept biased by six and the high half
// plain, so every addition has its bias already.
pub type Strip { low: List<Row>, high: List<Row> } where 0 < low.size == high.size

// Makes a strip of at least `size` pairs, rounded up to whole rows.
pub fn Strip.new(size: Int, pair_at: fn(Int) -> Pair) -> Strip {
  require size > 0

  rows = size.ceil_div(lanes)
  var low = List.filled(rows, zeros), high = List.filled(rows, zeros)
  for lane in 0..lanes {
    for at in 0..rows {
      pair = pair_at(lane * rows + at)
      (low[at][lane], high[at][lane]) = (pair.low + sixes, pair.high)
    }
  }

  Strip { low, high }
}

pub fn Strip.size(self) -> Int { lanes * @low.size }

pub inline fn Strip.pair(self, index: Size) -> Pair {
  (at, lane) = (index % @low.size, index / @low.size)
  Pair { low: @low[at][lane] - sixes, high: @high[at][lane] }
}

pub fn Strip.set_pair(edit self, index: Size, pair: Pair) {
  (at, lane) = (index % @low.size, index / @low.size)
  (@low[at][lane], @high[at][lane]) = (pair.low + sixes, pair.high)
}

// Returns the working space that `step` needs.
pub fn Strip.new_scratch(self) -> List<Row> { List.filled(@low.size, zeros) }

// Takes a step as if no carry came into either half from beyond the strip. If `grows`, the high
// half then moves in by a column, behind a new 1. Returns whether the high half carried out.
//
// So that no lane has to wait for its neighbor, the carry out of its last word is guessed as if
// that word had no carry in. That's only wrong if one comes in and all sixteen columns add up to 9.
// Every guess is checked, and if one was wrong this returns none, and the strip is of no use.
pub simd fn Strip.step(edit self, grows: Bool, edit scratch: [Row]) -> Bool? {
  require scratch.size == @low.size

  var misses = zeros
  add_to_low(edit @low, @high, edit scratch, edit misses)
  carry = add_to_high(edit @high, scratch, grows, edit misses)

  var any_miss: u64 = 0
  for k in 0..lanes { any_miss |= misses[k] }
  if any_miss != 0 { return none }
  carry == 1
}

// Leaves the old low half's mirror in `mirrored`, for the high half to add.
inline fn add_to_low(edit low: [Row], high: [Row], edit mirrored: [Row], edit misses: Row) {
  require low.size > 0, high.size == low.size, mirrored.size == low.size

  last = low.size - 1
  guesses = row.carries_alone(low[last], row.mirror(high[last]))
  var carries = row.from_previous_lane(guesses, 0)
  for at in 0..low.size {
    words = low[at]
    mirrored[at] = row.mirror(words)
    low[at] = row.add(words, row.mirror(high[at]), edit carries, :biased)
  }

  for k in 0..lanes { misses[k] |= carries[k] ^ guesses[k] }
}

// Returns the carry out of the outermost word.
inline fn add_to_high(edit high: [Row], mirrored: [Row], grows: Bool, edit misses: Row) -> u64 {
  require 0 < high.size == mirrored.size

  guesses = row.carries_alone(high[0], mirrored[0])
  var carries = row.from_next_lane(guesses)
  if grows {
    last = high.size - 1
    innermost = row.add(high[last], mirrored[last], edit carries, :plain)
    var below = innermost
    for at in reverse 0..last {
      sum = row.add(high[at], mirrored[at], edit carries, :plain)
      high[at + 1] = row.shift_down(below, sum)
      below = sum
    }

    high[0] = row.shift_down(below, row.from_previous_lane(innermost, 1))
  } else {
    for at in reverse 0..high.size {
      high[at] = row.add(high[at], mirrored[at], edit carries, :plain)
    }
  }

  for k in 0..lanes { misses[k] |= carries[k] ^ guesses[k] }
  carries[0]
}
