// The loops are proved to pass each carry on from word to word and from lane to lane, as if they
// ran one lane at a time, and that is proved to be pencil and paper.
part of strip

spec fn pair_in(strip: [Row], lane: Int, at: Int) -> Pair {
  height = strip.size / 2
  if not (0 <= lane < lanes and 0 <= at < height) { return Pair { low: 0, high: 0 } }
  Pair { low: strip[at][lane] -% sixes, high: strip[height + at][lane] }
}

proof fn where_a_pair_is(strip: [Row], index: Int) {
  spec height = strip.size / 2

  require 0 <= index < lanes * height

  claim 0 <= index / height < lanes, 0 <= index % height < height
  claim index == index / height * height + index % height
  claim pairs_in(strip)[index] == pair_in(strip, index / height, index % height)
}

proof fn which_pair_it_is(strip: [Row], lane: Int, at: Int) {
  spec height = strip.size / 2

  require 0 <= lane < lanes, 0 <= at < height

  claim 0 <= lane * height + at < lanes * height
  claim pairs_in(strip)[lane * height + at] == pair_in(strip, lane, at)
}

spec fn has_none(misses: Row) -> Bool {
  every k in 0..lanes { misses[k] == 0 }
}

spec fn word_in(rows: [Row], lane: Int, at: Int) -> u64 {
  if 0 <= lane < lanes and 0 <= at < rows.size { rows[at][lane] } else { 0 }
}

spec fn is_mirror(low: [Row], mirrored: [Row]) -> Bool {
  mirrored.size == low.size and every at in 0..low.size {
    every k in 0..lanes { mirrored[at][k] == word.mirror(low[at][k]) }
  }
}

// The low half's carry into a row of a lane, or out of the lane if `at` is past its last row.
spec fn inward(low: [Row], high: [Row], lane: Int, at: Int) -> u64 {
  decreases (max(lane, 0), max(at, 0))

  if at <= 0 {
    return if lane <= 0 { 0 } else { inward(low, high, lane - 1, low.size) }
  }

  add_lane(
    word_in(low, lane, at - 1),
    word.mirror(word_in(high, lane, at - 1)),
    inward(low, high, lane, at - 1),
    :biased,
  ).1
}

spec fn low_sum(low: [Row], high: [Row], lane: Int, at: Int) -> u64 {
  add_lane(
    word_in(low, lane, at),
    word.mirror(word_in(high, lane, at)),
    inward(low, high, lane, at),
    :biased,
  ).0
}

spec fn is_low_sum(low: [Row], high: [Row], sum: [Row]) -> Bool {
  every at in 0..sum.size {
    every k in 0..lanes { sum[at][k] == low_sum(low, high, k, at) }
  }
}

// The high half's carry out of a row of a lane, or into the lane if `at` is past its last row.
spec fn outward(high: [Row], mirrored: [Row], lane: Int, at: Int) -> u64 {
  decreases (max(lanes - lane, 0), max(high.size - at, 0))

  if at >= high.size {
    return if lane >= lanes - 1 { 0 } else { outward(high, mirrored, lane + 1, 0) }
  }

  add_lane(
    word_in(high, lane, at),
    word_in(mirrored, lane, at),
    outward(high, mirrored, lane, at + 1),
    :plain,
  ).1
}

spec fn high_sum(high: [Row], mirrored: [Row], lane: Int, at: Int) -> u64 {
  add_lane(
    word_in(high, lane, at),
    word_in(mirrored, lane, at),
    outward(high, mirrored, lane, at + 1),
    :plain,
  ).0
}

spec fn moved_sum(high: [Row], mirrored: [Row], lane: Int, at: Int) -> u64 {
  above = if at > 0 {
    high_sum(high, mirrored, lane, at - 1)
  } else if lane > 0 {
    high_sum(high, mirrored, lane - 1, high.size - 1)
  } else {
    1
  }

  word.shift_down(above, high_sum(high, mirrored, lane, at), 1)
}

spec fn is_high_sum(high: [Row], mirrored: [Row], grows: Bool, sum: [Row]) -> Bool {
  every at in 0..sum.size {
    every k in 0..lanes {
      sum[at][k]
        == if grows { moved_sum(high, mirrored, k, at) } else { high_sum(high, mirrored, k, at) }
    }
  }
}

proof fn outward_guesses_are_right(high: [Row], mirrored: [Row], first: Row, last: Row, lane: Int) {
  require 0 <= lane < lanes,
    first[lanes - 1] == 0,
    every k in 0..lanes - 1 { first[k] == last[k + 1] }
  require every k in 0..lanes {
    if first[k] == outward(high, mirrored, k, high.size) {
      last[k] == outward(high, mirrored, k, 0)
    }
  }

  decreases lanes - lane
  claim every k in lane..lanes { first[k] == outward(high, mirrored, k, high.size) }

  if lane < lanes - 1 {
    outward_guesses_are_right(high, mirrored, first, last, lane + 1)
  }
}

pub proof fn pair_is_two_windows(pairs: [Pair], index: Int) {
  require are_decimal(pairs), 0 <= index < pairs.size
  claim pairs[index].low == window(low_half(pairs), 16 * index)
  claim pairs[index].high == window(high_half(pairs), 16 * pairs.size - 16 - 16 * index)

  packing.word_is_a_window(pairs.map(pair => pair.low), index)
  packing.word_is_a_window(pairs.reversed().map(pair => pair.high), pairs.size - 1 - index)
}

// If the right carry comes into one word of either half, the right sum and carry come out.
proof fn one_pair_adds_up(strip: [Row], mirrored: [Row], lane: Int, at: Int) {
  spec height = mirrored.size
  spec (low, high) = (strip[..height], strip[height..])
  spec (a, b) = (low_half(pairs_in(strip)), high_half(pairs_in(strip)))
  spec column = 16 * (lane * height + at)

  require strip.size == 2 * height, are_decimal(pairs_in(strip)), is_mirror(low, mirrored)
  require 0 <= lane < lanes, 0 <= at < height

  claim if inward(low, high, lane, at) == carry(a, b, column) {
    inward(low, high, lane, at + 1) == carry(a, b, column + 16)
      and low_sum(low, high, lane, at) == sum_window(a, b, column) +% sixes
  }

  claim if outward(high, mirrored, lane, at + 1) == carry(b, a, b.size - 16 - column) {
    outward(high, mirrored, lane, at) == carry(b, a, b.size - column)
      and high_sum(high, mirrored, lane, at) == sum_window(b, a, b.size - 16 - column)
  }

  pair = pair_in(strip, lane, at)
  which_pair_it_is(strip, lane, at)
  pair_is_two_windows(pairs_in(strip), lane * height + at)
  prove word_in(low, lane, at) == pair.low +% sixes and word_in(high, lane, at) == pair.high
  prove word_in(mirrored, lane, at) == word.mirror(pair.low +% sixes)
  row.lanes_add_as_words_do(pair.low, pair.high, carry(a, b, column))
  row.lanes_add_as_words_do(pair.low, pair.high, carry(b, a, b.size - 16 - column))
  packing.add_windows(a, b, column)
  packing.add_windows(b, a, b.size - 16 - column)
}

proof fn inward_is_the_carry(strip: [Row], mirrored: [Row], lane: Int, at: Int) {
  spec height = mirrored.size

  require strip.size == 2 * height,
    are_decimal(pairs_in(strip)),
    is_mirror(strip[..height], mirrored)
  require 0 <= lane < lanes, 0 <= at <= height
  decreases (lane, at)

  claim inward(strip[..height], strip[height..], lane, at)
    == carry(low_half(pairs_in(strip)), high_half(pairs_in(strip)), 16 * (lane * height + at))

  if at > 0 {
    inward_is_the_carry(strip, mirrored, lane, at - 1)
    one_pair_adds_up(strip, mirrored, lane, at - 1)
  } else if lane > 0 {
    inward_is_the_carry(strip, mirrored, lane - 1, height)
  }
}

proof fn outward_is_the_carry(strip: [Row], mirrored: [Row], lane: Int, at: Int) {
  spec height = mirrored.size

  require strip.size == 2 * height,
    are_decimal(pairs_in(strip)),
    is_mirror(strip[..height], mirrored)
  require 0 <= lane < lanes, 0 <= at <= height
  decreases (lanes - lane, height - at)

  claim outward(strip[height..], mirrored, lane, at) == carry(
    high_half(pairs_in(strip)),
    low_half(pairs_in(strip)),
    16 * lanes * height - 16 * (lane * height + at),
  )

  if at < height {
    outward_is_the_carry(strip, mirrored, lane, at + 1)
    one_pair_adds_up(strip, mirrored, lane, at)
  } else if lane < lanes - 1 {
    outward_is_the_carry(strip, mirrored, lane + 1, 0)
  }
}

proof fn one_pair_is_summed(strip: [Row], mirrored: [Row], lane: Int, at: Int) {
  spec height = mirrored.size
  spec (a, b) = (low_half(pairs_in(strip)), high_half(pairs_in(strip)))
  spec column = 16 * (lane * height + at)

  require strip.size == 2 * height,
    are_decimal(pairs_in(strip)),
    is_mirror(strip[..height], mirrored)
  require 0 <= lane < lanes, 0 <= at < height

  claim low_sum(strip[..height], strip[height..], lane, at) == sum_window(a, b, column) +% sixes
  claim high_sum(strip[height..], mirrored, lane, at) == sum_window(b, a, b.size - 16 - column)

  inward_is_the_carry(strip, mirrored, lane, at)
  outward_is_the_carry(strip, mirrored, lane, at + 1)
  one_pair_adds_up(strip, mirrored, lane, at)
}

proof fn lanes_make_a_step(before: [Row], after: [Row], mirrored: [Row], grows: Bool) {
  spec height = mirrored.size

  require height > 0, before.size == after.size == 2 * height, are_decimal(pairs_in(before))
  require is_mirror(before[..height], mirrored)
  require is_low_sum(before[..height], before[height..], after[..height])
  require is_high_sum(before[height..], mirrored, grows, after[height..])

  spec carried = outward(before[height..], mirrored, 0, 0) == 1
  claim is_step(pairs_in(before), pairs_in(after), grows, carried)

  outward_is_the_carry(before, mirrored, 0, 0)
  prove every index in 0..lanes * height {
    pairs_in(after)[index] == stepped(pairs_in(before), grows, index)
  } by {
    (lane, at) = (index / height, index % height)
    where_a_pair_is(after, index)
    one_pair_is_summed(before, mirrored, lane, at)
    if at > 0 {
      one_pair_is_summed(before, mirrored, lane, at - 1)
    } else if lane > 0 {
      one_pair_is_summed(before, mirrored, lane - 1, height - 1)
    }

    prove after[height..][at][lane]
      == if grows {
        moved_sum(before[height..], mirrored, lane, at)
      } else {
        high_sum(before[height..], mirrored, lane, at)
      }
  }
}
