// Each lane of a row is added just as word.stet adds one word.
part of row

spec fn six_if_flagged(flags: u64) -> u64 { (flags & eights) -% ((flags & eights) >> 2) }

// The word and the carry out that `add` gives in one lane, whatever its words hold.
pub spec fn add_lane(a: u64, b: u64, carry: u64, wanted: Form) -> (u64, u64) {
  opaque

  total = a +% b +% carry
  carried = (a & b) | ((a | b) & ~total)
  if wanted is :biased { return (total +% six_if_flagged(carried), carried >> 63) }
  (total -% six_if_flagged(~carried), carried >> 63)
}

// The two ways in which a strip uses it: on its biased low half, and on its plain high half.
pub proof fn lanes_add_as_words_do(low: u64, high: u64, carry: word.Carry) {
  require word.is_decimal(low), word.is_decimal(high)

  spec inward = word.add(low, word.mirror(high), carry)
  spec outward = word.add(high, word.mirror(low), carry)
  claim add_lane(low +% word.sixes, word.mirror(high), carry, :biased)
    == (inward.word +% word.sixes, inward.carry)
  claim add_lane(high, word.mirror(low +% word.sixes), carry, :plain)
    == (outward.word, outward.carry)

  mirror_keeps_bias(low)
  lane_adds(low, word.mirror(high), carry)
  lane_adds(high, word.mirror(low), carry)
}

proof fn mirror_keeps_bias(plain: u64) {
  require word.is_decimal(plain)
  claim word.is_decimal(word.mirror(plain))
  claim word.mirror(plain +% word.sixes) == word.mirror(plain) +% word.sixes
}

proof fn lane_adds(a: u64, b: u64, carry: word.Carry) {
  require word.is_decimal(a), word.is_decimal(b)

  spec sum = word.add(a, b, carry)
  claim add_lane(a +% word.sixes, b, carry, :biased) == (sum.word +% word.sixes, sum.carry) by bits
  claim add_lane(a, b +% word.sixes, carry, :plain) == (sum.word, sum.carry) by {
    prove add_lane(a, b +% word.sixes, carry, :plain)
      == add_lane(a +% word.sixes, b, carry, :plain) by bits
    prove add_lane(a +% word.sixes, b, carry, :plain) == (sum.word, sum.carry) by bits
  }
}

proof fn rotated_bytes_are_the_mirror(
  packed: u64,
  swapped: [u8; 8 * lanes],
  rotated: [u8; 8 * lanes],
  at: Int,
) {
  require 0 <= at <= 8 * lanes - 8, swapped.load_le64(at) == packed.swap_bytes()
  require every j in 0..8 { rotated[at + j] == swapped[at + j].rotate_left(4) }
  claim rotated.load_le64(at) == word.mirror(packed)
}
