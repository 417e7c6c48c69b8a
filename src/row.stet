// The arithmetic of word.stet, on a row of unrelated words at once. Each function is written so
// that every line of it becomes one vector instruction, or none.
part proofs/row

import ./word { eights }

// A row is two AVX-512 vectors, so that one can work while the other waits for its carries.
pub const lanes = 16

pub type Row = [u64; lanes]

pub const zeros: Row = [0; lanes]

// Mirrors each word, by reversing its bytes and then swapping each one's nibbles.
pub inline fn mirror(words: Row) -> Row {
  claim every k in 0..lanes { result[k] == word.mirror(words[k]) }

  var bytes = [u8(0); 8 * lanes], mirrored = zeros
  for k in 0..lanes {
    invariant every j in 0..k { bytes.load_le64(8 * j) == words[j].swap_bytes() }

    bytes.store_le64(8 * k, words[k].swap_bytes())
  }

  spec swapped = bytes
  for k in 0..8 * lanes { bytes[k] = bytes[k].rotate_left(4) }

  prove every k in 0..lanes { bytes.load_le64(8 * k) == word.mirror(words[k]) } by {
    rotated_bytes_are_the_mirror(words[k], swapped, bytes, 8 * k)
  }

  for k in 0..lanes { mirrored[k] = bytes.load_le64(8 * k) }
  mirrored
}

// Puts 6 in each nibble whose top bit is set, and 0 in the others. Six is three quarters of eight,
// and taking that of each sixteen bits is one multiplication.
inline fn sixes_where(flags: Row) -> Row {
  claim every k in 0..lanes { result[k] == six_if_flagged(flags[k]) }

  var bytes = [u8(0); 8 * lanes], quarters = [u16(0); 4 * lanes], sixes = zeros
  for k in 0..lanes { bytes.store_le64(8 * k, flags[k] & eights) }
  for k in 0..4 * lanes { quarters[k] = bytes.load_le16(2 * k) }
  for k in 0..4 * lanes { quarters[k] = u16((u32(quarters[k]) * 0xc000) >> 16) }
  for k in 0..4 * lanes { bytes.store_le16(2 * k, quarters[k]) }
  for k in 0..lanes { sixes[k] = bytes.load_le64(8 * k) }
  sixes
}

// Whether six has been added to each of a row's digits.
pub type Form = plain | biased

// Adds each word of digits in `a` to the one in `b`, where just one of the two rows is biased.
// `carries` goes in as each word's carry in, and comes back as its carry out.
pub inline fn add(a: Row, b: Row, edit carries: Row, wanted: Form) -> Row {
  claim every k in 0..lanes {
    (result[k], carries[k]) == add_lane(a[k], b[k], (old carries)[k], wanted)
  }

  var total = zeros, wrong_form = zeros
  for k in 0..lanes {
    total[k] = a[k] +% b[k] +% carries[k]
    carried = (a[k] & b[k]) | ((a[k] | b[k]) & ~total[k])
    carries[k] = carried >> 63

    // A place that carried has lost its six in doing so, and the others still have it.
    wrong_form[k] = if wanted is :biased { carried } else { ~carried }
  }

  sixes = sixes_where(wrong_form)
  for k in 0..lanes {
    total[k] = if wanted is :biased { total[k] +% sixes[k] } else { total[k] -% sixes[k] }
  }

  total
}

// Returns the carries out that `add` would give if none came in.
pub inline fn carries_alone(a: Row, b: Row) -> Row {
  var carries = zeros
  _ = add(a, b, edit carries, :plain)
  carries
}

// Moves each word down by one place, and fills the gap with the lowest digit of the word above it.
pub inline fn shift_down(words: Row, above: Row) -> Row {
  claim every k in 0..lanes { result[k] == word.shift_down(above[k], words[k], 1) }

  var shifted = zeros
  for k in 0..lanes { shifted[k] = (above[k] <<% 60) | (words[k] >> 4) }
  shifted
}

// Gives each lane the word from the lane before it.
pub inline fn from_previous_lane(words: Row, first: u64) -> Row {
  claim result[0] == first and every k in 1..lanes { result[k] == words[k - 1] }

  var moved = zeros
  for k in 0..lanes {
    moved[k] = if k == 0 { first } else { words[k - 1] }
  }

  moved
}

// Gives each lane the word from the lane after it, and the last one 0.
pub inline fn from_next_lane(words: Row) -> Row {
  claim result[lanes - 1] == 0 and every k in 0..lanes - 1 { result[k] == words[k + 1] }

  var moved = zeros
  for k in 0..lanes {
    moved[k] = if k == lanes - 1 { 0 } else { words[k + 1] }
  }

  moved
}
