// Arithmetic on sixteen decimal digits that are packed into one word. Each digit takes four bits
// and place 0 is the lowest, so a word that's printed in hexadecimal reads as its decimal number.
pub const digits_per_word = 16

pub type Place = Int where 0 <= it < digits_per_word
pub type Carry = u64 where it <= 1

pub data Sum { word: u64, carry: Carry }

pub const sixes: u64 = 0x6666_6666_6666_6666
pub const eights: u64 = 0x8888_8888_8888_8888
const low_nibbles: u64 = 0x0f0f_0f0f_0f0f_0f0f

pub fn digit(word: u64, place: Place) -> u64 { (word >> (4 * place)) & 0xf }

pub inline fn is_decimal(word: u64) -> Bool {
  claim result == every place in 0..16 { digit(word, place) <= 9 } by bits

  // A nibble is above 9 if it has its 8 bit along with its 4 or its 2 bit.
  word & ((word <<% 1) | (word <<% 2)) & eights == 0
}

// Reverses the order of the digits, by reversing the bytes and then swapping each one's nibbles.
pub inline fn mirror(word: u64) -> u64 {
  claim every place in 0..16 { digit(result, place) == digit(word, 15 - place) } by bits

  swapped = word.swap_bytes()
  ((swapped >> 4) & low_nibbles) | ((swapped <<% 4) & ~low_nibbles)
}

// Moves `high` up by some places, and fills the gap with the top digits of the word below it.
pub inline fn shift_up(high: u64, low: u64, places: Place) -> u64 {
  claim every place in 0..16 {
    digit(result, place)
      == if place >= places { digit(high, place - places) } else { digit(low, place + 16 - places) }
  } by bits

  // `low` is shifted twice because a single shift by 64 isn't allowed.
  (high <<% (4 * places)) | ((low >> 1) >> (63 - 4 * places))
}

// Moves `low` down by some places, and fills the gap with the bottom digits of the word above it.
pub inline fn shift_down(high: u64, low: u64, places: Place) -> u64 {
  claim every place in 0..16 {
    digit(result, place)
      == if place + places < 16 {
        digit(low, place + places)
      } else {
        digit(high, place + places - 16)
      }
  } by bits

  (low >> (4 * places)) | ((high <<% 1) <<% (63 - 4 * places))
}

// Adds two words of digits. With six added to every digit, a place overflows its nibble exactly
// when it reaches ten, so one binary addition does all the decimal carries. A place that carried
// has lost its six in doing so, and the others have it taken off again.
pub inline fn add(a: u64, b: u64, carry: Carry) -> Sum {
  claim if is_decimal(a) and is_decimal(b) { result == add_by_hand(a, b, carry) } by bits

  biased = a +% sixes
  total = biased +% b +% carry
  carries = (biased & b) | ((biased | b) & ~total)  // Each bit says whether that bit carried out.
  still_biased = ~carries & eights
  Sum { word: total -% still_biased +% (still_biased >> 2), carry: carries >> 63 }  // -8 + 2 = -6
}

// Schoolbook addition, which is what `add` is proved against.
fn add_by_hand(a: u64, b: u64, carry_in: Carry) -> Sum {
  var word: u64 = 0, carry: Carry = carry_in
  for place in 0..16 {
    column = digit(a, place) + digit(b, place) + carry
    carry = if column >= 10 { 1 } else { 0 }
    word |= (column - 10 * carry) <<% (4 * place)
  }

  Sum { word, carry }
}

expect is_decimal(0x9876_5432_1098_7654) and not is_decimal(0x00a0)
expect mirror(0x0123_4567_8900_0196) == 0x6910_0098_7654_3210
expect shift_up(0x196, 0x8870_0000_0000_0001, 3) == 0x196_887
expect shift_up(0x196, 0x8870_0000_0000_0001, 0) == 0x196
expect shift_down(0x196, 0x8870_0000_0000_0001, 3) == 0x1968_8700_0000_0000
expect add(0x196, 0x691, 0) == Sum { word: 0x887, carry: 0 }
expect add(0x887, 0x788, 1) == Sum { word: 0x1676, carry: 0 }
expect add(0x9999_9999_9999_9999, 0, 1) == Sum { word: 0, carry: 1 }
