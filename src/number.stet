// A whole number of any length, packed sixteen decimal digits to a word.
part proofs/number

import bytes { Bytes }
import ./leap { leap, longest_leap }
import ./packing { are_words_of, digits_of, window }
import ./pencil {
  Digit, after_steps, digit_at, has_no_palindrome, is_trimmed, is_written, next, successor,
  whole_value, written,
}
import ./reversal
import ./word { Place, digit, digits_per_word }

// Single steps are taken this many at a time, to share their scratch list.
const min_run = 64

const nines: u64 = 0x9999_9999_9999_9999

// The lowest word comes first.
pub type Number { pub readonly words: List<u64> } where words.size > 0
  claim are_valid(@words)

pub Number is Bytes

// The digits are decimal, and the top word isn't 0 unless it's the only one.
pub spec fn are_valid(words: [u64]) -> Bool {
  (words.size == 1 or (words.size > 1 and words[words.size - 1] != 0))
    and every index in 0..words.size { word.is_decimal(words[index]) }
}

// The number as pencil.stet has it.
pub spec fn Number.digits(self) -> [Digit] {
  claim are_words_of(@words, result) and is_trimmed(result)

  valid_words_are_a_number(@words)
  digits_in(@words)
}

// Reads decimal digits, and drops any leading zeros. Returns none for anything else.
pub fn Number.parse(text: [u8]) -> Number? {
  claim (result is not none) == (text.size > 0 and every byte in text { '0' <= byte <= '9' })
  claim if result is some(number) {
    number.digits().size <= text.size and is_written(number.digits(), text)
  }

  if text.is_empty() or not text.all(byte => byte.is_digit()) { return none }

  digits = text[text.find_where(byte => byte != '0') else text.size - 1..]
  var words = List.filled(digits.size.ceil_div(digits_per_word), u64(0))
  spec number = digits.reversed().map(byte => Digit(min(max(Int(byte) - 48, 0), 9)))
  for index, byte in digits {
    invariant every at in 0..words.size {
      every k in 0..16 {
        digit(words[at], k)
          == if 16 * at + k >= digits.size - index { digit_at(number, 16 * at + k) } else { 0 }
      }
    }

    place = digits.size - 1 - index
    proof writing_a_digit(words[place / 16], place % 16, u64(byte - '0'))
    words[place / digits_per_word] |= u64(byte - '0') << (4 * (place % digits_per_word))
  }

  prove every at in 0..words.size { words[at] == window(number, 16 * at) } by {
    packing.same_digits(words[at], window(number, 16 * at))
  }

  proof words_decide_the_digits(words, number)
  Number { words }
}

// Returns none unless the words are a number's, with decimal digits and no leading zero word.
pub fn Number.from_words(take words: List<u64>) -> Number? {
  claim (result is not none) == are_valid(words)
  claim if result is some(number) { number.words == words }

  top = try words.last()
  if top == 0 and words.size > 1 { return none }
  if not words.all(packed => word.is_decimal(packed)) { return none }
  Number { words }
}

pub fn Number.digit_count(self) -> Int {
  claim result == @digits().size

  top = @words[@words.size - 1]
  digits_per_word * (@words.size - 1) + max(top.bit_width().ceil_div(4), 1)
}

// Returns a part of the number as it's written, where 0 is the position of its first digit.
pub fn Number.characters(self, from: Size, to: Size) -> List<u8> {
  require from <= to <= @digit_count()
  claim result == written(@digits())[from..to]

  top = @digit_count() - 1 - from
  List.filled_by(to - from, at => '0' + u8(@digit(top - at)))
}

inline fn Number.digit(self, place: Size) -> u64 {
  claim result == digit_at(@digits(), place)

  word.digit(@words[place / digits_per_word], place % digits_per_word)
}

pub fn Number.decimal(self) -> Text {
  @characters(0, @digit_count()).into_text() else panic("digits are text")
}

pub fn Number.is_above(self, other: Number) -> Bool {
  claim result == (whole_value(@digits()) > whole_value(other.digits()))

  (size, other_size) = (@digit_count(), other.digit_count())
  if size != other_size {
    proof pencil.the_highest_difference_decides(
      @digits(),
      other.digits(),
      max(size, other_size) - 1,
    )
    return size > other_size
  }

  for place in reverse 0..size {
    invariant every higher in place..size {
      digit_at(@digits(), higher) == digit_at(other.digits(), higher)
    }

    if @digit(place) != other.digit(place) {
      proof pencil.the_highest_difference_decides(@digits(), other.digits(), place)
      return @digit(place) > other.digit(place)
    }
  }

  false
}

// Subtracts a number that isn't above this one. The result is rounded, and may be infinite.
pub fn Number.rough_distance_from(self, lower: Number) -> F64 {
  var distance = 0.0
  for place in reverse 0..@digit_count() {
    subtracted = if place < lower.digit_count() { lower.digit(place) } else { 0 }
    distance = 10.0 * distance + F64(@digit(place)) - F64(subtracted)
  }

  distance
}

pub fn Number.add_one(edit self) {
  claim @digits() == successor((old self).digits())

  spec before = @words
  spec number = @digits()
  rising = @words.find_where(packed => packed != nines) else @words.size
  for index in 0..rising {
    invariant @words.size == before.size and every at in 0..before.size {
      @words[at] == if at < index { 0 } else { before[at] }
    }

    @words[index] = 0
  }

  if rising == @words.size {
    @words.push(1)
  } else {
    @words[rising] = word.add(@words[rising], 0, 1).word
  }

  proof words_count_up(before, number, rising, @words)
  proof words_decide_the_digits(@words, successor(number))
}

// Counts the unused places in the top word.
fn Number.padding(self) -> Place { digits_per_word * @words.size - @digit_count() }

pub fn Number.is_palindrome(self) -> Bool {
  claim result == pencil.is_palindrome(@digits())

  padding = @padding()
  for index in 0..@words.size.ceil_div(2) {
    invariant every place in 0..16 * index {
      digit_at(@digits(), place) == pencil.from_top(@digits(), place)
    }

    proof word_is_mirrored(@words, padding, @digits(), index)
    if @words[index] != reversal.reversed_word(@words, padding, index) { return false }
  }

  true
}

// Adds the number to its reversal. The sum is built in `scratch`, which then trades places with the
// old words, so passing the same list each time saves an allocation. What it holds doesn't matter.
pub fn Number.reverse_and_add(edit self, edit scratch: List<u64>) {
  claim @digits() == next((old self).digits())

  scratch.truncate(@words.size)
  scratch.grow_to(@words.size, 0)
  carry = reversal.add_reversal(@words, @padding(), edit scratch)
  if carry == 1 { scratch.push(1) }
  proof words_decide_the_digits(scratch, next(@digits()))
  swap(edit @words, edit scratch)
}

// Takes up to `max_steps` steps, of which none but the last makes a palindrome, and returns how
// many it took. A long number takes them in one leap if it can.
pub fn Number.advance(edit self, max_steps: Int, cores: Int) -> Int {
  require max_steps > 0, cores > 0
  claim 0 < result <= max_steps
  spec start = (old self).digits()
  claim @digits() == after_steps(start, result) and has_no_palindrome(start, result - 1)

  digits = @digit_count()
  steps = min(max_steps, longest_leap(digits))
  if steps > 0 and leap(edit @words, digits, steps, cores) {
    proof pencil.steps_stay_trimmed(start, steps)
    proof words_decide_the_digits(@words, after_steps(start, steps))
    return steps
  }

  // After a leap has failed, its steps are all taken singly, so the time that it lost stays small.
  var scratch = List<u64>(), taken = 0
  loop {
    // This is why it's enough to look for a palindrome after each step but the last.
    invariant 0 <= taken < max_steps
      and @digits() == after_steps(start, taken)
      and has_no_palindrome(start, taken)

    @reverse_and_add(edit scratch)
    taken += 1
    if taken >= min(max_steps, max(steps, min_run)) or @is_palindrome() { return taken }
  }
}
