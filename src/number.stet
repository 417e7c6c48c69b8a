// A whole number of any length, packed sixteen decimal digits to a word.
import ./leap { leap, longest_leap }
import ./reversal
import ./word { Place, digits_per_word }

// Single steps are taken this many at a time, to share their scratch list.
const min_run = 64

const max_piece_size = 32 * 1024

// The lowest word comes first. The top word isn't 0 unless it's the only one.
pub type Number { pub readonly words: List<u64> } where words.size > 0

// Reads decimal digits, and drops any leading zeros. Returns none for anything else.
pub fn Number.parse(text: [u8]) -> Number? {
  if text.is_empty() or not text.all(byte => byte.is_digit()) { return none }

  digits = text[text.find_where(byte => byte != '0') else text.size - 1..]
  var words = List.filled(digits.size.ceil_div(digits_per_word), u64(0))
  for index, byte in digits {
    place = digits.size - 1 - index
    words[place / digits_per_word] |= u64(byte - '0') << (4 * (place % digits_per_word))
  }

  Number { words }
}

// Returns none unless the words are a number's, with decimal digits and no leading zero word.
pub fn Number.from_words(take words: List<u64>) -> Number? {
  top = try words.last()
  if top == 0 and words.size > 1 { return none }
  if not words.all(packed => word.is_decimal(packed)) { return none }
  Number { words }
}

pub fn Number.digit_count(self) -> Int {
  top = @words[@words.size - 1]
  digits_per_word * (@words.size - 1) + max(top.bit_width().ceil_div(4), 1)
}

// Passes the digits to `write` a piece at a time, so that they're never all in memory as text.
pub fn Number.write_decimal<E>(self, write: fn([u8]) fails E) {
  var piece = @words[@words.size - 1].hex(1).into_bytes()
  for packed in reverse @words[..@words.size - 1] {
    if piece.size > max_piece_size - digits_per_word {
      write(piece)
      piece.clear()
    }

    piece.extend(word.characters(packed))
  }

  write(piece)
}

pub fn Number.decimal(self) -> Text {
  var text = List<u8>()
  @write_decimal(piece => text.extend(piece))
  text.into_text() else panic("digits are text")
}

// Counts the unused places in the top word.
fn Number.padding(self) -> Place { digits_per_word * @words.size - @digit_count() }

pub fn Number.is_palindrome(self) -> Bool {
  padding = @padding()
  for index in 0..@words.size.ceil_div(2) {
    if @words[index] != reversal.reversed_word(@words, padding, index) { return false }
  }

  true
}

// Adds the number to its reversal. The sum is built in `scratch`, which then trades places with the
// old words, so passing the same list each time saves an allocation. What it holds doesn't matter.
pub fn Number.reverse_and_add(edit self, edit scratch: List<u64>) {
  scratch.truncate(@words.size)
  scratch.grow_to(@words.size, 0)
  carry = reversal.add_reversal(@words, @padding(), edit scratch)
  if carry == 1 { scratch.push(1) }
  swap(edit @words, edit scratch)
}

// Takes up to `max_steps` steps, of which none but the last makes a palindrome, and returns how
// many it took. A long number takes them in one leap if it can.
pub fn Number.advance(edit self, max_steps: Int, cores: Int) -> Int {
  require max_steps > 0, cores > 0
  claim 0 < result <= max_steps

  digits = @digit_count()
  steps = min(max_steps, longest_leap(digits))
  if steps > 0 and leap(edit @words, digits, steps, cores) { return steps }

  // After a leap has failed, its steps are all taken singly, so the time that it lost stays small.
  var scratch = List<u64>(), taken = 0
  loop {
    @reverse_and_add(edit scratch)
    taken += 1
    if taken >= min(max_steps, max(steps, min_run)) or @is_palindrome() { return taken }
  }
}
