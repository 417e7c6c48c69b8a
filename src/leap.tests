import ./row { lanes }
import ./samples { Mix, late_long_carry, late_palindrome, number, random_digits }

// Returns whether the leap was taken. Either way, it must have left the right words.
fn checked_leap(start: Str, steps: Int, cores: Int = 1) -> Bool {
  var expected = number(start), scratch = List<u64>()
  var words = copy expected.words
  is_taken = leap(edit words, start.size, steps, cores)
  for _ in 0..if is_taken { steps } else { 0 } {
    expected.reverse_and_add(edit scratch)
    expect not expected.is_palindrome()
  }

  expect words == expected.words
  is_taken
}

// Giving up is always allowed, which would hide a leap that never works, so test that it does.
test "an ordinary number leaps, however its length falls across words" {
  for size in min_digits..min_digits + 32 {
    expect checked_leap(random_digits(size, "0123456789", u64(size)), 1 + size % 7)
  }
}

test "an ordinary number leaps for several rounds" {
  cores = each(1, 2, 3, 4, 256)
  expect checked_leap(random_digits(14_000, "0123456789", 1), longest_leap(14_000), cores)
}

type Length = Int where min_digits <= it <= 3 * min_digits

test "generated numbers leap to where single steps go" (size: Length, mix: Mix, seed: u64) {
  _ = checked_leap(random_digits(size, mix.digits, seed), 1 + Int(seed % 128))
}

type Cores = Int where 1 <= it <= 9
type RoundsLength = Int where 3 * 16 * forecast_steps <= it <= 4 * 16 * forecast_steps

test "generated numbers leap for several rounds" (
  size: RoundsLength,
  mix: Mix,
  seed: u64,
  cores: Cores,
) {
  steps = forecast_steps + 1 + Int(seed % u64(longest_leap(size) - forecast_steps))
  _ = checked_leap(random_digits(size, mix.digits, seed), steps, cores)
}

// No claim rules out a panic, and the likeliest is an index at the edge of a section.
test "an ordinary number leaps, however it's cut into sections" {
  cores = each(1, 2, 3, 7, 64)
  digits = random_digits(120_000, "0123456789", 1)
  for size in min_digits..digits.size by 2953 { expect checked_leap(digits[..size], 2, cores) }
}

test "a leap gives up in a later round, at the step that it can't take and no sooner" {
  (start, step) = each((late_palindrome(), 261), (late_long_carry(), 279))
  cores = each(1, 2, 4)
  expect checked_leap(start, step - 1, cores)
  expect not checked_leap(start, step, cores)
  expect not checked_leap(start, longest_leap(start.size), cores)
}

test "a fold gives up before it outgrows its room" {
  digits = random_digits(14_000, "0123456789", 1)
  room = digits.size + 150  // A round gains about 106 digits.
  bounds = section_bounds(digits.size, room, 2)
  var fold = Fold.new(number(digits).words, digits.size, bounds, unknown())
  expect fold.run_round(forecast_steps, room, unknown())
  expect not fold.run_round(forecast_steps, room, unknown())
}

type Direction = inward | outward

// Makes `count` columns in a row add up to 9, with a carry that runs through them in just one half.
fn with_long_carry(digits: Str, column: Int, count: Int, direction: Direction) -> Text {
  var bytes = copy digits.bytes
  (source, sink) = match direction {
    :inward => (column - 1, column + count)
    :outward => (column + count, column - 1)
  }

  for at in max(column - 1, 0)..=column + count {
    (bytes[at], bytes[bytes.size - 1 - at]) = if at == source {
      ('7', '7')
    } else if at == sink {
      ('1', '1')
    } else {
      ('4', '5')
    }
  }

  bytes.into_text() else panic("digits are text")
}

test "a long carry anywhere is either added or makes the leap give up" {
  digits = random_digits(min_digits, "56789", 1)
  (count, direction) = (each(20, 300), each(Direction.all))
  for column in 0..min_digits / 2 - count by 13 {
    _ = checked_leap(with_long_carry(digits, column, count, direction), 2)
  }
}

// The lanes are longer than these carries, so that only one check is in a position to see each.
test "a carry that comes through a margin is caught at the seam" {
  digits = random_digits(32_000, "56789", 1)
  seam = digits_per_word * section_bounds(32_000, 32_016, 2)[1]
  strip_end = (seam + 16 * inner_margin).round_up(16 * lanes)
  (column, count, direction) = each(
    (seam - 16 * outer_margin - 5, 16 * outer_margin + 10, Direction.inward),
    (seam - 5, strip_end - seam + 10, Direction.outward),
  )
  expect checked_leap(digits, 1, 2)
  expect not checked_leap(with_long_carry(digits, column, count, direction), 1, 2)
}

fn unknown() -> Truth { proof_only([]) }

fn loaded(section: Section, digits: Str) -> List<Row> {
  var rows = List.filled(section.row_count, zeros)
  section.load(edit rows, number(digits).words, digits.size, unknown())
  rows
}

test "a carry that comes through the innermost margin is caught past the middle" {
  digits = random_digits(32_000, "56789", 1)
  end = digits_per_word * section_bounds(32_000, 32_400, 2)[2]

  // This runs outward from beyond the strip. Its mirror image runs inward, in another lane.
  spoiled = with_long_carry(digits, end - 5, 16 * (inner_margin + 16), :outward)
  is_innermost = each(false, true)
  section = Section.new(0, end / digits_per_word, is_innermost)
  var rows = loaded(section, spoiled)
  growth = section.forecast(rows)
  expect section.run(edit rows, 32_000, growth[..1], unknown()).is_sound == not is_innermost
}

test "a forecast that a long carry spoils is caught" {
  digits = random_digits(32_000, "56789", 1)
  expect not checked_leap(with_long_carry(digits, 0, 400, :outward), 1, 2)
}

test "a wrong forecast is caught at any step" {
  digits = random_digits(min_digits, "0123456789", 1)
  outermost = Section.new(0, 32, false)
  var rows = loaded(outermost, digits)
  var growth = outermost.forecast(rows)
  wrong = each(0..8)
  growth[wrong] = not growth[wrong]
  expect outermost.run(edit rows, digits.size, growth[..wrong], unknown()).is_sound
  expect not outermost.run(edit rows, digits.size, growth[wrong..wrong + 1], unknown()).is_sound
}

test "sections cover the number, and none is too narrow" (extra: u32, cores: u8) {
  digits = min_digits + Int(extra) % 100_000_000
  room = digits + longest_leap(digits) / 2 + digits_per_word
  bounds = section_bounds(digits, room, Int(cores) + 1)
  (innermost, end) = (bounds[bounds.size - 2], bounds[bounds.size - 1])
  expect bounds[0] == 0 and 2 * 16 * end >= room
  expect digits - 16 * (end + inner_margin) >= 16 * innermost
  for at in 1..bounds.size { expect bounds[at] - bounds[at - 1] >= outer_margin + 3 }
}

test "a leap doesn't pass a palindrome" {
  expect not checked_leap("1" + random_digits(min_digits, "01234", 1) + "1", 2)
}
