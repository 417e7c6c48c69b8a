import ./samples { Mix, random_digits }
import ./schoolbook

// Returns a number's pair of words, read straight from its decimal digits.
fn pair_of(number: Str, index: Int) -> Pair {
  end = number.size - 16 * index
  Pair {
    low: number[end - 16..end].parse_digits_u64(16) else panic("not digits"),
    high: number[16 * index..16 * (index + 1)].parse_digits_u64(16) else panic("not digits"),
  }
}

fn strip_of(size: Int, pair_at: fn(Int) -> Pair) -> List<Row> {
  var strip = List.filled(rows_for(size), zeros)
  fill(edit strip, pair_at)
  strip
}

// A strip with every column of a number has no carries from beyond it, so its step is exact.
fn step_whole(number: Str, grows: Bool) -> (List<Row>, Bool?) {
  var strip = strip_of(number.size / 16, index => pair_of(number, index))
  var scratch = List.filled(strip.size / 2, zeros)
  carried = step(edit strip, grows, edit scratch)
  (strip, carried)
}

type Rows = Int where 1 <= it <= 10

test "a step agrees with schoolbook addition" (rows: Rows, mix: Mix, seed: u64) {
  number = random_digits(16 * lanes * rows, mix.digits, seed)
  sum = schoolbook.reverse_and_add(number)
  grows = sum.size > number.size
  (strip, carried) = step_whole(number, grows)

  // Only a carry that crosses a whole word can be missed.
  if carried is none and sum.contains("0".repeat(16)) { return }
  expect carried == grows
  for index in 0..lanes * rows { expect get(strip, index) == pair_of(sum, index) }
}

test "the carry out doesn't depend on whether it was expected" {
  grows = each(false, true)
  expect step_whole("4".repeat(512), grows).1 == false
  expect step_whole("5".repeat(512), grows).1 == true
}

test "a carry that passes through the end of a lane is caught, in either half" {
  lane = each(0..lanes)
  is_low = each(false, true)
  var strip = strip_of(3 * lanes, _ => Pair { low: 0, high: 0 })
  var scratch = List.filled(strip.size / 2, zeros)
  carrier = if is_low { Pair { low: 5 << 60, high: 5 } } else { Pair { low: 5, high: 5 << 60 } }
  set(edit strip, 3 * lane + 1, carrier)
  set(edit strip, 3 * lane + if is_low { 2 } else { 0 }, Pair {
    low: 0x9999_9999_9999_9999,
    high: 0,
  })

  expect step(edit strip, false, edit scratch) is none
}
