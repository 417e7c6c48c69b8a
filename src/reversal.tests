// Falling back on the plain loop hides a vector loop that always gives up, so test that it doesn't.
test "the vector loop handles ordinary numbers itself" {
  words = List.filled(2 * lanes + 1, u64(0x9876_5432_1098_7654))
  var sum = List.filled(2 * lanes, u64(0))
  expect add_rows(words, 0, edit sum) == 1
}

test "a carry that passes through a whole word is caught in every lane" {
  through = each(1..2 * lanes)
  var words = List.filled(4 * lanes + 1, u64(0))
  words[through - 1] = 0x5000_0000_0000_0000
  words[words.size - through] = 0x5  // This mirrors onto that 5, which makes the carry.
  words[through] = 0x9999_9999_9999_9999

  var sum = List.filled(words.size, u64(0))
  expect add_rows(words, 0, edit sum[..2 * lanes]) is none
  expect add_reversal(words, 0, edit sum) == 0
  expect sum[through - 1..through + 2] == [0, 0, 1]
}
