fn number(text: Str) -> Number { Number.parse(text) else panic("not a number") }

expect number("196").words == [0x196]
expect number("12345678901234567").words == [0x2345_6789_0123_4567, 0x1]
expect number("0000000000000000000196") == number("196")
expect number("000").decimal() == "0" and number("000").digit_count() == 1

test "only digits make a number" {
  expect Number.parse(each("", "-1", "+1", "1 2", "1,000", "1a", "1.0", "1/", "1:", "٣")) is none
}

test "a number of any length reads back as it was written" {
  text = "10000000000000000000000000000000023456789098765432".first_bytes(each(1..=50))
  expect number(text).decimal() == text
  expect number(text).digit_count() == text.size
}
