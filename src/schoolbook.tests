// The model for the tests: pencil and paper, a digit at a time. It uses none of the program's code.
pub fn is_palindrome(number: Str) -> Bool { number.bytes.reversed() == number.bytes }

pub fn reverse_and_add(number: Str) -> Text {
  var sum = List<u8>(), carry = 0
  for column in 0..number.size {
    total = Int(number[number.size - 1 - column] - '0') + Int(number[column] - '0') + carry
    sum.push('0' + u8(total % 10))
    carry = total / 10
  }

  if carry == 1 { sum.push('1') }
  sum.reverse()
  sum.into_text() else panic("digits are text")
}

expect reverse_and_add("196") == "887"
expect reverse_and_add("887") == "1675"
expect reverse_and_add("100") == "101"
