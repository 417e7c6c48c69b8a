import ./samples { Mix, late_long_carry, late_palindrome, number, random_digits }
import ./schoolbook

fn chase_to_end(start: Str, limits: Limits, step_budget: Int = 1000) -> Chase {
  var chase = Chase.new(number(start), limits)
  while chase.ending() is none { chase.advance(step_budget) }
  chase
}

test "well-known palindromes turn up at their published steps" {
  (start, steps, palindrome) = each(
    ("89", 24, "8813200023188"),
    ("10911", 55, "4668731596684224866951378664"),
    (
      "1186060307891929990",
      261,
      "44562665878976437622437848976653870388884783662598425855963436955852489526638748888307835667"
        + "984873422673467987856626544",
    ),
  )
  chase = chase_to_end(start, Limits {})
  expect chase.steps == steps and chase.number.decimal() == palindrome
}

test "a palindrome at the start doesn't count" {
  expect chase_to_end("121", Limits {}).number.decimal() == "242"
  expect chase_to_end("0", Limits {}).steps == 1
  expect chase_to_end("9999", Limits { steps: 50 }).steps == 50
}

test "a palindrome on the last step that's allowed is reported as one" {
  limits = each(Limits { steps: 1 }, Limits { digits: 3 })
  expect chase_to_end("56", limits).ending() == :palindrome
}

test "a chase ends where the model does, whatever the budget" (
  start: u32,
  steps: u8,
  digits: u8,
  step_budget: u8,
) {
  var expected = "{start}", taken = 0
  while taken < steps and expected.size < digits {
    expected = schoolbook.reverse_and_add(expected)
    taken += 1
    if schoolbook.is_palindrome(expected) { break }
  }

  chase = chase_to_end("{start}", Limits { steps, digits }, Int(step_budget) + 1)
  expect chase.steps == taken and chase.number.decimal() == expected
}

// The plain version of `advance`, which looks for an ending before every step.
fn Chase.finish_plainly(edit self) {
  var scratch = List<u64>()
  while @ending() is none {
    @number.reverse_and_add(edit scratch)
    @steps += 1
  }
}

fn expect_plain_ending(start: Str, limits: Limits, step_budget: Int = 1000, cores: Int = 4) {
  var fast = Chase.new(number(start), limits)
  var plain = copy fast
  while fast.ending() is none { fast.advance(step_budget, cores) }
  plain.finish_plainly()
  expect fast == plain
}

test "196 climbs into leaps as it does in single steps" {
  expect_plain_ending("196", Limits { digits: 4000 })
}

test "a long number stops exactly at either limit" {
  limits = each(Limits { steps: 333 }, Limits { digits: 7100 })
  expect_plain_ending(random_digits(7000, "0123456789", 1), limits)
}

test "a long number stops at a palindrome that comes in the middle of a leap" {
  gap = "0".repeat(4000)
  start = "1{gap}19{gap}1"
  expect chase_to_end(start, Limits { steps: 100 }).steps == 2
  expect_plain_ending(start, Limits { steps: 100 })
}

test "a long number stops at a palindrome that comes in a leap's second round" {
  expect chase_to_end(late_palindrome(), Limits {}).steps == 261
  expect_plain_ending(late_palindrome(), Limits {})
}

test "a chase goes on past a leap that gave up in its second round" {
  expect_plain_ending(late_long_carry(), Limits { steps: 1200 })
}

type Length = Int where 2000 <= it <= 14_000

test "a long chase ends where the plain one does" (
  size: Length,
  mix: Mix,
  seed: u64,
  steps: u8,
  step_budget: u8,
  cores: u8,
) {
  start = random_digits(size, mix.digits, seed)
  expect_plain_ending(start, Limits { steps }, Int(step_budget) + 1, Int(cores) + 1)
}
