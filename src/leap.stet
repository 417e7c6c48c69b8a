// Takes many steps of a long number at once, by folding it, stepping it in rounds and unfolding it.
import ./forecast { forecast_steps }
import ./section { Section }
import ./word { digits_per_word }

// A shorter number has no room for margins, and is quick enough a step at a time.
const min_digits = 2048

// Returns the most steps that one leap can take, which is 0 for a short number. A leap has to cover
// the columns that the number will grow into, so a longer one would waste more than it saves.
pub fn longest_leap(digits: Int) -> Size {
  if digits < min_digits { 0 } else { min(digits / 16, 16 * forecast_steps) }
}

// Takes the steps and returns true, or else returns false and leaves the words as they were. It
// gives up if a step may make a palindrome, or one of its guesses fails, as when a carry runs far.
pub fn leap(edit words: List<u64>, digits: Int, steps: Int) -> Bool {
  require words.size == digits.ceil_div(digits_per_word), 0 < steps <= longest_leap(digits)

  // Numbers gain about 0.414 digits in a step.
  room = digits + steps / 2 + digits_per_word
  var section = Section.new(words, digits, room.ceil_div(2 * digits_per_word)), length = digits
  for taken in 0..steps by forecast_steps {
    forecast = section.forecast()
    growth = forecast.first_items(steps - taken)
    grown = length + growth.count(grows => grows)
    if grown > room or not section.run(length, growth) { return false }
    length = grown
  }

  words.grow_to(length.ceil_div(digits_per_word), 0)
  for index in 0..words.size { words[index] = section.word(length, index) }
  true
}
