// Takes many steps of a long number at once. The number is folded and cut into sections, which the
// cores step in rounds, and then it's unfolded again.
import parallel
import ./forecast { forecast_steps }
import ./section { Report, Section, are_all_right, inner_margin, outer_margin }
import ./word { digits_per_word }

// A shorter number has no room for margins, and is quick enough a step at a time.
const min_digits = 2048

// In pairs. A section and its scratch take 24 bytes for each, and should stay in the fastest cache.
const max_section_size = 1800

// A section that's narrower than this isn't worth a core.
const min_section_size = 96

// Returns the most steps that one leap can take, which is 0 for a short number. A leap has to cover
// the columns that the number will grow into, so a longer one would waste more than it saves.
pub fn longest_leap(digits: Int) -> Size {
  if digits < min_digits { 0 } else { min(digits / 16, 16 * forecast_steps) }
}

// Returns where each section starts, and then where the last ends, for a number that may grow from
// `digits` to `room`. Every core gets the same count of them, if there's enough to go round.
fn section_bounds(digits: Int, room: Int, cores: Int) -> List<Int> {
  pairs = room.ceil_div(2 * digits_per_word)

  // The innermost section has to own the mirror image of its margin, from the first step on.
  narrowest = max((room - digits).ceil_div(digits_per_word) + inner_margin + 3, min_section_size)
  count = min(pairs.ceil_div(max_section_size).round_up(cores), max(pairs / narrowest, 1))
  List.filled_by(count + 1, at => at * pairs / count)
}

// Takes the steps and returns true, or else returns false and leaves the words as they were. It
// gives up if a step may make a palindrome, or one of its guesses fails, as when a carry runs far.
pub fn leap(edit words: List<u64>, digits: Int, steps: Int, cores: Int) -> Bool {
  require words.size == digits.ceil_div(digits_per_word), 0 < steps <= longest_leap(digits)
  require cores > 0

  room = digits + steps / 2 + digits_per_word  // Numbers gain about 0.414 digits in a step.
  bounds = section_bounds(digits, room, cores)
  count = bounds.size - 1
  var sections = parallel.filled_by(count, at => {
    Section.new(words, digits, bounds[at], bounds[at + 1], at == count - 1)
  })

  var reports = List.filled(count, Report {}), earlier = List.filled(count, Report {})
  var forecasts = List.filled(count, sections[0].forecast()), length = digits
  for taken in 0..steps by forecast_steps {
    forecast = copy forecasts[0]
    growth = forecast.first_items(steps - taken)
    grown = length + growth.count(grows => grows)
    if grown > room { return false }

    swap(edit reports, edit earlier)
    parallel.each_index(count, at => {
      edit section = sections[at]
      if taken > 0 { section.take_margins(length, earlier, at) }
      reports[at] = section.run(length, growth)
      if at == 0 { forecasts[at] = section.forecast() }
    })

    if not are_all_right(reports) { return false }
    length = grown
  }

  sections.parallel_each((at, edit section) => section.take_margins(length, reports, at))
  unfold(sections, bounds, length, edit words)
  true
}

// The low words come from each section in turn, and then the high words from each in reverse.
fn unfold(sections: [Section], bounds: [Int], digits: Int, edit words: List<u64>) {
  size = digits.ceil_div(digits_per_word)
  words.grow_to(size, 0)
  cuts = bounds + bounds[..sections.size].reversed().map(bound => size - bound)
  parallel.parts(edit words, cuts, (at, edit part) => {
    section = sections[min(at, 2 * sections.size - 1 - at)]
    for index in 0..part.size { part[index] = section.word(digits, cuts[at] + index) }
  })
}
