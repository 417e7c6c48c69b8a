// Takes many steps of a long number at once. The number is folded and cut into sections, which the
// cores step in rounds, and then it's unfolded again.
part proofs/leap

import parallel
import ./forecast { Forecast, forecast_steps }
import ./packing { are_words_of, digits_of, window }
import ./pencil { Digit, after_steps, has_no_palindrome }
import ./row { Row, zeros }
import ./section { Outcome, Section, Truth, are_all_right, inner_margin, outer_margin }
import ./word { digits_per_word }

// A shorter number has no room for margins, and is quick enough a step at a time.
const min_digits = 2048

// In pairs. A section and its scratch take 24 bytes for each, and should stay in the fastest cache.
const max_section_size = 1800

// A section that's narrower than this isn't worth a core.
const min_section_size = 96

// A core prefetches past the ends of its strip. With no gap there, it takes its neighbor's memory
// away at every step, which costs a tenth of the speed.
const gap_rows = 16

// Returns the most steps that one leap can take, which is 0 for a short number. A leap has to cover
// the columns that the number will grow into, so a longer one would waste more than it saves.
pub fn longest_leap(digits: Int) -> Size {
  if digits < min_digits { 0 } else { min(digits / 16, 16 * forecast_steps) }
}

// Returns where each section starts, and then where the last ends, for a number that may grow from
// `digits` to `room`. Every core gets the same count of them, if there's enough to go round.
fn section_bounds(digits: Int, room: Int, cores: Int) -> List<Int> {
  proved require digits >= min_digits, digits <= room <= digits + digits / 32 + 16, cores > 0
  claim are_bounds(result, digits, room)

  pairs = room.ceil_div(2 * digits_per_word)

  // The innermost section has to own the mirror image of its margin, from the first step on.
  narrowest = max((room - digits).ceil_div(digits_per_word) + inner_margin + 3, min_section_size)
  count = min(pairs.ceil_div(max_section_size).round_up(cores), max(pairs / narrowest, 1))
  proof even_cuts(pairs, count, if count == 1 { outer_margin } else { narrowest })
  List.filled_by(count + 1, at => at * pairs / count)
}

// Takes the steps and returns true, or else returns false and leaves the words as they were. It
// gives up if a step may make a palindrome, or one of its guesses fails, as when a carry runs far.
pub fn leap(edit words: List<u64>, digits: Int, steps: Int, cores: Int) -> Bool {
  require words.size == digits.ceil_div(digits_per_word), 0 < steps <= longest_leap(digits)
  require cores > 0
  spec start = digits_of(old words, digits)
  claim result or words == old words
  claim if result and are_words_of(old words, start) {
    are_words_of(words, after_steps(start, steps)) and has_no_palindrome(start, steps)
  }

  room = digits + steps / 2 + digits_per_word  // Numbers gain about 0.414 digits in a step.
  var number: Truth = proof_only(start)
  var fold = Fold.new(words, digits, section_bounds(digits, room, cores), number)
  spec is_given = are_words_of(words, start)
  spec var done = 0
  for taken in 0..steps by forecast_steps {
    invariant done == min(taken, steps) and number == after_steps(start, done)
    invariant if is_given {
      fold.holds(number, room)
        and has_no_palindrome(start, done)
        and (done == 0 or fold.outcomes.size > 0)
    }

    round = min(steps - taken, forecast_steps)
    if not fold.run_round(round, room, number) { return false }
    proof pencil.steps_add_up(start, done, round)
    proof if is_given { pencil.no_palindrome_in_two_legs(start, done, round) }
    spec done += round
    number = proof_only(after_steps(number, round))
  }

  fold.unfold(edit words, proof_only(room), number)
  true
}

type Fold {
  digits: Int,
  bounds: List<Int>,
  sections: List<Section>,
  rows: List<Row>,  // `stride` for each section. As one block, they leave no holes in the heap.
  stride: Size,
  outcomes: List<Outcome>,  // from the last round, if there has been one
  forecast: Forecast,
}

fn Fold.new(words: [u64], digits: Int, take bounds: List<Int>, number: Truth) -> Fold {
  spec is_given = are_words_of(words, number) and digits == number.size and digits >= min_digits
  claim every room: Int {
    if is_given and are_bounds(bounds, digits, room) and room <= digits + digits / 32 + 16 {
      result.holds(number, room)
    }
  }

  count = bounds.size - 1
  sections = List.filled_by(count, at => Section.new(bounds[at], bounds[at + 1], at == count - 1))
  most_rows = sections.map(section => section.row_count).max() else panic("there's a section")
  stride = most_rows + gap_rows
  var rows = List.filled(count * stride, zeros)
  parallel.each_index(count, at => {
    invariant every k in 0..at {
      if is_given and bounds[k + 1] + inner_margin + 16 <= words.size {
        sections[k].is_up_to_date(part_of(rows, stride, k), number)
      }
    }

    spec before = rows
    sections[at].load(edit rows.chunk(at, stride), words, digits, number)
    proof other_parts_stay(before, rows, stride, at)
  })

  forecast = sections[0].forecast(rows)
  Fold { digits, bounds, sections, rows, stride, outcomes: [], forecast }
}

// Returns false if the fold is of no further use, or would grow to more than `room` digits.
fn Fold.run_round(edit self, steps: Int, room: Int, number: Truth) -> Bool {
  spec is_given = (old self).holds(number, room)
  claim if is_given and result {
    @holds(after_steps(number, steps), room)
      and @outcomes.size > 0
      and has_no_palindrome(number, steps)
  }

  growth = @forecast[..steps]
  grown = @digits + growth.count(grows => grows)
  if grown > room { return false }

  var outcomes = List.filled(@sections.size, Outcome {})
  (digits, stride, sections, earlier) = (@digits, @stride, @sections[..], @outcomes[..])
  edit rows = @rows[..]
  parallel.each_index(sections.size, at => {
    invariant every k in at..sections.size {
      part_of(rows, stride, k) == part_of(old @rows, stride, k)
    }

    invariant if is_given {
      every k in 0..at {
        has_run(sections[k], part_of(rows, stride, k), outcomes[k], growth, number)
      }
    }

    spec before = rows
    proof if is_given { neighbors_are_good(old self, number, room, at) }
    edit own = rows.chunk(at, stride)
    if not earlier.is_empty() {
      sections[at].take_margins(edit own, digits, earlier, at, number)
    }

    outcomes[at] = sections[at].run(edit own, digits, growth, number)
    proof other_parts_stay(before, rows, stride, at)
  })

  proof if is_given and agree(sections, outcomes, growth, number) {
    the_round_is_right(sections, outcomes, growth, number, steps)
  }

  @digits = grown
  @forecast = outcomes[0].forecast
  @outcomes = outcomes
  are_all_right(@outcomes)
}

// The low words come from each section in turn, and then the high words from each in reverse.
fn Fold.unfold(edit self, edit words: List<u64>, room: ProofOnly<Int>, number: Truth) {
  spec is_given = (old self).holds(number, room) and old @outcomes.size > 0
  claim if is_given { are_words_of(words, number) }

  (digits, stride, sections, outcomes) = (@digits, @stride, @sections[..], @outcomes[..])
  edit rows = @rows[..]
  parallel.each_index(sections.size, at => {
    invariant every k in at..sections.size {
      part_of(rows, stride, k) == part_of(old @rows, stride, k)
    }

    invariant if is_given {
      every k in 0..at { sections[k].is_up_to_date(part_of(rows, stride, k), number) }
    }

    spec before = rows
    proof if is_given { neighbors_are_good(old self, number, room, at) }
    sections[at].take_margins(edit rows.chunk(at, stride), digits, outcomes, at, number)
    proof other_parts_stay(before, rows, stride, at)
  })

  size = digits.ceil_div(digits_per_word)
  words = []  // Growing the list would copy it and double it, and none of its words is needed.
  words = List.filled(size, 0)
  cuts = @bounds + @bounds[..sections.size].reversed().map(bound => size - bound)
  parallel.parts(edit words, cuts, (part_number, edit part) => {
    invariant if is_given {
      every index in 0..cuts[part_number] { words[index] == window(number, 16 * index) }
    }

    at = min(part_number, 2 * sections.size - 1 - part_number)
    own = rows.chunk(at, stride)
    prove if is_given {
      every index in cuts[part_number]..cuts[part_number + 1] {
        sections[at].has_word(digits, index)
      }
    }

    prove if is_given { sections[at].is_up_to_date(own, number) }
    for index in 0..part.size {
      invariant if is_given {
        every k in 0..index { part[k] == window(number, 16 * (cuts[part_number] + k)) }
      }

      part[index] = sections[at].word(own, digits, cuts[part_number] + index, number)
    }
  })
}
