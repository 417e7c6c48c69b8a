// Joins up the sections' claims. In each step the truth goes inward through the low halves and
// back out through the high halves, so if the seams agree, then every section's notes are good.
part of leap

spec fn are_bounds(bounds: [Int], digits: Int, room: Int) -> Bool {
  bounds.size >= 2
    and bounds[0] == 0
    and (every at in 1..bounds.size {
      bounds[at] - bounds[at - 1] >= outer_margin and bounds[at] <= bounds[bounds.size - 1]
    })
    and bounds[bounds.size - 1] == room.ceil_div(32)
    and 16 * (bounds[bounds.size - 2] + bounds[bounds.size - 1] + inner_margin) < digits <= room
}

proof fn even_cuts(pairs: Int, count: Int, narrowest: Int) {
  require count >= 1, narrowest >= 0, count * narrowest <= pairs
  claim 0 * pairs / count == 0, count * pairs / count == pairs
  claim every at in 1..count + 1 {
    at * pairs / count - (at - 1) * pairs / count >= narrowest and at * pairs / count <= pairs
  }
}

// One section's rows.
spec fn part_of(rows: [Row], stride: Int, at: Int) -> [Row] {
  if 0 <= at * stride <= at * stride + stride <= rows.size {
    rows[at * stride..at * stride + stride]
  } else {
    []
  }
}

proof fn other_parts_stay(before: [Row], after: [Row], stride: Int, at: Int) {
  require stride >= 0, before.size == after.size
  require every i in 0..after.size {
    if not (at * stride <= i < at * stride + stride) { after[i] == before[i] }
  }

  claim every k: Int {
    if k != at { part_of(after, stride, k) == part_of(before, stride, k) }
  }
}

spec fn are_in_a_row(sections: [Section]) -> Bool {
  sections.size > 0 and every at in 0..sections.size {
    (sections[at].start == 0) == (at == 0)
      and sections[at].is_innermost == (at == sections.size - 1)
      and (at == 0 or sections[at].start == sections[at - 1].end)
  }
}

// The fold is the number, cut up so that it can grow to `room` digits.
spec fn Fold.holds(self, number: [Digit], room: Int) -> Bool {
  @digits == number.size
    and are_bounds(@bounds, @digits, room)
    and @sections.size == @bounds.size - 1
    and are_in_a_row(@sections)
    and (every at in 0..@sections.size {
      @sections[at].start == @bounds[at] and @sections[at].end == @bounds[at + 1]
    })
    and (@outcomes.size == 0 or @outcomes.size == @sections.size)
    and every at in 0..@sections.size {
      (section, own) = (@sections[at], part_of(@rows, @stride, at))
      if @outcomes.size == 0 {
        section.is_up_to_date(own, number)
      } else {
        section.is_right(own, number) and section.has_right_sides(@outcomes[at], number)
      }
    }
}

proof fn neighbors_are_good(fold: Fold, number: [Digit], room: Int, at: Int) {
  require fold.holds(number, room), 0 <= at < fold.sections.size
  claim fold.sections[at].has_room(fold.digits, room)
  claim if fold.outcomes.size > 0 {
    fold.sections[at].has_good_neighbors(fold.outcomes, at, number)
  }
}

// What `Section.run` claims.
spec fn has_run(
  section: Section,
  rows: [Row],
  outcome: Outcome,
  growth: [Bool],
  number: [Digit],
) -> Bool {
  last = after_steps(number, growth.size)
  not outcome.is_sound
    or (section.is_honest(outcome, growth, number)
      and (not section.has_good_notes(outcome, growth, number, growth.size)
        or (section.is_right(rows, last) and section.has_right_sides(outcome, last))))
}

spec fn agree(sections: [Section], outcomes: [Outcome], growth: [Bool], number: [Digit]) -> Bool {
  are_in_a_row(sections)
    and outcomes.size == sections.size
    and growth.size <= forecast_steps
    and (every at in 1..outcomes.size { outcomes[at - 1].inner.seam == outcomes[at].outer.seam })
    and every at in 0..sections.size { sections[at].is_honest(outcomes[at], growth, number) }
}

// The notes on one step, where `notes[at]` is at the outer seam of `sections[at]`.
spec fn all_vouch(sections: [Section], notes: [u16], number: [Digit], grows: Bool) -> Bool {
  are_in_a_row(sections) and notes.size == sections.size + 1 and every at in 0..sections.size {
    sections[at].vouches(number, grows, notes[at], notes[at + 1])
  }
}

proof fn truth_goes_inward(
  sections: [Section],
  notes: [u16],
  number: [Digit],
  grows: Bool,
  at: Int,
) {
  require all_vouch(sections, notes, number, grows), 0 <= at < sections.size
  decreases at
  claim at == 0 or section.has_right_low(notes[at], number, sections[at].start)

  if at > 0 { truth_goes_inward(sections, notes, number, grows, at - 1) }
}

proof fn truth_goes_outward(
  sections: [Section],
  notes: [u16],
  number: [Digit],
  grows: Bool,
  at: Int,
) {
  require all_vouch(sections, notes, number, grows), 0 <= at < sections.size
  decreases sections.size - at
  claim section.has_right_second_high(notes[at + 1], number, grows, sections[at].end)
  claim section.has_right_first_high(notes[at + 1], number, grows, sections[at].end)
  claim section.has_right_second_high(notes[at], number, grows, sections[at].start)

  truth_goes_inward(sections, notes, number, grows, at)
  if at < sections.size - 1 { truth_goes_outward(sections, notes, number, grows, at + 1) }
}

proof fn the_step_is_good(
  sections: [Section],
  notes: [u16],
  number: [Digit],
  grows: Bool,
  at: Int,
) {
  require all_vouch(sections, notes, number, grows), 0 <= at < sections.size
  claim sections[at].is_good(number, grows, notes[at], notes[at + 1])
  claim pencil.next(number).size == number.size + (if grows { 1 } else { 0 }),
    not pencil.is_palindrome(pencil.next(number))

  truth_goes_inward(sections, notes, number, grows, at)
  truth_goes_outward(sections, notes, number, grows, at)
  truth_goes_outward(sections, notes, number, grows, 0)
}

proof fn the_round_is_right(
  sections: [Section],
  outcomes: [Outcome],
  growth: [Bool],
  number: [Digit],
  steps: Int,
) {
  require agree(sections, outcomes, growth, number), 0 <= steps <= growth.size
  decreases steps
  claim every at in 0..sections.size {
    sections[at].has_good_notes(outcomes[at], growth, number, steps)
  }

  claim after_steps(number, steps).size == number.size + section.gain(growth[..steps])
  claim has_no_palindrome(number, steps)

  if steps > 0 {
    step = steps - 1
    the_round_is_right(sections, outcomes, growth, number, step)
    (current, grows) = (after_steps(number, step), growth[step])
    notes = [outcomes[0].outer.seam[step]] + outcomes.map(outcome => outcome.inner.seam[step])
    prove every at in 0..sections.size {
      notes[at] == outcomes[at].outer.seam[step] and notes[at + 1] == outcomes[at].inner.seam[step]
    }

    prove every at in 0..sections.size {
      sections[at].has_good_notes(outcomes[at], growth, number, steps)
    } by {
      the_step_is_good(sections, notes, current, grows, at)
    }
  }
}
