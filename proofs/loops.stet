// Lemmas about loops and their rounds.

part of loops

// A loop's steps come one after another.
proof fn steps_are_in_order(tallies: [Tally], first: Int, second: Int) {
  require are_loops_whole(tallies)
  decreases second
  claim if 0 <= second < tallies.size and first_of(tallies, second) <= first < second {
    comes_before(tallies, first, second)
  }

  if 0 <= second < tallies.size and first_of(tallies, second) <= first < second {
    steps_are_in_order(tallies, first, second - 1)
  }
}

// What comes before any step of a loop, and isn't in it, comes before its first.
pub proof fn enters_by_first(tallies: [Tally], first: Int, second: Int) {
  require are_loops_whole(tallies)
  decreases second
  claim if comes_before(tallies, first, second) and first < first_of(tallies, second) {
    comes_before(tallies, first, first_of(tallies, second))
  }

  if comes_before(tallies, first, second) and first < first_of(tallies, second) < second {
    enters_by_first(tallies, first, second - 1)
  }
}

// What comes after any step of a loop, and isn't in it, comes after its last.
pub proof fn leaves_by_last(tallies: [Tally], first: Int, second: Int) {
  require are_loops_whole(tallies)
  decreases second
  claim if comes_before(tallies, first, second) and last_of(tallies, first) < second {
    comes_before(tallies, last_of(tallies, first), second)
  }

  if not (comes_before(tallies, first, second) and last_of(tallies, first) < second) { return }
  prove every earlier in tallies[second].after {
    if earlier < second and (earlier == first or comes_before(tallies, first, earlier)) {
      earlier == last_of(tallies, first) or comes_before(tallies, last_of(tallies, first), earlier)
    }
  } by {
    if earlier < second { leaves_by_last(tallies, first, earlier) }
  }
}

// A step that's open in the latest round hasn't been passed by another in that round.
pub proof fn step_is_not_passed(tallies: [Tally], index: Int) {
  require is_sound(tallies) and rule.is_open_in_round(tallies, index)
  claim every step, tally in tallies {
    if index < step <= last_of(tallies, index) { tally.calls_in_round == 0 }
  } by {
    steps_are_in_order(tallies, index, step)
  }
}

// The step that an unfinished round is waiting for isn't itself waiting.
pub proof fn short_step_is_ready(tallies: [Tally], index: Int) {
  require is_sound(tallies)
  claim if is_first_short(tallies, index) and tallies[index].in_loop is not none {
    is_ready(tallies, index)
  }

  if not (is_first_short(tallies, index) and tallies[index].in_loop is not none) { return }
  prove every earlier in 0..tallies.size {
    if comes_before(tallies, earlier, index) { not is_short(tallies, earlier) }
  } by {
    enters_by_first(tallies, earlier, index)
  }
}
