// Lemmas about loops and their rounds.

part of looping

// A loop's steps come one after another.
proof fn steps_are_in_order(tallies: [Tally], first: Int, second: Int) {
  require are_loops_whole(tallies)
  decreases second
  claim if 0 <= second < tallies.size and first_of(tallies, second) <= first < second {
    comes_before(tallies, first, second)
  }

  if 0 <= second < tallies.size and first_of(tallies, second) <= first < second {
    steps_are_in_order(tallies, first, second - 1)
  }
}

// What comes before any step of a loop, and isn't in it, comes before its first.
proof fn enters_by_first(tallies: [Tally], first: Int, second: Int) {
  require are_loops_whole(tallies)
  decreases second
  claim if comes_before(tallies, first, second) and first < first_of(tallies, second) {
    comes_before(tallies, first, first_of(tallies, second))
  }

  if comes_before(tallies, first, second) and first < first_of(tallies, second) < second {
    enters_by_first(tallies, first, second - 1)
  }
}

// What comes after any step of a loop, and isn't in it, comes after its last.
proof fn leaves_by_last(tallies: [Tally], first: Int, second: Int) {
  require are_loops_whole(tallies)
  decreases second
  claim if comes_before(tallies, first, second) and last_of(tallies, first) < second {
    comes_before(tallies, last_of(tallies, first), second)
  }

  if not (comes_before(tallies, first, second) and last_of(tallies, first) < second) { return }
  prove every earlier in tallies[second].after {
    if earlier < second and (earlier == first or comes_before(tallies, first, earlier)) {
      earlier == last_of(tallies, first) or comes_before(tallies, last_of(tallies, first), earlier)
    }
  } by {
    if earlier < second { leaves_by_last(tallies, first, earlier) }
  }
}

// Nothing that comes after an open expectation has taken a call, apart from its own loop's steps.
pub proof fn open_is_not_passed(tallies: [Tally], index: Int, later: Int) {
  require is_sound(tallies) and is_open(tallies, index)
  claim if comes_before(tallies, index, later) and last_of(tallies, index) < later {
    tallies[later].calls == 0
  }

  if not (comes_before(tallies, index, later) and last_of(tallies, index) < later) { return }
  start = first_of(tallies, later)
  enters_by_first(tallies, index, later)
  leaves_by_last(tallies, index, start)
}

// A step that's open in the latest round hasn't been passed by another in that round.
pub proof fn step_is_not_passed(tallies: [Tally], index: Int) {
  require is_sound(tallies) and rule.is_open_in_round(tallies, index)
  claim every step, tally in tallies {
    if index < step <= last_of(tallies, index) { tally.calls_in_round == 0 }
  } by {
    steps_are_in_order(tallies, index, step)
  }
}

// The step that an unfinished round is waiting for isn't itself waiting.
pub proof fn short_step_is_ready(tallies: [Tally], index: Int) {
  require is_sound(tallies)
  claim if is_first_short(tallies, index) and tallies[index].in_loop is not none {
    is_ready(tallies, index)
  }

  if not (is_first_short(tallies, index) and tallies[index].in_loop is not none) { return }
  prove every earlier in 0..tallies.size {
    if comes_before(tallies, earlier, index) { not is_short(tallies, earlier) }
  } by {
    enters_by_first(tallies, earlier, index)
  }
}

// Counting a call that the rule allows keeps all that holds of the tallies.
pub proof fn counting_is_sound(before: [Tally], now: [Tally], index: Int, round: Size?) {
  require is_sound(before) and is_open(before, index) and is_its_round(before, index, round)
  require has_counted(before, now, index, round else 0)
  claim is_sound(now)

  order.order_is_kept(before, now)
  prove every other: Int {
    first_of(now, other) == first_of(before, other)
      and last_of(now, other) == last_of(before, other)
  }

  prove are_loops_whole(now)
  prove are_within_counts(now)
  if rule.is_open_in_round(before, index) { return }

  // A new round leaves its loop's steps short again, but nothing that follows the loop has begun.
  last = last_of(before, index)
  prove every other in 0..now.size {
    if other < index or other > last { is_short(now, other) == is_short(before, other) }
  }

  prove every later, tally in now {
    every earlier in 0..now.size {
      if tally.calls_in_round > 0 and comes_before(before, earlier, later) {
        not is_short(now, earlier)
      }
    }
  } by {
    leaves_by_last(before, earlier, later)
  }
}

// Adding expectations that have had no calls changes nothing for those that were there.
pub proof fn adding_is_sound(before: [Tally], now: [Tally]) {
  require is_sound(before) and points_backward(now) and are_loops_whole(now)
  require before.size <= now.size and every index, tally in now {
    if index < before.size {
      tally == before[index]
    } else {
      tally.calls == 0 and tally.calls_in_round == 0 and tally.round == 0
    }
  }

  claim is_sound(now)

  order.order_is_kept(before, now)
}
