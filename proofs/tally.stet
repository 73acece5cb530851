// Lemmas about what always holds of a mock's tallies.

part of tally

// Counting a call that the rule allows keeps all that holds of the tallies.
pub proof fn counting_is_sound(before: [Tally], now: [Tally], index: Int, round: Size?) {
  require is_sound(before) and is_open(before, index) and is_its_round(before, index, round)
  require has_counted(before, now, index, round else 0)
  claim is_sound(now)

  order.order_is_kept(before, now)
  prove every other: Int {
    first_of(now, other) == first_of(before, other)
      and last_of(now, other) == last_of(before, other)
  }

  prove are_loops_whole(now)
  prove are_within_counts(now)
  if rule.is_open_in_round(before, index) { return }

  // A new round leaves its loop's steps short again, but nothing that follows the loop has begun.
  last = last_of(before, index)
  prove every other in 0..now.size {
    if other < index or other > last { is_short(now, other) == is_short(before, other) }
  }

  prove every later, tally in now {
    every earlier in 0..now.size {
      if tally.calls_in_round > 0 and comes_before(before, earlier, later) {
        not is_short(now, earlier)
      }
    }
  } by {
    loops.leaves_by_last(before, earlier, later)
  }
}

// Adding expectations that have had no calls changes nothing for those that were there.
pub proof fn adding_is_sound(before: [Tally], now: [Tally]) {
  require is_sound(before) and points_backward(now) and are_loops_whole(now)
  require before.size <= now.size and every index, tally in now {
    if index < before.size {
      tally == before[index]
    } else {
      tally.calls == 0 and tally.calls_in_round == 0 and tally.round == 0
    }
  }

  claim is_sound(now)

  order.order_is_kept(before, now)
}

// Nothing that comes after an open expectation has taken a call, apart from its own loop's steps.
pub proof fn open_is_not_passed(tallies: [Tally], index: Int, later: Int) {
  require is_sound(tallies) and is_open(tallies, index)
  claim if comes_before(tallies, index, later) and last_of(tallies, index) < later {
    tallies[later].calls == 0
  }

  if not (comes_before(tallies, index, later) and last_of(tallies, index) < later) { return }
  start = first_of(tallies, later)
  loops.enters_by_first(tallies, index, later)
  loops.leaves_by_last(tallies, index, start)
}
