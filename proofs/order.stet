// Lemmas about chains of expectations.

part of order

spec fn are_overtakers(tallies: [Tally], found: [Size?]) -> Bool {
  every index, overtaker in found {
    if overtaker is some(later) {
      comes_before(tallies, index, later) and tallies[later].calls_in_round > 0
    }
  }
}

// From `start` on, each expectation that has begun or is overtaken has marked those just before it.
spec fn is_marked_from(tallies: [Tally], found: [Size?], start: Int) -> Bool {
  found.size == tallies.size and every index, tally in tallies {
    if index >= start and (tally.calls_in_round > 0 or found[index] is not none) {
      every earlier in tally.after { earlier < index and found[earlier] is not none }
    }
  }
}

proof fn chains_join(tallies: [Tally], first: Int, middle: Int, last: Int) {
  decreases last
  claim if comes_before(tallies, first, middle) and comes_before(tallies, middle, last) {
    comes_before(tallies, first, last)
  }

  if not comes_before(tallies, middle, last) { return }
  prove every earlier in tallies[last].after {
    if earlier < last
        and comes_before(tallies, first, middle)
        and comes_before(tallies, middle, earlier) {
      comes_before(tallies, first, earlier)
    }
  } by {
    if earlier < last { chains_join(tallies, first, middle, earlier) }
  }
}

proof fn marks_follow_chains(tallies: [Tally], found: [Size?], first: Int, second: Int) {
  require is_marked_from(tallies, found, 0)
  decreases second
  claim if comes_before(tallies, first, second)
      and (tallies[second].calls_in_round > 0 or found[second] is not none) {
    found[first] is not none
  }

  if not comes_before(tallies, first, second) { return }
  prove every earlier in tallies[second].after {
    if comes_before(tallies, first, earlier) and earlier < second and found[earlier] is not none {
      found[first] is not none
    }
  } by {
    if earlier < second { marks_follow_chains(tallies, found, first, earlier) }
  }
}

// Counting a call, or adding an expectation, doesn't change the order of those that were there.
pub proof fn order_is_kept(before: [Tally], now: [Tally]) {
  require extends(before, now)
  claim every second in 0..before.size {
    every first: Int {
      comes_before(now, first, second) == comes_before(before, first, second)
    }
  }
}

pub spec fn extends(before: [Tally], now: [Tally]) -> Bool {
  before.size <= now.size and every index, tally in before { now[index].after == tally.after }
}
