// Ordering between expectations. Each names those that it comes directly after, and they were all
// added before it, so there are no cycles, and one pass over the list follows every chain. The
// passes run for every call, so they give positions and not ids.
//
// A loop's steps are a chain like any other, and are judged on their calls in the latest round.

part proofs/order

import ./tally { Tally, is_met, is_short }

// For each expectation, one that has to come before it and is still short of calls, if there's any.
// It picks one that isn't itself waiting, since that's the call that could have been made.
pub fn awaited(tallies: [Tally]) -> List<Size?> {
  proved require points_backward(tallies)
  claim result.size == tallies.size
  claim every index, found in result { is_awaited(tallies, index, found) }

  var found = List<Size?>()
  for tally in tallies {
    invariant every done, unmet in found { is_awaited(tallies, done, unmet) }

    var unmet: Size? = none
    for earlier in tally.after {
      unmet = found[earlier]
      if unmet is none and not is_met(tallies, earlier) { unmet = earlier }
      if unmet is not none { break }
    }

    found.push(unmet)
  }

  found
}

// For each expectation, one that has to come after it and has already taken a call, if there's any.
pub fn overtakers(tallies: [Tally]) -> List<Size?> {
  proved require points_backward(tallies)
  claim result.size == tallies.size
  claim every index, found in result { is_overtaker(tallies, index, found) }

  var found = List<Size?>.filled(tallies.size, none)
  for index, tally in reverse tallies {
    // Marks only go to earlier expectations, so each has its own by the time that it's reached.
    invariant is_marked_from(tallies, found, index)

    started = if tally.calls_in_round > 0 { index } else { found[index] else continue }
    for earlier in tally.after {
      invariant are_overtakers(tallies, found)

      proof chains_join(tallies, earlier, index, started)
      found[earlier] = started
    }
  }

  prove every first in 0..tallies.size {
    every second in 0..tallies.size {
      if comes_before(tallies, first, second) and tallies[second].calls_in_round > 0 {
        found[first] is not none
      }
    }
  } by {
    marks_follow_chains(tallies, found, first, second)
  }

  found
}

pub spec fn points_backward(tallies: [Tally]) -> Bool {
  every index, tally in tallies {
    every earlier in tally.after { earlier < index }
  }
}

// Whether the test said that `second` comes after `first`, directly or through others.
pub spec fn comes_before(tallies: [Tally], first: Int, second: Int) -> Bool {
  decreases second
  claim if result { 0 <= first < second < tallies.size }

  0 <= second < tallies.size and any earlier in tallies[second].after {
    earlier < second and (earlier == first or comes_before(tallies, first, earlier))
  }
}

// Whether everything that has to come before this expectation has had its calls.
pub spec fn is_ready(tallies: [Tally], index: Int) -> Bool {
  every earlier in 0..tallies.size {
    if comes_before(tallies, earlier, index) { not is_short(tallies, earlier) }
  }
}

// Whether each expectation that has begun had nothing left to wait for.
pub spec fn none_began_early(tallies: [Tally]) -> Bool {
  every index, tally in tallies {
    if tally.calls_in_round > 0 { is_ready(tallies, index) }
  }
}

// Whether something that has to come after this expectation has taken a call.
pub spec fn is_overtaken(tallies: [Tally], index: Int) -> Bool {
  any later, tally in tallies {
    comes_before(tallies, index, later) and tally.calls_in_round > 0
  }
}

pub spec fn is_awaited(tallies: [Tally], index: Int, found: Size?) -> Bool {
  earlier = found else return is_ready(tallies, index)
  comes_before(tallies, earlier, index)
    and is_short(tallies, earlier)
    and is_ready(tallies, earlier)
}

pub spec fn is_overtaker(tallies: [Tally], index: Int, found: Size?) -> Bool {
  later = found else return not is_overtaken(tallies, index)
  comes_before(tallies, index, later) and tallies[later].calls_in_round > 0
}
