// Ordering between expectations. Each names those that it comes directly after, and they were all
// added before it, so there are no cycles, and one pass over the list follows every chain.

import ./rule { Id, Tally }

// For each expectation, one that has to come before it and is still short of calls, if there's any.
// It picks one that isn't itself waiting, since that's the call that could have been made.
pub fn awaited(tallies: [Tally]) -> List<Id?> {
  var found = List<Id?>()
  for tally in tallies {
    var unmet: Id? = none
    for earlier in tally.after {
      unmet = found[earlier.index]
      if unmet is none and not tallies[earlier.index].is_met() { unmet = earlier }
      if unmet is not none { break }
    }

    found.push(unmet)
  }

  found
}

// For each expectation, one that has to come after it and has already taken a call, if there's any.
pub fn overtakers(tallies: [Tally]) -> List<Id?> {
  var found = List<Id?>.filled(tallies.size, none)
  for index, tally in reverse tallies {
    started = if tally.calls > 0 { Id { index } } else { found[index] else continue }
    for earlier in tally.after { found[earlier.index] = started }
  }

  found
}
