// Lemmas about a mock's log.

part of doubles

// A call that the rule allows may follow each one that's in the log.
proof fn stays_in_order<Call: Owned, Reply: Owned>(
  log: [Entry<Call, Reply>],
  tallies: [Tally],
  next: Entry<Call, Reply>,
) {
  require is_sound(tallies)
  require every entry in log { entry.has_begun_round(tallies) }
  require every index, tally in tallies { tally.calls == calls_taken(log, index) }
  require every index, tally in tallies {
    if tally.in_loop is not none { tally.calls_in_round == calls_in(log, index, tally.round) }
  }

  require next.expectation() is some(id)
    and rule.is_open(tallies, id.index)
    and rule.is_its_round(tallies, id.index, next.round)
  claim every entry in log { next.may_follow(entry, tallies) }

  id = next.expectation() else return
  if rule.is_open_in_round(tallies, id.index) { loops.step_is_not_passed(tallies, id.index) }
  prove every later, tally in tallies {
    if comes_before(tallies, id.index, later)
        and first_of(tallies, later) != first_of(tallies, id.index) {
      tally.calls == 0
    }
  } by {
    open_is_not_passed(tallies, id.index, later)
  }
}

// The earlier rounds, the upper limits and the order are always right, which leaves little to
// check.
proof fn Mock.is_satisfied_unless_short(self) {
  claim @is_satisfied()
    == ((every entry in @log { entry.outcome is not :unexpected(_) })
      and every index in 0..@tallies.size { not is_short(@tallies, index) })
}

// Within one mock a position settles the id, so counting calls by either gives the same number.
internal proof fn Mock.counts_by_position(self, id: Id) {
  require @holds(id)
  claim @log.count(entry => entry.expectation() == id) == calls_taken(@log, id.index)
}
