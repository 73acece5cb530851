// The rule that assigns a call to an expectation. It sees only which patterns matched, so it's the
// same code whatever the test's types are.

import ./ids { Id, id_at, is_own }
import ./loops { are_loops_whole, first_of, is_first_short, is_first_step, last_of, short_step }
import ./order { is_overtaken, is_ready, points_backward }
import ./tally { Tally, are_within_counts, is_short_of_calls, needed_for }

// Of the expectations that match a call, only those of the strictest kind are considered. Otherwise
// a broad stub would hide a call that's forbidden, or one too many.
pub table Kind | strictness: Int {
  stub         | 1
  expected     | 2
  forbidden    | 3
}

// Why an expectation didn't take a call that it matched. A call is too early while the named
// expectation is short of calls, and too late once the named one has taken a call.
// `no_real_function` is for a script that passes the call on, when the caller gave it nothing to
// pass it to. `no_more_rounds` is for the first step of a loop that has begun all that it allows,
// and for every step of one that allows none.
pub type Obstacle =
  | forbidden
  | full
  | too_early(Id)
  | too_late(Id)
  | no_real_function
  | no_more_rounds

pub data Refusal { expectation: Id, obstacle: Obstacle }

// An id holds text, so Stet doesn't let another package print these two by their parts.

Obstacle is Shown {
  fn text(self) -> Text {
    match self {
      :forbidden => "forbidden"
      :full => "full"
      :too_early(earlier) => "too_early({earlier})"
      :too_late(later) => "too_late({later})"
      :no_real_function => "no_real_function"
      :no_more_rounds => "no_more_rounds"
    }
  }
}

Refusal is Shown {
  fn text(self) -> Text {
    "Refusal \{ expectation: {@expectation}, obstacle: {@obstacle} }"
  }
}

// The expectation that's to take a call, and in which round if it's a step.
pub data Assignment { id: Id, round: Size? }

// If a call is refused and there are no refusals, no pattern matched it.
pub type Decision = assign(Assignment) | refuse(List<Refusal>)

// Decides which expectation takes a call, given whether each one's pattern matches it.
pub fn decide(tallies: [Tally], matched: [Bool]) -> Decision {
  proved require matched.size == tallies.size
    and points_backward(tallies)
    and are_loops_whole(tallies)
    and are_within_counts(tallies)
  claim match result {
    :assign(to) => is_own(tallies, to.id)
      and is_taker(tallies, matched, to.id.index)
      and is_its_round(tallies, to.id.index, to.round)
    :refuse(_) => every index in 0..tallies.size { not may_take(tallies, matched, index) }
  }

  claim if result is :refuse(refusals) { are_all_reasons(refusals, tallies, matched) }

  kind = strictest_match(tallies, matched)
  awaited = order.awaited(tallies)
  overtakers = order.overtakers(tallies)
  var refusals = List<Refusal>()
  for index, tally in tallies {
    invariant every refusal in refusals {
      refusal.expectation.index < index and is_true(refusal, tallies)
    }

    // Each expectation that has been considered so far has given one refusal.
    invariant every done in 0..tallies.size {
      refusals.count(refusal => refusal.expectation.index == done)
        == if done < index and is_considered(tallies, matched, done) { 1 } else { 0 }
    }

    if not matched[index] or tally.kind != kind { continue }
    begins_round = needs_new_round(tally, index, overtakers[index])
    obstacle = obstacle_to(tallies, index, begins_round, awaited[index], overtakers) else {
      round: Size? = if begins_round {
        tally.round + 1
      } else if tally.in_loop is none {
        none
      } else {
        tally.round
      }

      return :assign(Assignment { id: id_at(tallies, index), round })
    }

    // These spare the proof a long search.
    prove not is_open_in_round(tallies, index)
    prove not may_begin_round(tallies, index)
    refusals.push(Refusal { expectation: id_at(tallies, index), obstacle })
  }

  :refuse(refusals)
}

// The strictest kind among the expectations that matched, or the least strict if none did.
fn strictest_match(tallies: [Tally], matched: [Bool]) -> Kind {
  proved require matched.size == tallies.size
  claim every index, tally in tallies {
    if matched[index] { not is_stricter(tally.kind, result) }
  }

  claim result is :stub or any index, tally in tallies { matched[index] and tally.kind == result }

  var strictest = Kind.stub
  for index, tally in tallies {
    if matched[index] and tally.kind.strictness > strictest.strictness { strictest = tally.kind }
  }

  strictest
}

// Whether this is a loop's first step, and could only take a call by beginning a round.
fn needs_new_round(tally: Tally, index: Size, overtaker: Size?) -> Bool {
  tally.in_loop?.first == index and (tally.round == 0 or tally.is_full() or overtaker is not none)
}

// What keeps an expectation from taking a call. Unless the call would begin a round, a step is
// judged on the latest one.
fn obstacle_to(
  tallies: [Tally],
  index: Size,
  begins_round: Bool,
  awaited: Size?,
  overtakers: [Size?],
) -> Obstacle? {
  proved require are_loops_whole(tallies)
    and index < tallies.size
    and overtakers.size == tallies.size

  tally = tallies[index]
  if tally.kind is :forbidden { return :forbidden }
  if tally.has_no_rounds_left() and (begins_round or tally.round == 0) { return :no_more_rounds }

  var overtaker = overtakers[index]
  if begins_round and tally.in_loop is some(group) {
    if short_step(tallies, group) is some(step) { return :too_early(id_at(tallies, step)) }

    // A loop's own steps don't make it too late for another round. Only what follows the loop does.
    overtaker = overtakers[group.last]
  } else if tally.is_full() {
    return :full
  }

  if awaited is some(unmet) {
    return :too_early(id_at(tallies, needed_for(tallies, unmet)))
  }

  if overtaker is some(later) { return :too_late(id_at(tallies, later)) }
  if tally.in_loop is some(group) and tally.round == 0 and not begins_round {
    return :too_early(id_at(tallies, group.first))
  }

  none
}

// The rule as README.md words it, for the claims.

spec fn is_stricter(one: Kind, other: Kind) -> Bool {
  (one is :forbidden and other is not :forbidden) or (one is :expected and other is :stub)
}

pub spec fn is_open(tallies: [Tally], index: Int) -> Bool {
  is_open_in_round(tallies, index) or may_begin_round(tallies, index)
}

// For a step this is about the latest round, and for any other expectation it's the whole rule.
pub spec fn is_open_in_round(tallies: [Tally], index: Int) -> Bool {
  0 <= index < tallies.size
    and tallies[index].kind is not :forbidden
    and (tallies[index].in_loop is none or tallies[index].round > 0)
    and (if tallies[index].count.most is some(most) { tallies[index].calls_in_round < most })
    and is_ready(tallies, index)
    and not is_overtaken(tallies, index)
}

pub spec fn may_begin_round(tallies: [Tally], index: Int) -> Bool {
  is_first_step(tallies, index)
    and not has_begun_all(tallies[index])
    and loops.is_finished(tallies, index)
    and is_ready(tallies, index)
    and not is_overtaken(tallies, last_of(tallies, index))
}

spec fn has_begun_all(tally: Tally) -> Bool {
  tally.in_loop is some(group) and group.rounds.most is some(most) and tally.round >= most
}

// Whether a call to this open expectation belongs in that round.
pub spec fn is_its_round(tallies: [Tally], index: Int, round: Size?) -> Bool {
  0 <= index < tallies.size
    and if tallies[index].in_loop is none {
      round is none
    } else {
      round is some(number)
        and number == tallies[index].round + if is_open_in_round(tallies, index) { 0 } else { 1 }
    }
}

// Whether an expectation matches, and nothing stricter does.
spec fn is_considered(tallies: [Tally], matched: [Bool], index: Int) -> Bool {
  matched.size == tallies.size
    and 0 <= index < tallies.size
    and matched[index]
    and every other, tally in tallies {
      if matched[other] { not is_stricter(tally.kind, tallies[index].kind) }
    }
}

pub spec fn may_take(tallies: [Tally], matched: [Bool], index: Int) -> Bool {
  is_open(tallies, index) and is_considered(tallies, matched, index)
}

// Whether an expectation is the first that may take the call.
pub spec fn is_taker(tallies: [Tally], matched: [Bool], index: Int) -> Bool {
  may_take(tallies, matched, index)
    and every earlier in 0..index { not may_take(tallies, matched, earlier) }
}

// Whether there's one true refusal from each expectation that was considered, and none from others.
pub spec fn are_all_reasons(refusals: [Refusal], tallies: [Tally], matched: [Bool]) -> Bool {
  (every refusal in refusals { is_true(refusal, tallies) }) and every index in 0..tallies.size {
    refusals.count(refusal => refusal.expectation.index == index)
      == if is_considered(tallies, matched, index) { 1 } else { 0 }
  }
}

// Whether the obstacle that a refusal names is really in that expectation's way.
spec fn is_true(refusal: Refusal, tallies: [Tally]) -> Bool {
  index = refusal.expectation.index
  is_own(tallies, refusal.expectation) and match refusal.obstacle {
    :forbidden => tallies[index].kind is :forbidden
    :full => not is_first_step(tallies, index)
      and tallies[index].count.most is some(most)
      and tallies[index].calls_in_round >= most
    :no_more_rounds =>
      has_begun_all(tallies[index]) and (is_first_step(tallies, index) or tallies[index].round == 0)
    :too_early(earlier) => is_own(tallies, earlier) and waits_for(tallies, index, earlier.index)
    :too_late(later) => {
      closed = if is_first_step(tallies, index) { last_of(tallies, index) } else { index }
      is_own(tallies, later) and order.is_overtaker(tallies, closed, later.index)
    }
    :no_real_function => false
  }
}

// Whether one expectation has to wait for a call to `needed`. That may be short of calls, or begin
// a loop that's short of rounds. Within a loop, the first step waits for an unfinished round, and
// the others wait for the first round, if it's allowed to begin.
spec fn waits_for(tallies: [Tally], index: Int, needed: Size) -> Bool {
  last = last_of(tallies, needed)
  0 <= index < tallies.size
    and needed < tallies.size
    and 0 <= last < tallies.size
    and ((order.is_awaited(tallies, index, needed) and is_short_of_calls(tallies[needed]))
      or (is_first_step(tallies, needed)
        and order.is_awaited(tallies, index, last)
        and not is_short_of_calls(tallies[last]))
      or (is_first_step(tallies, index)
        and first_of(tallies, needed) == index
        and is_first_short(tallies, needed))
      or (first_of(tallies, index) == needed
        and needed < index
        and tallies[index].round == 0
        and not has_begun_all(tallies[needed])
        and is_ready(tallies, index)))
}
