// What the claims say of loops and their rounds. None of this is compiled.

part proofs/looping

import ./order { comes_before, is_overtaken, is_ready, points_backward }
import ./rule { Tally, is_its_round, is_open }

// The first and last steps of an expectation's loop. One that's in no loop is both by itself.

pub spec fn first_of(tallies: [Tally], index: Int) -> Int {
  if 0 <= index < tallies.size and tallies[index].in_loop is some(group) {
    group.first
  } else {
    index
  }
}

pub spec fn last_of(tallies: [Tally], index: Int) -> Int {
  if 0 <= index < tallies.size and tallies[index].in_loop is some(group) {
    group.last
  } else {
    index
  }
}

pub spec fn is_first_step(tallies: [Tally], index: Int) -> Bool {
  0 <= index < tallies.size and tallies[index].in_loop is some(group) and index == group.first
}

pub spec fn is_short_of_calls(tally: Tally) -> Bool {
  tally.calls_in_round < tally.count.least and not (tally.in_loop is not none and tally.round == 0)
}

// Whether an expectation is short of calls, or is the last step of a loop that's short of rounds.
pub spec fn is_short(tallies: [Tally], index: Int) -> Bool {
  0 <= index < tallies.size
    and (is_short_of_calls(tallies[index])
      or (tallies[index].in_loop is some(group)
        and index == group.last
        and tallies[index].round < group.rounds.least))
}

// Whether an expectation is short of calls, and no earlier step of its loop is.
pub spec fn is_first_short(tallies: [Tally], index: Int) -> Bool {
  0 <= index < tallies.size and is_short_of_calls(tallies[index]) and every step, tally in tallies {
    if first_of(tallies, index) <= step < index { not is_short_of_calls(tally) }
  }
}

// Whether this step's loop has no unfinished round.
pub spec fn is_finished(tallies: [Tally], index: Int) -> Bool {
  every step, tally in tallies {
    if first_of(tallies, index) <= step <= last_of(tallies, index) { not is_short_of_calls(tally) }
  }
}

// Whether each loop is an unbroken chain of steps that agree on its round, the first of which needs
// a call, and is only ever followed as a whole.
pub spec fn are_loops_whole(tallies: [Tally]) -> Bool {
  (every index, tally in tallies {
    if tally.in_loop is some(group) {
      group.first <= index <= group.last < tallies.size
        and tally.kind is :expected
        and if index == group.first {
          tally.count.least > 0 and tally.count.most != 0
        } else {
          tally.after.size == 1 and tally.after[0] == index - 1
        }
    }
  })
    and (every tally in tallies {
      every step, other in tallies {
        if tally.in_loop is some(group) and group.first <= step <= group.last {
          other.in_loop == tally.in_loop and other.round == tally.round
        }
      }
    })
    and every index, tally in tallies {
      every earlier in tally.after {
        earlier >= first_of(tallies, index) or earlier == last_of(tallies, earlier)
      }
    }
}

// Whether no expectation has had too many calls, or a step too many in a round, and no loop too
// many rounds. A round begins with a call to the first step.
pub spec fn are_within_counts(tallies: [Tally]) -> Bool {
  every index, tally in tallies {
    tally.calls_in_round <= tally.calls
      and (if tally.count.most is some(most) { tally.calls_in_round <= most })
      and if tally.in_loop is some(group) {
        (if group.rounds.most is some(most) { tally.round <= most })
          and (if tally.round == 0 { tally.calls == 0 })
          and if index == group.first and tally.round > 0 {
            tally.calls_in_round > 0 and tally.round <= tally.calls
          }
      } else {
        tally.round == 0 and tally.calls_in_round == tally.calls
      }
  }
}

// Whether each expectation that has begun had nothing left to wait for.
pub spec fn none_began_early(tallies: [Tally]) -> Bool {
  every index, tally in tallies {
    if tally.calls_in_round > 0 { is_ready(tallies, index) }
  }
}

// All that always holds of a mock's tallies.
pub spec fn is_sound(tallies: [Tally]) -> Bool {
  points_backward(tallies)
    and are_loops_whole(tallies)
    and are_within_counts(tallies)
    and none_began_early(tallies)
}

// Whether the only change is that one call was counted, in this round, or in 0 if it has none.
pub spec fn has_counted(before: [Tally], now: [Tally], index: Int, round: Int) -> Bool {
  now.size == before.size and every other, was in before {
    is_begun = was.in_loop is not none
      and first_of(before, other) == first_of(before, index)
      and round > was.round
    added = if other == index { 1 } else { 0 }
    now[other].has_setup_of(was)
      and now[other].calls == was.calls + added
      and now[other].round == (if is_begun { round } else { was.round })
      and now[other].calls_in_round == added + if is_begun { 0 } else { was.calls_in_round }
  }
}
