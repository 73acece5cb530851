// Where a loop's steps are among a mock's tallies, and whether its latest round is finished.

part proofs/loops

import ./count { Count }
import ./order { comes_before, is_ready }
import ./rule
import ./tally { Tally, is_short, is_short_of_calls, is_sound }

// A loop's steps are the expectations from `first` to `last`, and each comes after the one before.
pub data Loop { first: Size, last: Size, rounds: Count }

// Whether each loop is an unbroken chain of steps that agree on its round, the first of which needs
// a call, and is only ever followed as a whole.
pub spec fn are_loops_whole(tallies: [Tally]) -> Bool {
  (every index, tally in tallies {
    if tally.in_loop is some(group) {
      group.first <= index <= group.last < tallies.size
        and tally.kind is :expected
        and if index == group.first {
          tally.count.least > 0 and tally.count.most != 0
        } else {
          tally.after.size == 1 and tally.after[0] == index - 1
        }
    }
  })
    and (every tally in tallies {
      every step, other in tallies {
        if tally.in_loop is some(group) and group.first <= step <= group.last {
          other.in_loop == tally.in_loop and other.round == tally.round
        }
      }
    })
    and every index, tally in tallies {
      every earlier in tally.after {
        earlier >= first_of(tallies, index) or earlier == last_of(tallies, earlier)
      }
    }
}

// To come after any step is to come after its whole loop, and so after its last step.
pub fn end_of(tallies: [Tally], index: Size) -> Size { tallies[index].in_loop?.last else index }

// The first and last steps of an expectation's loop. One that's in no loop is both by itself.

pub spec fn first_of(tallies: [Tally], index: Int) -> Int {
  if 0 <= index < tallies.size and tallies[index].in_loop is some(group) {
    group.first
  } else {
    index
  }
}

pub spec fn last_of(tallies: [Tally], index: Int) -> Int {
  if 0 <= index < tallies.size and tallies[index].in_loop is some(group) {
    group.last
  } else {
    index
  }
}

pub spec fn is_first_step(tallies: [Tally], index: Int) -> Bool {
  0 <= index < tallies.size and tallies[index].in_loop is some(group) and index == group.first
}

// The first step that's short of calls in a loop's latest round, if that's unfinished.
pub fn short_step(tallies: [Tally], group: Loop) -> Size? {
  proved require group.first <= group.last < tallies.size
  claim if result is some(step) {
    group.first <= step <= group.last and is_short_of_calls(tallies[step])
  }

  claim every step in group.first..(result else (group.last + 1)) {
    not is_short_of_calls(tallies[step])
  }

  for step in group.first..group.last + 1 {
    if tallies[step].lacks_calls() { return step }
  }

  none
}

// Whether an expectation is short of calls, and no earlier step of its loop is.
pub spec fn is_first_short(tallies: [Tally], index: Int) -> Bool {
  0 <= index < tallies.size and is_short_of_calls(tallies[index]) and every step, tally in tallies {
    if first_of(tallies, index) <= step < index { not is_short_of_calls(tally) }
  }
}

// Whether this step's loop has no unfinished round.
pub spec fn is_finished(tallies: [Tally], index: Int) -> Bool {
  every step, tally in tallies {
    if first_of(tallies, index) <= step <= last_of(tallies, index) { not is_short_of_calls(tally) }
  }
}
