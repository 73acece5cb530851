// A tally counts the calls that one expectation has taken, and knows how many it wants.

part proofs/tally

import ./count { Count }
import ./loops { Loop, are_loops_whole, first_of, is_finished, is_first_short, last_of, short_step }
import ./order { comes_before, none_began_early, points_backward }
import ./quoting { as_written }
import ./rule { Kind, is_its_round, is_open }

// What the rule knows about an expectation. `printed` is its pattern, for ids and explanations.
// Each step of a loop has the number of the loop's latest round, which is 0 until one begins. For
// any other expectation it stays 0, and `calls_in_round` is all of its calls. Every call
// passes over all the tallies, so the loop is shared to keep them small.
pub data Tally {
  printed: Frozen<Text>,
  kind: Kind,
  count: Count,
  after: List<Size>,
  calls: Size = 0,
  in_loop: Frozen<Loop>? = none,
  round: Size = 0,
  calls_in_round: Size = 0,
}

// The tally of an expectation that has had no calls.
pub fn Tally.new<Pattern: Copy + Shown>(
  kind: Kind,
  pattern: Pattern,
  count: Count,
  take after: List<Size>,
  take in_loop: Frozen<Loop>? = none,
) -> Tally {
  Tally { printed: Frozen.of(as_written([pattern])), kind, count, after, in_loop }
}

// All that always holds of a mock's tallies.
pub spec fn is_sound(tallies: [Tally]) -> Bool {
  points_backward(tallies)
    and are_loops_whole(tallies)
    and are_within_counts(tallies)
    and none_began_early(tallies)
}

// Whether no expectation has had too many calls, or a step too many in a round, and no loop too
// many rounds. A round begins with a call to the first step.
pub spec fn are_within_counts(tallies: [Tally]) -> Bool {
  every index, tally in tallies {
    tally.calls_in_round <= tally.calls
      and (if tally.count.most is some(most) { tally.calls_in_round <= most })
      and if tally.in_loop is some(group) {
        (if group.rounds.most is some(most) { tally.round <= most })
          and (if tally.round == 0 { tally.calls == 0 })
          and if index == group.first and tally.round > 0 {
            tally.calls_in_round > 0 and tally.round <= tally.calls
          }
      } else {
        tally.round == 0 and tally.calls_in_round == tally.calls
      }
  }
}

// This goes by how it was set up, and not by whether it has since become full or too late.
pub fn Tally.allows_no_calls(self) -> Bool { @count.most == 0 or @in_loop?.rounds.most == 0 }

pub fn Tally.has_no_rounds_left(self) -> Bool {
  @in_loop is some(group) and group.rounds.most is some(most) and @round >= most
}

pub fn Tally.is_full(self) -> Bool { @count.most is some(most) and @calls_in_round >= most }

// A step can only be short of calls in a round that has begun.
pub fn Tally.lacks_calls(self) -> Bool {
  @calls_in_round < @count.least and (@in_loop is none or @round > 0)
}

// Whether what comes after this expectation needn't wait for it. A loop's last step also answers
// for the number of rounds, so the loop is met when each of its steps is.
pub fn is_met(tallies: [Tally], index: Size) -> Bool {
  claim result == not is_short(tallies, index)

  tally = tallies[index]
  group = tally.in_loop else return not tally.lacks_calls()
  not tally.lacks_calls() and (index != group.last or tally.round >= group.rounds.least)
}

// Whether an expectation is short of calls, or is the last step of a loop that's short of rounds.
pub spec fn is_short(tallies: [Tally], index: Int) -> Bool {
  0 <= index < tallies.size
    and (is_short_of_calls(tallies[index])
      or (tallies[index].in_loop is some(group)
        and index == group.last
        and tallies[index].round < group.rounds.least))
}

pub spec fn is_short_of_calls(tally: Tally) -> Bool {
  tally.calls_in_round < tally.count.least and not (tally.in_loop is not none and tally.round == 0)
}

// The expectation whose call would do for one that isn't met. If all that's lacking is another
// round, that's the loop's first step.
pub fn needed_for(tallies: [Tally], unmet: Size) -> Size {
  tally = tallies[unmet]
  if tally.in_loop is some(group) and not tally.lacks_calls() { group.first } else { unmet }
}

// If the expectation or the loop that begins at `start` isn't met, the expectation whose call it
// needs next. Nothing begins at a loop's later steps, so a loop has one shortfall at most.
pub inline fn shortfall_at(tallies: [Tally], start: Size) -> Size? {
  proved require are_loops_whole(tallies) and start < tallies.size
  claim if result is some(needed) {
    lacks_rounds = is_finished(tallies, start) and is_short(tallies, last_of(tallies, start))
    first_of(tallies, needed) == start
      and (is_first_short(tallies, needed) or (needed == start and lacks_rounds))
  } else {
    every index in 0..tallies.size {
      if first_of(tallies, index) == start { not is_short(tallies, index) }
    }
  }

  tally = tallies[start]
  group = tally.in_loop else return if tally.lacks_calls() { start } else { none }
  if start != group.first { return none }
  if tally.round > 0 and short_step(tallies, group) is some(step) { return step }
  if tally.round < group.rounds.least { start } else { none }
}

// Counts a call that `decide` has assigned, and begins its round if that's a new one.
pub fn count_call(edit tallies: [Tally], index: Size, round: Size?) {
  proved require are_loops_whole(tallies) and index < tallies.size
  claim has_counted(old tallies, tallies, index, round else 0)

  if tallies[index].in_loop is some(group)
      and round is some(number)
      and number > tallies[index].round {
    for step in group.first..group.last + 1 {
      tallies[step].round = number
      tallies[step].calls_in_round = 0
    }
  }

  tallies[index].calls += 1
  tallies[index].calls_in_round += 1
}

// Whether the only change is that one call was counted, in this round, or in 0 if it has none.
pub spec fn has_counted(before: [Tally], now: [Tally], index: Int, round: Int) -> Bool {
  now.size == before.size and every other, was in before {
    is_begun = was.in_loop is not none
      and first_of(before, other) == first_of(before, index)
      and round > was.round
    added = if other == index { 1 } else { 0 }
    now[other].has_setup_of(was)
      and now[other].calls == was.calls + added
      and now[other].round == (if is_begun { round } else { was.round })
      and now[other].calls_in_round == added + if is_begun { 0 } else { was.calls_in_round }
  }
}

// Whether two tallies differ in nothing but what they've counted.
pub spec fn Tally.has_setup_of(self, other: Tally) -> Bool {
  Tally { printed, kind, count, after, in_loop, calls: _, round: _, calls_in_round: _ } = self
  printed == other.printed
    and kind == other.kind
    and count == other.count
    and after == other.after
    and in_loop == other.in_loop
}
