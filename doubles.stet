// Test doubles for any function, held as plain values. A test describes calls, replies and argument
// patterns with its own types, and threads a Mock through the code under test.
//
// This file has the Mock type and what always holds of it. Its methods are in mock/.

pub module

part mock/setup, mock/loop_setup, mock/more_replies, mock/calls, mock/log, mock/verify, mock/explain
part proofs/batches, proofs/log, proofs/replies

import ./count { Count, calls_text, count_for, rounds_text }
import ./ids { id_at, is_own }
import ./loops { Loop, first_of, last_of }
import ./order { comes_before, is_ready, points_backward }
import ./quoting { as_written, escaped }
import ./rule { Assignment, Kind }
import ./script { Script }
import ./spy
import ./tally {
  Tally, adding_is_sound, are_within_counts, count_call, counting_is_sound, has_counted, is_short,
  is_sound, open_is_not_passed, shortfall_at,
}

pub type Id = ids.Id
pub type Times = count.Times
pub type Rounds = count.Rounds
pub type Ending = script.Ending
pub type Refusal = rule.Refusal
pub type Obstacle = rule.Obstacle
pub type Spy<Call, Reply> = spy.Spy<Call, Reply>
pub type Recording<Call, Reply> = spy.Recording<Call, Reply>
pub type Observed<Reply> = spy.Observed<Reply>

data Expectation<Pattern: Owned, Reply: Owned + Copy> { pattern: Pattern, script: Script<Reply> }

// A Pattern is data that describes some calls. It may be the same type as Call.
pub type Mock<Call: Owned + Copy + Shown, Reply: Owned + Copy, Pattern: Owned + Copy + Shown> {
  expectations: List<Expectation<Pattern, Reply>>,
  tallies: List<Tally>,  // One for each expectation.

  // Every call so far, oldest first.
  pub readonly log: List<Entry<Call, Reply>>,
}
  claim @tallies.size == @expectations.size and points_backward(@tallies)

  // The text that ids are checked against is how each pattern prints.
  claim every index, tally in @tallies {
    tally.printed.value == as_written([@expectations[index].pattern])
  }

  // The counts are those of the log, so a call counts once if it's assigned, and otherwise never.
  claim every index, tally in @tallies { tally.calls == calls_taken(@log, index) }
  claim every index, tally in @tallies {
    if tally.in_loop is not none { tally.calls_in_round == calls_in(@log, index, tally.round) }
  }

  // Just the calls that a step took have a round, and it's one that has begun.
  claim every entry in @log { entry.has_begun_round(@tallies) }

  // A loop's steps stay a sequence, and what follows one of them follows them all.
  claim loops.are_loops_whole(@tallies)

  // No round begins while one is unfinished, so each but the latest has all its calls.
  claim every index, tally in @tallies {
    every round in 1..tally.round { tally.count.holds(calls_in(@log, index, round)) }
  }

  // Every id in the log is this mock's own, and an id that's its own stays so.
  claim every entry in @log { entry.agrees_with(@tallies) }
  claim every pub method {
    every id: Id {
      if (old self).holds(id) { @holds(id) }
    }
  }

  // No expectation gets too many calls, begins too early, or takes a call too late.
  claim are_within_counts(@tallies)
  claim order.none_began_early(@tallies)
  claim is_in_order(@log, @tallies)

  // An expectation that can take a call has an answer for it.
  claim every index, tally in @tallies {
    tally.count.most == 0 or @expectations[index].script.length() > 0
  }

  // A script only sets aside calls that it has answered.
  claim every index, tally in @tallies { @expectations[index].script.set_aside <= tally.calls }

  // What has been logged is never revised.
  claim every pub method {
    @log.size >= old @log.size and identical(@log[..old @log.size], old @log)
  }

spec fn calls_taken<Call: Owned, Reply: Owned>(log: [Entry<Call, Reply>], index: Int) -> Int {
  log.count(entry => entry.expectation() is some(id) and id.index == index)
}

spec fn calls_in<Call: Owned, Reply: Owned>(
  log: [Entry<Call, Reply>],
  index: Int,
  round: Int,
) -> Int {
  log.count(
    entry => entry.expectation() is some(id)
      and id.index == index
      and entry.round is some(its)
      and its == round
  )
}

spec fn Entry.has_begun_round(self, tallies: [Tally]) -> Bool {
  id = @expectation() else return @round is none
  id.index < tallies.size
    and if @round is some(round) {
      tallies[id.index].in_loop is not none and 1 <= round <= tallies[id.index].round
    } else {
      tallies[id.index].in_loop is none
    }
}

// Whether each id in an entry names one of these expectations, and any that was full has a limit.
spec fn Entry.agrees_with(self, tallies: [Tally]) -> Bool {
  match @outcome {
    :scripted(id, _) | :passed_on(id, _) => is_own(tallies, id)
    :unexpected(refusals) => every refusal in refusals {
      is_own(tallies, refusal.expectation)
        and (if refusal.obstacle is :full {
          tallies[refusal.expectation.index].count.most is not none
        })
        and if refusal.obstacle is :too_early(other) | :too_late(other) { is_own(tallies, other) }
    }
  }
}

// Whether the pattern at an id's position prints the same as the one that the id was given for.
pub spec fn Mock.holds(self, id: Id) -> Bool {
  id.index < @expectations.size
    and as_written([@expectations[id.index].pattern]) == ids.printed_pattern(id)
}

spec fn is_in_order<Call: Owned, Reply: Owned>(
  log: [Entry<Call, Reply>],
  tallies: [Tally],
) -> Bool {
  every later in 0..log.size {
    every sooner in 0..later { log[later].may_follow(log[sooner], tallies) }
  }
}

// Within a loop, calls go by round and then by step. Otherwise they go by the order between them.
spec fn Entry.may_follow(self, sooner: Entry<Call, Reply>, tallies: [Tally]) -> Bool {
  first = sooner.expectation() else return true
  second = @expectation() else return true
  if first_of(tallies, first.index) != first_of(tallies, second.index) {
    return not comes_before(tallies, second.index, first.index)
  }

  (sooner.round else 0) < (@round else 0)
    or (sooner.round == @round and first.index <= second.index)
}

// Every field is part of a mock's value, so other packages may compare two of them.
Mock is Equal

pub fn Mock.new() -> Mock<Call, Reply, Pattern> {
  claim result.expectations.is_empty() and result.log.is_empty()

  Mock { expectations: [], tallies: [], log: [] }
}
