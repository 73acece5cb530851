// Test doubles for any function, held as plain values. A test describes calls, replies and argument
// patterns with its own types, and threads a Mock through the code under test.

pub module

part mock/setup, mock/loop_setup, mock/more_replies, mock/calls, mock/explain
part proofs/batches, proofs/replies

import ./count { Count, calls_text, count_for, rounds_text }
import ./order { comes_before, is_ready, points_backward }
import ./quoting { as_written, escaped }
import ./looping { first_of, last_of }
import ./rule { Assignment, Kind, Loop, Tally, id_at, is_met, is_own }
import ./script { Script }
import ./spy

pub type Id = rule.Id
pub type Times = count.Times
pub type Rounds = count.Rounds
pub type Ending = script.Ending
pub type Refusal = rule.Refusal
pub type Obstacle = rule.Obstacle
pub type Spy<Call, Reply> = spy.Spy<Call, Reply>
pub type Recording<Call, Reply> = spy.Recording<Call, Reply>
pub type Observed<Reply> = spy.Observed<Reply>

// What became of a call. An unexpected one has no refusals if no pattern matched it.
pub type Outcome<Reply: Owned> =
  | scripted(Id, Reply)
  | passed_on(Id, Observed<Reply>)
  | unexpected(List<Refusal>)

// A call has a round, counted from 1, just if a step of a loop took it.
pub data Entry<Call: Owned, Reply: Owned> {
  call: Call,
  outcome: Outcome<Reply>,
  round: Size? = none,
}

// The expectation that took this call, or none if it was unexpected.
pub fn Entry.expectation(self) -> Id? {
  // The mock's claims count calls by this, so a call that was passed on mustn't be left out.
  claim (result is none) == (@outcome is :unexpected(_))
  claim if @outcome is :scripted(id, _) | :passed_on(id, _) { result == id }

  match @outcome {
    :scripted(id, _) | :passed_on(id, _) => id
    :unexpected(_) => none
  }
}

// The failure of `verify`.
pub data NotVerified { report: Text }

NotVerified is Shown {
  fn text(self) -> Text { @report }
}

data Expectation<Pattern: Owned, Reply: Owned + Copy> { pattern: Pattern, script: Script<Reply> }

// A Pattern is data that describes some calls. It may be the same type as Call.
pub type Mock<Call: Owned + Copy + Shown, Reply: Owned + Copy, Pattern: Owned + Copy + Shown> {
  expectations: List<Expectation<Pattern, Reply>>,
  tallies: List<Tally>,  // One for each expectation.

  // Every call so far, oldest first.
  pub readonly log: List<Entry<Call, Reply>>,
}
  claim @tallies.size == @expectations.size and points_backward(@tallies)

  // The text that ids are checked against is how each pattern prints.
  claim every index, tally in @tallies {
    tally.printed.value == as_written([@expectations[index].pattern])
  }

  // The counts are those of the log, so a call counts once if it's assigned, and otherwise never.
  claim every index, tally in @tallies { tally.calls == calls_taken(@log, index) }
  claim every index, tally in @tallies {
    if tally.in_loop is not none { tally.calls_in_round == calls_in(@log, index, tally.round) }
  }

  // Just the calls that a step took have a round, and it's one that has begun.
  claim every entry in @log { entry.has_right_round(@tallies) }

  // A loop's steps stay a sequence, and what follows one of them follows them all.
  claim looping.are_loops_whole(@tallies)

  // No round begins while one is unfinished, so each but the latest has all its calls.
  claim every index, tally in @tallies {
    every round in 1..tally.round { tally.count.holds(calls_in(@log, index, round)) }
  }

  // Every id in the log is this mock's own, and an id that's its own stays so.
  claim every entry in @log { entry.names_only(@tallies) }
  claim every pub method {
    every id: Id {
      if (old self).holds(id) { @holds(id) }
    }
  }

  // No expectation gets too many calls, begins too early, or takes a call too late.
  claim looping.are_within_counts(@tallies)
  claim looping.none_began_early(@tallies)
  claim is_in_order(@log, @tallies)

  // An expectation that can take a call has an answer for it.
  claim every index, tally in @tallies {
    tally.count.most == 0 or @expectations[index].script.steps() > 0
  }

  // A script only sets aside calls that it has answered.
  claim every index, tally in @tallies { @expectations[index].script.set_aside <= tally.calls }

  // What has been logged is never revised.
  claim every pub method {
    @log.size >= old @log.size and identical(@log[..old @log.size], old @log)
  }

// Every field is part of a mock's value, so other packages may compare two of them.
Mock is Equal

pub fn Mock.new() -> Mock<Call, Reply, Pattern> {
  claim result.expectations.is_empty() and result.log.is_empty()

  Mock { expectations: [], tallies: [], log: [] }
}

// Fails unless every expectation was met, in any required order, and no call was unexpected.
pub fn Mock.verify(self) fails NotVerified {
  claim succeeds == @is_satisfied()
  claim if fails NotVerified(failure) { failure.report == @report() }
  claim never panics

  if not @problems().is_empty() { fail NotVerified { report: @report() } }
}

// A reason that verification fails. An unexpected call is given by its index in the log. A loop
// that isn't met is one problem: too few calls to the first step that's short in its unfinished
// round, or else too few rounds, which names its first step.
pub type Problem = unexpected_call(Size) | too_few_calls(Id) | too_few_rounds(Id)

// An id holds text, so Stet doesn't let another package print a problem by its parts.
Problem is Shown {
  fn text(self) -> Text {
    match self {
      :unexpected_call(index) => "unexpected_call({index})"
      :too_few_calls(id) => "too_few_calls({id})"
      :too_few_rounds(id) => "too_few_rounds({id})"
    }
  }
}

// Everything that's wrong so far: the unexpected calls, and then the expectations and loops that
// aren't met. A call that was one too many, or out of order, is among the first.
pub fn Mock.problems(self) -> List<Problem> {
  claim result.is_empty() == @is_satisfied()
  claim every problem in result { @has_problem(problem) }
  claim every problem: Problem {
    result.count_of(problem) == if @has_problem(problem) { 1 } else { 0 }
  }

  claim never panics

  var problems = List<Problem>()
  for index, entry in @log {
    // Each unexpected call so far has been listed once, and nothing else has.
    invariant every problem: Problem {
      is_reached = problem is :unexpected_call(at) and at < index
      problems.count_of(problem) == if is_reached and @has_problem(problem) { 1 } else { 0 }
    }

    if entry.outcome is :unexpected(_) { problems.push(:unexpected_call(index)) }
  }

  for index, tally in @tallies {
    // Every problem has been listed once, apart from those of the expectations that are still
    // ahead.
    invariant every problem: Problem {
      is_ahead = problem is :too_few_calls(id) | :too_few_rounds(id)
        and first_of(@tallies, id.index) >= index
      problems.count_of(problem) == if not is_ahead and @has_problem(problem) { 1 } else { 0 }
    }

    invariant if problems.is_empty() {
      (every entry in @log { entry.outcome is not :unexpected(_) })
        and every done in 0..@tallies.size {
          if first_of(@tallies, done) < index { not looping.is_short(@tallies, done) }
        }
    }

    if tally.in_loop is some(group) {
      if index == group.first and shortfall_of(@tallies, group) is some(problem) {
        problems.push(problem)
      }
    } else if tally.lacks_calls() {
      problems.push(:too_few_calls(id_at(@tallies, index)))
    }
  }

  proof @is_satisfied_unless_short()
  problems
}

fn shortfall_of(tallies: [Tally], group: Loop) -> Problem? {
  proved require group.first <= group.last < tallies.size

  if rule.short_step(tallies, group) is some(step) { return :too_few_calls(id_at(tallies, step)) }
  if tallies[group.first].round < group.rounds.least {
    return :too_few_rounds(id_at(tallies, group.first))
  }

  none
}

// Every call so far, expected or not, oldest first.
pub fn Mock.calls(self) -> List<Call> {
  claim result.size == @log.size
  claim every index, entry in @log { identical(result[index], entry.call) }
  claim never panics

  @log.map(entry => entry.call)
}

// The calls that one expectation took, oldest first.
pub fn Mock.calls_to(self, id: Id) -> List<Call> {
  // An empty answer for another mock's id could pass for "never called".
  require is_own(@tallies, id)
  spec taken =
    @log.filter(entry => entry.outcome is :scripted(to, _) | :passed_on(to, _) and to == id)

  claim result.size == calls_taken(@log, id.index)
  claim identical(result, taken.map(entry => entry.call))
  claim never panics

  @log.filter(entry => entry.expectation()?.index == id.index).map(entry => entry.call)
}

// The claims above are written in these terms, which are never compiled.

// The specification's words for when verification passes, judged on the log and not on the counts.
pub spec fn Mock.is_satisfied(self) -> Bool {
  (every entry in @log { entry.outcome is not :unexpected(_) })
    and is_in_order(@log, @tallies)
    and every index, tally in @tallies {
      if tally.in_loop is some(group) {
        group.rounds.holds(tally.round)
          and every round in 1..=tally.round { tally.count.holds(calls_in(@log, index, round)) }
      } else {
        tally.count.holds(calls_taken(@log, index))
      }
    }
}

spec fn Mock.has_problem(self, problem: Problem) -> Bool {
  match problem {
    :unexpected_call(index) => index < @log.size and @log[index].outcome is :unexpected(_)
    :too_few_calls(id) => is_own(@tallies, id)
      and if @tallies[id.index].in_loop is none {
        calls_taken(@log, id.index) < @tallies[id.index].count.least
      } else {
        looping.is_first_short(@tallies, id.index)
      }
    :too_few_rounds(id) => is_own(@tallies, id)
      and @tallies[id.index].in_loop is some(group)
      and id.index == group.first
      and @tallies[id.index].round < group.rounds.least
      and looping.is_finished(@tallies, id.index)
  }
}

// Whether the pattern at an id's position prints the same as the one that the id was given for.
pub spec fn Mock.holds(self, id: Id) -> Bool {
  id.index < @expectations.size
    and as_written([@expectations[id.index].pattern]) == rule.printed_pattern(id)
}

// Whether each id in an entry names one of these expectations.
spec fn Entry.names_only(self, tallies: [Tally]) -> Bool {
  match @outcome {
    :scripted(id, _) | :passed_on(id, _) => is_own(tallies, id)
    :unexpected(refusals) => every refusal in refusals {
      is_own(tallies, refusal.expectation)
        and (if refusal.obstacle is :full {
          tallies[refusal.expectation.index].count.most is not none
        })
        and if refusal.obstacle is :too_early(other) | :too_late(other) { is_own(tallies, other) }
    }
  }
}

spec fn calls_taken<Call: Owned, Reply: Owned>(log: [Entry<Call, Reply>], index: Int) -> Int {
  log.count(entry => entry.expectation() is some(id) and id.index == index)
}

spec fn calls_in<Call: Owned, Reply: Owned>(
  log: [Entry<Call, Reply>],
  index: Int,
  round: Int,
) -> Int {
  log.count(
    entry => entry.expectation() is some(id)
      and id.index == index
      and entry.round is some(its)
      and its == round
  )
}

spec fn Entry.has_right_round(self, tallies: [Tally]) -> Bool {
  id = @expectation() else return @round is none
  id.index < tallies.size
    and if @round is some(round) {
      tallies[id.index].in_loop is not none and 1 <= round <= tallies[id.index].round
    } else {
      tallies[id.index].in_loop is none
    }
}

spec fn is_in_order<Call: Owned, Reply: Owned>(
  log: [Entry<Call, Reply>],
  tallies: [Tally],
) -> Bool {
  every later in 0..log.size {
    every sooner in 0..later { log[later].may_follow(log[sooner], tallies) }
  }
}

// Within a loop, calls go by round and then by step. Otherwise they go by the order between them.
spec fn Entry.may_follow(self, sooner: Entry<Call, Reply>, tallies: [Tally]) -> Bool {
  first = sooner.expectation() else return true
  second = @expectation() else return true
  if first_of(tallies, first.index) != first_of(tallies, second.index) {
    return not comes_before(tallies, second.index, first.index)
  }

  (sooner.round else 0) < (@round else 0)
    or (sooner.round == @round and first.index <= second.index)
}

// A call that the rule allows may follow each one that's in the log.
proof fn stays_in_order<Call: Owned, Reply: Owned>(
  log: [Entry<Call, Reply>],
  tallies: [Tally],
  next: Entry<Call, Reply>,
) {
  require looping.is_sound(tallies)
  require every entry in log { entry.has_right_round(tallies) }
  require every index, tally in tallies { tally.calls == calls_taken(log, index) }
  require every index, tally in tallies {
    if tally.in_loop is not none { tally.calls_in_round == calls_in(log, index, tally.round) }
  }

  require next.expectation() is some(id)
    and rule.is_open(tallies, id.index)
    and rule.is_its_round(tallies, id.index, next.round)
  claim every entry in log { next.may_follow(entry, tallies) }

  id = next.expectation() else return
  if rule.is_open_in_round(tallies, id.index) { looping.step_is_not_passed(tallies, id.index) }
  prove every later, tally in tallies {
    if comes_before(tallies, id.index, later)
        and first_of(tallies, later) != first_of(tallies, id.index) {
      tally.calls == 0
    }
  } by {
    looping.open_is_not_passed(tallies, id.index, later)
  }
}

// The earlier rounds, the upper limits and the order are always right, which leaves little to
// check.
proof fn Mock.is_satisfied_unless_short(self) {
  claim @is_satisfied()
    == ((every entry in @log { entry.outcome is not :unexpected(_) })
      and every index in 0..@tallies.size { not looping.is_short(@tallies, index) })
}

// Within one mock a position settles the id, so counting calls by either gives the same number.
internal proof fn Mock.counts_by_position(self, id: Id) {
  require @holds(id)
  claim @log.count(entry => entry.expectation() == id) == calls_taken(@log, id.index)
}
