// Test doubles for any function, held as plain values. A test describes calls, replies and argument
// patterns with its own types, and threads a Mock through the code under test.

pub module

part mock/setup, mock/loop_setup, mock/explain
part proofs/batches, proofs/replies

import ./count { Count, calls_text, count_for, rounds_text }
import ./order { comes_before, is_ready, points_backward }
import ./quoting { as_written, escaped }
import ./looping { first_of, last_of }
import ./rule { Assignment, Kind, Loop, Tally, id_at, is_met, is_own }
import ./script { Script }
import ./spy

pub type Id = rule.Id
pub type Times = count.Times
pub type Rounds = count.Rounds
pub type Ending = script.Ending
pub type Refusal = rule.Refusal
pub type Obstacle = rule.Obstacle
pub type Spy<Call, Reply> = spy.Spy<Call, Reply>
pub type Recording<Call, Reply> = spy.Recording<Call, Reply>
pub type Observed<Reply> = spy.Observed<Reply>

// What became of a call. An unexpected one has no refusals if no pattern matched it.
pub type Outcome<Reply: Owned> =
  | scripted(Id, Reply)
  | passed_on(Id, Observed<Reply>)
  | unexpected(List<Refusal>)

// A call has a round, counted from 1, just if a step of a loop took it.
pub data Entry<Call: Owned, Reply: Owned> {
  call: Call,
  outcome: Outcome<Reply>,
  round: Size? = none,
}

// The expectation that took this call, or none if it was unexpected.
pub fn Entry.expectation(self) -> Id? {
  // The mock's claims count calls by this, so a call that was passed on mustn't be left out.
  claim (result is none) == (@outcome is :unexpected(_))
  claim if @outcome is :scripted(id, _) | :passed_on(id, _) { result == id }

  match @outcome {
    :scripted(id, _) | :passed_on(id, _) => id
    :unexpected(_) => none
  }
}

// The failure of a call that no expectation took.
pub data UnexpectedCall { explanation: Text }

UnexpectedCall is Shown {
  fn text(self) -> Text { @explanation }
}

// The failure of `verify`.
pub data NotVerified { report: Text }

NotVerified is Shown {
  fn text(self) -> Text { @report }
}

data Expectation<Pattern: Owned, Reply: Owned + Copy> { pattern: Pattern, script: Script<Reply> }

// A Pattern is data that describes some calls. It may be the same type as Call.
pub type Mock<Call: Owned + Copy + Shown, Reply: Owned + Copy, Pattern: Owned + Copy + Shown> {
  expectations: List<Expectation<Pattern, Reply>>,
  tallies: List<Tally>,  // One for each expectation.

  // Every call so far, oldest first.
  pub readonly log: List<Entry<Call, Reply>>,
}
  claim @tallies.size == @expectations.size and points_backward(@tallies)

  // The text that ids are checked against is how each pattern prints.
  claim every index, tally in @tallies {
    tally.printed.value == as_written([@expectations[index].pattern])
  }

  // The counts are those of the log, so a call counts once if it's assigned, and otherwise never.
  claim every index, tally in @tallies { tally.calls == calls_taken(@log, index) }
  claim every index, tally in @tallies {
    if tally.in_loop is not none { tally.calls_in_round == calls_in(@log, index, tally.round) }
  }

  // Just the calls that a step took have a round, and it's one that has begun.
  claim every entry in @log { entry.has_right_round(@tallies) }

  // A loop's steps stay a sequence, and what follows one of them follows them all.
  claim looping.are_loops_whole(@tallies)

  // No round begins while one is unfinished, so each but the latest has all its calls.
  claim every index, tally in @tallies {
    every round in 1..tally.round { tally.count.holds(calls_in(@log, index, round)) }
  }

  // Every id in the log is this mock's own, and an id that's its own stays so.
  claim every entry in @log { entry.names_only(@tallies) }
  claim every pub method {
    every id: Id {
      if (old self).holds(id) { @holds(id) }
    }
  }

  // No expectation gets too many calls, begins too early, or takes a call too late.
  claim looping.are_within_counts(@tallies)
  claim looping.none_began_early(@tallies)
  claim is_in_order(@log, @tallies)

  // An expectation that can take a call has an answer for it.
  claim every index, tally in @tallies {
    tally.count.most == 0 or @expectations[index].script.steps() > 0
  }

  // A script only sets aside calls that it has answered.
  claim every index, tally in @tallies { @expectations[index].script.set_aside <= tally.calls }

  // What has been logged is never revised.
  claim every pub method {
    @log.size >= old @log.size and identical(@log[..old @log.size], old @log)
  }

// Every field is part of a mock's value, so other packages may compare two of them.
Mock is Equal

pub fn Mock.new() -> Mock<Call, Reply, Pattern> {
  claim result.expectations.is_empty() and result.log.is_empty()

  Mock { expectations: [], tallies: [], log: [] }
}

// Puts more replies on the end of the script of a stub, an expectation or a step. None is skipped,
// even if the script had run out. Its ending and its count stay as they were, so one that was set
// up to take no calls refuses them.
pub fn Mock.add_replies(edit self, id: Id, take replies: List<Reply>) fails SetupError {
  spec is_given = not (old replies).is_empty()

  claim succeeds == (is_given and (old self).holds(id) and (old self).may_reply(id))
  claim if fails error {
    identical(self, old self) and match error {
      :no_replies => not is_given
      :unknown_expectation(bad) => is_given and bad == id and id.index >= @tallies.size
      :foreign_expectation(bad) =>
        is_given and bad == id and id.index < @tallies.size and not @holds(id)
      :forbidden_pattern(bad) => is_given and bad == id and @holds(id) and @forbids(id)
      :allows_no_calls(bad) =>
        is_given and bad == id and @holds(id) and not @forbids(id) and not @may_reply(id)
      else => false
    }
  }

  claim if succeeds { @has_extended(old self, id, old replies) }
  claim never panics

  if replies.is_empty() { fail :no_replies }
  if not is_own(@tallies, id) { fail @error_for_bad(id) }
  if @tallies[id.index].kind is :forbidden { fail :forbidden_pattern(id) }
  if @tallies[id.index].allows_no_calls() { fail :allows_no_calls(id) }

  @expectations[id.index].script.add(replies, answered: @tallies[id.index].calls)
}

// Assigns a call to an expectation, logs it and returns its reply. `matches` says whether a pattern
// describes the call. A call that fails is logged too, and changes nothing else.
pub fn Mock.call(edit self, take call: Call, matches: fn(Pattern, Call) -> Bool) -> Reply
    fails UnexpectedCall {
  spec matched = (old @expectations).map(expectation => matches(expectation.pattern, old call))

  claim @has_logged(old self, old call) and (old self).is_due(@last_outcome(), matched, false)
  claim (old self).is_due_round(@log[old @log.size])
  claim (old self).is_explained(@last_outcome(), matched)
  claim fails == (@last_outcome() is :unexpected(_))
  claim if succeeds {
    @last_outcome() is :scripted(_, given) and identical(result, given)
  }

  claim never panics

  to = @admit(call, matches, has_real_function: false)
  @answer_from_script(to, call)
}

// Like `call`, but if the script passes the call on, `real` answers it. A call that `real` fails
// still counts, and an unexpected one never reaches it.
pub fn Mock.call_through<Call: Owned + Copy + Shown, Reply: Owned + Copy, Pattern: Owned + Copy + Shown, E>(
  edit self,
  take call: Call,
  matches: fn(Pattern, Call) -> Bool,
  real: fn(Call) -> Reply fails E,
) -> Reply fails UnexpectedCall | E {
  spec matched = (old @expectations).map(expectation => matches(expectation.pattern, old call))

  claim @has_logged(old self, old call) and (old self).is_due(@last_outcome(), matched, true)
  claim (old self).is_due_round(@log[old @log.size])
  claim (old self).is_explained(@last_outcome(), matched)
  claim match @last_outcome() {
    :scripted(_, given) | :passed_on(_, :returned(given)) => succeeds and identical(result, given)
    :passed_on(_, :failed) | :unexpected(_) => fails
  }

  claim never panics

  to = @admit(call, matches, has_real_function: true)
  if not @passes_on(to.id) { return @answer_from_script(to, call) }

  reply = real(call) catch failure {
    @record(Entry { call, outcome: :passed_on(to.id, :failed), round: to.round })
    fail failure
  }

  @record(Entry { call, outcome: :passed_on(to.id, :returned(reply)), round: to.round })
  reply
}

// Returns where a call is to go, or else logs the call as unexpected and fails.
fn Mock.admit(
  edit self,
  call: Call,
  matches: fn(Pattern, Call) -> Bool,
  has_real_function: Bool,
) -> Assignment fails UnexpectedCall {
  claim if succeeds {
    identical(self, old self)
      and is_own(@tallies, result.id)
      and rule.is_open(@tallies, result.id.index)
      and rule.is_its_round(@tallies, result.id.index, result.round)
  }

  matched = @expectations.map(expectation => matches(expectation.pattern, call))
  refusals: List<Refusal> = match rule.decide(@tallies, matched) {
    :assign(to) if has_real_function or not @passes_on(to.id) => return to
    :assign(to) => [Refusal { expectation: to.id, obstacle: :no_real_function }]
    :refuse(refusals) => refusals
  }

  @record(Entry { call, outcome: :unexpected(refusals) })
  fail @failure_of_last_call()
}

fn Mock.passes_on(self, id: Id) -> Bool {
  @expectations[id.index].script.passes_on(@tallies[id.index].calls)
}

fn Mock.answer_from_script(edit self, to: Assignment, take call: Call) -> Reply {
  proved require is_own(@tallies, to.id)
    and rule.is_open(@tallies, to.id.index)
    and rule.is_its_round(@tallies, to.id.index, to.round)
    and not @passes_on(to.id)

  Assignment { id, round } = to
  reply = @expectations[id.index].script.reply(@tallies[id.index].calls)
  @record(Entry { call, outcome: :scripted(id, reply), round })
  reply
}

// The only place where the log or a count changes.
fn Mock.record(edit self, take entry: Entry<Call, Reply>) {
  proved require if entry.expectation() is some(id) {
    rule.is_open(@tallies, id.index) and rule.is_its_round(@tallies, id.index, entry.round)
  } else {
    entry.round is none
  }

  proved require entry.names_only(@tallies)
  claim identical(@log, old @log + [old entry]) and @has_logged(old self, old entry.call)

  if entry.expectation() is some(id) {
    proof stays_in_order(@log, @tallies, entry)
    rule.count_call(edit @tallies, id.index, entry.round)
    proof looping.counting_is_sound(old @tallies, @tallies, id.index, entry.round)
  }

  proof order.order_is_kept(old @tallies, @tallies)
  @log.push(entry)
}

// Fails unless every expectation was met, in any required order, and no call was unexpected.
pub fn Mock.verify(self) fails NotVerified {
  claim succeeds == @is_satisfied()
  claim if fails NotVerified(failure) { failure.report == @report() }
  claim never panics

  if not @problems().is_empty() { fail NotVerified { report: @report() } }
}

// A reason that verification fails. An unexpected call is given by its index in the log. A loop
// that isn't met is one problem: too few calls to the first step that's short in its unfinished
// round, or else too few rounds, which names its first step.
pub type Problem = unexpected_call(Size) | too_few_calls(Id) | too_few_rounds(Id)

// An id holds text, so Stet doesn't let another package print a problem by its parts.
Problem is Shown {
  fn text(self) -> Text {
    match self {
      :unexpected_call(index) => "unexpected_call({index})"
      :too_few_calls(id) => "too_few_calls({id})"
      :too_few_rounds(id) => "too_few_rounds({id})"
    }
  }
}

// Everything that's wrong so far: the unexpected calls, and then the expectations and loops that
// aren't met. A call that was one too many, or out of order, is among the first.
pub fn Mock.problems(self) -> List<Problem> {
  claim result.is_empty() == @is_satisfied()
  claim every problem in result { @has_problem(problem) }
  claim every problem: Problem {
    result.count_of(problem) == if @has_problem(problem) { 1 } else { 0 }
  }

  claim never panics

  var problems = List<Problem>()
  for index, entry in @log {
    // Each unexpected call so far has been listed once, and nothing else has.
    invariant every problem: Problem {
      is_reached = problem is :unexpected_call(at) and at < index
      problems.count_of(problem) == if is_reached and @has_problem(problem) { 1 } else { 0 }
    }

    if entry.outcome is :unexpected(_) { problems.push(:unexpected_call(index)) }
  }

  for index, tally in @tallies {
    // Every problem has been listed once, apart from those of the expectations that are still
    // ahead.
    invariant every problem: Problem {
      is_ahead = problem is :too_few_calls(id) | :too_few_rounds(id)
        and first_of(@tallies, id.index) >= index
      problems.count_of(problem) == if not is_ahead and @has_problem(problem) { 1 } else { 0 }
    }

    invariant if problems.is_empty() {
      (every entry in @log { entry.outcome is not :unexpected(_) })
        and every done in 0..@tallies.size {
          if first_of(@tallies, done) < index { not looping.is_short(@tallies, done) }
        }
    }

    if tally.in_loop is some(group) {
      if index == group.first and shortfall_of(@tallies, group) is some(problem) {
        problems.push(problem)
      }
    } else if tally.lacks_calls() {
      problems.push(:too_few_calls(id_at(@tallies, index)))
    }
  }

  proof @is_satisfied_unless_short()
  problems
}

fn shortfall_of(tallies: [Tally], group: Loop) -> Problem? {
  proved require group.first <= group.last < tallies.size

  if rule.short_step(tallies, group) is some(step) { return :too_few_calls(id_at(tallies, step)) }
  if tallies[group.first].round < group.rounds.least {
    return :too_few_rounds(id_at(tallies, group.first))
  }

  none
}

// Every call so far, expected or not, oldest first.
pub fn Mock.calls(self) -> List<Call> {
  claim result.size == @log.size
  claim every index, entry in @log { identical(result[index], entry.call) }
  claim never panics

  @log.map(entry => entry.call)
}

// The calls that one expectation took, oldest first.
pub fn Mock.calls_to(self, id: Id) -> List<Call> {
  // An empty answer for another mock's id could pass for "never called".
  require is_own(@tallies, id)
  spec taken =
    @log.filter(entry => entry.outcome is :scripted(to, _) | :passed_on(to, _) and to == id)

  claim result.size == calls_taken(@log, id.index)
  claim identical(result, taken.map(entry => entry.call))
  claim never panics

  @log.filter(entry => entry.expectation()?.index == id.index).map(entry => entry.call)
}

// The `matches` function for a mock whose patterns are the calls themselves.
pub fn equal<Call: Equal>(pattern: Call, call: Call) -> Bool { pattern == call }

// The claims above are written in these terms, which are never compiled.

// The specification's words for when verification passes, judged on the log and not on the counts.
pub spec fn Mock.is_satisfied(self) -> Bool {
  (every entry in @log { entry.outcome is not :unexpected(_) })
    and is_in_order(@log, @tallies)
    and every index, tally in @tallies {
      if tally.in_loop is some(group) {
        group.rounds.holds(tally.round)
          and every round in 1..=tally.round { tally.count.holds(calls_in(@log, index, round)) }
      } else {
        tally.count.holds(calls_taken(@log, index))
      }
    }
}

spec fn Mock.has_problem(self, problem: Problem) -> Bool {
  match problem {
    :unexpected_call(index) => index < @log.size and @log[index].outcome is :unexpected(_)
    :too_few_calls(id) => is_own(@tallies, id)
      and if @tallies[id.index].in_loop is none {
        calls_taken(@log, id.index) < @tallies[id.index].count.least
      } else {
        looping.is_first_short(@tallies, id.index)
      }
    :too_few_rounds(id) => is_own(@tallies, id)
      and @tallies[id.index].in_loop is some(group)
      and id.index == group.first
      and @tallies[id.index].round < group.rounds.least
      and looping.is_finished(@tallies, id.index)
  }
}

// Whether the pattern at an id's position prints the same as the one that the id was given for.
pub spec fn Mock.holds(self, id: Id) -> Bool {
  id.index < @expectations.size
    and as_written([@expectations[id.index].pattern]) == rule.printed_pattern(id)
}

spec fn Mock.forbids(self, id: Id) -> Bool { @tallies[id.index].kind is :forbidden }

// Whether an expectation was set up so that it could take a call.
spec fn Mock.may_reply(self, id: Id) -> Bool {
  tally = @tallies[id.index]
  not @forbids(id)
    and tally.count.goes_above_zero()
    and if tally.in_loop is some(group) { group.rounds.goes_above_zero() }
}

// Whether the only change since `before` is that one script has these replies on its end. It has
// kept its place, so it skips no reply and gives none again.
spec fn Mock.has_extended(self, before: Mock<Call, Reply, Pattern>, id: Id, more: [Reply]) -> Bool {
  @tallies == before.tallies
    and identical(@log, before.log)
    and @expectations.size == before.expectations.size
    and every index, was in before.expectations {
      now = @expectations[index]
      calls = calls_taken(@log, index)
      if index == id.index {
        identical(now.pattern, was.pattern)
          and identical(now.script.replies, was.script.replies + more)
          and now.script.ending == was.script.ending
          and now.script.reached(calls) == was.script.reached(calls)
      } else {
        identical(now, was)
      }
    }
}

// Whether the only change since `before` is that this call was logged, and counted if it was taken.
spec fn Mock.has_logged(self, before: Mock<Call, Reply, Pattern>, call: Call) -> Bool {
  @log.size == before.log.size + 1
    and identical(@log[before.log.size].call, call)
    and identical(@expectations, before.expectations)
    and @tallies.size == before.tallies.size
    and if @log[before.log.size].expectation() is some(id) {
      looping.has_counted(before.tallies, @tallies, id.index, @log[before.log.size].round else 0)
    } else {
      @tallies == before.tallies
    }
}

spec fn Mock.last_outcome(self) -> Outcome<Reply> {
  if @log.size == 0 { :unexpected([]) } else { @log[@log.size - 1].outcome }
}

// Whether the rule and the scripts call for this outcome, given which patterns match the next call.
spec fn Mock.is_due(
  self,
  outcome: Outcome<Reply>,
  matched: [Bool],
  has_real_function: Bool,
) -> Bool {
  match outcome {
    :scripted(id, reply) => rule.is_taker(@tallies, matched, id.index)
      and @expectations[id.index].script.gives(calls_taken(@log, id.index), reply)
    :passed_on(id, _) =>
      rule.is_taker(@tallies, matched, id.index) and has_real_function and @has_run_out(id.index)
    :unexpected(_) => every index in 0..@tallies.size {
      if rule.is_taker(@tallies, matched, index) { not has_real_function and @has_run_out(index) }
    }
  }
}

// Whether a call that's taken next goes in the round that the rule calls for.
spec fn Mock.is_due_round(self, entry: Entry<Call, Reply>) -> Bool {
  if entry.expectation() is some(id) { rule.is_its_round(@tallies, id.index, entry.round) }
}

// Whether an unexpected call's refusals say all that stood in its way. If the rule did pick an
// expectation, that's just the lack of a real function.
spec fn Mock.is_explained(self, outcome: Outcome<Reply>, matched: [Bool]) -> Bool {
  :unexpected(refusals) = outcome else return true
  if refusals.size == 1 and refusals[0].obstacle is :no_real_function {
    return rule.is_taker(@tallies, matched, refusals[0].expectation.index)
  }

  rule.are_all_reasons(refusals, @tallies, matched)
}

// Whether an expectation has given all its replies, and leaves the rest to the real function.
spec fn Mock.has_run_out(self, index: Int) -> Bool {
  answers = @expectations[index].script
  answers.ending is :pass_on and calls_taken(@log, index) >= answers.replies.size
}

// Whether each id in an entry names one of these expectations.
spec fn Entry.names_only(self, tallies: [Tally]) -> Bool {
  match @outcome {
    :scripted(id, _) | :passed_on(id, _) => is_own(tallies, id)
    :unexpected(refusals) => every refusal in refusals {
      is_own(tallies, refusal.expectation)
        and (if refusal.obstacle is :full {
          tallies[refusal.expectation.index].count.most is not none
        })
        and if refusal.obstacle is :too_early(other) | :too_late(other) { is_own(tallies, other) }
    }
  }
}

spec fn calls_taken<Call: Owned, Reply: Owned>(log: [Entry<Call, Reply>], index: Int) -> Int {
  log.count(entry => entry.expectation() is some(id) and id.index == index)
}

spec fn calls_in<Call: Owned, Reply: Owned>(
  log: [Entry<Call, Reply>],
  index: Int,
  round: Int,
) -> Int {
  log.count(
    entry => entry.expectation() is some(id)
      and id.index == index
      and entry.round is some(its)
      and its == round
  )
}

spec fn Entry.has_right_round(self, tallies: [Tally]) -> Bool {
  id = @expectation() else return @round is none
  id.index < tallies.size
    and if @round is some(round) {
      tallies[id.index].in_loop is not none and 1 <= round <= tallies[id.index].round
    } else {
      tallies[id.index].in_loop is none
    }
}

spec fn is_in_order<Call: Owned, Reply: Owned>(
  log: [Entry<Call, Reply>],
  tallies: [Tally],
) -> Bool {
  every later in 0..log.size {
    every sooner in 0..later { log[later].may_follow(log[sooner], tallies) }
  }
}

// Within a loop, calls go by round and then by step. Otherwise they go by the order between them.
spec fn Entry.may_follow(self, sooner: Entry<Call, Reply>, tallies: [Tally]) -> Bool {
  first = sooner.expectation() else return true
  second = @expectation() else return true
  if first_of(tallies, first.index) != first_of(tallies, second.index) {
    return not comes_before(tallies, second.index, first.index)
  }

  (sooner.round else 0) < (@round else 0)
    or (sooner.round == @round and first.index <= second.index)
}

// A call that the rule allows may follow each one that's in the log.
proof fn stays_in_order<Call: Owned, Reply: Owned>(
  log: [Entry<Call, Reply>],
  tallies: [Tally],
  next: Entry<Call, Reply>,
) {
  require looping.is_sound(tallies)
  require every entry in log { entry.has_right_round(tallies) }
  require every index, tally in tallies { tally.calls == calls_taken(log, index) }
  require every index, tally in tallies {
    if tally.in_loop is not none { tally.calls_in_round == calls_in(log, index, tally.round) }
  }

  require next.expectation() is some(id)
    and rule.is_open(tallies, id.index)
    and rule.is_its_round(tallies, id.index, next.round)
  claim every entry in log { next.may_follow(entry, tallies) }

  id = next.expectation() else return
  if rule.is_open_in_round(tallies, id.index) { looping.step_is_not_passed(tallies, id.index) }
  prove every later, tally in tallies {
    if comes_before(tallies, id.index, later)
        and first_of(tallies, later) != first_of(tallies, id.index) {
      tally.calls == 0
    }
  } by {
    looping.open_is_not_passed(tallies, id.index, later)
  }
}

// The earlier rounds, the upper limits and the order are always right, which leaves little to
// check.
proof fn Mock.is_satisfied_unless_short(self) {
  claim @is_satisfied()
    == ((every entry in @log { entry.outcome is not :unexpected(_) })
      and every index in 0..@tallies.size { not looping.is_short(@tallies, index) })
}

// Within one mock a position settles the id, so counting calls by either gives the same number.
internal proof fn Mock.counts_by_position(self, id: Id) {
  require @holds(id)
  claim @log.count(entry => entry.expectation() == id) == calls_taken(@log, id.index)
}
