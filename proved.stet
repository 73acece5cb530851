// This file is only here for its proofs. A function that takes a closure is proved for the closures
// that it's given, so these give it ones that stand for any other. The rules about defaults and
// about several calls are here too.

import ./doubles { Ending, Entry, Id, Mock, Rounds, Spy, Step, Times, UnexpectedCall }
import ./quoting { as_written }

pub type Subject = Mock<Int, Int, Int>

// Any `matches` function amounts to a list of the patterns and calls that match. It has to depend
// on the call too, or a mock that asked it about the wrong call would pass.
pub type Matching = List<(Int, Int)>

pub fn call_with_any_matches(edit mock: Subject, call: Int, matching: Matching) -> Int {
  mock.call(call, (pattern, asked) => matching.has((pattern, asked)))
}

// Stands for any real function. It gives `reply`, or fails if that's none, and keeps its calls.
pub data Real { reply: Int?, calls: List<Int> }
pub data RealFailure { call: Int }

fn Real.run(edit self, call: Int) -> Int {
  @calls.push(call)
  @reply else fail RealFailure { call }
}

// The real function runs once if the call is passed on, and otherwise not at all.
pub fn call_through_to_any_function(
  edit mock: Subject,
  call: Int,
  matching: Matching,
  edit real: Real,
) -> Int {
  claim mock.log.size > 0
  claim if mock.log[mock.log.size - 1].outcome is :passed_on(_, _) {
    real.calls == old real.calls + [call]
      and if real.reply is some(reply) {
        succeeds and result == reply
      } else {
        fails RealFailure(failure) and failure.call == call
      }
  } else {
    real.calls == old real.calls
  }

  claim (fails UnexpectedCall) == (mock.log[mock.log.size - 1].outcome is :unexpected(_))

  mock.call_through(
    call,
    (pattern, asked) => matching.has((pattern, asked)),
    passed => real.run(passed),
  )
}

// A spy runs the real function once, records the call, and ends as the real function did.
pub fn spy_on_any_function(edit spy: Spy<Int, Int>, call: Int, edit real: Real) -> Int {
  claim real.calls == old real.calls + [call]
  claim spy.log.size == old spy.log.size + 1 and spy.log[..old spy.log.size] == old spy.log
  claim spy.log[old spy.log.size].call == call
  claim if real.reply is some(reply) {
    succeeds and result == reply and spy.log[old spy.log.size].observed == :returned(reply)
  } else {
    fails RealFailure(failure)
      and failure.call == call
      and spy.log[old spy.log.size].observed == :failed
  }

  spy.call(call, passed => real.run(passed))
}

// A function's own claims can't see its defaults, so this leaves them out on one copy of a mock,
// and spells out README.md's on another.
pub fn has_documented_defaults(mock: Subject, pattern: Int, replies: List<Int>) -> Bool {
  require not replies.is_empty()
  claim succeeds and result

  var short = copy mock, full = copy mock
  short.stub(pattern, replies)
  full.stub(pattern, replies, :repeat_last)
  short.expect_calls(pattern, replies)
  full.expect_calls(pattern, replies, :whole_script, :repeat_last, after: [])
  short.expect_next(pattern, replies)
  full.expect_next(pattern, replies, :whole_script, :repeat_last)
  short == full
}

pub fn has_documented_loop_defaults(mock: Subject, pattern: Int, replies: List<Int>) -> Bool {
  require not replies.is_empty()
  claim succeeds and result

  var short = copy mock, full = copy mock
  short.expect_loop([Step(pattern, replies)])
  full.expect_loop([Step(pattern, replies, :exactly(1), :repeat_last)], :at_least(1), after: [])
  short.expect_next_loop([Step(pattern, replies)])
  full.expect_next_loop([Step(pattern, replies)], :at_least(1))
  short == full
}

// The harm that an id could do is to stand for some other expectation. Whatever two mocks hold
// already, one takes the other's id for a position just if their patterns there print the same.
pub fn takes_only_a_like_id(
  edit giver: Subject,
  edit taker: Subject,
  given_for: Int,
  held: Int,
) -> Bool {
  claim succeeds and result

  id = giver.expect_calls(given_for, [0])
  own = taker.expect_calls(held, [0])
  if id.index != own.index { return true }

  is_alike = as_written([given_for]) == as_written([held])
  taker.expect_calls(0, [0], after: [id]) catch _ { return not is_alike }
  is_alike
}

// Stands for any code under test, which swallows each failure.
fn make_any_calls(edit mock: Subject, calls: [Int], matching: Matching) {
  claim every id: Id {
    if (old mock).holds(id) { mock.holds(id) }
  }

  for call in calls {
    _ = call_with_any_matches(edit mock, call, matching) catch _ { 0 }
  }
}

// The harm that setup could do is to lose an order or a count, and let a wrong run verify. These
// claims rule it out by what a test asks for and what the log shows, not by what the mock stores.
pub fn run_two_steps(
  edit mock: Subject,
  times: (Times, Times),
  calls_between: [Int],
  calls_after: [Int],
  matching: Matching,
) -> (Id, Id) {
  claim fails == (times.0.is_impossible() or times.1.is_impossible())
  claim if succeeds { all_come_first(mock.log, result.0, result.1) }
  claim if succeeds and mock.verify() succeeds {
    times.0.allows(mock.log.count(entry => entry.expectation() == result.0), 1)
      and times.1.allows(mock.log.count(entry => entry.expectation() == result.1), 1)
  }

  first = mock.expect_next(1, [0], times.0)
  make_any_calls(edit mock, calls_between, matching)
  second = mock.expect_next(2, [0], times.1)
  make_any_calls(edit mock, calls_after, matching)
  proof mock.counts_by_position(first)
  proof mock.counts_by_position(second)
  (first, second)
}

// Whether no call that went to `second` is followed by one that went to `first`.
spec fn all_come_first(log: [Entry<Int, Int>], first: Id, second: Id) -> Bool {
  every later in 0..log.size {
    every sooner in 0..later {
      not (log[sooner].expectation() == second and log[later].expectation() == first)
    }
  }
}

// The harm that a loop could do is to let a batch go uncommitted. These claims rule it out by
// counting calls in the log, with no word of rounds but the count that the test asked for.
pub fn run_batches(
  edit mock: Subject,
  rounds: Rounds,
  calls: [Int],
  matching: Matching,
) -> (Id, Id, Id) {
  claim fails == rounds.is_impossible()
  claim if succeeds {
    begun = mock.log.count(entry => entry.expectation() == result.0)
    committed = mock.log.count(entry => entry.expectation() == result.1)
    closed = mock.log.count(entry => entry.expectation() == result.2)
    committed <= begun <= committed + 1
      and (if closed > 0 { begun == committed and rounds.allows(begun) })
      and if mock.verify() succeeds { closed == 1 }
  }

  steps = mock.expect_next_loop([Step(1, [0]), Step(2, [0])], rounds)
  close = mock.expect_next(3, [0])
  for call in calls {
    invariant mock.has_batches(steps[0], steps[1], close, rounds)

    spec before = mock
    _ = call_with_any_matches(edit mock, call, matching) catch _ { 0 }
    proof mock.keeps_batches(before, steps[0], steps[1], close, rounds)
  }

  proof mock.closes_after_batches(steps[0], steps[1], close, rounds)
  proof mock.counts_by_position(steps[0])
  proof mock.counts_by_position(steps[1])
  proof mock.counts_by_position(close)
  (steps[0], steps[1], close)
}

// What a script belongs to.
pub type Owner = stub | expectation | step

// What a test or its code does next. An addition may be for any id at all.
pub type Action = call(Int) | add(Id, List<Int>)

// The harm that adding replies could do is to skip one, or give one again before the ending says
// to. This rules it out by following a script reply by reply, with no word of how many calls it has
// had, through any run of calls and additions.
pub fn skips_no_reply(
  edit mock: Subject,
  owner: Owner,
  replies: List<Int>,
  times: Times,
  ending: Ending,
  actions: [Action],
  matching: Matching,
) -> Bool {
  require not replies.is_empty() or ending is :pass_on
  claim if not times.is_impossible() { succeeds and result }

  id = match owner {
    :stub => mock.stub(0, replies, ending)
    :expectation => mock.expect_next(0, replies, times, ending)
    :step => mock.expect_next_loop([Step(1, [0]), Step(0, replies, times, ending)])[1]
  }

  var script = copy replies, next: Size = 0
  for action in actions {
    invariant mock.is_at(id, script, ending, next)

    match action {
      :add(to, more) => {
        mock.add_replies(to, more) catch _ { continue }
        if to == id { script.extend(more) }
        prove mock.is_at(id, script, ending, next)  // This spares the proof a long search.
      }
      :call(call) => {
        spec before = mock
        var real = Real { reply: 0, calls: [] }
        reply = call_through_to_any_function(edit mock, call, matching, edit real) catch _ {
          continue
        }

        if mock.log[mock.log.size - 1].expectation() != id { continue }
        proof before.moves_by_one(id)
        is_passed_on = not real.calls.is_empty()
        if is_passed_on != (next == script.size and ending is :pass_on) { return false }
        if next < script.size { next += 1 } else if ending is :start_over { next = 1 }
        if not is_passed_on and reply != script[next - 1] { return false }
      }
    }
  }

  true
}

// Adding replies could also mislead a test into thinking that a call is expected, when none can
// come. These claims go by the counts that the test asked for, whatever calls have been made since.
pub fn accepts_replies(
  edit mock: Subject,
  times: Times,
  rounds: Rounds?,
  calls: [Int],
  matching: Matching,
) -> Bool {
  claim fails == (times.is_impossible() or (rounds is some(wanted) and wanted.is_impossible()))
  claim if succeeds {
    allows_a_call = any number: Size { number > 0 and times.allows(number, 1) }
    allows_a_round = any number: Size { number > 0 and (rounds else :any_number).allows(number) }
    result == (allows_a_call and allows_a_round)
  }

  id = if rounds is some(wanted) {
    mock.expect_next_loop([Step(1, [0]), Step(0, [0], times)], wanted)[1]
  } else {
    mock.expect_next(0, [0], times)
  }

  make_any_calls(edit mock, calls, matching)
  mock.add_replies(id, [0]) catch _ { return false }
  true
}
