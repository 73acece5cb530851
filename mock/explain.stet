// Puts what went wrong into words. Calls and expectations are numbered from 1 here.

part of doubles

// An explanation spells out up to this many lines of one kind. More would bury the cause.
const most_spelled_out = 5

// Explains or counts each problem, and then lists the calls. It's empty exactly when verification
// passes, and `expect mock.report() == ""` is the way to have a failing test print all of it.
pub fn Mock.report(self) -> Text {
  claim result.is_empty() == @is_satisfied()
  claim never panics

  problems = @problems()
  if problems.is_empty() { return "" }

  listed = @problems_to_list(problems)
  var lines = listed.map(problem => @explain(problem))
  left_out = problems.size - listed.size
  if left_out > 0 {
    lines.push("{left_out} more expectations got no calls, and were waiting for earlier ones")
  }

  lines.push(if @log.is_empty() { "there were no calls" } else { "the calls were:" })
  for index, entry in @log {
    var fate = if entry.expectation() is some(id) { "went to {id}" } else { "was unexpected" }
    if entry.round is some(round) { fate.add(" in round {round}") }
    lines.push("  {index + 1}. {entry.call_text()} {fate}")
  }

  lines.join("\n")
}

// Leaves out the expectations that are waiting for another, if there are too many of them.
fn Mock.problems_to_list(self, problems: [Problem]) -> List<Problem> {
  proved require every problem in problems { @has_problem(problem) }
  spec waiting = problems.count(problem => @is_waiting(problem))

  claim result
    == if waiting > 5 { problems.filter(problem => not @is_waiting(problem)) } else { problems }

  // The line that counts the others is true.
  claim problems.size - result.size == if waiting > 5 { waiting } else { 0 }
  claim every problem in problems {
    result.has(problem)
      or (@is_waiting(problem)
        and problem is :too_few_calls(id) | :too_few_rounds(id)
        and every step in first_of(@tallies, id.index)..=last_of(@tallies, id.index) {
          calls_taken(@log, step) == 0
        })
  }

  prove every index, tally in @tallies {
    if tally.in_loop is not none and loops.is_first_short(@tallies, index) {
      is_ready(@tallies, index)
    }
  } by {
    loops.short_step_is_ready(@tallies, index)
  }

  awaited = order.awaited(@tallies)
  ready = problems.filter(
    problem => not (problem is :too_few_calls(id) | :too_few_rounds(id)
      and awaited[id.index] is not none)
  )
  if problems.size - ready.size > most_spelled_out { ready } else { problems }
}

spec fn Mock.is_waiting(self, problem: Problem) -> Bool {
  problem is :too_few_calls(id) | :too_few_rounds(id) and not is_ready(@tallies, id.index)
}

fn Mock.explain(self, problem: Problem) -> Text {
  proved require @has_problem(problem)

  match problem {
    :unexpected_call(index) => @explain_unexpected(index)
    :too_few_calls(id) => {
      tally = @tallies[id.index]
      when: Text = if tally.in_loop is none { "" } else { " in round {tally.round}" }
      "{@label(id)} wanted {tally.count.in_words(calls_text)}{when}, and got {tally.calls_in_round}"
    }
    :too_few_rounds(id) => {
      tally = @tallies[id.index]
      group = tally.in_loop else panic("only a loop has rounds")
      wanted = group.rounds.in_words(rounds_text)
      "the loop from {@label(id)} wanted {wanted}, and got {tally.round}"
    }
  }
}

// This failure may end the test before it verifies, so it also says what could have come instead.
fn Mock.failure_of_last_call(self) -> UnexpectedCall {
  // Code may swallow thousands of these, and printing is slow, so only the call is printed anew.
  claim as_written.calls.size <= 1

  var explanation = @explain_unexpected(@log.size - 1), unmet = 0
  for index, awaited in order.awaited(@tallies) {
    if awaited is not none { continue }
    needed = shortfall_at(@tallies, index) else continue
    unmet += 1
    if unmet <= most_spelled_out {
      explanation.add("\n  the mock is waiting for {@label(id_at(@tallies, needed))}")
    }
  }

  left_out = unmet - most_spelled_out
  if left_out > 0 { explanation.add("\n  and is waiting for {left_out} more") }
  UnexpectedCall { explanation }
}

fn Mock.explain_unexpected(self, index: Int) -> Text {
  entry = @log[index]
  :unexpected(refusals) = entry.outcome else panic("only an unexpected call is explained")

  var text = "call {index + 1}, {entry.call_text()}, was unexpected"
  if refusals.is_empty() { text.add("\n  no pattern matched it") }
  chosen = reasons_to_give(refusals)
  for at in chosen {
    refusal = refusals[at]
    text.add("\n  {@label(refusal.expectation)} matched it, but {@explain_refusal(refusal)}")
  }

  left_out = refusals.size - chosen.size
  if left_out > 0 {
    text.add("\n  and {left_out} more matched it, but couldn't take it")
  }

  text
}

// The positions of the refusals to spell out. In a long sequence, the two that are picked are the
// steps on either side of where the code has got to.
fn reasons_to_give(refusals: [Refusal]) -> List<Size> {
  // No reason is given twice, and a call that has any is told at least one.
  claim every at in result { at < refusals.size }
  claim every at in 1..result.size { result[at - 1] < result[at] }
  claim if refusals.size <= 5 { result.size == refusals.size } else { 1 <= result.size <= 2 }
  claim if refusals.size > 5 {
    every at in 0..refusals.size { result.has(at) == is_nearest(refusals, at) }
  }

  if refusals.size <= most_spelled_out { return List.filled_by(refusals.size, at => at) }

  var chosen = List<Size>()
  if refusals.find_last_where(is_past) is some(at) { chosen.push(at) }
  if refusals.find_where(refusal => not is_past(refusal)) is some(at) { chosen.push(at) }
  chosen.sorted()
}

fn is_past(refusal: Refusal) -> Bool { refusal.obstacle is :full | :no_more_rounds | :too_late(_) }

// Whether this is the last reason that's "full" or "too late", or the first that's anything else.
spec fn is_nearest(refusals: [Refusal], at: Int) -> Bool {
  if refusals[at].obstacle is :full | :no_more_rounds | :too_late(_) {
    every later in at + 1..refusals.size {
      refusals[later].obstacle is not :full | :no_more_rounds | :too_late(_)
    }
  } else {
    every earlier in 0..at {
      refusals[earlier].obstacle is :full | :no_more_rounds | :too_late(_)
    }
  }
}

fn Mock.explain_refusal(self, refusal: Refusal) -> Text {
  tally = @tallies[refusal.expectation.index]
  match refusal.obstacle {
    :forbidden => "is forbidden"
    :full => {
      // A report may come in a later round, when the step is no longer full.
      most = tally.count.most else panic("only a count with a limit can be full")
      when = if tally.in_loop is none { "" } else { " in a round" }
      "allows no more than {calls_text(most)}{when}"
    }
    :too_early(earlier) => "had to wait for {@label(earlier)}"
    :too_late(later) => "had to come before {@label(later)}"
    :no_real_function => "passes it on, which takes call_through and a real function"
    :no_more_rounds => {
      // The loop had begun all the rounds that it allows, and can't have begun another since. So
      // its latest round is its limit, even where that's 0.
      "its loop allows no more than {rounds_text(tally.round)}"
    }
  }
}

fn Mock.label(self, id: Id) -> Text { "{id} {escaped(@tallies[id.index].printed)}" }

fn Entry.call_text<Call: Owned + Copy + Shown, Reply: Owned>(self) -> Text {
  escaped(as_written([@call]))
}
