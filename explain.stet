// Puts what went wrong into words. Calls and expectations are numbered from 1 here.

part of doubles

// Explains each problem, and then lists the calls. It's empty exactly when verification passes, and
// `expect mock.report() == ""` is the way to have a failing test print all of it.
pub fn Mock.report(self) -> Text {
  claim result.is_empty() == @is_satisfied()
  claim never panics

  problems = @problems()
  if problems.is_empty() { return "" }

  var lines = problems.map(problem => @explain(problem))
  lines.push(if @log.is_empty() { "there were no calls" } else { "the calls were:" })
  for index, entry in @log {
    fate = if entry.expectation() is some(id) { "went to {id}" } else { "was unexpected" }
    lines.push("  {index + 1}. {as_written([entry.call])} {fate}")
  }

  lines.join("\n")
}

fn Mock.explain(self, problem: Problem) -> Text {
  proved require @has_problem(problem)

  match problem {
    :unexpected_call(index) => @explain_unexpected(index)
    :too_few_calls(id) => {
      tally = @tallies[id.index]
      "{@label(id)} wanted {tally.count}, and got {tally.calls}"
    }
  }
}

// This failure may end the test before it verifies, so it also says what could have come instead.
fn Mock.failure_of_last_call(self) -> UnexpectedCall {
  var explanation = @explain_unexpected(@log.size - 1)
  for index, awaited in order.awaited(@tallies) {
    if awaited is none and not @tallies[index].is_met() {
      explanation.add("\n  the mock is waiting for {@label(id_at(@tallies, index))}")
    }
  }

  UnexpectedCall { explanation }
}

fn Mock.explain_unexpected(self, index: Int) -> Text {
  entry = @log[index]
  :unexpected(refusals) = entry.outcome else panic("only an unexpected call is explained")

  var text = "call {index + 1}, {as_written([entry.call])}, was unexpected"
  if refusals.is_empty() { text.add("\n  no pattern matched it") }
  for refusal in refusals {
    text.add("\n  {@label(refusal.expectation)} matched it, but {@explain_refusal(refusal)}")
  }

  text
}

fn Mock.explain_refusal(self, refusal: Refusal) -> Text {
  match refusal.obstacle {
    :forbidden => "is forbidden"
    :full => "allows no more than {calls_text(@tallies[refusal.expectation.index].calls)}"
    :too_early(earlier) => "had to wait for {@label(earlier)}"
    :too_late(later) => "had to come before {@label(later)}"
    :no_real_function => "passes it on, which takes call_through and a real function"
  }
}

fn Mock.label(self, id: Id) -> Text { "{id} {as_written([@expectations[id.index].pattern])}" }
