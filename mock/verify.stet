// Checking that a mock got the calls that it expected, and no others.

part of doubles

// The failure of `verify`.
pub data NotVerified { report: Text }

NotVerified is Shown {
  fn text(self) -> Text { @report }
}

// Fails unless every expectation was met, in any required order, and no call was unexpected.
pub fn Mock.verify(self) fails NotVerified {
  claim succeeds == @is_satisfied()
  claim if fails NotVerified(failure) { failure.report == @report() }
  claim never panics

  if not @problems().is_empty() { fail NotVerified { report: @report() } }
}

// The specification's words for when verification passes, judged on the log and not on the counts.
pub spec fn Mock.is_satisfied(self) -> Bool {
  (every entry in @log { entry.outcome is not :unexpected(_) })
    and is_in_order(@log, @tallies)
    and every index, tally in @tallies {
      if tally.in_loop is some(group) {
        group.rounds.holds(tally.round)
          and every round in 1..=tally.round { tally.count.holds(calls_in(@log, index, round)) }
      } else {
        tally.count.holds(calls_taken(@log, index))
      }
    }
}

// A reason that verification fails. An unexpected call is given by its index in the log. A loop
// that isn't met is one problem: too few calls to the first step that's short in its unfinished
// round, or else too few rounds, which names its first step.
pub type Problem = unexpected_call(Size) | too_few_calls(Id) | too_few_rounds(Id)

// An id holds text, so Stet doesn't let another package print a problem by its parts.
Problem is Shown {
  fn text(self) -> Text {
    match self {
      :unexpected_call(index) => "unexpected_call({index})"
      :too_few_calls(id) => "too_few_calls({id})"
      :too_few_rounds(id) => "too_few_rounds({id})"
    }
  }
}

// Everything that's wrong so far: the unexpected calls, and then the expectations and loops that
// aren't met. A call that was one too many, or out of order, is among the first.
pub fn Mock.problems(self) -> List<Problem> {
  claim result.is_empty() == @is_satisfied()
  claim every problem in result { @has_problem(problem) }
  claim every problem: Problem {
    result.count_of(problem) == if @has_problem(problem) { 1 } else { 0 }
  }

  claim never panics

  var problems = List<Problem>()
  for index, entry in @log {
    // Each unexpected call so far has been listed once, and nothing else has.
    invariant every problem: Problem {
      is_reached = problem is :unexpected_call(at) and at < index
      problems.count_of(problem) == if is_reached and @has_problem(problem) { 1 } else { 0 }
    }

    if entry.outcome is :unexpected(_) { problems.push(:unexpected_call(index)) }
  }

  for index in 0..@tallies.size {
    // Every problem has been listed once, apart from those of the expectations that are still
    // ahead.
    invariant every problem: Problem {
      is_ahead = problem is :too_few_calls(id) | :too_few_rounds(id)
        and first_of(@tallies, id.index) >= index
      problems.count_of(problem) == if not is_ahead and @has_problem(problem) { 1 } else { 0 }
    }

    invariant if problems.is_empty() {
      (every entry in @log { entry.outcome is not :unexpected(_) })
        and every done in 0..@tallies.size {
          if first_of(@tallies, done) < index { not is_short(@tallies, done) }
        }
    }

    needed = shortfall_at(@tallies, index) else continue

    // Only a loop's first step can be needed for lack of rounds.
    if needed > index or @tallies[index].lacks_calls() {
      problems.push(:too_few_calls(id_at(@tallies, needed)))
    } else {
      problems.push(:too_few_rounds(id_at(@tallies, needed)))
    }
  }

  proof @is_satisfied_unless_short()
  problems
}

spec fn Mock.has_problem(self, problem: Problem) -> Bool {
  match problem {
    :unexpected_call(index) => index < @log.size and @log[index].outcome is :unexpected(_)
    :too_few_calls(id) => is_own(@tallies, id)
      and if @tallies[id.index].in_loop is none {
        calls_taken(@log, id.index) < @tallies[id.index].count.least
      } else {
        loops.is_first_short(@tallies, id.index)
      }
    :too_few_rounds(id) => is_own(@tallies, id)
      and @tallies[id.index].in_loop is some(group)
      and id.index == group.first
      and @tallies[id.index].round < group.rounds.least
      and loops.is_finished(@tallies, id.index)
  }
}
