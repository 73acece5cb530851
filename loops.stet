// A loop is a group of expectations that repeats, round after round.

part of doubles

// One expectation of a loop.
pub type Step<Pattern: Owned, Reply: Owned + Copy> {
  expectation: Expectation<Pattern, Reply>,
  times: Times,
}

// The count is for each round, and the replies run on from one round to the next.
pub fn Step.new(
  take pattern: Pattern,
  take replies: List<Reply>,
  times: Times = :exactly(1),
  ending: Ending = :repeat_last,
) -> Step<Pattern, Reply> {
  Step { expectation: Expectation { pattern, script: Script { replies, ending } }, times }
}

// Expects the steps in order, round after round, and returns their ids. The loop takes no call
// until those that it comes `after` are met.
pub fn Mock.expect_loop(
  edit self,
  steps: [Step<Pattern, Reply>],
  rounds: Rounds = :at_least(1),
  after: [Id] = [],
) -> ignorable List<Id> fails SetupError {
  var counts = List<Count>()
  for step in steps {
    counts.push(workable_count(step.times, step.expectation.script.steps()))
  }

  if counts.is_empty() or counts[0].least == 0 { fail :no_first_call }
  wanted = count_for(rounds.as_times(), 0) else fail :impossible_rounds
  earlier = @positions_of(after)

  prove looping.is_sound(@tallies)
  first = @tallies.size
  in_loop = Frozen.of(Loop { first, last: first + steps.size - 1, rounds: wanted })
  tallies = List.filled_by(steps.size, at => Tally {
    printed: Frozen.of(as_written([steps[at].expectation.pattern])),
    kind: :expected,
    count: counts[at],
    after: if at == 0 { earlier } else { [first + at - 1] },
    in_loop,
  })

  @expectations.append(steps.map(step => step.expectation))
  @tallies.append(tallies)
  proof order.order_is_kept(old @tallies, @tallies)
  proof looping.adding_is_sound(old @tallies, @tallies)
  List.filled_by(steps.size, at => id_at(@tallies, first + at))
}

// Like expect_loop, but comes after the expectation or the loop that was added last, if any.
pub fn Mock.expect_next_loop(
  edit self,
  steps: [Step<Pattern, Reply>],
  rounds: Rounds = :at_least(1),
) -> ignorable List<Id> fails SetupError {
  @expect_loop(steps, rounds, after: @end_of_sequence())
}

// How many rounds have begun in the loop that has this step, whether or not the last is finished.
pub fn Mock.rounds_begun(self, step: Id) -> Size {
  // A 0 for any other id could pass for "never went round".
  require is_own(@tallies, step) and @tallies[step.index].in_loop is not none

  @tallies[step.index].round
}
