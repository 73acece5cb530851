// Adding a loop to a mock. A loop is a group of expectations that repeats, round after round.

part of doubles

// One expectation of a loop.
pub type Step<Pattern: Owned, Reply: Owned + Copy> {
  expectation: Expectation<Pattern, Reply>,
  times: Times,
}
  claim @expectation.script.set_aside == 0

// The count is for each round, and the replies run on from one round to the next.
pub fn Step.new(
  take pattern: Pattern,
  take replies: List<Reply>,
  times: Times = :exactly(1),
  ending: Ending = :repeat_last,
) -> Step<Pattern, Reply> {
  claim identical(result.expectation.pattern, old pattern)
    and identical(result.expectation.script.replies, old replies)
  claim result.times == times and result.expectation.script.ending == ending

  Step { expectation: Expectation { pattern, script: Script { replies, ending } }, times }
}

spec fn Step.lacks_replies(self) -> Bool {
  lacks_replies(@expectation.script.replies.size, @times, @expectation.script.ending)
}

spec fn Step.can_work(self) -> Bool { not @times.is_impossible() and not @lacks_replies() }

spec fn Step.whole_script(self) -> Int {
  @expectation.script.replies.size + if @expectation.script.ending is :pass_on { 1 } else { 0 }
}

spec fn Step.is_counted_by(self, wanted: Count) -> Bool {
  wanted.stands_for(@times, @whole_script())
}

// Expects the steps in order, round after round, and returns their ids. The loop takes no call
// until those that it comes `after` are met.
pub fn Mock.expect_loop(
  edit self,
  steps: [Step<Pattern, Reply>],
  rounds: Rounds = :at_least(1),
  after: [Id] = [],
) -> ignorable List<Id> fails SetupError {
  claim fails == (is_unworkable(steps, rounds) or (old self).lacks_any(after))
  claim if fails error {
    identical(self, old self)
      and if is_unworkable(steps, rounds) {
        is_mistake_in(error, steps, rounds)
      } else {
        @names_first_bad(error, after)
      }
  }

  claim if succeeds {
    @has_added_loop(old self, result, steps, rounds) and @comes_just_after(result[0], after)
  }

  claim never panics

  var counts = List<Count>()
  for step in steps {
    invariant every done, wanted in counts {
      steps[done].can_work() and steps[done].is_counted_by(wanted)
    }

    counts.push(workable_count(step.times, step.expectation.script.length()))
  }

  if counts.is_empty() or counts[0].least == 0 { fail :no_first_call }
  wanted = count_for(rounds.as_times(), 0) else fail :impossible_rounds
  earlier = @positions_of(after)

  prove is_sound(@tallies)
  first = @tallies.size
  in_loop = Frozen.of(Loop { first, last: first + steps.size - 1, rounds: wanted })
  tallies = List.filled_by(steps.size, at => {
    follows: List<Size> = if at == 0 { earlier } else { [first + at - 1] }
    Tally.new(:expected, steps[at].expectation.pattern, counts[at], follows, in_loop)
  })

  @expectations.append(steps.map(step => step.expectation))
  @tallies.append(tallies)
  proof order.order_is_kept(old @tallies, @tallies)
  proof adding_is_sound(old @tallies, @tallies)
  List.filled_by(steps.size, at => id_at(@tallies, first + at))
}

spec fn is_unworkable<Pattern: Owned, Reply: Owned + Copy>(
  steps: [Step<Pattern, Reply>],
  rounds: Rounds,
) -> Bool {
  steps.any(step => not step.can_work()) or lacks_first_call(steps) or rounds.is_impossible()
}

spec fn is_mistake_in<Pattern: Owned, Reply: Owned + Copy>(
  error: SetupError,
  steps: [Step<Pattern, Reply>],
  rounds: Rounds,
) -> Bool {
  match error {
    :no_replies => steps.any(step => step.lacks_replies())
    :impossible_count => steps.any(step => step.times.is_impossible())
    :no_first_call => lacks_first_call(steps)
    :impossible_rounds => rounds.is_impossible()
    :unknown_expectation(_) | :foreign_expectation(_) => false
    :forbidden_pattern(_) | :allows_no_calls(_) => false
  }
}

spec fn lacks_first_call<Pattern: Owned, Reply: Owned + Copy>(
  steps: [Step<Pattern, Reply>],
) -> Bool {
  steps.size == 0 or steps[0].times.allows(0, steps[0].whole_script())
}

// Whether the only change since `before` is that these steps were added at the end, as one loop
// that has had no calls.
spec fn Mock.has_added_loop(
  self,
  before: Mock<Call, Reply, Pattern>,
  ids: [Id],
  steps: [Step<Pattern, Reply>],
  rounds: Rounds,
) -> Bool {
  first = before.tallies.size
  ids.size == steps.size
    and steps.size > 0
    and @tallies.size == first + steps.size
    and identical(@log, before.log)
    and identical(@expectations[..first], before.expectations)
    and @tallies[..first] == before.tallies
    and every at, step in steps {
      tally = @tallies[first + at]
      ids[at].index == first + at
        and @holds(ids[at])
        and identical(@expectations[first + at], step.expectation)
        and step.is_counted_by(tally.count)
        and tally.calls == 0
        and tally.round == 0
        and tally.in_loop is some(group)
        and group.first == first
        and group.last == @tallies.size - 1
        and every number: Size { group.rounds.holds(number) == rounds.allows(number) }
    }
}

// Like expect_loop, but comes after the expectation or the loop that was added last, if any.
pub fn Mock.expect_next_loop(
  edit self,
  steps: [Step<Pattern, Reply>],
  rounds: Rounds = :at_least(1),
) -> ignorable List<Id> fails SetupError {
  claim fails == is_unworkable(steps, rounds)
  claim if fails error {
    identical(self, old self) and is_mistake_in(error, steps, rounds)
  }

  claim if succeeds {
    @has_added_loop(old self, result, steps, rounds) and every index in 0..result[0].index {
      @tallies[result[0].index].after.has(index) == (old self).is_latest_expectation(index)
    }
  }

  claim never panics

  @expect_loop(steps, rounds, after: @end_of_sequence())
}
