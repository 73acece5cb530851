// Adding stubs, expectations and forbidden patterns to a mock.

part of doubles

// A mistake in setting a mock up. The mock is left as it was. An id is unknown if it's out of
// range, and foreign if the pattern at its position prints differently from the one that it was
// given for.
pub type SetupError =
  | no_replies
  | impossible_count
  | unknown_expectation(Id)
  | foreign_expectation(Id)
  | no_first_call
  | impossible_rounds
  | forbidden_pattern(Id)
  | allows_no_calls(Id)

SetupError is Shown {
  fn text(self) -> Text {
    match self {
      :no_replies => "the script has no reply to give"
      :impossible_count => "the least number of calls is more than the most"
      :unknown_expectation(id) => "this mock has no expectation {id}"
      :foreign_expectation(id) => "{id} belongs to another mock"
      :no_first_call => "a loop must begin with a step that needs a call"
      :impossible_rounds => "the least number of rounds is more than the most"
      :forbidden_pattern(id) => "{id} is forbidden, so it gives no replies"
      :allows_no_calls(id) => "{id} allows no calls, so it gives no replies"
    }
  }
}

// Answers any number of matching calls from a script, unless something stricter matches them too.
pub fn Mock.stub(
  edit self,
  take pattern: Pattern,
  take replies: List<Reply>,
  ending: Ending = :repeat_last,
) -> ignorable Id fails SetupError {
  claim fails == (old replies.is_empty() and ending is not :pass_on)
  claim if fails error { error is :no_replies and identical(self, old self) }
  claim if succeeds {
    @has_added(old self, result, :stub, old pattern)
      and @has_script(result, old replies, :any_number, ending)
      and @tallies[result.index].after.is_empty()
  }

  claim never panics

  @add(:stub, pattern, Script { replies, ending }, :any_number, after: [])
}

// Whether the only change since `before` is that `id` was added at the end, with no calls yet.
spec fn Mock.has_added(
  self,
  before: Mock<Call, Reply, Pattern>,
  id: Id,
  kind: Kind,
  pattern: Pattern,
) -> Bool {
  id.index == before.tallies.size
    and @tallies.size == id.index + 1
    and @holds(id)
    and identical(@log, before.log)
    and identical(@expectations[..id.index], before.expectations)
    and @tallies[..id.index] == before.tallies
    and identical(@expectations[id.index].pattern, pattern)
    and @tallies[id.index].kind == kind
    and @tallies[id.index].calls == 0
    and @tallies[id.index].in_loop is none
}

// Whether an expectation has the replies, the count and the ending that the test asked for.
spec fn Mock.has_script(self, id: Id, replies: [Reply], times: Times, ending: Ending) -> Bool {
  answers = @expectations[id.index].script
  identical(answers.replies, replies)
    and answers.ending == ending
    and answers.set_aside == 0
    and @tallies[id.index].count.stands_for(
      times,
      replies.size + if ending is :pass_on { 1 } else { 0 },
    )
}

// Expects matching calls, and answers them from a script. By default it wants one for each reply,
// and one more if it passes on. It takes no call until those that it comes `after` are met, and
// once it has taken one, they take no more.
pub fn Mock.expect_calls(
  edit self,
  take pattern: Pattern,
  take replies: List<Reply>,
  times: Times = :whole_script,
  ending: Ending = :repeat_last,
  after: [Id] = [],
) -> ignorable Id fails SetupError {
  spec is_unworkable = times.is_impossible() or lacks_replies(old replies.size, times, ending)

  claim fails == (is_unworkable or (old self).lacks_any(after))
  claim if fails error {
    identical(self, old self) and match error {
      :no_replies => lacks_replies(old replies.size, times, ending)
      :impossible_count => times.is_impossible()
      else => not is_unworkable and @names_first_bad(error, after)
    }
  }

  claim if succeeds {
    @has_added(old self, result, :expected, old pattern)
      and @has_script(result, old replies, times, ending)
      and @comes_just_after(result, after)
  }

  claim never panics

  @add(:expected, pattern, Script { replies, ending }, times, after)
}

// Whether a script has nothing to answer with, though its count allows a call.
spec fn lacks_replies(replies: Int, times: Times, ending: Ending) -> Bool {
  replies == 0
    and ending is not :pass_on
    and times is not :whole_script | :exactly(0) | :at_most(0) | :between(_, 0)
}

spec fn Mock.lacks_any(self, after: [Id]) -> Bool { after.any(id => not @holds(id)) }

// Whether this is the right error for the first of these ids that isn't the mock's own.
spec fn Mock.names_first_bad(self, error: SetupError, after: [Id]) -> Bool {
  first_bad = after.first_where(id => not @holds(id))
  match error {
    :unknown_expectation(id) => first_bad == id and id.index >= @tallies.size
    :foreign_expectation(id) => first_bad == id and id.index < @tallies.size
    else => false
  }
}

// Whether an expectation comes after just these others, and after the whole loop for any step.
spec fn Mock.comes_just_after(self, id: Id, after: [Id]) -> Bool {
  earlier = @tallies[id.index].after
  earlier.size == after.size
    and every at, named in after { earlier[at] == last_of(@tallies, named.index) }
}

// Like expect_calls, but comes after the expectation or the loop that was added last, if any.
pub fn Mock.expect_next(
  edit self,
  take pattern: Pattern,
  take replies: List<Reply>,
  times: Times = :whole_script,
  ending: Ending = :repeat_last,
) -> ignorable Id fails SetupError {
  claim fails == (times.is_impossible() or lacks_replies(old replies.size, times, ending))
  claim if fails error {
    identical(self, old self) and match error {
      :no_replies => lacks_replies(old replies.size, times, ending)
      :impossible_count => times.is_impossible()
      else => false
    }
  }

  claim if succeeds {
    @has_added(old self, result, :expected, old pattern)
      and @has_script(result, old replies, times, ending)
      and every index in 0..result.index {
        @tallies[result.index].after.has(index) == (old self).is_latest_expectation(index)
      }
  }

  claim never panics

  @expect_calls(pattern, replies, times, ending, after: @end_of_sequence())
}

// Whether this is the last expectation or step that was added, whatever its count and its calls.
spec fn Mock.is_latest_expectation(self, index: Int) -> Bool {
  @tallies[index].kind is :expected
    and every later in index + 1..@tallies.size { @tallies[later].kind is not :expected }
}

// The expectation that was added last, if there's any.
fn Mock.end_of_sequence(self) -> List<Id> {
  index = @tallies.find_last_where(tally => tally.kind is :expected) else return []
  [id_at(@tallies, index)]
}

// Makes every matching call unexpected from now on, whatever else matches it.
pub fn Mock.forbid(edit self, take pattern: Pattern) -> ignorable Id {
  claim @has_added(old self, result, :forbidden, old pattern)
  claim @tallies[result.index].count.least == 0 and @tallies[result.index].after.is_empty()
  claim never panics

  no_script = Script<Reply> { replies: [], ending: :repeat_last }
  @add(:forbidden, pattern, no_script, :exactly(0), after: []) catch _ {
    panic("an expectation of no calls needs no reply, and this one has no order")
  }
}

fn Mock.add(
  edit self,
  kind: Kind,
  take pattern: Pattern,
  take answers: Script<Reply>,
  times: Times,
  after: [Id],
) -> Id fails SetupError {
  proved require answers.set_aside == 0

  wanted = workable_count(times, answers.length())
  earlier = @positions_of(after)

  @tallies.push(Tally.new(kind, pattern, wanted, earlier))
  @expectations.push(Expectation { pattern, script: answers })
  proof order.order_is_kept(old @tallies, @tallies)
  proof adding_is_sound(old @tallies, @tallies)
  id_at(@tallies, @tallies.size - 1)
}

// The range that `times` stands for, if it's possible and the script can answer its calls.
fn workable_count(times: Times, script_length: Size) -> Count fails SetupError {
  wanted = count_for(times, script_length) else fail :impossible_count
  if script_length == 0 and wanted.most != 0 { fail :no_replies }
  wanted
}

// The positions that an `after` stands for, if all its ids are this mock's own.
fn Mock.positions_of(self, after: [Id]) -> List<Size> fails SetupError {
  if after.first_where(id => not is_own(@tallies, id)) is some(id) { fail @error_for_bad(id) }
  after.map(id => loops.end_of(@tallies, id.index))
}

// The error for an id that isn't this mock's own.
fn Mock.error_for_bad(self, id: Id) -> SetupError {
  if id.index < @tallies.size { :foreign_expectation(id) } else { :unknown_expectation(id) }
}
