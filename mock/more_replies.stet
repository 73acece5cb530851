// Giving more replies to something that has already been set up.

part of doubles

// Puts more replies on the end of the script of a stub, an expectation or a step. None is skipped,
// even if the script had run out. Its ending and its count stay as they were, so one that was set
// up to take no calls refuses them.
pub fn Mock.add_replies(edit self, id: Id, take replies: List<Reply>) fails SetupError {
  spec is_given = not (old replies).is_empty()

  claim succeeds == (is_given and (old self).holds(id) and (old self).may_reply(id))
  claim if fails error {
    identical(self, old self) and match error {
      :no_replies => not is_given
      :unknown_expectation(bad) => is_given and bad == id and id.index >= @tallies.size
      :foreign_expectation(bad) =>
        is_given and bad == id and id.index < @tallies.size and not @holds(id)
      :forbidden_pattern(bad) => is_given and bad == id and @holds(id) and @forbids(id)
      :allows_no_calls(bad) =>
        is_given and bad == id and @holds(id) and not @forbids(id) and not @may_reply(id)
      else => false
    }
  }

  claim if succeeds { @has_extended(old self, id, old replies) }
  claim never panics

  if replies.is_empty() { fail :no_replies }
  if not is_own(@tallies, id) { fail @error_for_bad(id) }
  if @tallies[id.index].kind is :forbidden { fail :forbidden_pattern(id) }
  if @tallies[id.index].allows_no_calls() { fail :allows_no_calls(id) }

  @expectations[id.index].script.add(replies, answered: @tallies[id.index].calls)
}

spec fn Mock.forbids(self, id: Id) -> Bool { @tallies[id.index].kind is :forbidden }

// Whether an expectation was set up so that it could take a call.
spec fn Mock.may_reply(self, id: Id) -> Bool {
  tally = @tallies[id.index]
  not @forbids(id)
    and tally.count.goes_above_zero()
    and if tally.in_loop is some(group) { group.rounds.goes_above_zero() }
}

// Whether the only change since `before` is that one script has these replies on its end. It has
// kept its place, so it skips no reply and gives none again.
spec fn Mock.has_extended(self, before: Mock<Call, Reply, Pattern>, id: Id, more: [Reply]) -> Bool {
  @tallies == before.tallies
    and identical(@log, before.log)
    and @expectations.size == before.expectations.size
    and every index, was in before.expectations {
      now = @expectations[index]
      calls = calls_taken(@log, index)
      if index == id.index {
        identical(now.pattern, was.pattern)
          and identical(now.script.replies, was.script.replies + more)
          and now.script.ending == was.script.ending
          and now.script.reached(calls) == was.script.reached(calls)
      } else {
        identical(now, was)
      }
    }
}
