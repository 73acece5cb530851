// What a mock's log holds, and the ways to read it.

part of doubles

// What became of a call. An unexpected one has no refusals if no pattern matched it.
pub type Outcome<Reply: Owned> =
  | scripted(Id, Reply)
  | passed_on(Id, Observed<Reply>)
  | unexpected(List<Refusal>)

// A call has a round, counted from 1, just if a step of a loop took it.
pub data Entry<Call: Owned, Reply: Owned> {
  call: Call,
  outcome: Outcome<Reply>,
  round: Size? = none,
}

// The expectation that took this call, or none if it was unexpected.
pub fn Entry.expectation(self) -> Id? {
  // The mock's claims count calls by this, so a call that was passed on mustn't be left out.
  claim (result is none) == (@outcome is :unexpected(_))
  claim if @outcome is :scripted(id, _) | :passed_on(id, _) { result == id }

  match @outcome {
    :scripted(id, _) | :passed_on(id, _) => id
    :unexpected(_) => none
  }
}

// Every call so far, expected or not, oldest first.
pub fn Mock.calls(self) -> List<Call> {
  claim result.size == @log.size
  claim every index, entry in @log { identical(result[index], entry.call) }
  claim never panics

  @log.map(entry => entry.call)
}

// The calls that one expectation took, oldest first.
pub fn Mock.calls_to(self, id: Id) -> List<Call> {
  // An empty answer for another mock's id could pass for "never called".
  require is_own(@tallies, id)
  spec taken =
    @log.filter(entry => entry.outcome is :scripted(to, _) | :passed_on(to, _) and to == id)

  claim result.size == calls_taken(@log, id.index)
  claim identical(result, taken.map(entry => entry.call))
  claim never panics

  @log.filter(entry => entry.expectation()?.index == id.index).map(entry => entry.call)
}

// How many rounds have begun in the loop that has this step, whether or not the last is finished.
pub fn Mock.rounds_begun(self, step: Id) -> Size {
  // A 0 for any other id could pass for "never went round".
  require is_own(@tallies, step) and @tallies[step.index].in_loop is not none

  // It's the highest round that the log gives any of the loop's steps.
  claim every entry in @log {
    if entry.expectation() is some(id)
        and first_of(@tallies, id.index) == first_of(@tallies, step.index) {
      entry.round is some(round) and round <= result
    }
  }

  claim result == 0 or calls_in(@log, first_of(@tallies, step.index), result) > 0
  claim never panics

  @tallies[step.index].round
}
