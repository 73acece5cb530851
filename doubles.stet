// Test doubles for any function, held as plain values. A test describes calls, replies and argument
// patterns with its own types, and threads a Mock through the code under test.

pub module

import ./rule { Tally }
import ./script { Script }

pub type Id = rule.Id
pub type Ending = script.Ending

// What became of a call.
pub type Outcome<Reply: Owned> = scripted(Id, Reply) | unexpected

pub data Entry<Call: Owned, Reply: Owned> { call: Call, outcome: Outcome<Reply> }

// The expectation that took this call, or none if it was unexpected.
pub fn Entry.expectation(self) -> Id? {
  match @outcome {
    :scripted(id, _) => id
    :unexpected => none
  }
}

// The failure of a call that no expectation took.
pub data UnexpectedCall { explanation: Text }

UnexpectedCall is Shown {
  fn text(self) -> Text { @explanation }
}

// A mistake in setting a mock up. The mock is left as it was.
pub type SetupError = no_replies

SetupError is Shown {
  fn text(self) -> Text {
    match self {
      :no_replies => "the script has no reply to give"
    }
  }
}

data Expectation<Pattern: Owned, Reply: Owned + Copy> { pattern: Pattern, script: Script<Reply> }

// A Pattern is data that describes some calls. It may be the same type as Call.
pub type Mock<Call: Owned + Copy + Shown, Reply: Owned + Copy, Pattern: Owned + Copy + Shown> {
  expectations: List<Expectation<Pattern, Reply>>,
  tallies: List<Tally>,  // One for each expectation.

  // Every call so far, oldest first.
  pub readonly log: List<Entry<Call, Reply>>,
}

// Every field is part of a mock's value, so other packages may compare two of them.
Mock is Equal

pub fn Mock.new() -> Mock<Call, Reply, Pattern> { Mock { expectations: [], tallies: [], log: [] } }

// Answers any number of matching calls from a script.
pub fn Mock.stub(
  edit self,
  take pattern: Pattern,
  take replies: List<Reply>,
  ending: Ending = :repeat_last,
) -> ignorable Id fails SetupError {
  if replies.is_empty() { fail :no_replies }
  @expectations.push(Expectation { pattern, script: Script { replies, ending } })
  @tallies.push(Tally {})
  Id { index: @tallies.size - 1 }
}

// Assigns a call to an expectation, logs it and returns its reply. `matches` says whether a pattern
// describes the call. A call that fails is logged too, and changes nothing else.
pub fn Mock.call(edit self, take call: Call, matches: fn(Pattern, Call) -> Bool) -> Reply
    fails UnexpectedCall {
  matched = @expectations.map(expectation => matches(expectation.pattern, call))
  id = rule.choose(matched) else {
    explanation = "call {@log.size + 1}, {call}, was unexpected"
    @log.push(Entry { call, outcome: :unexpected })
    fail UnexpectedCall { explanation }
  }

  edit tally = @tallies[id.index]
  reply = @expectations[id.index].script.reply(tally.calls) else panic("a stub has a reply")
  tally.calls += 1
  @log.push(Entry { call, outcome: :scripted(id, reply) })
  reply
}

// Every call so far, expected or not, oldest first.
pub fn Mock.calls(self) -> List<Call> { @log.map(entry => entry.call) }

// The calls that one expectation took, oldest first.
pub fn Mock.calls_to(self, id: Id) -> List<Call> {
  @log.filter(entry => entry.expectation() == id).map(entry => entry.call)
}

// The `matches` function for a mock whose patterns are the calls themselves.
pub fn equal<Call: Equal>(pattern: Call, call: Call) -> Bool { pattern == call }
