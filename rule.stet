// The rule that assigns a call to an expectation. It sees only which patterns matched, so it's the
// same code whatever the test's types are.

// Names an expectation by its position in its mock, so use it only with that mock or a copy of it.
pub data Id { index: Size }

Id is Shown {
  fn text(self) -> Text { "#{@index + 1}" }
}

// What the rule knows about an expectation.
pub data Tally { calls: Size = 0 }

// Returns the expectation that takes a call, given whether each one's pattern matches it.
pub fn choose(matched: [Bool]) -> Id? { Id { index: try matched.find(true) } }
