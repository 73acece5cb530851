// Fetches the words that a mock fails with, for tests to compare.
import doubles { Mock }

// Makes a call, and returns what its failure says, or none if the mock takes it.
pub fn failure_of<Call: Owned + Copy + Shown, Reply: Owned + Copy, Pattern: Owned + Copy + Shown>(
  edit mock: Mock<Call, Reply, Pattern>,
  take call: Call,
  matches: fn(Pattern, Call) -> Bool,
) -> Text? {
  _ = mock.call(call, matches) catch failure {
    expect "{failure}" == failure.explanation
    return failure.explanation
  }

  none
}
