// Fetches the words that a mock fails with, for tests to compare.
import doubles { Mock, SetupError }

// Makes a call, and returns what its failure says, or none if the mock takes it.
pub fn failure_of<Call: Owned + Copy + Shown, Reply: Owned + Copy, Pattern: Owned + Copy + Shown>(
  edit mock: Mock<Call, Reply, Pattern>,
  take call: Call,
  matches: fn(Pattern, Call) -> Bool,
) -> Text? {
  _ = mock.call(call, matches) catch failure {
    expect "{failure}" == failure.explanation
    return failure.explanation
  }

  none
}

// Makes a setup call, and returns what its error says, or none if it succeeds. One that fails has
// to leave the mock as it was.
pub fn setup_error<AnyMock: Owned + Copy + Equal, Added>(
  edit mock: AnyMock,
  set_up: fn(edit AnyMock) -> Added fails SetupError,
) -> Text? {
  before = copy mock
  _ = set_up(edit mock) catch error {
    expect mock == before
    return "{error}"
  }

  none
}
