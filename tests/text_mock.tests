// A mock that many tests share. Its calls are text, and are their own patterns.
import doubles { Mock, Step, equal }
import ./errors { failure_of }

pub type TextMock = Mock<Text, Int, Text>

// A step for each call, with one reply and the default count.
pub fn steps(calls: [Str]) -> List<Step<Text, Int>> {
  calls.map(call => Step<Text, Int>.new(call, [0]))
}

// Makes each call, as code that swallows failures would. An unexpected call's reply is none.
pub fn send(edit mock: TextMock, calls: Str) -> ignorable List<Int?> {
  var replies = List<Int?>()
  for call in calls.words() {
    replies.push(some(mock.call(call, equal)) catch _ { none })
  }

  replies
}

// Makes each call with a real function that returns 99, and counts the times that it runs.
pub fn send_through(edit mock: TextMock, calls: Str, edit runs: Int) -> List<Int> {
  calls.words().map(call => mock.call_through(call, equal, _ => {
    runs += 1
    99
  }))
}

// "connect", then a loop of "begin", "write" (at least one call) and "commit", then "close".
pub fn database() -> TextMock {
  var mock = TextMock.new()
  mock.expect_next("connect", [0])
  mock.expect_next_loop([
    Step("begin", [0]),
    Step("write", [0], times: :at_least(1)),
    Step("commit", [0]),
  ])
  mock.expect_next("close", [0])
  mock
}

// The reasons that are given for the last of these calls, which has to be unexpected.
pub fn reasons(take mock: TextMock, calls: Str) -> List<Text> {
  (earlier, last) = " {calls}".cut_last(' ')
  send(edit mock, earlier)
  said = failure_of(edit mock, last else "", equal) else panic("the last call was taken")
  said.lines().filter(line => line.contains("matched it")).map(line => "{line.trim_prefix("  ")}")
}
