// What the tests of loops share. Calls are text, and are their own patterns.
import doubles { Mock, Step }

pub type Subject = Mock<Text, Int, Text>

// A step for each call, with one reply and the default count.
pub fn steps(calls: [Str]) -> List<Step<Text, Int>> {
  calls.map(call => Step<Text, Int>.new(call, [0]))
}

// Makes each call, as code that swallows failures would. An unexpected call's reply is none.
pub fn send(edit mock: Subject, calls: Str) -> ignorable List<Int?> {
  var replies = List<Int?>()
  for call in calls.words() {
    replies.push(some(mock.call(call, doubles.equal)) catch _ { none })
  }

  replies
}
