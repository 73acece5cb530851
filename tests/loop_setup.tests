import doubles { Id, Rounds, Step }
import ./text_mock { TextMock, send, steps }

test "each step has its own id, pattern and replies, and they're a sequence" {
  var mock = TextMock.new()
  mock.expect_next("connect", [1])
  ids = mock.expect_next_loop([Step("begin", [2]), Step("write", [3, 4], times: :at_least(1))])
  expect "{ids}" == "[#2, #3]"
  expect send(edit mock, "begin connect write begin write write") == [none, 1, none, 2, 3, 4]
  expect mock.calls_to(ids[1]) == ["write", "write"]
}

// The words of a loop's refusal, which has to leave the mock as it was.
fn refusal(body: [Step<Text, Int>], rounds: Rounds = :at_least(1), after: [Id] = []) -> Text {
  var mock = TextMock.new()
  mock.expect_next("connect", [0])
  before = copy mock
  mock.expect_loop(body, rounds, after) catch error {
    expect mock == before
    expect mock.expect_next("close", [0]).index == 1
    return "{error}"
  }

  "none"
}

fn ids_from_elsewhere() -> List<Id> {
  var other = TextMock.new()
  other.expect_loop(steps(["open", "close"]))
}

test "a loop must begin with a step that needs a call" {
  words = "a loop must begin with a step that needs a call"
  expect refusal([]) == words
  expect refusal([Step("begin", [0], times: :at_most(1)), Step("commit", [0])]) == words
}

test "a loop whose third step can't work adds none of its steps" {
  expect refusal(steps(["begin", "write"]) + [Step("commit", [])])
    == "the script has no reply to give"
  expect refusal(steps(["begin", "write"]) + [Step("commit", [0], times: :between(2, 1))])
    == "the least number of calls is more than the most"
}

test "a loop's count of rounds has to be possible" {
  expect refusal(steps(["a"]), :between(3, 2)) == "the least number of rounds is more than the most"
  expect refusal(steps(["a"]), :between(2, 2)) == "none"
}

test "a loop can't come after another mock's id" {
  ids = ids_from_elsewhere()
  expect refusal(steps(["a"]), after: [ids[0]]) == "#1 belongs to another mock"
  expect refusal(steps(["a"]), after: [ids[1]]) == "this mock has no expectation #2"
}

test "a loop's steps are checked first, then its rounds, and then its ids" {
  ids = ids_from_elsewhere()
  optional = Step<Text, Int>.new("a", [0], times: :any_number)
  expect refusal([optional, Step("b", [])], :between(3, 2), ids).contains("no reply")
  expect refusal([optional], :between(3, 2), ids).contains("must begin")
  expect refusal(steps(["a"]), :between(3, 2), ids).contains("rounds")
}
