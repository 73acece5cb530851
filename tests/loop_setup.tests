import doubles { Id, Rounds, Step }
import ./errors { setup_error }
import ./text_mock { TextMock, send, steps }

test "each step has its own id, pattern and replies, and they're a sequence" {
  var mock = TextMock.new()
  mock.expect_next("connect", [1])
  ids = mock.expect_next_loop([Step("begin", [2]), Step("write", [3, 4], times: :at_least(1))])
  expect "{ids}" == "[#2, #3]"
  expect send(edit mock, "begin connect write begin write write") == [none, 1, none, 2, 3, 4]
  expect mock.calls_to(ids[1]) == ["write", "write"]
}

// Tries to add this loop to a mock that has one expectation, and returns what its error says.
fn loop_error(body: [Step<Text, Int>], rounds: Rounds = :at_least(1), after: [Id] = []) -> Text? {
  var mock = TextMock.new()
  mock.expect_next("connect", [0])
  said = try setup_error(edit mock, it => it.expect_loop(body, rounds, after))
  expect mock.expect_next("close", [0]).index == 1
  said
}

fn ids_from_elsewhere() -> List<Id> {
  var other = TextMock.new()
  other.expect_loop(steps(["open", "close"]))
}

test "a loop must begin with a step that needs a call" {
  words = "a loop must begin with a step that needs a call"
  expect loop_error([]) == words
  expect loop_error([Step("begin", [0], times: :at_most(1)), Step("commit", [0])]) == words
}

test "a loop whose third step can't work adds none of its steps" {
  expect loop_error(steps(["begin", "write"]) + [Step("commit", [])])
    == "the script has no reply to give"
  expect loop_error(steps(["begin", "write"]) + [Step("commit", [0], times: :between(2, 1))])
    == "the least number of calls is more than the most"
}

test "a loop's count of rounds has to be possible" {
  expect loop_error(steps(["a"]), :between(3, 2))
    == "the least number of rounds is more than the most"
  expect loop_error(steps(["a"]), :between(2, 2)) is none
}

test "a loop can't come after another mock's id" {
  ids = ids_from_elsewhere()
  expect loop_error(steps(["a"]), after: [ids[0]]) == "#1 belongs to another mock"
  expect loop_error(steps(["a"]), after: [ids[1]]) == "this mock has no expectation #2"
}

test "a loop's steps are checked first, then its rounds, and then its ids" {
  ids = ids_from_elsewhere()
  optional = Step<Text, Int>.new("a", [0], times: :any_number)
  expect loop_error([optional, Step("b", [])], :between(3, 2), ids)
    == "the script has no reply to give"
  expect loop_error([optional], :between(3, 2), ids)
    == "a loop must begin with a step that needs a call"
  expect loop_error(steps(["a"]), :between(3, 2), ids)
    == "the least number of rounds is more than the most"
}
