import doubles { Rounds, Step }
import sim
import tasks
import ./text_mock { TextMock, send, steps }

fn rounds_of(mock: TextMock) -> List<Size?> { mock.log.map(entry => entry.round) }

test "a loop goes round as often as the code does" {
  var mock = TextMock.new()
  ids = mock.expect_loop(steps(["begin", "write", "commit"]))
  expect mock.rounds_begun(ids[0]) == 0 and mock.verify() fails _

  send(edit mock, "begin write commit begin")
  expect ids.all(id => mock.rounds_begun(id) == 2) and mock.verify() fails _

  send(edit mock, "write commit")
  expect mock.verify() succeeds
  expect rounds_of(mock) == [1, 1, 1, 2, 2, 2]
  expect mock.calls_to(ids[1]) == ["write", "write"]
}

test "the steps can't come in any order" {
  var mock = TextMock.new()
  mock.expect_loop(steps(["begin", "write", "commit"]))
  expect send(edit mock, "commit write begin begin write") == [none, none, 0, none, 0]
  expect rounds_of(mock) == [none, none, 1, none, 1]
}

test "a call to the first step stays in the latest round while there's room" {
  var mock = TextMock.new()
  mock.expect_loop([Step("a", [0], times: :between(1, 2))])
  send(edit mock, "a a a")
  expect rounds_of(mock) == [1, 1, 2] and mock.verify() succeeds
}

test "the first step begins a round once a later step has closed it" {
  var mock = TextMock.new()
  mock.expect_loop([Step("a", [0], times: :at_least(1)), Step("b", [0], times: :at_most(1))])
  send(edit mock, "a a b a a a b")
  expect rounds_of(mock) == [1, 1, 1, 2, 2, 2, 2] and mock.verify() succeeds
}

// Which numbers of rounds verify, of 0 to 4.
fn rounds_that_verify(rounds: Rounds) -> List<Int> {
  var mock = TextMock.new(), verified = List<Int>()
  mock.expect_loop(steps(["a", "b"]), rounds)
  for done in 0..=4 {
    if mock.report() == "" { verified.push(done) }
    send(edit mock, "a b")
  }

  verified
}

test rounds_that_verify {
  :exactly(0)    => [0]
  :exactly(2)    => [2]
  :at_least(3)   => [3, 4]
  :at_most(2)    => [0, 1, 2]
  :between(1, 3) => [1, 2, 3]
  :any_number    => [0, 1, 2, 3, 4]
}

test "a step wants one call in a round, unless it asks for its whole script" {
  var mock = TextMock.new()
  mock.expect_loop([Step("a", [1, 2]), Step("b", [3, 4], :whole_script, :start_over)])
  expect send(edit mock, "a b b a b b a b b") == [1, 3, 4, 2, 3, 4, 2, 3, 4]
  expect mock.verify() succeeds
}

data Broken {}

test "a call that's passed on has its round, and one that can't be begins none" {
  var mock = TextMock.new()
  ids = mock.expect_loop([Step("a", [1], ending: :pass_on)])
  expect send(edit mock, "a a") == [1, none] and mock.rounds_begun(ids[0]) == 1
  expect mock.call_through("a", doubles.equal, _ => 7) == 7
  expect mock.call_through("a", doubles.equal, _ => fail Broken {}) fails Broken {}
  expect rounds_of(mock) == [1, none, 2, 3]
}

test "rounds_begun stops the test for an id that isn't a step of this mock" {
  var mock = TextMock.new(), other = TextMock.new()
  mock.expect_loop(steps(["a"]))
  id = each(mock.expect_calls("b", [0]), other.expect_loop(steps(["c"]))[0])
  sim.allow_panics(1)
  expect tasks.isolated(() => mock.rounds_begun(id)) fails tasks.StopReport { .. }
}
