import doubles { Step }
import ./text_mock { TextMock, database, reasons, send, steps }

test "a loop goes round between the steps on either side of it" {
  var mock = database()
  send(edit mock, "connect begin write write commit begin write commit close")
  expect mock.report() == ""
  write = mock.log[2].expectation() else panic("the call was expected")
  expect "{write}" == "#3" and mock.calls_to(write).size == 3
  expect mock.rounds_begun(write) == 2
  expect mock.log.map(entry => entry.round) == [none, 1, 1, 1, 1, 2, 2, 2, none]
}

// Two rounds of "charge" and "sleep", and then a last "charge".
fn retries() -> TextMock {
  var mock = TextMock.new()
  mock.expect_next_loop([Step("charge", [1, 2]), Step("sleep", [0])], rounds: :exactly(2))
  mock.expect_next("charge", [3])
  mock
}

test "a call goes past a loop that has had its rounds" {
  var mock = retries()
  expect send(edit mock, "charge sleep charge sleep charge") == [1, 0, 2, 0, 3]
  expect mock.report() == ""
  expect reasons(mock, "charge") == [
    `#1 "charge" matched it, but its loop allows no more than 2 rounds`,
    `#3 "charge" matched it, but allows no more than 1 call`,
  ]
}

test "an unfinished round holds up the next round and what follows, and no reply is used up" {
  var mock = retries()
  expect reasons(mock, "charge charge") == [
    `#1 "charge" matched it, but had to wait for #2 "sleep"`,
    `#3 "charge" matched it, but had to wait for #2 "sleep"`,
  ]
  expect send(edit mock, "charge charge sleep charge") == [1, none, 0, 2]
}

test "a loop with rounds left takes a call that a later expectation also matches" {
  var mock = TextMock.new()
  mock.expect_next_loop([Step("charge", [1]), Step("sleep", [0])])
  mock.expect_next("charge", [3])
  expect send(edit mock, "charge sleep charge") == [1, 0, 1] and mock.verify() fails _
}

// "reset", then any number of rounds of "select" and "poll", then "read".
fn sensor() -> TextMock {
  var mock = TextMock.new()
  mock.expect_next("reset", [0])
  mock.expect_next_loop(
    [Step("select", [0]), Step("poll", [1, 2, 3], times: :between(1, 2), ending: :start_over)],
    rounds: :any_number,
  )
  mock.expect_next("read", [0])
  mock
}

test "order carries through a loop that's skipped, and the loop is then closed" {
  var mock = sensor()
  expect reasons(mock, "read") == [`#4 "read" matched it, but had to wait for #1 "reset"`]
  send(edit mock, "reset read")
  expect mock.report() == ""
  expect reasons(mock, "select") == [`#2 "select" matched it, but had to come before #4 "read"`]
  expect reasons(mock, "poll") == [`#3 "poll" matched it, but had to come before #4 "read"`]
}

test "a step's replies run on from round to round" {
  var mock = sensor()
  expect send(edit mock, "reset select poll select poll poll select poll read")
    == [0, 0, 1, 0, 2, 3, 0, 1, 0]
  expect mock.report() == ""
}

test "to come after any step is to come after its whole loop, and no other" {
  var mock = TextMock.new()
  files = mock.expect_loop(steps(["open", "close"]))
  mock.expect_loop(steps(["lock", "unlock"]))
  mock.expect_calls("done", [0], after: [files[0]])
  expect reasons(mock, "open done") == [`#5 "done" matched it, but had to wait for #2 "close"`]
  send(edit mock, "open lock close open close done unlock")
  expect mock.report() == ""
}

test "waiting for a loop that's short of rounds is waiting for its first step" {
  var mock = TextMock.new()
  files = mock.expect_loop(steps(["open", "close"]), rounds: :at_least(2))
  mock.expect_loop(steps(["lock", "unlock"]), after: [files[0]])
  expect reasons(mock, each("lock", "open close lock"))
    == [`#3 "lock" matched it, but had to wait for #1 "open"`]
  expect reasons(mock, "open close open close lock open")
    == [`#1 "open" matched it, but had to come before #3 "lock"`]
}

test "what's added after a round has begun waits for that round" {
  var mock = TextMock.new()
  mock.expect_loop(steps(["open", "close"]), rounds: :any_number)
  send(edit mock, "open")
  mock.expect_next("done", [1])
  expect send(edit mock, "done close done open") == [none, 0, 1, none]
}
