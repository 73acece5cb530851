// The ways that README.md says a mock can mislead a test.
import doubles { Step }
import ./text_mock { TextMock, send, send_through }

port Db {
  run(statement: Str) -> Int?
}

type FakeDb { mock: TextMock }

FakeDb is Db {
  fn run(edit self, statement: Str) -> Int? {
    some(@mock.call(statement, doubles.equal)) catch _ { none }
  }
}

test "a fake behind a port holds a copy, so the original mock sees none of the calls" {
  var mock = TextMock.new()
  mock.forbid("drop")
  with Db = FakeDb { mock } {
    expect Db.run("drop") is none
    expect Db.mock.report() == """
      call 1, "drop", was unexpected
        #1 "drop" matched it, but is forbidden
      the calls were:
        1. "drop" was unexpected
      """
  }

  expect mock.calls().is_empty() and mock.report() == ""
}

test "an expectation with no upper limit takes the calls meant for a later one like it" {
  var mock = TextMock.new()
  mock.expect_next("a", [1], times: :at_least(1))
  mock.expect_next("a", [2])
  expect send(edit mock, "a a a") == [1, 1, 1]
  expect mock.report().lines()[0] == `#2 "a" wanted 1 call, and got 0`
}

test "an expectation with an exact count leaves the next call to a later one like it" {
  var mock = TextMock.new()
  mock.expect_next("a", [1], times: :exactly(2))
  mock.expect_next("a", [2])
  expect send(edit mock, "a a a") == [1, 1, 2]
  expect mock.verify() succeeds
}

test "added replies can meet an expectation that passes on, so the real function never runs" {
  var mock = TextMock.new(), runs = 0
  mock.add_replies(mock.expect_calls("a", [1], ending: :pass_on), [2])
  expect send_through(edit mock, "a a", edit runs) == [1, 2]
  expect runs == 0 and mock.verify() succeeds
}

test "if a retry's sleep is optional, code that never sleeps verifies" {
  var mock = TextMock.new()
  ids = mock.expect_loop([Step("charge", [1, 2, 3]), Step("sleep", [0], times: :at_most(1))])
  expect send(edit mock, "charge charge charge") == [1, 2, 3]
  expect mock.rounds_begun(ids[0]) == 3 and mock.verify() succeeds
}
