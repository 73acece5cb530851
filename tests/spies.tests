import doubles { Spy }
import ./text_mock { TextMock }

data Overdrawn { short_by: Int }

fn withdraw(edit balance: Int, cents: Int) -> Int {
  if cents > balance { fail Overdrawn { short_by: cents - balance } }
  balance -= cents
  balance
}

test "a spy runs the real function once for each call, and passes on how it ended" {
  var spy = Spy<Int, Int>.new(), balance = 10
  expect spy.call(3, cents => withdraw(edit balance, cents)) == 7
  expect spy.call(9, cents => withdraw(edit balance, cents)) fails Overdrawn { short_by: 2 }
  expect spy.call(3, cents => withdraw(edit balance, cents)) == 4
  expect balance == 4 and spy.calls() == [3, 9, 3]
  expect spy.log.map(recording => recording.observed) == [:returned(7), :failed, :returned(4)]
}

test "a spy can watch a function that has no arguments or result, and uses a port" {
  var spy = Spy<(), ()>.new()
  spy.call((), _ => Log.line("rung"))
  expect spy.log.size == 1 and Log.line.calls.size == 1
}

test "a spy can watch a mock, and passes on its failure" {
  var spy = Spy<Text, Int>.new(), mock = TextMock.new()
  mock.expect_calls("a", [1])
  words = """
    call 1, "x", was unexpected
      no pattern matched it
      the mock is waiting for #1 "a"
    """
  expect spy.call("x", call => mock.call(call, doubles.equal)) fails failure
    and "{failure}" == words
  expect spy.call("a", call => mock.call(call, doubles.equal)) == 1

  expect spy.calls() == ["x", "a"] and mock.calls() == ["x", "a"]
  expect spy.log.map(recording => recording.observed) == [:failed, :returned(1)]
  expect mock.problems() == [:unexpected_call(0)]
}
