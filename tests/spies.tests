import doubles { Spy }

data Overdrawn { short_by: Int }

fn withdraw(edit balance: Int, cents: Int) -> Int {
  if cents > balance { fail Overdrawn { short_by: cents - balance } }
  balance -= cents
  balance
}

test "a spy runs the real function once for each call, and passes on how it ended" {
  var spy = Spy<Int, Int>.new(), balance = 10
  expect spy.call(3, cents => withdraw(edit balance, cents)) == 7
  expect spy.call(9, cents => withdraw(edit balance, cents)) fails Overdrawn { short_by: 2 }
  expect spy.call(3, cents => withdraw(edit balance, cents)) == 4
  expect balance == 4 and spy.calls() == [3, 9, 3]
  expect spy.log.map(recording => recording.observed) == [:returned(7), :failed, :returned(4)]
}

test "a spy can watch a function that has no arguments or result, and uses a port" {
  var spy = Spy<(), ()>.new()
  spy.call((), _ => Log.line("rung"))
  expect spy.log.size == 1 and Log.line.calls.size == 1
}
