// Runs far more calls, and a far longer sequence, than the other tests do.
import doubles { Mock }

type Subject = Mock<Int, Int, Int>
data WrongAnswer { run: Text }

fn many_calls(calls: Size) {
  var mock = Subject.new()
  for number in 0..10 { mock.stub(number, [0, 1, 2], ending: :start_over) }
  for index in 0..calls {
    reply = mock.call(index % 10, doubles.equal)
    if reply != index / 10 % 3 { fail WrongAnswer { run: "many calls" } }
  }

  mock.verify()

  // Two lines for the problem, a heading, and a line for each call.
  _ = mock.call(-1, doubles.equal) catch _ { 0 }
  if mock.report().lines().size != calls + 4 { fail WrongAnswer { run: "a long report" } }
}

fn long_sequence(steps: Size) {
  var mock = Subject.new()
  for step in 0..steps { mock.expect_next(step, [-step]) }
  for step in 0..steps {
    if mock.call(step, doubles.equal) != -step { fail WrongAnswer { run: "a long sequence" } }
  }

  mock.verify()
}

fn main() {
  start = Clock.monotonic()
  many_calls(1_000_000)
  middle = Clock.monotonic()
  long_sequence(10_000)
  Console.print("many calls: {middle - start}, a long sequence: {Clock.monotonic() - middle}")
}
