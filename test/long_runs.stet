// Runs far more calls, and a far longer sequence, than the other tests do.
import doubles { Mock, Step }

type Subject = Mock<Int, Int, Int>
data WrongAnswer { run: Text }

fn many_calls(calls: Size) {
  var mock = Subject.new()
  for number in 0..10 { mock.stub(number, [0, 1, 2], ending: :start_over) }
  for index in 0..calls {
    reply = mock.call(index % 10, doubles.equal)
    if reply != index / 10 % 3 { fail WrongAnswer { run: "many calls" } }
  }

  mock.verify()

  // Two lines for the problem, a heading, and a line for each call.
  _ = mock.call(-1, doubles.equal) catch _ { 0 }
  if mock.report().lines().size != calls + 4 { fail WrongAnswer { run: "a long report" } }
}

fn long_sequence(steps: Size) {
  var mock = Subject.new()
  for step in 0..steps { mock.expect_next(step, [-step]) }
  for step in 0..steps {
    if mock.call(step, doubles.equal) != -step { fail WrongAnswer { run: "a long sequence" } }
  }

  mock.verify()
}

// The code skips the first of 4,001 steps, so half of the others refuse each of its calls.
fn skipped_step() {
  var mock = Mock<Text, Int, Text>.new()
  calls = List.filled_by(4_000, index => if index % 2 == 0 { "write" } else { "read" })
  mock.expect_next("reset", [0])
  for call in calls { mock.expect_next(call, [0]) }

  var reasons = List<Text>(), listed = List<Text>()
  for index, call in calls {
    _ = mock.call(call, doubles.equal) catch _ { 0 }
    reasons.push("call {index + 1}, \"{call}\", was unexpected")
    reasons.push("  #{index % 2 + 2} \"{call}\" matched it, but had to wait for #1 \"reset\"")
    reasons.push("  and 1999 more matched it, but couldn't take it")
    listed.push("  {index + 1}. \"{call}\" was unexpected")
  }

  expected = """
    {reasons.join("\n")}
    #1 "reset" wanted 1 call, and got 0
    4000 more expectations got no calls, and were waiting for earlier ones
    the calls were:
    {listed.join("\n")}
    """
  report = mock.report()
  if report != expected or report.lines().size != 16_003 or report.size >= 1_000_000 {
    fail WrongAnswer { run: "a skipped step" }
  }
}

// Makes 250,000 rounds in batches, and times each batch.
fn many_rounds() {
  var mock = Mock<Text, Int, Text>.new(), times = List<Duration>()
  mock.expect_next("connect", [0])
  ids = mock.expect_next_loop([
    Step("begin", [0]),
    Step("write", [0], times: :at_least(1)),
    Step("commit", [0]),
  ])
  mock.expect_next("close", [0])

  _ = mock.call("connect", doubles.equal)
  for _ in 0..250 {
    start = Clock.monotonic()
    for _ in 0..1_000 {
      for call in ["begin", "write", "write", "commit"] { _ = mock.call(call, doubles.equal) }
    }

    times.push(Clock.monotonic() - start)
  }

  _ = mock.call("close", doubles.equal)
  mock.verify()
  if mock.rounds_begun(ids[0]) != 250_000 or mock.calls_to(ids[1]).size != 500_000 {
    fail WrongAnswer { run: "many rounds" }
  }

  // A busy machine can slow any batch, so this compares the fastest at each end. If a call's cost
  // grew with the log, the late one would take over a hundred times as long.
  early = times.first_items(25).sorted()[0]
  late = times.last_items(25).sorted()[0]
  Console.print("1,000 early rounds: {early}, 1,000 late rounds: {late}")
  if late > early * 5 { fail WrongAnswer { run: "a late round" } }
}

// Adds each reply just before it's needed, and asks for it twice, so the script keeps running out.
fn many_additions(additions: Size) {
  var mock = Subject.new()
  id = mock.stub(0, [-1])
  _ = mock.call(0, doubles.equal)
  for reply in 0..additions {
    mock.add_replies(id, [reply])
    for _ in 0..2 {
      if mock.call(0, doubles.equal) != reply { fail WrongAnswer { run: "many additions" } }
    }
  }

  mock.verify()
}

fn main() {
  start = Clock.monotonic()
  many_calls(1_000_000)
  middle = Clock.monotonic()
  long_sequence(10_000)
  Console.print("many calls: {middle - start}, a long sequence: {Clock.monotonic() - middle}")
  skipped_step()
  many_rounds()
  many_additions(1_000_000)
}
