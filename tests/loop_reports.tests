import doubles { Rounds, Step, equal }
import ./errors { failure_of }
import ./text_mock { TextMock, database, reasons, send, steps }

test "a forgotten commit is one problem of the loop's, and holds up the close" {
  var mock = database()
  send(edit mock, "connect begin write commit begin write")
  unexpected = """
    call 7, "close", was unexpected
      #5 "close" matched it, but had to wait for #4 "commit"
    """
  expect failure_of(edit mock, "close", equal)
    == "{unexpected}\n  the mock is waiting for #4 \"commit\""
  expect "{mock.problems()}" == "[unexpected_call(6), too_few_calls(#4), too_few_calls(#5)]"
  expect mock.report() == """
    {unexpected}
    #4 "commit" wanted 1 call in round 2, and got 0
    #5 "close" wanted 1 call, and got 0
    the calls were:
      1. "connect" went to #1
      2. "begin" went to #2 in round 1
      3. "write" went to #3 in round 1
      4. "commit" went to #4 in round 1
      5. "begin" went to #2 in round 2
      6. "write" went to #3 in round 2
      7. "close" was unexpected
    """
}

fn only_reason(calls: Str) -> Text {
  var mock = database()
  mock.stub("begin", [0])
  reasons(mock, calls).join("\n")
}

test only_reason {
  "write"                                  => `#3 "write" matched it, but had to wait for #1 "connect"`
  "connect write"                          => `#3 "write" matched it, but had to wait for #2 "begin"`
  "connect begin begin"                    => `#2 "begin" matched it, but had to wait for #3 "write"`
  "connect begin write commit commit"      => `#4 "commit" matched it, but allows no more than 1 call in a round`
  "connect begin write commit write"       => `#3 "write" matched it, but had to come before #4 "commit"`
  "connect begin write commit close begin" => `#2 "begin" matched it, but had to come before #5 "close"`
}

test "a loop that hasn't begun is short of rounds, and is waited for by its first step" {
  var mock = database()
  mock.stub("begin", [0])
  send(edit mock, "connect")
  expect "{mock.problems()}" == "[too_few_rounds(#2), too_few_calls(#5)]"
  expect mock.report() == """
    the loop from #2 "begin" wanted at least 1 round, and got 0
    #5 "close" wanted 1 call, and got 0
    the calls were:
      1. "connect" went to #1
    """
  expect failure_of(edit mock, "ping", equal) is some(said)
    and said.ends_with("matched it\n  the mock is waiting for #2 \"begin\"")
}

fn shortfall(rounds: Rounds, calls: Str) -> Text {
  var mock = TextMock.new()
  mock.expect_loop([Step("a", [0]), Step("b", [0], times: :between(2, 3)), Step("c", [0])], rounds)
  send(edit mock, calls)
  expect mock.problems().size == 1
  mock.report().lines()[0]
}

test shortfall {
  :exactly(2), "a b b c"     => `the loop from #1 "a" wanted 2 rounds, and got 1`
  :between(2, 3), ""         => `the loop from #1 "a" wanted 2 to 3 rounds, and got 0`
  :exactly(3), "a b b c a b" => `#2 "b" wanted 2 to 3 calls in round 2, and got 1`
  :any_number, "a"           => `#2 "b" wanted 2 to 3 calls in round 1, and got 0`
}

test "a reason still gives the step's limit once another round has begun" {
  var mock = database()
  send(edit mock, "connect begin write commit commit begin")
  expect mock.report()
    .contains("#4 \"commit\" matched it, but allows no more than 1 call in a round")
}

test "having begun every round comes before any other reason of a first step" {
  var mock = TextMock.new()
  mock.expect_next_loop(
    [Step("a", [0], times: :at_least(1)), Step("b", [0], times: :at_most(1))],
    :at_most(1),
  )
  mock.expect_next("c", [0])
  mock.expect_loop(steps(["d", "e"]), :exactly(1))
  words = "matched it, but its loop allows no more than 1 round"
  expect reasons(mock, "a c a") == ["#1 \"a\" {words}"]
  expect reasons(mock, "d d") == ["#4 \"d\" {words}"]
}

test "a step of a loop that allows no rounds says so, before, at and after its place in a sequence" {
  var mock = TextMock.new()
  mock.expect_next("open", [1])
  mock.expect_next_loop(steps(["a", "b"]), each(:exactly(0), :at_most(0), :between(0, 0)))
  mock.expect_next("close", [2])
  for calls in ["b", "b open b", "b open b close b"] {
    expect reasons(mock, calls) == [`#3 "b" matched it, but its loop allows no more than 0 rounds`]
  }

  expect send(edit mock, "b open b close b") == [none, 1, none, 2, none]
}

test "allowing no rounds comes before a step's own count" {
  var mock = TextMock.new()
  mock.expect_loop([Step("a", [0]), Step("b", [0], times: :exactly(0))], :exactly(0))
  expect reasons(mock, "b") == [`#2 "b" matched it, but its loop allows no more than 0 rounds`]
}
