// Beyond five, reasons and waiting expectations are counted and not spelled out.
import doubles { equal }
import ./errors { failure_of }
import ./text_mock { TextMock, send }

fn one_call_too_many(expectations: Size) -> Text? {
  var mock = TextMock.new()
  for _ in 0..expectations { mock.expect_calls("a", [0]) }
  for _ in 0..expectations { send(edit mock, "a") }
  failure_of(edit mock, "a", equal)
}

test "five reasons are all spelled out" {
  expect one_call_too_many(5) == """
    call 6, "a", was unexpected
      #1 "a" matched it, but allows no more than 1 call
      #2 "a" matched it, but allows no more than 1 call
      #3 "a" matched it, but allows no more than 1 call
      #4 "a" matched it, but allows no more than 1 call
      #5 "a" matched it, but allows no more than 1 call
    """
}

test "of six that are full, the last is named" {
  expect one_call_too_many(6) == """
    call 7, "a", was unexpected
      #6 "a" matched it, but allows no more than 1 call
      and 5 more matched it, but couldn't take it
    """
}

test "of six that are forbidden, the first is named" {
  var mock = TextMock.new()
  for _ in 0..6 { mock.forbid("a") }
  expect failure_of(edit mock, "a", equal) == """
    call 1, "a", was unexpected
      #1 "a" matched it, but is forbidden
      and 5 more matched it, but couldn't take it
    """
}

test "the two reasons keep their order, and being too late goes with being full" {
  var mock = TextMock.new()
  gate = mock.expect_calls("gate", [0])
  for _ in 0..3 { mock.expect_calls("a", [0], after: [gate]) }
  for _ in 0..2 { mock.expect_calls("a", []) }
  late = mock.expect_calls("a", [0], times: :any_number)
  mock.expect_calls("b", [0], after: [late])
  send(edit mock, "b")

  reasons = """
    call 2, "a", was unexpected
      #2 "a" matched it, but had to wait for #1 "gate"
      #7 "a" matched it, but had to come before #8 "b"
      and 4 more matched it, but couldn't take it
    """
  expect failure_of(edit mock, "a", equal) == "{reasons}\n  the mock is waiting for #1 \"gate\""
  expect mock.report().starts_with("{reasons}\n#1 ")
  expect mock.log[1].outcome is :unexpected(refusals) and refusals.size == 6
}

fn write_or_read(step: Int) -> Str {
  if step % 2 == 0 { "write" } else { "read" }
}

fn sequence(steps: Size) -> TextMock {
  var mock = TextMock.new()
  for step in 0..steps { mock.expect_next(write_or_read(step), [0]) }
  mock
}

test "one repeated call in 200 steps is explained in a few lines" {
  var mock = sequence(200), calls = ""
  for step in 0..51 {
    send(edit mock, write_or_read(step))
    calls.add("\n  {step + 1}. \"{write_or_read(step)}\" went to #{step + 1}")
  }

  reasons = """
    call 52, "write", was unexpected
      #51 "write" matched it, but allows no more than 1 call
      #53 "write" matched it, but had to wait for #52 "read"
      and 98 more matched it, but couldn't take it
    """
  expect failure_of(edit mock, "write", equal)
    == "{reasons}\n  the mock is waiting for #52 \"read\""
  expect mock.report() == """
    {reasons}
    #52 "read" wanted 1 call, and got 0
    148 more expectations got no calls, and were waiting for earlier ones
    the calls were:{calls}
      52. "write" was unexpected
    """
  expect mock.problems().size == 150
  expect mock.log[51].outcome is :unexpected(refusals) and refusals.size == 100
}

test "five steps that are waiting are all listed" {
  expect sequence(6).report() == """
    #1 "write" wanted 1 call, and got 0
    #2 "read" wanted 1 call, and got 0
    #3 "write" wanted 1 call, and got 0
    #4 "read" wanted 1 call, and got 0
    #5 "write" wanted 1 call, and got 0
    #6 "read" wanted 1 call, and got 0
    there were no calls
    """
}

test "six steps that are waiting are counted" {
  expect sequence(7).report() == """
    #1 "write" wanted 1 call, and got 0
    6 more expectations got no calls, and were waiting for earlier ones
    there were no calls
    """
}

test "expectations in no order are all listed" {
  var mock = TextMock.new(), lines = ""
  for number in 1..=7 {
    mock.expect_calls("a", [0])
    lines.add("#{number} \"a\" wanted 1 call, and got 0\n")
  }

  expect mock.report() == "{lines}there were no calls"
}

test "the count comes after the last that's listed, and leaves out an optional step" {
  var mock = sequence(6)
  mock.expect_next("seek", [0], times: :any_number)
  expect not mock.report().contains("more expectations")

  mock.expect_next("close", [0])
  mock.expect_calls("ping", [0])
  expect mock.report() == """
    #1 "write" wanted 1 call, and got 0
    #9 "ping" wanted 1 call, and got 0
    6 more expectations got no calls, and were waiting for earlier ones
    there were no calls
    """
}
