// Explanations that are shortened: beyond five of a kind, things are counted and not spelled out.
import doubles { Mock, NotVerified, Rounds, equal }
import ./errors { failure_of }
import ./shop { Gateway, matches }
import ./text_mock { TextMock, reasons, send, steps }

fn write_or_read(step: Int) -> Str {
  if step % 2 == 0 { "write" } else { "read" }
}

fn sequence(steps: Size) -> TextMock {
  var mock = TextMock.new()
  for step in 0..steps { mock.expect_next(write_or_read(step), [0]) }
  mock
}

// "reset", and then loops of "a" and "b".
fn loops_after_reset(loops: Size, rounds: Rounds = :at_least(1)) -> TextMock {
  var mock = TextMock.new()
  mock.expect_next("reset", [0])
  for _ in 0..loops { mock.expect_next_loop(steps(["a", "b"]), rounds) }
  mock
}

// The reasons that a call was unexpected.

fn one_call_too_many(expectations: Size) -> Text? {
  var mock = TextMock.new()
  for _ in 0..expectations { mock.expect_calls("a", [0]) }
  for _ in 0..expectations { send(edit mock, "a") }
  failure_of(edit mock, "a", equal)
}

test "five reasons are all spelled out" {
  expect one_call_too_many(5) == """
    call 6, "a", was unexpected
      #1 "a" matched it, but allows no more than 1 call
      #2 "a" matched it, but allows no more than 1 call
      #3 "a" matched it, but allows no more than 1 call
      #4 "a" matched it, but allows no more than 1 call
      #5 "a" matched it, but allows no more than 1 call
    """
}

test "of six that are full, the last is named" {
  expect one_call_too_many(6) == """
    call 7, "a", was unexpected
      #6 "a" matched it, but allows no more than 1 call
      and 5 more matched it, but couldn't take it
    """
}

test "of six that are forbidden, the first is named" {
  var mock = TextMock.new()
  for _ in 0..6 { mock.forbid("a") }
  expect failure_of(edit mock, "a", equal) == """
    call 1, "a", was unexpected
      #1 "a" matched it, but is forbidden
      and 5 more matched it, but couldn't take it
    """
}

test "the two reasons keep their order, and being too late goes with being full" {
  var mock = TextMock.new()
  gate = mock.expect_calls("gate", [0])
  for _ in 0..3 { mock.expect_calls("a", [0], after: [gate]) }
  for _ in 0..2 { mock.expect_calls("a", []) }
  late = mock.expect_calls("a", [0], times: :any_number)
  mock.expect_calls("b", [0], after: [late])
  send(edit mock, "b")

  unexpected = """
    call 2, "a", was unexpected
      #2 "a" matched it, but had to wait for #1 "gate"
      #7 "a" matched it, but had to come before #8 "b"
      and 4 more matched it, but couldn't take it
    """
  expect failure_of(edit mock, "a", equal) == "{unexpected}\n  the mock is waiting for #1 \"gate\""
  expect mock.report().starts_with("{unexpected}\n#1 ")
  expect mock.log[1].outcome is :unexpected(refusals) and refusals.size == 6
}

test "among many reasons, having no more rounds counts as being full" {
  expect reasons(loops_after_reset(7, :exactly(1)), "reset a b a b a a") == [
    `#6 "a" matched it, but its loop allows no more than 1 round`,
    `#8 "a" matched it, but had to wait for #7 "b"`,
    "and 5 more matched it, but couldn't take it",
  ]
}

test "among many reasons, any step of a loop that allows no rounds counts as being full" {
  var mock = loops_after_reset(5, :exactly(0))
  mock.expect_next("b", [0])
  expect reasons(mock, "b") == [
    `#11 "b" matched it, but its loop allows no more than 0 rounds`,
    `#12 "b" matched it, but had to wait for #1 "reset"`,
    "and 4 more matched it, but couldn't take it",
  ]
}

// The expectations in a report that are waiting for another.

test "five steps that are waiting are all listed" {
  expect sequence(6).report() == """
    #1 "write" wanted 1 call, and got 0
    #2 "read" wanted 1 call, and got 0
    #3 "write" wanted 1 call, and got 0
    #4 "read" wanted 1 call, and got 0
    #5 "write" wanted 1 call, and got 0
    #6 "read" wanted 1 call, and got 0
    there were no calls
    """
}

test "six steps that are waiting are counted" {
  expect sequence(7).report() == """
    #1 "write" wanted 1 call, and got 0
    6 more expectations got no calls, and were waiting for earlier ones
    there were no calls
    """
}

test "expectations in no order are all listed" {
  var mock = TextMock.new(), lines = ""
  for number in 1..=7 {
    mock.expect_calls("a", [0])
    lines.add("#{number} \"a\" wanted 1 call, and got 0\n")
  }

  expect mock.report() == "{lines}there were no calls"
}

test "the count comes after the last that's listed, and leaves out an optional step" {
  var mock = sequence(6)
  mock.expect_next("seek", [0], times: :any_number)
  expect not mock.report().contains("more expectations")

  mock.expect_next("close", [0])
  mock.expect_calls("ping", [0])
  expect mock.report() == """
    #1 "write" wanted 1 call, and got 0
    #9 "ping" wanted 1 call, and got 0
    6 more expectations got no calls, and were waiting for earlier ones
    there were no calls
    """
}

test "a loop that's waiting counts as one expectation in a long report" {
  expect loops_after_reset(6).report() == """
    #1 "reset" wanted 1 call, and got 0
    6 more expectations got no calls, and were waiting for earlier ones
    there were no calls
    """
  expect loops_after_reset(5).report().count("the loop from") == 5
}

// What a call's failure says that the mock is waiting for.

test "the five that were added first are named, and the report still lists them all" {
  var mock = TextMock.new()
  for call in "a b c d e f g".words() { mock.expect_calls(call, [0]) }
  expect failure_of(edit mock, "x", equal) == """
    call 1, "x", was unexpected
      no pattern matched it
      the mock is waiting for #1 "a"
      the mock is waiting for #2 "b"
      the mock is waiting for #3 "c"
      the mock is waiting for #4 "d"
      the mock is waiting for #5 "e"
      and is waiting for 2 more
    """
  expect mock.report().count("wanted 1 call, and got 0") == 7

  send(edit mock, "b")
  expect failure_of(edit mock, "x", equal) == """
    call 3, "x", was unexpected
      no pattern matched it
      the mock is waiting for #1 "a"
      the mock is waiting for #3 "c"
      the mock is waiting for #4 "d"
      the mock is waiting for #5 "e"
      the mock is waiting for #6 "f"
      and is waiting for 1 more
    """

  send(edit mock, "a")
  expect failure_of(edit mock, "x", equal) == """
    call 5, "x", was unexpected
      no pattern matched it
      the mock is waiting for #3 "c"
      the mock is waiting for #4 "d"
      the mock is waiting for #5 "e"
      the mock is waiting for #6 "f"
      the mock is waiting for #7 "g"
    """
}

test "a loop counts as one, and what's itself waiting isn't counted" {
  var mock = TextMock.new()
  for _ in 0..6 { mock.expect_loop(steps(["a", "b"])) }
  mock.expect_next("close", [0])
  expect failure_of(edit mock, "x", equal) == """
    call 1, "x", was unexpected
      no pattern matched it
      the mock is waiting for #1 "a"
      the mock is waiting for #3 "a"
      the mock is waiting for #5 "a"
      the mock is waiting for #7 "a"
      the mock is waiting for #9 "a"
      and is waiting for 1 more
    """
}

// Large mocks, where several of those are shortened at once.

test "one repeated call in 200 steps is explained in a few lines" {
  var mock = sequence(200), calls = ""
  for step in 0..51 {
    send(edit mock, write_or_read(step))
    calls.add("\n  {step + 1}. \"{write_or_read(step)}\" went to #{step + 1}")
  }

  unexpected = """
    call 52, "write", was unexpected
      #51 "write" matched it, but allows no more than 1 call
      #53 "write" matched it, but had to wait for #52 "read"
      and 98 more matched it, but couldn't take it
    """
  expect failure_of(edit mock, "write", equal)
    == "{unexpected}\n  the mock is waiting for #52 \"read\""
  expect mock.report() == """
    {unexpected}
    #52 "read" wanted 1 call, and got 0
    148 more expectations got no calls, and were waiting for earlier ones
    the calls were:{calls}
      52. "write" was unexpected
    """
  expect mock.problems().size == 150
  expect mock.log[51].outcome is :unexpected(refusals) and refusals.size == 100
}

// The model's runs are small, so they'd miss an explanation that's cut off at some length.
test "a long explanation spells out or counts everything" {
  var gateway = Gateway.new(), waiting = "", shortfalls = ""
  for step in 0..200 {
    charge = gateway.expect_calls(:exactly(:charge(step)), [:ok])
    gateway.expect_calls(:exactly(:balance), [:ok], after: [charge])
    charge_label = "{charge} exactly(charge({step}))"
    if step < 5 { waiting.add("\n  the mock is waiting for {charge_label}") }
    shortfalls.add("\n{charge_label} wanted 1 call, and got 0")
  }

  unexpected = """
    call 1, balance, was unexpected
      #2 exactly(balance) matched it, but had to wait for #1 exactly(charge(0))
      and 199 more matched it, but couldn't take it
    """
  expect failure_of(edit gateway, :balance, matches)
    == "{unexpected}{waiting}\n  and is waiting for 195 more"
  report = """
    {unexpected}{shortfalls}
    200 more expectations got no calls, and were waiting for earlier ones
    the calls were:
      1. balance was unexpected
    """
  expect gateway.verify() fails NotVerified(failure) and "{failure}" == report
}

type FlashCall = write_page(Int, List<u8>)

fn page(number: Int) -> List<u8> { List.filled_by(4096, at => u8.wrap(at + number)) }

// This is also a test of speed, so it keeps the ordinary time limit.
test "code that misplaces each page of a 4 MB image, and swallows the failures, gets its report" {
  var flash = Mock<FlashCall, Int, FlashCall>.new()
  for number in 0..1024 { flash.expect_calls(:write_page(number, page(number)), [0]) }
  for number in 0..1024 {
    misplaced = FlashCall.write_page(number + 1, page(number))
    said = failure_of(edit flash, misplaced, equal) else panic("the call was taken")
    expect said.lines().size == 8
    expect said.ends_with("\n  and is waiting for 1019 more")
  }

  expect flash.report().lines().size == 4097
}
