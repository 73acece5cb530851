// A failure names up to five that the mock is waiting for, and counts the rest.
import doubles { Mock, equal }
import ./errors { failure_of }
import ./text_mock { TextMock, send, steps }

test "the five that were added first are named, and the report still lists them all" {
  var mock = TextMock.new()
  for call in "a b c d e f g".words() { mock.expect_calls(call, [0]) }
  expect failure_of(edit mock, "x", equal) == """
    call 1, "x", was unexpected
      no pattern matched it
      the mock is waiting for #1 "a"
      the mock is waiting for #2 "b"
      the mock is waiting for #3 "c"
      the mock is waiting for #4 "d"
      the mock is waiting for #5 "e"
      and is waiting for 2 more
    """
  expect mock.report().count("wanted 1 call, and got 0") == 7

  send(edit mock, "b")
  expect failure_of(edit mock, "x", equal) == """
    call 3, "x", was unexpected
      no pattern matched it
      the mock is waiting for #1 "a"
      the mock is waiting for #3 "c"
      the mock is waiting for #4 "d"
      the mock is waiting for #5 "e"
      the mock is waiting for #6 "f"
      and is waiting for 1 more
    """

  send(edit mock, "a")
  expect failure_of(edit mock, "x", equal) == """
    call 5, "x", was unexpected
      no pattern matched it
      the mock is waiting for #3 "c"
      the mock is waiting for #4 "d"
      the mock is waiting for #5 "e"
      the mock is waiting for #6 "f"
      the mock is waiting for #7 "g"
    """
}

test "a loop counts as one, and what's itself waiting isn't counted" {
  var mock = TextMock.new()
  for _ in 0..6 { mock.expect_loop(steps(["a", "b"])) }
  mock.expect_next("close", [0])
  expect failure_of(edit mock, "x", equal) == """
    call 1, "x", was unexpected
      no pattern matched it
      the mock is waiting for #1 "a"
      the mock is waiting for #3 "a"
      the mock is waiting for #5 "a"
      the mock is waiting for #7 "a"
      the mock is waiting for #9 "a"
      and is waiting for 1 more
    """
}

type FlashCall = write_page(Int, List<u8>)

fn page(number: Int) -> List<u8> { List.filled_by(4096, at => u8.wrap(at + number)) }

// This is also a test of speed, so it keeps the ordinary time limit.
test "code that misplaces each page of a 4 MB image, and swallows the failures, gets its report" {
  var flash = Mock<FlashCall, Int, FlashCall>.new()
  for number in 0..1024 { flash.expect_calls(:write_page(number, page(number)), [0]) }
  for number in 0..1024 {
    misplaced = FlashCall.write_page(number + 1, page(number))
    said = failure_of(edit flash, misplaced, equal) else panic("the call was taken")
    expect said.lines().size == 8
    expect said.ends_with("\n  and is waiting for 1019 more")
  }

  expect flash.report().lines().size == 4097
}
