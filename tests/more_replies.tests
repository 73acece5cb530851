import doubles { Ending, Step, Times }
import ./errors { setup_error }
import ./text_mock { TextMock, reasons, send, send_through, steps }

test "a stub gives the rest of its replies, and then the added ones" {
  var mock = TextMock.new()
  lookup = mock.stub("lookup", [1, 2])
  expect send(edit mock, "lookup") == [1]
  mock.add_replies(lookup, [3, 4])
  expect send(edit mock, "lookup lookup lookup lookup") == [2, 3, 4, 4]
  expect mock.verify() succeeds
  expect mock.calls_to(lookup).size == 5
}

test "a stub starts over when the longer script runs out" {
  var mock = TextMock.new()
  id = mock.stub("a", [1], ending: :start_over)
  mock.add_replies(id, [2])
  mock.add_replies(id, [3])
  expect send(edit mock, "a a a a a") == [1, 2, 3, 1, 2]
}

test "a stub passes calls on when the longer script runs out" {
  var mock = TextMock.new(), runs = 0
  id = mock.stub("a", [1], ending: :pass_on)
  mock.add_replies(id, [2])
  expect send_through(edit mock, "a a a", edit runs) == [1, 2, 99]
  expect runs == 1
}

test "an expectation keeps the count that was taken from its replies at setup" {
  var mock = TextMock.new()
  mock.add_replies(mock.expect_calls("charge", [1]), [2])
  expect send(edit mock, "charge") == [1]
  expect mock.verify() succeeds
  expect reasons(mock, "charge") == [`#1 "charge" matched it, but allows no more than 1 call`]
}

test "an expectation with room for another call gives the added reply" {
  var mock = TextMock.new()
  mock.add_replies(mock.expect_calls("charge", [1], times: :at_least(1)), [2])
  expect send(edit mock, "charge charge") == [1, 2]
}

test "a step that's given a reply keeps its round, and the other step keeps its script" {
  var mock = TextMock.new()
  ids = mock.expect_loop([Step("select", [0]), Step("poll", [1, 2])])
  expect send(edit mock, "select poll select") == [0, 1, 0]
  report = mock.report()
  mock.add_replies(ids[1], [3])
  expect mock.rounds_begun(ids[1]) == 2 and mock.report() == report
  expect send(edit mock, "poll select poll select poll") == [2, 0, 3, 0, 3]
  expect mock.verify() succeeds
}

test "no replies are refused first, then another mock's id, and then a forbidden pattern's" {
  var mock = TextMock.new(), other = TextMock.new()
  stubbed = mock.stub("a", [1])
  forbidden = mock.forbid("b")
  other.stub("a", [1])
  foreign = other.stub("c", [1])
  unknown = other.stub("d", [1])

  for id in [stubbed, forbidden, foreign, unknown] {
    expect setup_error(edit mock, it => it.add_replies(id, [])) == "the script has no reply to give"
  }

  expect setup_error(edit mock, it => it.add_replies(forbidden, [2]))
    == "#2 is forbidden, so it gives no replies"
  expect setup_error(edit mock, it => it.add_replies(foreign, [2])) == "#2 belongs to another mock"
  expect setup_error(edit mock, it => it.add_replies(unknown, [2]))
    == "this mock has no expectation #3"
}

test "a mock and its copy can be given different replies by the one id" {
  var original = TextMock.new()
  id = original.stub("a", [1])
  var copied = copy original
  original.add_replies(id, [2])
  copied.add_replies(id, [3])
  expect send(edit original, "a a") == [1, 2]
  expect send(edit copied, "a a") == [1, 3]
}

test "a stub that has been repeating its last reply skips none of the added ones" {
  var mock = TextMock.new()
  id = mock.stub("a", [1])
  expect send(edit mock, "a a a") == [1, 1, 1]
  mock.add_replies(id, [2, 3])
  expect send(edit mock, "a a a a") == [2, 3, 3, 3]
  mock.add_replies(id, [4])
  mock.add_replies(id, [5])
  expect send(edit mock, "a a a") == [4, 5, 5]
}

test "a stub that has started over finishes its pass, and goes on to the added replies" {
  var mock = TextMock.new()
  id = mock.stub("a", [1, 2], ending: :start_over)
  expect send(edit mock, "a a a") == [1, 2, 1]
  mock.add_replies(id, [3])
  expect send(edit mock, "a a a a a") == [2, 3, 1, 2, 3]
  mock.add_replies(id, [4])
  expect send(edit mock, "a a") == [4, 1]
}

test "a stub that has been passing calls on gives the added replies, and then passes on again" {
  var mock = TextMock.new(), runs = 0
  id = mock.stub("a", [], ending: :pass_on)
  expect send_through(edit mock, "a a", edit runs) == [99, 99]
  mock.add_replies(id, [1, 2])
  expect send_through(edit mock, "a a a", edit runs) == [1, 2, 99]
  expect runs == 3
}

test "a stub that has been passing calls on needs no real function for the added replies" {
  var mock = TextMock.new(), runs = 0
  id = mock.stub("a", [1], ending: :pass_on)
  expect send_through(edit mock, "a a a", edit runs) == [1, 99, 99]
  mock.add_replies(id, [2, 3])
  expect send(edit mock, "a a") == [2, 3]
  expect mock.report() == ""

  expect send(edit mock, "a") == [none]
  expect mock.report().lines().first_items(2) == [
    `call 6, "a", was unexpected`,
    `  #1 "a" matched it, but passes it on, which takes call_through and a real function`,
  ]
}

test "a step that ran out in an earlier round skips none of the added replies" {
  var mock = TextMock.new()
  ids = mock.expect_loop([Step("select", [0]), Step("poll", [1])])
  expect send(edit mock, "select poll select poll select") == [0, 1, 0, 1, 0]
  mock.add_replies(ids[1], [2, 3])
  expect send(edit mock, "poll select poll") == [2, 0, 3]
}

test "a call that lacked a reply stays unexpected, and uses up none of the added ones" {
  var mock = TextMock.new()
  id = mock.stub("a", [1], ending: :pass_on)
  expect send(edit mock, "a a") == [1, none]
  report = mock.report()
  mock.add_replies(id, [2])
  expect mock.report() == report
  expect send(edit mock, "a") == [2]
}

test "an expectation that was set up with no replies wants no calls, and can't be given any" {
  var mock = TextMock.new()
  lookup = mock.expect_calls("lookup", [])
  expect setup_error(edit mock, it => it.add_replies(lookup, [42]))
    == "#1 allows no calls, so it gives no replies"
  expect setup_error(edit mock, it => it.add_replies(lookup, []))
    == "the script has no reply to give"
}

test "an expectation whose count allows no calls refuses replies, and still takes no call" {
  var mock = TextMock.new()
  times: Times = each(:exactly(0), :at_most(0), :between(0, 0))
  id = mock.expect_calls("a", List.filled(each(0, 1), 0), times, ending: each(Ending.all))
  expect setup_error(edit mock, it => it.add_replies(id, [42]))
    == "#1 allows no calls, so it gives no replies"
  expect setup_error(edit mock, it => it.add_replies(id, [])) == "the script has no reply to give"
  expect mock.verify() succeeds
  expect send(edit mock, "a") == [none]
}

test "each step of a loop that allows no rounds refuses replies" {
  var mock = TextMock.new()
  ids = mock.expect_loop(steps(["a", "b"]), each(:exactly(0), :at_most(0), :between(0, 0)))
  expect setup_error(edit mock, it => it.add_replies(ids[0], [42]))
    == "#1 allows no calls, so it gives no replies"
  expect setup_error(edit mock, it => it.add_replies(ids[1], [42]))
    == "#2 allows no calls, so it gives no replies"
  for id in ids {
    expect setup_error(edit mock, it => it.add_replies(id, [])) == "the script has no reply to give"
  }
}

test "a step that allows no calls refuses replies, and the rest of its loop accepts them" {
  var mock = TextMock.new()
  ids = mock.expect_loop([Step("a", [0]), Step("b", [0], times: :exactly(0))])
  expect setup_error(edit mock, it => it.add_replies(ids[1], [42]))
    == "#2 allows no calls, so it gives no replies"
  expect setup_error(edit mock, it => it.add_replies(ids[1], []))
    == "the script has no reply to give"
  expect mock.add_replies(ids[0], [42]) succeeds
}

test "another mock's id is refused as that, even where this mock allows no calls" {
  var mock = TextMock.new(), other = TextMock.new()
  mock.expect_calls("a", [])
  foreign = other.expect_calls("b", [])
  expect setup_error(edit mock, it => it.add_replies(foreign, [42])) == "#1 belongs to another mock"
}

test "an expectation that passes on waits for its call, and accepts replies even once it's full" {
  var mock = TextMock.new()
  lookup = mock.expect_calls("lookup", [], ending: :pass_on)
  mock.add_replies(lookup, [42])
  expect mock.verify() fails _
  expect send(edit mock, "lookup") == [42]
  expect mock.verify() succeeds
  mock.add_replies(lookup, [43])
  expect mock.verify() succeeds
}

test "what has only become too late, or has had all its rounds, still accepts replies" {
  var mock = TextMock.new()
  skipped = mock.expect_next("a", [0], times: :any_number)
  ids = mock.expect_next_loop(steps(["b", "c"]), :exactly(1))
  send(edit mock, "b c")
  for id in [skipped, ids[0], ids[1]] { expect mock.add_replies(id, [42]) succeeds }
  expect mock.verify() succeeds
}
