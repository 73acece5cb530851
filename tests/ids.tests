// A mock takes an id as its own exactly when it holds, at that id's position, a pattern that prints
// the same as the one that the id was given for.
import doubles { Id, Mock }
import sim
import tasks

type Subject = Mock<Text, Int, Text>

// Expects a call after these ids, and returns the words of the refusal, if there is one.
fn refusal(edit mock: Subject, pattern: Str, after: [Id]) -> Text? {
  mock.expect_calls(pattern, [0], after: after) catch error { return "{error}" }
  none
}

test "a publish can't be ordered after another mock's commit" {
  var db = Subject.new(), bus = Subject.new()
  commit = db.expect_calls("commit", [0])
  bus.stub("ping", [0])
  before = copy bus
  expect refusal(edit bus, "publish", [commit]) == "#1 belongs to another mock"
  expect bus == before
}

test "calls_to doesn't say that another mock's commit was never called" {
  var db = Subject.new(), bus = Subject.new()
  commit = db.expect_calls("commit", [0])
  bus.stub("ping", [0])
  sim.allow_panics(1)
  expect tasks.isolated(() => bus.calls_to(commit).size) fails tasks.StopReport { .. }
}

type GatewayCall = charge(Int)
type MailerCall = connect | receipt

test "an id from a mock of another type is refused" {
  var gateway = Mock<GatewayCall, Int, GatewayCall>.new()
  var mailer = Mock<MailerCall, Int, MailerCall>.new()
  charge = gateway.expect_calls(:charge(500), [0])
  mailer.expect_calls(:connect, [0])
  expect mailer.expect_calls(:receipt, [0], after: [charge]) fails error
    and "{error}" == "#1 belongs to another mock"
}

test "copies share the ids from before they were copied, and not the later ones" {
  var original = Subject.new()
  open = original.expect_calls("open", [0])
  var reader = copy original, writer = copy original
  read = reader.expect_calls("read", [0])
  writer.expect_calls("write", [0])

  expect refusal(edit reader, "close", [open]) is none
  expect refusal(edit writer, "close", [open]) is none
  expect refusal(edit writer, "close", [read]) == "#2 belongs to another mock"
  expect refusal(edit original, "close", [read]) == "this mock has no expectation #2"
}

test "two mocks with the same pattern at the same position can't be told apart" {
  var one = Subject.new(), other = Subject.new()
  open = one.expect_calls("open", [0])
  other.expect_calls("open", [0])
  expect refusal(edit other, "close", [open]) is none
}

test "an id in the log is the one that setup returned" {
  var mock = Subject.new()
  open = mock.expect_calls("open", [0])
  _ = mock.call("open", doubles.equal)
  logged = mock.log[0].expectation() else panic("the call was expected")
  expect logged == open and "{logged}" == "#1"
  expect mock.calls_to(logged) == ["open"]
  expect refusal(edit mock, "close", [logged]) is none
}

test "a bad count or script is reported first, and then the first bad id" {
  var mock = Subject.new(), other = Subject.new()
  own = mock.expect_calls("open", [0])
  foreign = other.expect_calls("read", [0])
  unknown = other.expect_calls("write", [0])

  expect mock.expect_calls("x", [], :exactly(1), after: [foreign]) fails :no_replies
  expect mock.expect_calls("x", [0], :between(2, 1), after: [foreign]) fails :impossible_count
  expect refusal(edit mock, "x", [own, foreign, unknown]) == "#1 belongs to another mock"
  expect refusal(edit mock, "x", [own, unknown, foreign]) == "this mock has no expectation #2"
}
