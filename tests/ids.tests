// A mock takes an id as its own exactly when it holds, at that id's position, a pattern that prints
// the same as the one that the id was given for.
import doubles { Id, Mock }
import sim
import tasks
import ./errors { setup_error }
import ./text_mock { TextMock }

test "a publish can't be ordered after another mock's commit" {
  var db = TextMock.new(), bus = TextMock.new()
  commit = db.expect_calls("commit", [0])
  bus.stub("ping", [0])
  expect setup_error(edit bus, it => it.expect_calls("publish", [0], after: [commit]))
    == "#1 belongs to another mock"
}

test "calls_to doesn't say that another mock's commit was never called" {
  var db = TextMock.new(), bus = TextMock.new()
  commit = db.expect_calls("commit", [0])
  bus.stub("ping", [0])
  sim.allow_panics(1)
  expect tasks.isolated(() => bus.calls_to(commit).size) fails tasks.StopReport { .. }
}

type GatewayCall = charge(Int)
type MailerCall = connect | receipt

test "an id from a mock of another type is refused" {
  var gateway = Mock<GatewayCall, Int, GatewayCall>.new()
  var mailer = Mock<MailerCall, Int, MailerCall>.new()
  charge = gateway.expect_calls(:charge(500), [0])
  mailer.expect_calls(:connect, [0])
  expect mailer.expect_calls(:receipt, [0], after: [charge]) fails error
    and "{error}" == "#1 belongs to another mock"
}

test "copies share the ids from before they were copied, and not the later ones" {
  var original = TextMock.new()
  open = original.expect_calls("open", [0])
  var reader = copy original, writer = copy original
  read = reader.expect_calls("read", [0])
  writer.expect_calls("write", [0])

  expect setup_error(edit reader, it => it.expect_calls("close", [0], after: [open])) is none
  expect setup_error(edit writer, it => it.expect_calls("close", [0], after: [open])) is none
  expect setup_error(edit writer, it => it.expect_calls("close", [0], after: [read]))
    == "#2 belongs to another mock"
  expect setup_error(edit original, it => it.expect_calls("close", [0], after: [read]))
    == "this mock has no expectation #2"
}

test "two mocks with the same pattern at the same position can't be told apart" {
  var one = TextMock.new(), other = TextMock.new()
  open = one.expect_calls("open", [0])
  other.expect_calls("open", [0])
  expect setup_error(edit other, it => it.expect_calls("close", [0], after: [open])) is none
}

test "an id goes by how its pattern prints, and not by what it equals" {
  var one = Mock<Int, Int, Set<Int>>.new(), other = Mock<Int, Int, Set<Int>>.new()
  id = one.stub(Set.of([1, 2]), [0])
  other.stub(Set.of([2, 1]), [0])
  expect other.expect_calls(Set.of([3]), [0], after: [id]) fails :foreign_expectation(_)
  expect one != other
}

test "an id in the log is the one that setup returned" {
  var mock = TextMock.new()
  open = mock.expect_calls("open", [0])
  _ = mock.call("open", doubles.equal)
  logged = mock.log[0].expectation() else panic("the call was expected")
  expect logged == open and "{logged}" == "#1"
  expect mock.calls_to(logged) == ["open"]
  expect setup_error(edit mock, it => it.expect_calls("close", [0], after: [logged])) is none
}

test "a bad count or script is reported first, and then the first bad id" {
  var mock = TextMock.new(), other = TextMock.new()
  own = mock.expect_calls("open", [0])
  foreign = other.expect_calls("read", [0])
  unknown = other.expect_calls("write", [0])

  expect mock.expect_calls("x", [], :exactly(1), after: [foreign]) fails :no_replies
  expect mock.expect_calls("x", [0], :between(2, 1), after: [foreign]) fails :impossible_count
  expect setup_error(edit mock, it => it.expect_calls("x", [0], after: [own, foreign, unknown]))
    == "#1 belongs to another mock"
  expect setup_error(edit mock, it => it.expect_calls("x", [0], after: [own, unknown, foreign]))
    == "this mock has no expectation #2"
}

// With three of each, mocks often agree at one position and differ at another.
type Which = Int where 0 <= it <= 2

// A pick chooses among all the ids that any mock has given so far.
type Action =
  | stub(mock: Which, pattern: Which)
  | forbid(mock: Which, pattern: Which)
  | next(mock: Which, pattern: Which)
  | after(mock: Which, pattern: Which, picks: List<u8>)
  | calls_to(mock: Which, pick: u8)
  | call(mock: Which, pattern: Which)
  | duplicate(from: Which, to: Which)

// An id, and what it was given for.
data Given { id: Id, index: Int, pattern: Text }

// What a mock that holds these patterns should say about the id, if it isn't its own.
fn Given.error_from(self, patterns: [Text]) -> Text? {
  held = patterns.get(@index) else return "this mock has no expectation #{@index + 1}"
  if held == @pattern { none } else { "#{@index + 1} belongs to another mock" }
}

// A mock, and the pattern and the id that it has at each position.
data Tracked { mock: TextMock, patterns: List<Text> = [], ids: List<Id> = [] }

fn Tracked.added(edit self, id: Id, pattern: Str) -> Given {
  @patterns.push(pattern)
  @ids.push(id)
  Given { id, index: @ids.size - 1, pattern }
}

fn Tracked.add_after(edit self, pattern: Str, after: [Given]) -> Given? {
  before = copy @mock
  wanted = after.filter_map(given => given.error_from(@patterns)).first()
  id = @mock.expect_calls(pattern, [0], after: after.map(given => given.id)) catch error {
    expect wanted == "{error}" and @mock == before
    return none
  }

  expect wanted is none
  @added(id, pattern)
}

// Every id that can be read from the log or the problems.
fn ids_shown_by(mock: TextMock) -> List<Id> {
  var ids = mock.log.filter_map(entry => entry.expectation())
  for entry in mock.log {
    :unexpected(refusals) = entry.outcome else continue
    for each in refusals {
      ids.push(each.expectation)
      if each.obstacle is :too_early(other) | :too_late(other) { ids.push(other) }
    }
  }

  for problem in mock.problems() {
    if problem is :too_few_calls(id) { ids.push(id) }
  }

  ids
}

test "any mock takes just the ids that match it" (texts: [Text; 3], actions: List<Action>) {
  var mocks = List.filled(3, Tracked { mock: TextMock.new() }), given = List<Given>()
  for action in actions {
    match action {
      :stub(at, which) => {
        id = mocks[at].mock.stub(texts[which], [0])
        given.push(mocks[at].added(id, texts[which]))
      }
      :forbid(at, which) => {
        id = mocks[at].mock.forbid(texts[which])
        given.push(mocks[at].added(id, texts[which]))
      }
      :next(at, which) => {
        id = mocks[at].mock.expect_next(texts[which], [0], times: :at_least(1))
        given.push(mocks[at].added(id, texts[which]))
      }
      :after(at, which, picks) => if not given.is_empty() {
        after = picks.map(pick => given[Int(pick) % given.size])
        if mocks[at].add_after(texts[which], after) is some(new) { given.push(new) }
      }
      :calls_to(at, pick) => if not given.is_empty() {
        asked = given[Int(pick) % given.size]
        is_own = asked.error_from(mocks[at].patterns) is none
        sim.allow_panics(actions.size)
        expect (tasks.isolated(() => mocks[at].mock.calls_to(asked.id).size) succeeds) == is_own
      }
      :call(at, which) => _ = mocks[at].mock.call(texts[which], doubles.equal) catch _ { 0 }
      :duplicate(from, to) => mocks[to] = copy mocks[from]
    }
  }

  for tracked in mocks {
    for id in ids_shown_by(tracked.mock) { expect id == tracked.ids[id.index] }
  }
}
