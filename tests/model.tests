// Compares a Mock with a slow model that's written from README.md. The model keeps no counts, works
// everything out from its log, and calls none of the package's code, except to come by ids.
import doubles { Ending, Id, Mock, Obstacle, Problem, Refusal, SetupError, Times, UnexpectedCall }
import random

// With only three calls, patterns often overlap. A pattern is the list of calls that it matches.
type Letter = a | b | c
type Subject = Mock<Letter, Int, List<Letter>>

fn matches(pattern: List<Letter>, call: Letter) -> Bool { pattern.has(call) }

// What an id was given for.
data Named { index: Int, pattern: List<Letter> }

// Any mock with this pattern at this position gives the same id.
fn Named.id(self) -> Id {
  var mock = Subject.new()
  for _ in 0..@index { mock.forbid([]) }
  mock.forbid(@pattern)
}

type Role = stub | expected | forbidden

data Wish {
  role: Role,
  pattern: List<Letter>,
  replies: List<Int> = [],
  ending: Ending = :repeat_last,
  times: Times = :any_number,
  after: List<Named> = [],
  is_next: Bool = false,  // It's added by expect_next, which works out `after` for itself.
}

// The real function that a call comes with. Its reply or its failure counts as `real_reply`.
type Real = absent | replies | breaks
data RealFailure {}

const real_reply = -1

fn Real.run(self) -> Int {
  if self is :breaks { fail RealFailure {} } else { real_reply }
}

type Model {
  // These have an item for each wish.
  wishes: List<Wish> = [],
  ids: List<Id> = [],

  // These have an item for each call.
  made: List<Letter> = [],
  takers: List<Int?> = [],

  // This has one for each call that was unexpected.
  explanations: List<Text> = [],
}

fn Model.calls(self, wish: Int) -> Int { @takers.count(taker => taker == wish) }

fn Model.bounds(self, index: Int) -> (Int, Int) { @wishes[index].bounds() }

fn Wish.bounds(self) -> (Int, Int) {
  whole = @replies.size + if @ending is :pass_on { 1 } else { 0 }
  match @times {
    :whole_script => (whole, whole)
    :exactly(calls) => (calls, calls)
    :at_least(least) => (least, Int.max_value())
    :at_most(most) => (0, most)
    :between(least, most) => (least, most)
    :any_number => (0, Int.max_value())
  }
}

// Adds a wish, or else returns the errors that its setup may give.
fn Model.add(edit self, take wish: Wish) -> List<SetupError> {
  var mistakes = List<SetupError>()
  (least, most) = wish.bounds()
  if least > most { mistakes.push(:impossible_count) }
  if wish.role is not :forbidden
      and wish.replies.is_empty()
      and wish.ending is not :pass_on
      and most > 0 {
    mistakes.push(:no_replies)
  }

  for named in wish.after {
    if not mistakes.is_empty() { break }
    if named.index >= @wishes.size {
      mistakes.push(:unknown_expectation(named.id()))
    } else if "{named.pattern}" != "{@wishes[named.index].pattern}" {
      mistakes.push(:foreign_expectation(named.id()))
    }
  }

  for index, earlier in @wishes {
    if wish.is_next and earlier.role is :expected {
      wish.after = [Named { index, pattern: earlier.pattern }]
    }
  }

  if mistakes.is_empty() {
    @ids.push(Named { index: @wishes.size, pattern: wish.pattern }.id())
    @wishes.push(wish)
  }

  mistakes
}

fn Model.precedes(self, first: Int, second: Int) -> Bool {
  @wishes[second].after.any(earlier => earlier.index == first or @precedes(first, earlier.index))
}

fn Model.is_open(self, index: Int) -> Bool {
  @calls(index) < @bounds(index).1 and every other in 0..@wishes.size {
    not (@precedes(other, index) and @calls(other) < @bounds(other).0)
      and not (@precedes(index, other) and @calls(other) > 0)
  }
}

fn Model.matching(self, role: Role, call: Letter) -> List<Int> {
  List
    .filled_by(@wishes.size, index => index)
    .filter(index => @wishes[index].role == role and @wishes[index].pattern.has(call))
}

fn Model.candidates(self, call: Letter) -> List<Int> {
  forbidden = @matching(:forbidden, call)
  if not forbidden.is_empty() { return forbidden }
  expected = @matching(:expected, call)
  if expected.is_empty() { @matching(:stub, call) } else { expected }
}

fn Model.taker(self, call: Letter) -> Int? {
  if not @matching(:forbidden, call).is_empty() { return none }
  @candidates(call).first_where(index => @is_open(index))
}

// Returns the reply, or none if the call is unexpected.
fn Model.call(edit self, call: Letter, has_real: Bool) -> Int? {
  var taker = @taker(call), reply: Int? = none
  if taker is some(index) {
    wish = @wishes[index]
    var script = copy wish.replies
    while script.size <= @calls(index) {
      match wish.ending {
        :repeat_last => script.push(wish.replies[wish.replies.size - 1])
        :start_over => script.extend(wish.replies)
        :pass_on => script.push(real_reply)
      }
    }

    reply = script[@calls(index)]
    if reply == real_reply and not has_real {
      taker = none
      reply = none
    }
  }

  @made.push(call)
  @takers.push(taker)
  reply
}

// The specification's own words, judged on the whole log, and without the matching rule.
fn Model.should_pass(self) -> Bool {
  if @takers.has(none) { return false }
  takers = @takers.filter_map(taker => taker)
  (every i in 0..@wishes.size { @bounds(i).0 <= @calls(i) <= @bounds(i).1 })
    and every later in 0..takers.size {
      every sooner in 0..later { not @precedes(takers[later], takers[sooner]) }
    }
}

fn Model.is_short(self, index: Int) -> Bool { @calls(index) < @bounds(index).0 }

// Whether it's short of calls, and nothing that comes before it is.
fn Model.is_due(self, index: Int) -> Bool {
  @is_short(index)
    and every other in 0..index { not (@precedes(other, index) and @is_short(other)) }
}

// The reasons that a wish may give for refusing a call. Where several others are in its way, it may
// name any of them.
fn Model.obstacles(self, index: Int) -> List<Obstacle> {
  if @wishes[index].role is :forbidden { return [:forbidden] }
  if @calls(index) == @bounds(index).1 { return [:full] }
  if @is_open(index) { return [:no_real_function] }

  var obstacles = List<Obstacle>()
  for other in 0..@wishes.size {
    if @precedes(other, index) and @is_due(other) { obstacles.push(:too_early(@ids[other])) }

    if @precedes(index, other) and @calls(other) > 0 { obstacles.push(:too_late(@ids[other])) }
  }

  obstacles
}

fn Model.label(self, index: Int) -> Text { "#{index + 1} {@wishes[index].pattern}" }

fn calls_text(calls: Int) -> Text {
  if calls == 1 { "1 call" } else { "{calls} calls" }
}

fn is_spelled_out(refusal: Refusal, all: [Refusal]) -> Bool {
  behind = all.filter(each => each.obstacle is :full | :too_late(_))
  others = all.filter(each => not behind.has(each))
  all.size <= 5
    or behind.max_by(each => each.expectation.index) == refusal
    or others.min_by(each => each.expectation.index) == refusal
}

// Checks the refusals of the call that has just failed, and returns what its failure should say.
fn Model.explain(edit self, call: Letter, refusals: [Refusal]) -> Text {
  refusers: List<Int> = if @taker(call) is some(index) { [index] } else { @candidates(call) }
  expect refusals.map(refusal => Int(refusal.expectation.index)) == refusers

  var text = "call {@made.size}, {call}, was unexpected"
  if refusers.is_empty() { text.add("\n  no pattern matched it") }
  var left_out = 0
  for refusal in refusals {
    index = refusal.expectation.index
    expect @obstacles(index).has(refusal.obstacle)
    if not is_spelled_out(refusal, refusals) {
      left_out += 1
      continue
    }

    reason: Text = match refusal.obstacle {
      :forbidden => "is forbidden"
      :full => "allows no more than {calls_text(@bounds(index).1)}"
      :too_early(other) => "had to wait for {@label(other.index)}"
      :too_late(other) => "had to come before {@label(other.index)}"
      :no_real_function => "passes it on, which takes call_through and a real function"
      :no_more_rounds => panic("the model has no loops")
    }

    text.add("\n  {@label(index)} matched it, but {reason}")
  }

  if left_out > 0 {
    text.add("\n  and {left_out} more matched it, but couldn't take it")
  }

  @explanations.push(text)
  for index in 0..@wishes.size {
    if @is_due(index) { text.add("\n  the mock is waiting for {@label(index)}") }
  }

  text
}

fn Model.problems(self) -> List<Problem> {
  var problems = List<Problem>()
  for index, taker in @takers {
    if taker is none { problems.push(:unexpected_call(index)) }
  }

  for index in 0..@wishes.size {
    if @is_short(index) { problems.push(:too_few_calls(@ids[index])) }
  }

  problems
}

fn Model.report(self) -> Text {
  if @should_pass() { return "" }

  var lines = copy @explanations
  waiting = List
    .filled_by(@wishes.size, index => index)
    .filter(index => @is_short(index) and not @is_due(index))
  for index in 0..@wishes.size {
    if not @is_short(index) or (waiting.size > 5 and waiting.has(index)) { continue }
    (least, most) = @bounds(index)
    wanted = if most == Int.max_value() {
      "at least {calls_text(least)}"
    } else if most == least {
      calls_text(most)
    } else {
      "{least} to {calls_text(most)}"
    }

    lines.push("{@label(index)} wanted {wanted}, and got {@calls(index)}")
  }

  if waiting.size > 5 {
    expect waiting.all(index => @calls(index) == 0)
    lines.push("{waiting.size} more expectations got no calls, and were waiting for earlier ones")
  }

  lines.push(if @made.is_empty() { "there were no calls" } else { "the calls were:" })
  for index, taker in @takers {
    fate = if taker is some(wish) { "went to #{wish + 1}" } else { "was unexpected" }
    lines.push("  {index + 1}. {@made[index]} {fate}")
  }

  lines.join("\n")
}

fn Model.calls_to(self, wish: Int) -> List<Letter> {
  var calls = List<Letter>()
  for index, taker in @takers {
    if taker == wish { calls.push(@made[index]) }
  }

  calls
}

fn draw_wish(edit rng: random.Rng, wishes: [Wish]) -> Wish {
  existing = wishes.size
  var pattern = [Letter.all[rng.below(3)]].list()
  if rng.below(3) == 0 { pattern.push(Letter.all[rng.below(3)]) }
  if rng.below(12) == 0 { return Wish { role: :forbidden, pattern } }

  // No two replies are alike, so a reply shows which script it came from, and from where in it.
  ending = Ending.all[rng.below(3)]
  may_be_empty = ending is :pass_on or rng.below(8) == 0
  size = rng.below(3) + if may_be_empty { 0 } else { 1 }
  replies = List.filled_by(size, position => existing * 10 + position)
  if rng.below(5) == 0 { return Wish { role: :stub, pattern, replies, ending } }

  low = rng.below(3)
  high = low + rng.below(3)
  choices: List<Times> = [
    :whole_script,
    :exactly(low),
    :at_least(low),
    :at_most(high),
    :between(low, high),
    :any_number,
  ]
  times: Times = if rng.below(30) == 0 {
    :between(high, low)
  } else {
    choices[rng.below(choices.size)]
  }

  if rng.below(3) == 0 {
    return Wish { role: :expected, pattern, replies, ending, times, is_next: true }
  }

  var after = List<Named>()
  for index, earlier in wishes {
    if rng.below(max(3, existing / 2)) == 0 {
      after.push(Named { index, pattern: earlier.pattern })
    }
  }

  if rng.below(30) == 0 {
    after.push(Named { index: existing + rng.below(2), pattern })
  }

  if rng.below(15) == 0 {
    after.push(Named { index: rng.below(existing + 1), pattern })
  }

  rng.shuffle(edit after)
  Wish { role: :expected, pattern, replies, ending, times, after }
}

// Among many wishes of any kind, one is nearly always open. These leave few open at a time.
fn draw_step(edit rng: random.Rng, existing: Int) -> Wish {
  choices: List<Times> = [:whole_script, :whole_script, :between(1, 2), :at_most(1)]
  Wish {
    role: :expected,
    pattern: [Letter.all[rng.below(3)]],
    replies: [existing * 10],
    times: choices[rng.below(choices.size)],
    is_next: rng.below(8) > 0,
  }
}

fn add_to_mock(edit mock: Subject, wish: Wish) -> Id {
  Wish { role, pattern, replies, ending, times, after, is_next } = wish
  match role {
    :stub => mock.stub(pattern, replies, ending)
    :forbidden => mock.forbid(pattern)
    :expected if is_next => mock.expect_next(pattern, replies, times, ending)
    :expected => mock.expect_calls(pattern, replies, times, ending, after.map(named => named.id()))
  }
}

fn add_to_both(edit mock: Subject, edit model: Model, wish: Wish) {
  before = copy mock
  mistakes = model.add(wish)
  if mistakes.is_empty() {
    expect add_to_mock(edit mock, wish).index == model.wishes.size - 1
  } else {
    expect add_to_mock(edit mock, wish) fails SetupError(error) and mistakes.has(error)
    expect mock == before
  }
}

fn call_both(edit mock: Subject, edit model: Model, call: Letter, real: Real) {
  var said = ""
  reply: Int? = {
    if real is :absent {
      mock.call(call, matches)
    } else {
      mock.call_through(call, matches, _ => real.run())
    }
  } catch failure {
    if failure is UnexpectedCall(unexpected) { said = unexpected.explanation }
    if failure is RealFailure(_) { real_reply } else { none }
  }

  expect reply == model.call(call, has_real: real is not :absent)
  if mock.log[mock.log.size - 1].outcome is :unexpected(refusals) {
    expect said == model.explain(call, refusals)
  }
}

// The mock begins with `steps` wishes that are mostly in sequence, and up to six of any kind.
fn play(seed: u64, steps: Size = 0) -> Model {
  var rng = random.new(seed), mock = Subject.new(), model = Model {}

  // A run with an unexpected call can never pass, so half of the runs avoid them.
  is_careful = rng.below(2) == 0
  for existing in 0..steps {
    add_to_both(edit mock, edit model, draw_step(edit rng, existing))
  }

  first_wishes = rng.below(7)
  for step in 0..first_wishes + 14 {
    call = Letter.all[rng.below(3)]
    if step < first_wishes or rng.below(12) == 0 {
      add_to_both(edit mock, edit model, draw_wish(edit rng, model.wishes))
    } else if not is_careful or model.taker(call) is not none {
      has_real = is_careful or rng.below(2) == 0
      real: Real = if not has_real {
        :absent
      } else if rng.below(3) == 0 {
        :breaks
      } else {
        :replies
      }

      call_both(edit mock, edit model, call, real)
    }

    takers = mock.log.map(entry => entry.expectation().map(id => Int(id.index)))
    expect takers == model.takers
    expect (mock.verify() succeeds) == model.should_pass()
    expect mock.report() == model.report()
    expect mock.problems() == model.problems()
    expect mock.calls() == model.made
    for index, id in model.ids { expect mock.calls_to(id) == model.calls_to(index) }
  }

  model
}

test "a mock agrees with the model" (seed: u64) { _ = play(seed) }

// With this many steps, about six match each call, which is where explanations begin to be
// shortened.
const crowd = 18

test "a crowded mock agrees with the model" (seed: u64) {
  set_time_limit(120s)
  _ = play(seed, crowd)
}

test "the crowded runs include plenty that are shortened" {
  set_time_limit(120s)
  reports = List.filled_by(60, seed => play(u64(seed), crowd).report())
  expect reports.count(report => report.contains("more matched it")) >= 10
  expect reports.count(report => report.contains("more expectations")) >= 10
}

test "the model's runs include plenty that pass, and plenty that don't" {
  set_time_limit(120s)
  var passed = 0
  for seed in 0..500 {
    model = play(u64(seed))
    if model.should_pass() and model.takers.size >= 4 { passed += 1 }
  }

  expect 50 <= passed <= 450
}
