// Compares a Mock with a slow model that's written from README.md. The model keeps no counts, works
// everything out from its log, and calls none of the package's code, except to come by ids.
import doubles {
  Ending, Id, Mock, Obstacle, Problem, Refusal, Rounds, SetupError, Step, Times, UnexpectedCall,
}
import random

// With only three calls, patterns often overlap. A pattern is the list of calls that it matches.
type Letter = a | b | c
type Subject = Mock<Letter, Int, List<Letter>>

fn matches(pattern: List<Letter>, call: Letter) -> Bool { pattern.has(call) }

// What an id was given for.
data Named { index: Int, pattern: List<Letter> }

// Any mock with this pattern at this position gives the same id.
fn Named.id(self) -> Id {
  var mock = Subject.new()
  for _ in 0..@index { mock.forbid([]) }
  mock.forbid(@pattern)
}

type Role = stub | expected | forbidden

data Wish {
  role: Role,
  pattern: List<Letter>,
  replies: List<Int> = [],
  ending: Ending = :repeat_last,
  times: Times = :any_number,
  after: List<Named> = [],
  is_next: Bool = false,  // It's added by expect_next, which works out `after` for itself.
}

// The steps of a loop are wishes too. The first has the `after` or `is_next` for them all.
data LoopWish { steps: List<Wish>, rounds: Rounds }

// A loop that has been added, and the positions of its steps.
data Group { steps: List<Int>, least: Int, most: Int }

// Replies that a wish was given once it had taken `calls` calls.
data Addition { wish: Int, calls: Int, replies: List<Int> }

// The real function that a call comes with. Its reply or its failure counts as `real_reply`.
type Real = absent | replies | breaks
data RealFailure {}

const real_reply = -1

fn Real.run(self) -> Int {
  if self is :breaks { fail RealFailure {} } else { real_reply }
}

type Model {
  // These have an item for each wish.
  wishes: List<Wish> = [],
  ids: List<Id> = [],
  groups: List<Group?> = [],

  // These have an item for each call.
  made: List<Letter> = [],
  takers: List<Int?> = [],
  rounds: List<Int?> = [],

  // This has one for each call that was unexpected.
  explanations: List<Text> = [],

  additions: List<Addition> = [],
}

fn Model.calls(self, wish: Int) -> Int { @takers.count(taker => taker == wish) }

fn Model.calls_in(self, wish: Int, round: Int?) -> Int {
  List.filled_by(@takers.size, at => at).count(at => @takers[at] == wish and @rounds[at] == round)
}

// The steps of a wish's loop, or else just the wish.
fn Model.whole(self, wish: Int) -> List<Int> {
  if @groups[wish] is some(group) { group.steps } else { [wish] }
}

fn Model.begun(self, wish: Int) -> Int {
  steps = @whole(wish)
  var begun = 0
  for at, taker in @takers {
    if taker is some(step) and steps.has(step) { begun = max(begun, @rounds[at] else 0) }
  }

  begun
}

// A step's calls in the latest round, or all the calls of any other wish.
fn Model.latest_calls(self, wish: Int) -> Int {
  if @groups[wish] is none { @calls(wish) } else { @calls_in(wish, @begun(wish)) }
}

// The first step that's short in the unfinished round of this wish's loop.
fn Model.short_step(self, wish: Int) -> Int? {
  if @begun(wish) == 0 { return none }
  @whole(wish).first_where(step => @latest_calls(step) < @bounds(step).0)
}

fn Model.bounds(self, index: Int) -> (Int, Int) { @wishes[index].bounds() }

fn Wish.bounds(self) -> (Int, Int) {
  whole = @replies.size + if @ending is :pass_on { 1 } else { 0 }
  match @times {
    :whole_script => (whole, whole)
    :exactly(calls) => (calls, calls)
    :at_least(least) => (least, Int.max_value())
    :at_most(most) => (0, most)
    :between(least, most) => (least, most)
    :any_number => (0, Int.max_value())
  }
}

fn Wish.mistakes(self) -> List<SetupError> {
  var mistakes = List<SetupError>()
  (least, most) = @bounds()
  if least > most { mistakes.push(:impossible_count) }
  if @role is not :forbidden and @replies.is_empty() and @ending is not :pass_on and most > 0 {
    mistakes.push(:no_replies)
  }

  mistakes
}

fn Model.mistake_in_id(self, named: Named) -> SetupError? {
  if named.index >= @wishes.size { return :unknown_expectation(named.id()) }
  if "{named.pattern}" != "{@wishes[named.index].pattern}" {
    return :foreign_expectation(named.id())
  }

  none
}

// Adds a wish, or else returns the errors that its setup may give.
fn Model.add(edit self, take wish: Wish) -> List<SetupError> {
  var mistakes = wish.mistakes()
  for named in wish.after {
    if mistakes.is_empty() and @mistake_in_id(named) is some(mistake) { mistakes.push(mistake) }
  }

  for index, earlier in @wishes {
    if wish.is_next and earlier.role is :expected {
      wish.after = [Named { index, pattern: earlier.pattern }]
    }
  }

  if mistakes.is_empty() {
    @ids.push(Named { index: @wishes.size, pattern: wish.pattern }.id())
    @wishes.push(wish)
    @groups.push(none)
  }

  mistakes
}

fn Model.add_loop(edit self, wish: LoopWish) -> List<SetupError> {
  if wish.steps.first_where(step => not step.mistakes().is_empty()) is some(step) {
    return step.mistakes()
  }

  if wish.steps.is_empty() or wish.steps[0].bounds().0 == 0 { return [:no_first_call] }
  (least, most): (Int, Int) = match wish.rounds {
    :exactly(rounds) => (rounds, rounds)
    :at_least(fewest) => (fewest, Int.max_value())
    :at_most(limit) => (0, limit)
    :between(fewest, limit) => (fewest, limit)
    :any_number => (0, Int.max_value())
  }

  if least > most { return [:impossible_rounds] }

  // Only the first step has ids that could be wrong.
  steps = List.filled_by(wish.steps.size, at => @wishes.size + at)
  for step in wish.steps {
    mistakes = @add(step)
    if not mistakes.is_empty() { return mistakes }
  }

  for step in steps { @groups[step] = Group { steps, least, most } }
  []
}

// Adds replies, or else returns the error.
fn Model.add_replies(edit self, named: Named, take replies: List<Int>) -> SetupError? {
  if replies.is_empty() { return :no_replies }
  if @mistake_in_id(named) is some(mistake) { return mistake }
  if @wishes[named.index].role is :forbidden { return :forbidden_pattern(named.id()) }
  if @bounds(named.index).1 == 0 or @groups[named.index]?.most == 0 {
    return :allows_no_calls(named.id())
  }

  @additions.push(Addition { wish: named.index, calls: @calls(named.index), replies })
  none
}

// Plays a wish's script from the start, as a queue that its ending refills whenever it's empty.
fn Model.next_reply(self, index: Int) -> Int {
  wish = @wishes[index]
  var script = copy wish.replies, queue = copy wish.replies, given = List<Int>()
  while given.size <= @calls(index) {
    for addition in @additions {
      if addition.wish == index and addition.calls == given.size {
        script.extend(addition.replies)
        queue.extend(addition.replies)
      }
    }

    if queue.is_empty() {
      match wish.ending {
        :repeat_last => queue.push(script[script.size - 1])
        :start_over => queue.extend(script)
        :pass_on => queue.push(real_reply)
      }
    }

    given.push(queue.remove(0))
  }

  given[@calls(index)]
}

// This takes each loop as a whole, so no step precedes another of its own loop.
fn Model.precedes(self, first: Int, second: Int) -> Bool {
  @wishes[@whole(second)[0]].after.any(
    earlier => @whole(earlier.index).has(first) or @precedes(first, earlier.index)
  )
}

// Whether all that precedes a wish is met, and nothing that it precedes has begun.
fn Model.has_its_turn(self, index: Int) -> Bool {
  every other in 0..@wishes.size {
    not (@precedes(other, index) and @is_short(other))
      and not (@precedes(index, other) and @calls(other) > 0)
  }
}

fn Model.is_open_in_latest_round(self, index: Int) -> Bool {
  (@groups[index] is none or @begun(index) > 0)
    and @latest_calls(index) < @bounds(index).1
    and @has_its_turn(index)
    and every step in @whole(index) {
      not (step < index and @latest_calls(step) < @bounds(step).0)
        and not (step > index and @latest_calls(step) > 0)
    }
}

fn Model.is_open(self, index: Int) -> Bool {
  if @is_open_in_latest_round(index) { return true }
  group = @groups[index] else return false
  index == group.steps[0]
    and @short_step(index) is none
    and @begun(index) < group.most
    and @has_its_turn(index)
}

fn Model.matching(self, role: Role, call: Letter) -> List<Int> {
  List
    .filled_by(@wishes.size, index => index)
    .filter(index => @wishes[index].role == role and @wishes[index].pattern.has(call))
}

fn Model.candidates(self, call: Letter) -> List<Int> {
  forbidden = @matching(:forbidden, call)
  if not forbidden.is_empty() { return forbidden }
  expected = @matching(:expected, call)
  if expected.is_empty() { @matching(:stub, call) } else { expected }
}

fn Model.taker(self, call: Letter) -> Int? {
  if not @matching(:forbidden, call).is_empty() { return none }
  @candidates(call).first_where(index => @is_open(index))
}

// Returns the reply, or none if the call is unexpected.
fn Model.call(edit self, call: Letter, has_real: Bool) -> Int? {
  var taker = @taker(call), reply: Int? = none
  if taker is some(index) {
    reply = @next_reply(index)
    if reply == real_reply and not has_real {
      taker = none
      reply = none
    }
  }

  var round: Int? = none
  if taker is some(index) and @groups[index] is not none {
    round = @begun(index) + if @is_open_in_latest_round(index) { 0 } else { 1 }
  }

  @made.push(call)
  @takers.push(taker)
  @rounds.push(round)
  reply
}

// The specification's own words, judged on the whole log, and without the matching rule.
fn Model.should_pass(self) -> Bool {
  if @takers.has(none) { return false }
  takers = @takers.filter_map(taker => taker)
  (every index in 0..@wishes.size { @has_right_counts(index) }) and every later in 0..takers.size {
    every sooner in 0..later {
      if @whole(takers[later]).has(takers[sooner]) {
        (@rounds[sooner] else 0, takers[sooner]) <= (@rounds[later] else 0, takers[later])
      } else {
        not @precedes(takers[later], takers[sooner])
      }
    }
  }
}

fn Model.has_right_counts(self, index: Int) -> Bool {
  (least, most) = @bounds(index)
  group = @groups[index] else return least <= @calls(index) <= most
  group.least <= @begun(index) <= group.most
    and every round in 1..=@begun(index) { least <= @calls_in(index, round) <= most }
}

// For a step, this is whether its loop isn't met.
fn Model.is_short(self, index: Int) -> Bool {
  group = @groups[index] else return @calls(index) < @bounds(index).0
  @begun(index) < group.least or @short_step(index) is not none
}

// Each wish that's short of calls, and for each loop that isn't met, the step to wait for.
fn Model.shortfalls(self) -> List<Int> {
  List
    .filled_by(@wishes.size, index => index)
    .filter(index => @is_short(index) and index == (@short_step(index) else @whole(index)[0]))
}

// The shortfalls that don't come after another.
fn Model.waited_for(self) -> List<Int> {
  short = @shortfalls()
  short.filter(index => not short.any(other => @precedes(other, index)))
}

// The shortfalls that do.
fn Model.held_up(self) -> List<Int> {
  waited_for = @waited_for()
  @shortfalls().filter(index => not waited_for.has(index))
}

// The wishes that each give a reason, if this call is unexpected.
fn Model.refusers(self, call: Letter) -> List<Int> {
  if @taker(call) is some(index) { [index] } else { @candidates(call) }
}

// The reasons that a wish may give for refusing a call. Where several others are in its way, it may
// name any of them.
fn Model.obstacles(self, index: Int) -> List<Obstacle> {
  if @wishes[index].role is :forbidden { return [:forbidden] }
  if @is_open(index) { return [:no_real_function] }
  if @groups[index]?.most == 0 { return [:no_more_rounds] }
  steps = @whole(index)
  if @groups[index] is some(group) and index == steps[0] {
    if @begun(index) == group.most { return [:no_more_rounds] }
    if @short_step(index) is some(step) { return [:too_early(@ids[step])] }
  } else if @latest_calls(index) == @bounds(index).1 {
    return [:full]
  }

  var obstacles = List<Obstacle>()
  for other in @waited_for() {
    if @precedes(other, index) { obstacles.push(:too_early(@ids[other])) }
  }

  for other in 0..@wishes.size {
    if @precedes(index, other) and @calls(other) > 0 { obstacles.push(:too_late(@ids[other])) }
  }

  if index == steps[0] { return obstacles }
  if @begun(index) == 0 and obstacles.is_empty() { return [:too_early(@ids[steps[0]])] }
  if @short_step(index) is some(step) and step < index { return [:too_early(@ids[step])] }
  for step in steps {
    if step > index and @latest_calls(step) > 0 { obstacles.push(:too_late(@ids[step])) }
  }

  obstacles
}

fn Model.label(self, index: Int) -> Text { "#{index + 1} {@wishes[index].pattern}" }

fn counted(number: Int, noun: Str) -> Text {
  if number == 1 { "1 {noun}" } else { "{number} {noun}s" }
}

fn range_text(least: Int, most: Int, noun: Str) -> Text {
  if most == Int.max_value() { return "at least {counted(least, noun)}" }
  if most == least { counted(most, noun) } else { "{least} to {counted(most, noun)}" }
}

fn is_spelled_out(refusal: Refusal, all: [Refusal]) -> Bool {
  behind = all.filter(each => each.obstacle is :full | :no_more_rounds | :too_late(_))
  others = all.filter(each => not behind.has(each))
  all.size <= 5
    or behind.max_by(each => each.expectation.index) == refusal
    or others.min_by(each => each.expectation.index) == refusal
}

fn Model.reason_text(self, refusal: Refusal) -> Text {
  index = refusal.expectation.index
  match refusal.obstacle {
    :forbidden => "is forbidden"
    :full if @groups[index] is none => "allows no more than {counted(@bounds(index).1, "call")}"
    :full => "allows no more than {counted(@bounds(index).1, "call")} in a round"
    :too_early(other) => "had to wait for {@label(other.index)}"
    :too_late(other) => "had to come before {@label(other.index)}"
    :no_real_function => "passes it on, which takes call_through and a real function"
    :no_more_rounds => "its loop allows no more than {counted(@begun(index), "round")}"
  }
}

// What's said of the latest call, which was unexpected for these reasons.
fn Model.explanation(self, refusals: [Refusal]) -> Text {
  var text = "call {@made.size}, {@made[@made.size - 1]}, was unexpected"
  if refusals.is_empty() { text.add("\n  no pattern matched it") }
  for refusal in refusals.filter(each => is_spelled_out(each, refusals)) {
    text.add("\n  {@label(refusal.expectation.index)} matched it, but {@reason_text(refusal)}")
  }

  left_out = refusals.count(each => not is_spelled_out(each, refusals))
  if left_out > 0 {
    text.add("\n  and {left_out} more matched it, but couldn't take it")
  }

  text
}

// What the failure of the latest call says, once its explanation has been recorded.
fn Model.failure(self) -> Text {
  var text = copy @explanations[@explanations.size - 1]
  waited_for = @waited_for()
  for index in waited_for.first_items(5) { text.add("\n  the mock is waiting for {@label(index)}") }

  if waited_for.size > 5 {
    text.add("\n  and is waiting for {waited_for.size - 5} more")
  }

  text
}

fn Model.problems(self) -> List<Problem> {
  var problems = List<Problem>()
  for index, taker in @takers {
    if taker is none { problems.push(:unexpected_call(index)) }
  }

  for index in @shortfalls() {
    id = @ids[index]
    problems.push(if @lacks_rounds(index) { :too_few_rounds(id) } else { :too_few_calls(id) })
  }

  problems
}

// Whether a shortfall is that of a loop with no unfinished round.
fn Model.lacks_rounds(self, index: Int) -> Bool {
  @groups[index] is not none and @short_step(index) is none
}

fn Model.shortfall_text(self, index: Int) -> Text {
  (least, most) = @bounds(index)
  wanted = "{@label(index)} wanted {range_text(least, most, "call")}"
  group = @groups[index] else return "{wanted}, and got {@calls(index)}"
  if not @lacks_rounds(index) {
    return "{wanted} in round {@begun(index)}, and got {@latest_calls(index)}"
  }

  rounds = range_text(group.least, group.most, "round")
  "the loop from {@label(index)} wanted {rounds}, and got {@begun(index)}"
}

fn Model.report(self) -> Text {
  if @should_pass() { return "" }

  var lines = copy @explanations
  held_up = @held_up().size
  for index in if held_up > 5 { @waited_for() } else { @shortfalls() } {
    lines.push(@shortfall_text(index))
  }

  if held_up > 5 {
    lines.push("{held_up} more expectations got no calls, and were waiting for earlier ones")
  }

  lines.push(if @made.is_empty() { "there were no calls" } else { "the calls were:" })
  for index, taker in @takers {
    fate = if taker is some(wish) { "went to #{wish + 1}" } else { "was unexpected" }
    when: Text = if @rounds[index] is some(round) { " in round {round}" } else { "" }
    lines.push("  {index + 1}. {@made[index]} {fate}{when}")
  }

  lines.join("\n")
}

fn Model.calls_to(self, wish: Int) -> List<Letter> {
  var calls = List<Letter>()
  for index, taker in @takers {
    if taker == wish { calls.push(@made[index]) }
  }

  calls
}

fn draw_wish(edit rng: random.Rng, wishes: [Wish]) -> Wish {
  existing = wishes.size
  var pattern = [Letter.all[rng.below(3)]].list()
  if rng.below(3) == 0 { pattern.push(Letter.all[rng.below(3)]) }
  if rng.below(12) == 0 { return Wish { role: :forbidden, pattern } }

  // No two replies are alike, so a reply shows which script it came from, and from where in it.
  ending = Ending.all[rng.below(3)]
  may_be_empty = ending is :pass_on or rng.below(8) == 0
  size = rng.below(3) + if may_be_empty { 0 } else { 1 }
  replies = List.filled_by(size, position => existing * 10 + position)
  if rng.below(5) == 0 { return Wish { role: :stub, pattern, replies, ending } }

  low = rng.below(3)
  high = low + rng.below(3)
  choices: List<Times> = [
    :whole_script,
    :exactly(low),
    :at_least(low),
    :at_most(high),
    :between(low, high),
    :any_number,
  ]
  times: Times = if rng.below(30) == 0 {
    :between(high, low)
  } else {
    choices[rng.below(choices.size)]
  }

  if rng.below(3) == 0 {
    return Wish { role: :expected, pattern, replies, ending, times, is_next: true }
  }

  var after = List<Named>()
  for index, earlier in wishes {
    if rng.below(max(3, existing / 2)) == 0 {
      after.push(Named { index, pattern: earlier.pattern })
    }
  }

  if rng.below(30) == 0 {
    after.push(Named { index: existing + rng.below(2), pattern })
  }

  if rng.below(15) == 0 {
    after.push(Named { index: rng.below(existing + 1), pattern })
  }

  rng.shuffle(edit after)
  Wish { role: :expected, pattern, replies, ending, times, after }
}

// Among many wishes of any kind, one is nearly always open. These leave few open at a time.
fn draw_step(edit rng: random.Rng, existing: Int) -> Wish {
  choices: List<Times> = [:whole_script, :whole_script, :between(1, 2), :at_most(1)]
  Wish {
    role: :expected,
    pattern: [Letter.all[rng.below(3)]],
    replies: [existing * 10],
    times: choices[rng.below(choices.size)],
    is_next: rng.below(8) > 0,
  }
}

// Most loops can be set up, and follow what was added last.
fn draw_loop(edit rng: random.Rng, wishes: [Wish]) -> LoopWish {
  var steps = List<Wish>()
  for at in 0..if rng.below(30) == 0 { 0 } else { 1 + rng.below(3) } {
    drawn = draw_wish(edit rng, wishes)
    is_plain = rng.below(if at == 0 { 8 } else { 2 }) > 0
    choices: List<Times> = [:exactly(1), :exactly(1), :between(1, 2), :at_least(1)]
    steps.push(Wish {
      ..drawn,
      role: :expected,
      replies: List.filled_by(
        if is_plain { 3 } else { drawn.replies.size },
        n => (wishes.size + at) * 10 + n,
      ),
      times: if is_plain { choices[rng.below(choices.size)] } else { drawn.times },
      after: if at == 0 { drawn.after } else { [] },
      is_next: at == 0 and rng.below(3) > 0,
    })
  }

  low = rng.below(3)
  high = low + rng.below(3)
  choices: List<Rounds> = [
    :exactly(low),
    :at_least(low),
    :at_most(high),
    :between(low, high),
    :any_number,
  ]
  rounds: Rounds = if rng.below(30) == 0 {
    :between(high, low)
  } else {
    choices[rng.below(choices.size)]
  }

  LoopWish { steps, rounds }
}

fn add_loop_to_mock(edit mock: Subject, wish: LoopWish) -> List<Id> {
  steps = wish.steps.map(step => Step.new(step.pattern, step.replies, step.times, step.ending))
  first = wish.steps.first() else return mock.expect_loop(steps, wish.rounds)
  if first.is_next { return mock.expect_next_loop(steps, wish.rounds) }
  mock.expect_loop(steps, wish.rounds, first.after.map(named => named.id()))
}

fn add_loop_to_both(edit mock: Subject, edit model: Model, take wish: LoopWish) {
  // expect_next_loop has no ids to get wrong.
  if not wish.steps.is_empty() and wish.steps[0].is_next { wish.steps[0].after = [] }
  before = copy mock
  mistakes = model.add_loop(wish)
  if mistakes.is_empty() {
    expect add_loop_to_mock(edit mock, wish) == model.ids.last_items(wish.steps.size)
  } else {
    expect add_loop_to_mock(edit mock, wish) fails SetupError(error) and mistakes.has(error)
    expect mock == before
  }
}

fn add_to_mock(edit mock: Subject, wish: Wish) -> Id {
  Wish { role, pattern, replies, ending, times, after, is_next } = wish
  match role {
    :stub => mock.stub(pattern, replies, ending)
    :forbidden => mock.forbid(pattern)
    :expected if is_next => mock.expect_next(pattern, replies, times, ending)
    :expected => mock.expect_calls(pattern, replies, times, ending, after.map(named => named.id()))
  }
}

fn add_to_both(edit mock: Subject, edit model: Model, wish: Wish) {
  before = copy mock
  mistakes = model.add(wish)
  if mistakes.is_empty() {
    expect add_to_mock(edit mock, wish).index == model.wishes.size - 1
  } else {
    expect add_to_mock(edit mock, wish) fails SetupError(error) and mistakes.has(error)
    expect mock == before
  }
}

// Most go to the wish that took the last call, since its script is the likeliest to have run out.
fn add_replies_to_both(edit mock: Subject, edit model: Model, edit rng: random.Rng) {
  var index = rng.below(model.wishes.size + 1)
  if rng.below(3) > 0 and model.takers.last() is some(some(taker)) { index = taker }
  is_own = index < model.wishes.size and rng.below(8) > 0
  named = Named { index, pattern: if is_own { model.wishes[index].pattern } else { [:a] } }
  replies = List.filled_by(rng.below(4), n => 1_000 + model.additions.size * 10 + n)

  before = copy mock
  if model.add_replies(named, replies) is some(mistake) {
    expect mock.add_replies(named.id(), replies) fails SetupError(error) and error == mistake
    expect mock == before
  } else {
    mock.add_replies(named.id(), replies)
  }
}

fn call_both(edit mock: Subject, edit model: Model, call: Letter, real: Real) {
  var said = ""
  reply: Int? = {
    if real is :absent {
      mock.call(call, matches)
    } else {
      mock.call_through(call, matches, _ => real.run())
    }
  } catch failure {
    if failure is UnexpectedCall(unexpected) { said = unexpected.explanation }
    if failure is RealFailure(_) { real_reply } else { none }
  }

  expect reply == model.call(call, has_real: real is not :absent)
  if mock.log[mock.log.size - 1].outcome is :unexpected(refusals) {
    check_reasons(model, call, refusals)
    model.explanations.push(model.explanation(refusals))
    expect said == model.failure()
  }
}

// The model can't say which reasons an unexpected call gets, since several may be true. So it's
// given the mock's, once they've passed this.
fn check_reasons(model: Model, call: Letter, refusals: [Refusal]) {
  expect refusals.map(refusal => Int(refusal.expectation.index)) == model.refusers(call)
  for refusal in refusals {
    expect model.obstacles(refusal.expectation.index).has(refusal.obstacle)

    // Whatever the rules for reasons say, a call is only told to wait for one that could come now.
    if refusal.obstacle is :too_early(awaited) { expect model.is_open(awaited.index) }
  }

  expect model.waited_for().all(index => model.is_open(index))
}

fn check_report(mock: Subject, model: Model) {
  expect mock.report() == model.report()

  // A report may say this of them.
  expect model.held_up().all(index => model.calls(index) == 0)
}

// The mock begins with `steps` wishes that are mostly in sequence, and up to six of any kind. With
// `has_loops`, about half of all those are loops. With `adds_replies`, scripts grow as it goes.
fn play(seed: u64, steps: Size = 0, has_loops: Bool = false, adds_replies: Bool = false) -> Model {
  var rng = random.new(seed), mock = Subject.new(), model = Model {}

  // A run with an unexpected call can never pass, so half of the runs avoid them.
  is_careful = rng.below(2) == 0
  for _ in 0..steps {
    if has_loops and rng.below(2) == 0 {
      add_loop_to_both(edit mock, edit model, draw_loop(edit rng, model.wishes))
    } else {
      add_to_both(edit mock, edit model, draw_step(edit rng, model.wishes.size))
    }
  }

  first_wishes = rng.below(7)
  for step in 0..first_wishes + 14 {
    while adds_replies and rng.below(4) == 0 {
      add_replies_to_both(edit mock, edit model, edit rng)
    }

    call = Letter.all[rng.below(3)]
    if step < first_wishes or rng.below(12) == 0 {
      if has_loops and rng.below(2) == 0 {
        add_loop_to_both(edit mock, edit model, draw_loop(edit rng, model.wishes))
      } else {
        add_to_both(edit mock, edit model, draw_wish(edit rng, model.wishes))
      }
    } else if not is_careful or model.taker(call) is not none {
      has_real = is_careful or rng.below(2) == 0
      real: Real = if not has_real {
        :absent
      } else if rng.below(3) == 0 {
        :breaks
      } else {
        :replies
      }

      call_both(edit mock, edit model, call, real)
    }

    takers = mock.log.map(entry => entry.expectation().map(id => Int(id.index)))
    expect takers == model.takers
    expect mock.log.map(entry => entry.round.map(round => Int(round))) == model.rounds
    expect (mock.verify() succeeds) == model.should_pass()
    check_report(mock, model)
    expect mock.problems() == model.problems()
    expect mock.calls() == model.made
    for index, id in model.ids {
      expect mock.calls_to(id) == model.calls_to(index)
      if model.groups[index] is not none { expect mock.rounds_begun(id) == model.begun(index) }
    }
  }

  model
}

test "a mock agrees with the model" (seed: u64) { _ = play(seed) }

// With this many steps, about six match each call, which is where explanations begin to be
// shortened.
const crowd = 18

test "a crowded mock agrees with the model" (seed: u64) {
  set_time_limit(120s)
  _ = play(seed, crowd)
}

test "the crowded runs include plenty that are shortened" {
  set_time_limit(120s)
  reports = List.filled_by(60, seed => play(u64(seed), crowd).report())
  expect reports.count(report => report.contains("more matched it")) >= 10
  expect reports.count(report => report.contains("more expectations")) >= 10
}

test "the model's runs include plenty that pass, and plenty that don't" {
  set_time_limit(120s)
  var passed = 0
  for seed in 0..500 {
    model = play(u64(seed))
    if model.should_pass() and model.takers.size >= 4 { passed += 1 }
  }

  expect 50 <= passed <= 450
}

test "a mock with loops agrees with the model" (seed: u64) {
  set_time_limit(120s)
  _ = play(seed, has_loops: true)
}

test "a crowded mock with loops agrees with the model" (seed: u64) {
  set_time_limit(120s)
  _ = play(seed, crowd / 2, has_loops: true)
}

test "the runs with loops include plenty that pass after going round, and each kind of failure" {
  set_time_limit(120s)
  models = List.filled_by(300, seed => play(u64(seed), has_loops: true))
  expect models.count(model => model.should_pass() and model.rounds.has(2)) >= 10
  reports = models.map(model => model.report())
  for words in ["in a round", "its loop allows", "the loop from", "in round 2, and got"] {
    expect reports.count(report => report.contains(words)) >= 5
  }
}

// The other runs are mostly in sequence, so they seldom wait for more than five at once.
test "a mock that's waiting for many at once agrees with the model" (seed: u64) {
  set_time_limit(120s)
  var rng = random.new(seed), mock = Subject.new(), model = Model {}
  while model.waited_for().size < 8 {
    wish = Wish { ..draw_step(edit rng, model.wishes.size), is_next: rng.below(4) == 0 }
    if rng.below(3) == 0 {
      var group = draw_loop(edit rng, model.wishes)
      if not group.steps.is_empty() { group.steps[0] = wish }
      add_loop_to_both(edit mock, edit model, group)
    } else {
      add_to_both(edit mock, edit model, wish)
    }
  }

  for _ in 0..20 {
    call_both(edit mock, edit model, Letter.all[rng.below(2)], :absent)
  }

  check_report(mock, model)
}

test "a mock that's given more replies agrees with the model" (seed: u64, has_loops: Bool) {
  set_time_limit(120s)
  _ = play(seed, has_loops: has_loops, adds_replies: true)
}

// Whether a script with this ending was given more after it had run out, and then took a call.
fn Model.has_late_addition(self, ending: Ending) -> Bool {
  @additions.any(added => {
    wish = @wishes[added.wish]
    wish.ending == ending
      and @additions.first_where(other => other.wish == added.wish) == added
      and wish.replies.size < added.calls < @calls(added.wish)
  })
}

test "the runs with more replies include plenty that add them after each ending has applied" {
  set_time_limit(120s)
  models = List.filled_by(300, seed => play(u64(seed), adds_replies: true))
  for ending in Ending.all {
    expect models.count(model => model.has_late_addition(ending)) >= 5
  }
}
