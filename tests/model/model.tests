// A slow model of a mock, which is written from README.md and can be read against it. It keeps no
// counts, works everything out from its log, and calls none of the package's code, except to come
// by ids. A "wish" is a stub, an expectation, a step or a forbidden pattern.
import doubles { Ending, Id, Mock, Obstacle, Problem, Rounds, SetupError, Times }

// With only three calls, patterns often overlap. A pattern is the list of calls that it matches.
pub type Letter = a | b | c
pub type LetterMock = Mock<Letter, Int, List<Letter>>

// What an id was given for.
pub data Named { index: Int, pattern: List<Letter> }

// Any mock with this pattern at this position gives the same id.
pub fn Named.id(self) -> Id {
  var mock = LetterMock.new()
  for _ in 0..@index { mock.forbid([]) }
  mock.forbid(@pattern)
}

pub type Role = stub | expected | forbidden

pub data Wish {
  role: Role,
  pattern: List<Letter>,
  replies: List<Int> = [],
  ending: Ending = :repeat_last,
  times: Times = :any_number,
  after: List<Named> = [],
  is_next: Bool = false,  // It's added by expect_next, which works out `after` for itself.
}

// The steps of a loop are wishes too. The first has the `after` or `is_next` for them all.
pub data LoopWish { steps: List<Wish>, rounds: Rounds }

// A loop that has been added, and the positions of its steps.
pub data Group { steps: List<Int>, least: Int, most: Int }

// Replies that a wish was given once it had taken `calls` calls.
pub data Addition { wish: Int, calls: Int, replies: List<Int> }

pub data Model {
  // These have an item for each wish.
  wishes: List<Wish> = [],
  ids: List<Id> = [],
  groups: List<Group?> = [],

  // These have an item for each call.
  made: List<Letter> = [],
  takers: List<Int?> = [],
  rounds: List<Int?> = [],

  // This has one for each call that was unexpected.
  explanations: List<Text> = [],

  additions: List<Addition> = [],
}

// This stands for whatever the real function does with a call that's passed on.
pub const real_reply = -1

// Setting up: "Mocks and stubs", "Loops" and "Ids".

pub fn Model.bounds(self, index: Int) -> (Int, Int) { @wishes[index].bounds() }

fn Wish.bounds(self) -> (Int, Int) {
  whole = @replies.size + if @ending is :pass_on { 1 } else { 0 }
  match @times {
    :whole_script => (whole, whole)
    :exactly(calls) => (calls, calls)
    :at_least(least) => (least, Int.max_value())
    :at_most(most) => (0, most)
    :between(least, most) => (least, most)
    :any_number => (0, Int.max_value())
  }
}

fn Wish.mistakes(self) -> List<SetupError> {
  var mistakes = List<SetupError>()
  (least, most) = @bounds()
  if least > most { mistakes.push(:impossible_count) }
  if @role is not :forbidden and @replies.is_empty() and @ending is not :pass_on and most > 0 {
    mistakes.push(:no_replies)
  }

  mistakes
}

fn Model.mistake_in_id(self, named: Named) -> SetupError? {
  if named.index >= @wishes.size { return :unknown_expectation(named.id()) }
  if "{named.pattern}" != "{@wishes[named.index].pattern}" {
    return :foreign_expectation(named.id())
  }

  none
}

// Adds a wish, or else returns the errors that its setup may give.
pub fn Model.add(edit self, take wish: Wish) -> List<SetupError> {
  var mistakes = wish.mistakes()
  for named in wish.after {
    if mistakes.is_empty() and @mistake_in_id(named) is some(mistake) { mistakes.push(mistake) }
  }

  for index, earlier in @wishes {
    if wish.is_next and earlier.role is :expected {
      wish.after = [Named { index, pattern: earlier.pattern }]
    }
  }

  if mistakes.is_empty() {
    @ids.push(Named { index: @wishes.size, pattern: wish.pattern }.id())
    @wishes.push(wish)
    @groups.push(none)
  }

  mistakes
}

pub fn Model.add_loop(edit self, wish: LoopWish) -> List<SetupError> {
  if wish.steps.first_where(step => not step.mistakes().is_empty()) is some(step) {
    return step.mistakes()
  }

  if wish.steps.is_empty() or wish.steps[0].bounds().0 == 0 { return [:no_first_call] }
  (least, most): (Int, Int) = match wish.rounds {
    :exactly(rounds) => (rounds, rounds)
    :at_least(fewest) => (fewest, Int.max_value())
    :at_most(limit) => (0, limit)
    :between(fewest, limit) => (fewest, limit)
    :any_number => (0, Int.max_value())
  }

  if least > most { return [:impossible_rounds] }

  // Only the first step has ids that could be wrong.
  steps = List.filled_by(wish.steps.size, at => @wishes.size + at)
  for step in wish.steps {
    mistakes = @add(step)
    if not mistakes.is_empty() { return mistakes }
  }

  for step in steps { @groups[step] = Group { steps, least, most } }
  []
}

// Scripts: `ending:` and "Adding replies".

// Adds replies, or else returns the error.
pub fn Model.add_replies(edit self, named: Named, take replies: List<Int>) -> SetupError? {
  if replies.is_empty() { return :no_replies }
  if @mistake_in_id(named) is some(mistake) { return mistake }
  if @wishes[named.index].role is :forbidden { return :forbidden_pattern(named.id()) }
  if @bounds(named.index).1 == 0 or @groups[named.index]?.most == 0 {
    return :allows_no_calls(named.id())
  }

  @additions.push(Addition { wish: named.index, calls: @calls(named.index), replies })
  none
}

// Plays a wish's script from the start, as a queue that its ending refills whenever it's empty.
fn Model.next_reply(self, index: Int) -> Int {
  wish = @wishes[index]
  var script = copy wish.replies, queue = copy wish.replies, given = List<Int>()
  while given.size <= @calls(index) {
    for addition in @additions {
      if addition.wish == index and addition.calls == given.size {
        script.extend(addition.replies)
        queue.extend(addition.replies)
      }
    }

    if queue.is_empty() {
      match wish.ending {
        :repeat_last => queue.push(script[script.size - 1])
        :start_over => queue.extend(script)
        :pass_on => queue.push(real_reply)
      }
    }

    given.push(queue.remove(0))
  }

  given[@calls(index)]
}

// What the log says of calls and rounds: "Loops".

pub fn Model.calls(self, wish: Int) -> Int { @takers.count(taker => taker == wish) }

fn Model.calls_in(self, wish: Int, round: Int?) -> Int {
  List.filled_by(@takers.size, at => at).count(at => @takers[at] == wish and @rounds[at] == round)
}

pub fn Model.calls_to(self, wish: Int) -> List<Letter> {
  var calls = List<Letter>()
  for index, taker in @takers {
    if taker == wish { calls.push(@made[index]) }
  }

  calls
}

// The steps of a wish's loop, or else just the wish.
fn Model.whole(self, wish: Int) -> List<Int> {
  if @groups[wish] is some(group) { group.steps } else { [wish] }
}

pub fn Model.begun(self, wish: Int) -> Int {
  steps = @whole(wish)
  var begun = 0
  for at, taker in @takers {
    if taker is some(step) and steps.has(step) { begun = max(begun, @rounds[at] else 0) }
  }

  begun
}

// A step's calls in the latest round, or all the calls of any other wish.
pub fn Model.latest_calls(self, wish: Int) -> Int {
  if @groups[wish] is none { @calls(wish) } else { @calls_in(wish, @begun(wish)) }
}

// The first step that's short in the unfinished round of this wish's loop.
fn Model.short_step(self, wish: Int) -> Int? {
  if @groups[wish] is none or @begun(wish) == 0 { return none }
  @whole(wish).first_where(step => @latest_calls(step) < @bounds(step).0)
}

// For a step, this is whether its loop isn't met.
fn Model.is_short(self, index: Int) -> Bool {
  group = @groups[index] else return @calls(index) < @bounds(index).0
  @begun(index) < group.least or @short_step(index) is not none
}

// "The matching rule".

// Returns the reply, or none if the call is unexpected.
pub fn Model.call(edit self, call: Letter, has_real: Bool) -> Int? {
  var taker = @taker(call), reply: Int? = none
  if taker is some(index) {
    reply = @next_reply(index)
    if reply == real_reply and not has_real {
      taker = none
      reply = none
    }
  }

  var round: Int? = none
  if taker is some(index) and @groups[index] is not none {
    round = @begun(index) + if @is_open_in_latest_round(index) { 0 } else { 1 }
  }

  @made.push(call)
  @takers.push(taker)
  @rounds.push(round)
  reply
}

fn Model.matching(self, role: Role, call: Letter) -> List<Int> {
  List
    .filled_by(@wishes.size, index => index)
    .filter(index => @wishes[index].role == role and @wishes[index].pattern.has(call))
}

fn Model.candidates(self, call: Letter) -> List<Int> {
  forbidden = @matching(:forbidden, call)
  if not forbidden.is_empty() { return forbidden }
  expected = @matching(:expected, call)
  if expected.is_empty() { @matching(:stub, call) } else { expected }
}

pub fn Model.taker(self, call: Letter) -> Int? {
  if not @matching(:forbidden, call).is_empty() { return none }
  @candidates(call).first_where(index => @is_open(index))
}

// This takes each loop as a whole, so no step precedes another of its own loop.
pub fn Model.precedes(self, first: Int, second: Int) -> Bool {
  @wishes[@whole(second)[0]].after.any(
    earlier => @whole(earlier.index).has(first) or @precedes(first, earlier.index)
  )
}

// Whether all that precedes a wish is met, and nothing that it precedes has begun.
fn Model.has_its_turn(self, index: Int) -> Bool {
  every other in 0..@wishes.size {
    not (@precedes(other, index) and @is_short(other))
      and not (@precedes(index, other) and @calls(other) > 0)
  }
}

fn Model.is_open_in_latest_round(self, index: Int) -> Bool {
  (@groups[index] is none or @begun(index) > 0)
    and @latest_calls(index) < @bounds(index).1
    and @has_its_turn(index)
    and every step in @whole(index) {
      not (step < index and @latest_calls(step) < @bounds(step).0)
        and not (step > index and @latest_calls(step) > 0)
    }
}

pub fn Model.is_open(self, index: Int) -> Bool {
  if @is_open_in_latest_round(index) { return true }
  group = @groups[index] else return false
  index == group.steps[0]
    and @short_step(index) is none
    and @begun(index) < group.most
    and @has_its_turn(index)
}

// Verification, and the facts that explain a failure.

// The specification's own words, judged on the whole log, and without the matching rule.
pub fn Model.should_pass(self) -> Bool {
  if @takers.has(none) { return false }
  takers = @takers.filter_map(taker => taker)
  (every index in 0..@wishes.size { @has_right_counts(index) }) and every later in 0..takers.size {
    every sooner in 0..later {
      if @whole(takers[later]).has(takers[sooner]) {
        (@rounds[sooner] else 0, takers[sooner]) <= (@rounds[later] else 0, takers[later])
      } else {
        not @precedes(takers[later], takers[sooner])
      }
    }
  }
}

fn Model.has_right_counts(self, index: Int) -> Bool {
  (least, most) = @bounds(index)
  group = @groups[index] else return least <= @calls(index) <= most
  group.least <= @begun(index) <= group.most
    and every round in 1..=@begun(index) { least <= @calls_in(index, round) <= most }
}

pub fn Model.problems(self) -> List<Problem> {
  var problems = List<Problem>()
  for index, taker in @takers {
    if taker is none { problems.push(:unexpected_call(index)) }
  }

  for index in @shortfalls() {
    id = @ids[index]
    problems.push(if @lacks_rounds(index) { :too_few_rounds(id) } else { :too_few_calls(id) })
  }

  problems
}

// Whether a shortfall is that of a loop with no unfinished round.
pub fn Model.lacks_rounds(self, index: Int) -> Bool {
  @groups[index] is not none and @short_step(index) is none
}

// Each wish that's short of calls, and for each loop that isn't met, the step to wait for.
pub fn Model.shortfalls(self) -> List<Int> {
  List
    .filled_by(@wishes.size, index => index)
    .filter(index => @is_short(index) and index == (@short_step(index) else @whole(index)[0]))
}

// The shortfalls that don't come after another.
pub fn Model.waited_for(self) -> List<Int> {
  short = @shortfalls()
  short.filter(index => not short.any(other => @precedes(other, index)))
}

// The wishes that each give a reason, if this call is unexpected.
pub fn Model.refusers(self, call: Letter) -> List<Int> {
  if @taker(call) is some(index) { [index] } else { @candidates(call) }
}

// The reasons that a wish may give for refusing a call. Where several others are in its way, it may
// name any of them.
pub fn Model.obstacles(self, index: Int) -> List<Obstacle> {
  if @wishes[index].role is :forbidden { return [:forbidden] }
  if @is_open(index) { return [:no_real_function] }
  if @groups[index]?.most == 0 { return [:no_more_rounds] }
  steps = @whole(index)
  if @groups[index] is some(group) and index == steps[0] {
    if @begun(index) == group.most { return [:no_more_rounds] }
    if @short_step(index) is some(step) { return [:too_early(@ids[step])] }
  } else if @latest_calls(index) == @bounds(index).1 {
    return [:full]
  }

  var obstacles = List<Obstacle>()
  for other in @waited_for() {
    if @precedes(other, index) { obstacles.push(:too_early(@ids[other])) }
  }

  for other in 0..@wishes.size {
    if @precedes(index, other) and @calls(other) > 0 { obstacles.push(:too_late(@ids[other])) }
  }

  if index == steps[0] { return obstacles }
  if @begun(index) == 0 and obstacles.is_empty() { return [:too_early(@ids[steps[0]])] }
  if @short_step(index) is some(step) and step < index { return [:too_early(@ids[step])] }
  for step in steps {
    if step > index and @latest_calls(step) > 0 { obstacles.push(:too_late(@ids[step])) }
  }

  obstacles
}
