// Does the same things to a mock and to the model, and checks that they agree.
import doubles { Id, Refusal, SetupError, Step, UnexpectedCall }
import ./generators { Action, Real }
import ./model { Letter, LetterMock, LoopWish, Model, Named, Wish, real_reply }
import ./wording

// Returns the model as it ends up.
pub fn play(actions: [Action]) -> Model {
  var mock = LetterMock.new(), model = Model {}
  for action in actions {
    match action {
      :add(wish) => add_to_both(edit mock, edit model, wish)
      :add_loop(wish) => add_loop_to_both(edit mock, edit model, wish)
      :add_replies(named, replies) => add_replies_to_both(edit mock, edit model, named, replies)
      :call(call, real) => call_both(edit mock, edit model, call, real)
      :compare => compare(mock, model)
    }
  }

  model
}

fn compare(mock: LetterMock, model: Model) {
  expect mock.log.map(entry => entry.expectation().map(id => Int(id.index))) == model.takers
  expect mock.log.map(entry => entry.round.map(round => Int(round))) == model.rounds
  expect (mock.verify() succeeds) == model.should_pass()
  expect mock.report() == wording.report(model)
  expect mock.problems() == model.problems()
  expect mock.calls() == model.made
  for index, id in model.ids {
    expect mock.calls_to(id) == model.calls_to(index)
    if model.groups[index] is not none { expect mock.rounds_begun(id) == model.begun(index) }
  }

  // A long report says that the shortfalls which are waiting for another got no calls.
  shortfalls = model.shortfalls()
  for index in shortfalls.filter(short => model.calls(short) > 0) {
    expect not shortfalls.any(other => model.precedes(other, index))
  }
}

fn add_loop_to_mock(edit mock: LetterMock, wish: LoopWish) -> List<Id> {
  steps = wish.steps.map(step => Step.new(step.pattern, step.replies, step.times, step.ending))
  first = wish.steps.first() else return mock.expect_loop(steps, wish.rounds)
  if first.is_next { return mock.expect_next_loop(steps, wish.rounds) }
  mock.expect_loop(steps, wish.rounds, first.after.map(named => named.id()))
}

fn add_loop_to_both(edit mock: LetterMock, edit model: Model, wish: LoopWish) {
  before = copy mock
  mistakes = model.add_loop(wish)
  if mistakes.is_empty() {
    expect add_loop_to_mock(edit mock, wish) == model.ids.last_items(wish.steps.size)
  } else {
    expect add_loop_to_mock(edit mock, wish) fails SetupError(error) and mistakes.has(error)
    expect mock == before
  }
}

fn add_to_mock(edit mock: LetterMock, wish: Wish) -> Id {
  Wish { role, pattern, replies, ending, times, after, is_next } = wish
  match role {
    :stub => mock.stub(pattern, replies, ending)
    :forbidden => mock.forbid(pattern)
    :expected if is_next => mock.expect_next(pattern, replies, times, ending)
    :expected => mock.expect_calls(pattern, replies, times, ending, after.map(named => named.id()))
  }
}

fn add_to_both(edit mock: LetterMock, edit model: Model, wish: Wish) {
  before = copy mock
  mistakes = model.add(wish)
  if mistakes.is_empty() {
    expect add_to_mock(edit mock, wish).index == model.wishes.size - 1
  } else {
    expect add_to_mock(edit mock, wish) fails SetupError(error) and mistakes.has(error)
    expect mock == before
  }
}

fn add_replies_to_both(edit mock: LetterMock, edit model: Model, named: Named, replies: List<Int>) {
  before = copy mock
  if model.add_replies(named, replies) is some(mistake) {
    expect mock.add_replies(named.id(), replies) fails SetupError(error) and error == mistake
    expect mock == before
  } else {
    mock.add_replies(named.id(), replies)
  }
}

fn matches(pattern: List<Letter>, call: Letter) -> Bool { pattern.has(call) }

data RealFailure {}

// Its reply and its failure both count as `real_reply`.
fn Real.run(self) -> Int {
  if self is :breaks { fail RealFailure {} } else { real_reply }
}

fn call_both(edit mock: LetterMock, edit model: Model, call: Letter, real: Real) {
  var said = ""
  reply: Int? = {
    if real is :absent {
      mock.call(call, matches)
    } else {
      mock.call_through(call, matches, _ => real.run())
    }
  } catch failure {
    if failure is UnexpectedCall(unexpected) { said = unexpected.explanation }
    if failure is RealFailure(_) { real_reply } else { none }
  }

  expect reply == model.call(call, has_real: real is not :absent)
  if mock.log[mock.log.size - 1].outcome is :unexpected(refusals) {
    check_reasons(model, call, refusals)
    model.explanations.push(wording.explanation(model, refusals))
    expect said == wording.failure(model)
  }
}

// The model can't say which reasons an unexpected call gets, since several may be true. So it's
// given the mock's, once they've passed this.
fn check_reasons(model: Model, call: Letter, refusals: [Refusal]) {
  expect refusals.map(refusal => Int(refusal.expectation.index)) == model.refusers(call)
  for refusal in refusals {
    expect model.obstacles(refusal.expectation.index).has(refusal.obstacle)

    // Whatever the rules for reasons say, a call is only told to wait for one that could come now.
    if refusal.obstacle is :too_early(awaited) { expect model.is_open(awaited.index) }
  }

  expect model.waited_for().all(index => model.is_open(index))
}
