// Does the same things to a mock and to the model, and checks that they agree.
import doubles { Id, Refusal, SetupError, Step, UnexpectedCall }
import random
import ./generators { draw_loop, draw_step, draw_wish }
import ./model { Letter, LetterMock, LoopWish, Model, Named, Wish, real_reply }
import ./wording

fn matches(pattern: List<Letter>, call: Letter) -> Bool { pattern.has(call) }

// The real function that a call comes with. Its reply or its failure counts as `real_reply`.
pub type Real = absent | replies | breaks
data RealFailure {}

fn Real.run(self) -> Int {
  if self is :breaks { fail RealFailure {} } else { real_reply }
}

fn add_loop_to_mock(edit mock: LetterMock, wish: LoopWish) -> List<Id> {
  steps = wish.steps.map(step => Step.new(step.pattern, step.replies, step.times, step.ending))
  first = wish.steps.first() else return mock.expect_loop(steps, wish.rounds)
  if first.is_next { return mock.expect_next_loop(steps, wish.rounds) }
  mock.expect_loop(steps, wish.rounds, first.after.map(named => named.id()))
}

pub fn add_loop_to_both(edit mock: LetterMock, edit model: Model, take wish: LoopWish) {
  // expect_next_loop has no ids to get wrong.
  if not wish.steps.is_empty() and wish.steps[0].is_next { wish.steps[0].after = [] }
  before = copy mock
  mistakes = model.add_loop(wish)
  if mistakes.is_empty() {
    expect add_loop_to_mock(edit mock, wish) == model.ids.last_items(wish.steps.size)
  } else {
    expect add_loop_to_mock(edit mock, wish) fails SetupError(error) and mistakes.has(error)
    expect mock == before
  }
}

fn add_to_mock(edit mock: LetterMock, wish: Wish) -> Id {
  Wish { role, pattern, replies, ending, times, after, is_next } = wish
  match role {
    :stub => mock.stub(pattern, replies, ending)
    :forbidden => mock.forbid(pattern)
    :expected if is_next => mock.expect_next(pattern, replies, times, ending)
    :expected => mock.expect_calls(pattern, replies, times, ending, after.map(named => named.id()))
  }
}

pub fn add_to_both(edit mock: LetterMock, edit model: Model, wish: Wish) {
  before = copy mock
  mistakes = model.add(wish)
  if mistakes.is_empty() {
    expect add_to_mock(edit mock, wish).index == model.wishes.size - 1
  } else {
    expect add_to_mock(edit mock, wish) fails SetupError(error) and mistakes.has(error)
    expect mock == before
  }
}

// Most go to the wish that took the last call, since its script is the likeliest to have run out.
fn add_replies_to_both(edit mock: LetterMock, edit model: Model, edit rng: random.Rng) {
  var index = rng.below(model.wishes.size + 1)
  if rng.below(3) > 0 and model.takers.last() is some(some(taker)) { index = taker }
  is_own = index < model.wishes.size and rng.below(8) > 0
  named = Named { index, pattern: if is_own { model.wishes[index].pattern } else { [:a] } }
  replies = List.filled_by(rng.below(4), n => 1_000 + model.additions.size * 10 + n)

  before = copy mock
  if model.add_replies(named, replies) is some(mistake) {
    expect mock.add_replies(named.id(), replies) fails SetupError(error) and error == mistake
    expect mock == before
  } else {
    mock.add_replies(named.id(), replies)
  }
}

pub fn call_both(edit mock: LetterMock, edit model: Model, call: Letter, real: Real) {
  var said = ""
  reply: Int? = {
    if real is :absent {
      mock.call(call, matches)
    } else {
      mock.call_through(call, matches, _ => real.run())
    }
  } catch failure {
    if failure is UnexpectedCall(unexpected) { said = unexpected.explanation }
    if failure is RealFailure(_) { real_reply } else { none }
  }

  expect reply == model.call(call, has_real: real is not :absent)
  if mock.log[mock.log.size - 1].outcome is :unexpected(refusals) {
    check_reasons(model, call, refusals)
    model.explanations.push(wording.explanation(model, refusals))
    expect said == wording.failure(model)
  }
}

// The model can't say which reasons an unexpected call gets, since several may be true. So it's
// given the mock's, once they've passed this.
fn check_reasons(model: Model, call: Letter, refusals: [Refusal]) {
  expect refusals.map(refusal => Int(refusal.expectation.index)) == model.refusers(call)
  for refusal in refusals {
    expect model.obstacles(refusal.expectation.index).has(refusal.obstacle)

    // Whatever the rules for reasons say, a call is only told to wait for one that could come now.
    if refusal.obstacle is :too_early(awaited) { expect model.is_open(awaited.index) }
  }

  expect model.waited_for().all(index => model.is_open(index))
}

pub fn check_report(mock: LetterMock, model: Model) {
  expect mock.report() == wording.report(model)

  // A report may say this of them.
  expect model.held_up().all(index => model.calls(index) == 0)
}

// The mock begins with `steps` wishes that are mostly in sequence, and up to six of any kind. With
// `has_loops`, about half of all those are loops. With `adds_replies`, scripts grow as it goes.
pub fn play(
  seed: u64,
  steps: Size = 0,
  has_loops: Bool = false,
  adds_replies: Bool = false,
) -> Model {
  var rng = random.new(seed), mock = LetterMock.new(), model = Model {}

  // A run with an unexpected call can never pass, so half of the runs avoid them.
  is_careful = rng.below(2) == 0
  for _ in 0..steps {
    if has_loops and rng.below(2) == 0 {
      add_loop_to_both(edit mock, edit model, draw_loop(edit rng, model.wishes))
    } else {
      add_to_both(edit mock, edit model, draw_step(edit rng, model.wishes.size))
    }
  }

  first_wishes = rng.below(7)
  for step in 0..first_wishes + 14 {
    while adds_replies and rng.below(4) == 0 {
      add_replies_to_both(edit mock, edit model, edit rng)
    }

    call = Letter.all[rng.below(3)]
    if step < first_wishes or rng.below(12) == 0 {
      if has_loops and rng.below(2) == 0 {
        add_loop_to_both(edit mock, edit model, draw_loop(edit rng, model.wishes))
      } else {
        add_to_both(edit mock, edit model, draw_wish(edit rng, model.wishes))
      }
    } else if not is_careful or model.taker(call) is not none {
      has_real = is_careful or rng.below(2) == 0
      real: Real = if not has_real {
        :absent
      } else if rng.below(3) == 0 {
        :breaks
      } else {
        :replies
      }

      call_both(edit mock, edit model, call, real)
    }

    takers = mock.log.map(entry => entry.expectation().map(id => Int(id.index)))
    expect takers == model.takers
    expect mock.log.map(entry => entry.round.map(round => Int(round))) == model.rounds
    expect (mock.verify() succeeds) == model.should_pass()
    check_report(mock, model)
    expect mock.problems() == model.problems()
    expect mock.calls() == model.made
    for index, id in model.ids {
      expect mock.calls_to(id) == model.calls_to(index)
      if model.groups[index] is not none { expect mock.rounds_begun(id) == model.begun(index) }
    }
  }

  model
}
