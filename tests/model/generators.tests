// Draws runs of actions for a mock. Most of the setups in them can work, and a few are mistakes.
import doubles { Ending, Rounds, Times }
import random
import ./model { Letter, LoopWish, Model, Named, Wish }

// The real function that a call comes with.
pub type Real = absent | replies | breaks

// What a test or its code does next. A setup or a call is checked as it's made, and `compare`
// checks the whole mock. That's slow, and `stet test` gives a slower test fewer seeds.
pub type Action =
  | add(Wish)
  | add_loop(LoopWish)
  | add_replies(Named, List<Int>)
  | call(Letter, Real)
  | compare

// A run begins with `in_sequence` setups that mostly follow one another. With 18, about six match
// each call, which is where explanations begin to be shortened. With `has_loops`, about half of all
// its setups are loops. With `adds_replies`, scripts grow as it goes.
pub table Mix   | in_sequence: Size | has_loops: Bool | adds_replies: Bool {
  plain         | 0                 | false           | false
  crowded       | 18                | false           | false
  loops         | 0                 | true            | false
  crowded_loops | 9                 | true            | false
  growing       | 0                 | false           | true
  growing_loops | 0                 | true            | true
}

// A run that's being drawn. It has a model, so that each action can suit those before it.
type Draft { actions: List<Action> = [], model: Model = Model {} }

fn Draft.push(edit self, take action: Action) {
  match action {
    :add(wish) => _ = @model.add(wish)
    :add_loop(wish) => _ = @model.add_loop(wish)
    :add_replies(named, replies) => _ = @model.add_replies(named, replies)
    :call(call, real) => _ = @model.call(call, has_real: real is not :absent)
    :compare => {}
  }

  @actions.push(action)
}

// After its sequence, a run has up to six setups of any kind, and then mostly calls.
pub fn draw_run(seed: u64, mix: Mix) -> List<Action> {
  var rng = random.new(seed), run = Draft {}

  // A run with an unexpected call can never pass, so half of the runs avoid them.
  is_careful = rng.below(2) == 0
  for _ in 0..mix.in_sequence {
    if mix.has_loops and rng.below(2) == 0 {
      run.push(:add_loop(draw_loop(edit rng, run.model.wishes)))
    } else {
      run.push(:add(draw_in_sequence(edit rng, run.model.wishes.size)))
    }
  }

  setups = rng.below(7)
  for turn in 0..setups + 14 {
    while mix.adds_replies and rng.below(4) == 0 { run.push(draw_replies(edit rng, run.model)) }

    call = Letter.all[rng.below(3)]
    if turn < setups or rng.below(12) == 0 {
      if mix.has_loops and rng.below(2) == 0 {
        run.push(:add_loop(draw_loop(edit rng, run.model.wishes)))
      } else {
        run.push(:add(draw_wish(edit rng, run.model.wishes)))
      }
    } else if not is_careful or run.model.taker(call) is not none {
      run.push(:call(call, draw_real(edit rng, is_careful)))
    }

    run.push(:compare)
  }

  run.actions
}

// The other runs are mostly in sequence, so they seldom wait for more than five at once.
pub fn draw_wide_run(seed: u64) -> List<Action> {
  var rng = random.new(seed), run = Draft {}
  while run.model.waited_for().size < 8 {
    wish = Wish { ..draw_in_sequence(edit rng, run.model.wishes.size), is_next: rng.below(4) == 0 }
    if rng.below(3) == 0 {
      var group = draw_loop(edit rng, run.model.wishes)
      if not group.steps.is_empty() { group.steps[0] = wish }
      run.push(:add_loop(group))
    } else {
      run.push(:add(wish))
    }
  }

  for _ in 0..20 { run.push(:call(Letter.all[rng.below(2)], :absent)) }
  run.push(:compare)
  run.actions
}

fn draw_wish(edit rng: random.Rng, wishes: [Wish]) -> Wish {
  existing = wishes.size
  var pattern = [Letter.all[rng.below(3)]].list()
  if rng.below(3) == 0 { pattern.push(Letter.all[rng.below(3)]) }
  if rng.below(12) == 0 { return Wish { role: :forbidden, pattern } }

  // No two replies are alike, so a reply shows which script it came from, and from where in it.
  ending = Ending.all[rng.below(3)]
  may_be_empty = ending is :pass_on or rng.below(8) == 0
  size = rng.below(3) + if may_be_empty { 0 } else { 1 }
  replies = List.filled_by(size, position => existing * 10 + position)
  if rng.below(5) == 0 { return Wish { role: :stub, pattern, replies, ending } }

  low = rng.below(3)
  high = low + rng.below(3)
  choices: List<Times> = [
    :whole_script,
    :exactly(low),
    :at_least(low),
    :at_most(high),
    :between(low, high),
    :any_number,
  ]
  times: Times = if rng.below(30) == 0 {
    :between(high, low)
  } else {
    choices[rng.below(choices.size)]
  }

  if rng.below(3) == 0 {
    return Wish { role: :expected, pattern, replies, ending, times, is_next: true }
  }

  var after = List<Named>()
  for index, earlier in wishes {
    if rng.below(max(3, existing / 2)) == 0 {
      after.push(Named { index, pattern: earlier.pattern })
    }
  }

  if rng.below(30) == 0 {
    after.push(Named { index: existing + rng.below(2), pattern })
  }

  if rng.below(15) == 0 {
    after.push(Named { index: rng.below(existing + 1), pattern })
  }

  rng.shuffle(edit after)
  Wish { role: :expected, pattern, replies, ending, times, after }
}

// Among many wishes of any kind, one is nearly always open. These leave few open at a time.
fn draw_in_sequence(edit rng: random.Rng, existing: Int) -> Wish {
  choices: List<Times> = [:whole_script, :whole_script, :between(1, 2), :at_most(1)]
  Wish {
    role: :expected,
    pattern: [Letter.all[rng.below(3)]],
    replies: [existing * 10],
    times: choices[rng.below(choices.size)],
    is_next: rng.below(8) > 0,
  }
}

// Most loops can be set up, and follow what was added last.
fn draw_loop(edit rng: random.Rng, wishes: [Wish]) -> LoopWish {
  var steps = List<Wish>()
  for at in 0..if rng.below(30) == 0 { 0 } else { 1 + rng.below(3) } {
    drawn = draw_wish(edit rng, wishes)
    is_plain = rng.below(if at == 0 { 8 } else { 2 }) > 0
    choices: List<Times> = [:exactly(1), :exactly(1), :between(1, 2), :at_least(1)]
    steps.push(Wish {
      ..drawn,
      role: :expected,
      replies: List.filled_by(
        if is_plain { 3 } else { drawn.replies.size },
        n => (wishes.size + at) * 10 + n,
      ),
      times: if is_plain { choices[rng.below(choices.size)] } else { drawn.times },
      after: if at == 0 { drawn.after } else { [] },
      is_next: at == 0 and rng.below(3) > 0,
    })
  }

  // expect_next_loop has no ids to get wrong.
  if not steps.is_empty() and steps[0].is_next { steps[0].after = [] }

  low = rng.below(3)
  high = low + rng.below(3)
  choices: List<Rounds> = [
    :exactly(low),
    :at_least(low),
    :at_most(high),
    :between(low, high),
    :any_number,
  ]
  rounds: Rounds = if rng.below(30) == 0 {
    :between(high, low)
  } else {
    choices[rng.below(choices.size)]
  }

  LoopWish { steps, rounds }
}

// Most go to the wish that took the last call, since its script is the likeliest to have run out.
fn draw_replies(edit rng: random.Rng, model: Model) -> Action {
  var index = rng.below(model.wishes.size + 1)
  if rng.below(3) > 0 and model.takers.last() is some(some(taker)) { index = taker }
  is_own = index < model.wishes.size and rng.below(8) > 0
  named = Named { index, pattern: if is_own { model.wishes[index].pattern } else { [:a] } }
  :add_replies(named, List.filled_by(rng.below(4), n => 1_000 + model.additions.size * 10 + n))
}

fn draw_real(edit rng: random.Rng, is_careful: Bool) -> Real {
  if not is_careful and rng.below(2) > 0 { return :absent }
  if rng.below(3) == 0 { :breaks } else { :replies }
}
