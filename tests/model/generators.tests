// Draws things to set up on a mock. Most can be set up, and a few are mistakes.
import doubles { Ending, Rounds, Times }
import random
import ./model { Letter, LoopWish, Named, Wish }

pub fn draw_wish(edit rng: random.Rng, wishes: [Wish]) -> Wish {
  existing = wishes.size
  var pattern = [Letter.all[rng.below(3)]].list()
  if rng.below(3) == 0 { pattern.push(Letter.all[rng.below(3)]) }
  if rng.below(12) == 0 { return Wish { role: :forbidden, pattern } }

  // No two replies are alike, so a reply shows which script it came from, and from where in it.
  ending = Ending.all[rng.below(3)]
  may_be_empty = ending is :pass_on or rng.below(8) == 0
  size = rng.below(3) + if may_be_empty { 0 } else { 1 }
  replies = List.filled_by(size, position => existing * 10 + position)
  if rng.below(5) == 0 { return Wish { role: :stub, pattern, replies, ending } }

  low = rng.below(3)
  high = low + rng.below(3)
  choices: List<Times> = [
    :whole_script,
    :exactly(low),
    :at_least(low),
    :at_most(high),
    :between(low, high),
    :any_number,
  ]
  times: Times = if rng.below(30) == 0 {
    :between(high, low)
  } else {
    choices[rng.below(choices.size)]
  }

  if rng.below(3) == 0 {
    return Wish { role: :expected, pattern, replies, ending, times, is_next: true }
  }

  var after = List<Named>()
  for index, earlier in wishes {
    if rng.below(max(3, existing / 2)) == 0 {
      after.push(Named { index, pattern: earlier.pattern })
    }
  }

  if rng.below(30) == 0 {
    after.push(Named { index: existing + rng.below(2), pattern })
  }

  if rng.below(15) == 0 {
    after.push(Named { index: rng.below(existing + 1), pattern })
  }

  rng.shuffle(edit after)
  Wish { role: :expected, pattern, replies, ending, times, after }
}

// Among many wishes of any kind, one is nearly always open. These leave few open at a time.
pub fn draw_step(edit rng: random.Rng, existing: Int) -> Wish {
  choices: List<Times> = [:whole_script, :whole_script, :between(1, 2), :at_most(1)]
  Wish {
    role: :expected,
    pattern: [Letter.all[rng.below(3)]],
    replies: [existing * 10],
    times: choices[rng.below(choices.size)],
    is_next: rng.below(8) > 0,
  }
}

// Most loops can be set up, and follow what was added last.
pub fn draw_loop(edit rng: random.Rng, wishes: [Wish]) -> LoopWish {
  var steps = List<Wish>()
  for at in 0..if rng.below(30) == 0 { 0 } else { 1 + rng.below(3) } {
    drawn = draw_wish(edit rng, wishes)
    is_plain = rng.below(if at == 0 { 8 } else { 2 }) > 0
    choices: List<Times> = [:exactly(1), :exactly(1), :between(1, 2), :at_least(1)]
    steps.push(Wish {
      ..drawn,
      role: :expected,
      replies: List.filled_by(
        if is_plain { 3 } else { drawn.replies.size },
        n => (wishes.size + at) * 10 + n,
      ),
      times: if is_plain { choices[rng.below(choices.size)] } else { drawn.times },
      after: if at == 0 { drawn.after } else { [] },
      is_next: at == 0 and rng.below(3) > 0,
    })
  }

  low = rng.below(3)
  high = low + rng.below(3)
  choices: List<Rounds> = [
    :exactly(low),
    :at_least(low),
    :at_most(high),
    :between(low, high),
    :any_number,
  ]
  rounds: Rounds = if rng.below(30) == 0 {
    :between(high, low)
  } else {
    choices[rng.below(choices.size)]
  }

  LoopWish { steps, rounds }
}
