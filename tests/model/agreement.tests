// Compares a mock with the model on generated runs, and checks that those reach what they're for.
import doubles { Ending }
import random
import ./drivers { add_loop_to_both, add_to_both, call_both, check_report, play }
import ./generators { draw_loop, draw_step }
import ./model { Letter, LetterMock, Model, Wish }
import ./wording

test "a mock agrees with the model" (seed: u64) { _ = play(seed) }

// With this many steps, about six match each call, which is where explanations begin to be
// shortened.
const crowd = 18

test "a crowded mock agrees with the model" (seed: u64) {
  set_time_limit(120s)
  _ = play(seed, crowd)
}

test "the crowded runs include plenty that are shortened" {
  set_time_limit(120s)
  reports = List.filled_by(60, seed => wording.report(play(u64(seed), crowd)))
  expect reports.count(report => report.contains("more matched it")) >= 10
  expect reports.count(report => report.contains("more expectations")) >= 10
}

test "the model's runs include plenty that pass, and plenty that don't" {
  set_time_limit(120s)
  var passed = 0
  for seed in 0..500 {
    model = play(u64(seed))
    if model.should_pass() and model.takers.size >= 4 { passed += 1 }
  }

  expect 50 <= passed <= 450
}

test "a mock with loops agrees with the model" (seed: u64) {
  set_time_limit(120s)
  _ = play(seed, has_loops: true)
}

test "a crowded mock with loops agrees with the model" (seed: u64) {
  set_time_limit(120s)
  _ = play(seed, crowd / 2, has_loops: true)
}

test "the runs with loops include plenty that pass after going round, and each kind of failure" {
  set_time_limit(120s)
  models = List.filled_by(300, seed => play(u64(seed), has_loops: true))
  expect models.count(model => model.should_pass() and model.rounds.has(2)) >= 10
  reports = models.map(model => wording.report(model))
  for words in ["in a round", "its loop allows", "the loop from", "in round 2, and got"] {
    expect reports.count(report => report.contains(words)) >= 5
  }
}

// The other runs are mostly in sequence, so they seldom wait for more than five at once.
test "a mock that's waiting for many at once agrees with the model" (seed: u64) {
  set_time_limit(120s)
  var rng = random.new(seed), mock = LetterMock.new(), model = Model {}
  while model.waited_for().size < 8 {
    wish = Wish { ..draw_step(edit rng, model.wishes.size), is_next: rng.below(4) == 0 }
    if rng.below(3) == 0 {
      var group = draw_loop(edit rng, model.wishes)
      if not group.steps.is_empty() { group.steps[0] = wish }
      add_loop_to_both(edit mock, edit model, group)
    } else {
      add_to_both(edit mock, edit model, wish)
    }
  }

  for _ in 0..20 {
    call_both(edit mock, edit model, Letter.all[rng.below(2)], :absent)
  }

  check_report(mock, model)
}

test "a mock that's given more replies agrees with the model" (seed: u64, has_loops: Bool) {
  set_time_limit(120s)
  _ = play(seed, has_loops: has_loops, adds_replies: true)
}

// Whether a script with this ending was given more after it had run out, and then took a call.
fn Model.has_late_addition(self, ending: Ending) -> Bool {
  @additions.any(added => {
    wish = @wishes[added.wish]
    wish.ending == ending
      and @additions.first_where(other => other.wish == added.wish) == added
      and wish.replies.size < added.calls < @calls(added.wish)
  })
}

test "the runs with more replies include plenty that add them after each ending has applied" {
  set_time_limit(120s)
  models = List.filled_by(300, seed => play(u64(seed), adds_replies: true))
  for ending in Ending.all {
    expect models.count(model => model.has_late_addition(ending)) >= 5
  }
}
