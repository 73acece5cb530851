// Compares a mock with the model on generated runs, and checks that those reach what they're for.
import doubles { Ending }
import ./drivers { play }
import ./generators { draw_run, draw_wide_run }
import ./model { Model }
import ./wording

test "a mock agrees with the model" (seed: u64) { _ = play(draw_run(seed, :plain)) }

test "a crowded mock agrees with the model" (seed: u64) {
  set_time_limit(120s)
  _ = play(draw_run(seed, :crowded))
}

test "the crowded runs include plenty that are shortened" {
  set_time_limit(120s)
  reports = List.filled_by(60, seed => wording.report(play(draw_run(u64(seed), :crowded))))
  expect reports.count(report => report.contains("more matched it")) >= 10
  expect reports.count(report => report.contains("more expectations")) >= 10
}

test "the model's runs include plenty that pass, and plenty that don't" {
  set_time_limit(120s)
  var passed = 0
  for seed in 0..500 {
    model = play(draw_run(u64(seed), :plain))
    if model.should_pass() and model.takers.size >= 4 { passed += 1 }
  }

  expect 50 <= passed <= 450
}

test "a mock with loops agrees with the model" (seed: u64) {
  set_time_limit(120s)
  _ = play(draw_run(seed, :loops))
}

test "a crowded mock with loops agrees with the model" (seed: u64) {
  set_time_limit(120s)
  _ = play(draw_run(seed, :crowded_loops))
}

test "the runs with loops include plenty that pass after going round, and each kind of failure" {
  set_time_limit(120s)
  models = List.filled_by(300, seed => play(draw_run(u64(seed), :loops)))
  expect models.count(model => model.should_pass() and model.rounds.has(2)) >= 10
  reports = models.map(model => wording.report(model))
  for words in ["in a round", "its loop allows", "the loop from", "in round 2, and got"] {
    expect reports.count(report => report.contains(words)) >= 5
  }
}

test "a mock that's waiting for many at once agrees with the model" (seed: u64) {
  set_time_limit(120s)
  _ = play(draw_wide_run(seed))
}

test "a mock that's given more replies agrees with the model" (seed: u64, has_loops: Bool) {
  set_time_limit(120s)
  _ = play(draw_run(seed, if has_loops { :growing_loops } else { :growing }))
}

// Whether a script with this ending was given more after it had run out, and then took a call.
fn Model.has_late_addition(self, ending: Ending) -> Bool {
  @additions.any(added => {
    wish = @wishes[added.wish]
    wish.ending == ending
      and @additions.first_where(other => other.wish == added.wish) == added
      and wish.replies.size < added.calls < @calls(added.wish)
  })
}

test "the runs with more replies include plenty that add them after each ending has applied" {
  set_time_limit(120s)
  models = List.filled_by(300, seed => play(draw_run(u64(seed), :growing)))
  for ending in Ending.all {
    expect models.count(model => model.has_late_addition(ending)) >= 5
  }
}
