// The words that a mock should use for what the model has worked out.
import doubles { Refusal }
import ./model { Model }

fn label(model: Model, index: Int) -> Text { "#{index + 1} {model.wishes[index].pattern}" }

fn counted(number: Int, noun: Str) -> Text {
  if number == 1 { "1 {noun}" } else { "{number} {noun}s" }
}

fn range_text(least: Int, most: Int, noun: Str) -> Text {
  if most == Int.max_value() { return "at least {counted(least, noun)}" }
  if most == least { counted(most, noun) } else { "{least} to {counted(most, noun)}" }
}

fn is_spelled_out(refusal: Refusal, all: [Refusal]) -> Bool {
  behind = all.filter(each => each.obstacle is :full | :no_more_rounds | :too_late(_))
  others = all.filter(each => not behind.has(each))
  all.size <= 5
    or behind.max_by(each => each.expectation.index) == refusal
    or others.min_by(each => each.expectation.index) == refusal
}

fn reason_text(model: Model, refusal: Refusal) -> Text {
  index = refusal.expectation.index
  match refusal.obstacle {
    :forbidden => "is forbidden"
    :full if model.groups[index] is none =>
      "allows no more than {counted(model.bounds(index).1, "call")}"
    :full => "allows no more than {counted(model.bounds(index).1, "call")} in a round"
    :too_early(other) => "had to wait for {label(model, other.index)}"
    :too_late(other) => "had to come before {label(model, other.index)}"
    :no_real_function => "passes it on, which takes call_through and a real function"
    :no_more_rounds => "its loop allows no more than {counted(model.begun(index), "round")}"
  }
}

// What's said of the latest call, which was unexpected for these reasons.
pub fn explanation(model: Model, refusals: [Refusal]) -> Text {
  var text = "call {model.made.size}, {model.made[model.made.size - 1]}, was unexpected"
  if refusals.is_empty() { text.add("\n  no pattern matched it") }
  for refusal in refusals.filter(each => is_spelled_out(each, refusals)) {
    text.add(
      "\n  {label(model, refusal.expectation.index)} matched it, but {reason_text(model, refusal)}"
    )
  }

  left_out = refusals.count(each => not is_spelled_out(each, refusals))
  if left_out > 0 {
    text.add("\n  and {left_out} more matched it, but couldn't take it")
  }

  text
}

// What the failure of the latest call says, once its explanation has been recorded.
pub fn failure(model: Model) -> Text {
  var text = copy model.explanations[model.explanations.size - 1]
  waited_for = model.waited_for()
  for index in waited_for.first_items(5) {
    text.add("\n  the mock is waiting for {label(model, index)}")
  }

  if waited_for.size > 5 {
    text.add("\n  and is waiting for {waited_for.size - 5} more")
  }

  text
}

fn shortfall_text(model: Model, index: Int) -> Text {
  (least, most) = model.bounds(index)
  wanted = "{label(model, index)} wanted {range_text(least, most, "call")}"
  group = model.groups[index] else return "{wanted}, and got {model.calls(index)}"
  if not model.lacks_rounds(index) {
    return "{wanted} in round {model.begun(index)}, and got {model.latest_calls(index)}"
  }

  rounds = range_text(group.least, group.most, "round")
  "the loop from {label(model, index)} wanted {rounds}, and got {model.begun(index)}"
}

pub fn report(model: Model) -> Text {
  if model.should_pass() { return "" }

  var lines = copy model.explanations
  shortfalls = model.shortfalls()
  waited_for = model.waited_for()
  held_up = shortfalls.size - waited_for.size
  for index in if held_up > 5 { waited_for } else { shortfalls } {
    lines.push(shortfall_text(model, index))
  }

  if held_up > 5 {
    lines.push("{held_up} more expectations got no calls, and were waiting for earlier ones")
  }

  lines.push(if model.made.is_empty() { "there were no calls" } else { "the calls were:" })
  for index, taker in model.takers {
    fate = if taker is some(wish) { "went to #{wish + 1}" } else { "was unexpected" }
    when: Text = if model.rounds[index] is some(round) { " in round {round}" } else { "" }
    lines.push("  {index + 1}. {model.made[index]} {fate}{when}")
  }

  lines.join("\n")
}
