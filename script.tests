// A call that's passed on has none.
fn first_five(take replies: List<Int>, ending: Ending) -> List<Int?> {
  script = Script { replies, ending }
  List.filled_by(5, answered => if script.passes_on(answered) {
    none
  } else {
    script.reply(answered)
  })
}

expect first_five([7, 8], :repeat_last) == [7, 8, 8, 8, 8]
expect first_five([7, 8], :start_over) == [7, 8, 7, 8, 7]
expect first_five([7, 8], :pass_on) == [7, 8, none, none, none]
expect first_five([], :pass_on) == [none, none, none, none, none]

test "an empty script has no steps, unless it passes on" {
  ending = each(Ending.all)
  expect Script<Int> { replies: [], ending }.steps() == if ending is :pass_on { 1 } else { 0 }
}
