// A call that's passed on has none.
fn first_five(take replies: List<Int>, ending: Ending) -> List<Int?> {
  script = Script { replies, ending }
  List.filled_by(5, answered => if script.passes_on(answered) {
    none
  } else {
    script.reply(answered)
  })
}

expect first_five([7, 8], :repeat_last) == [7, 8, 8, 8, 8]
expect first_five([7, 8], :start_over) == [7, 8, 7, 8, 7]
expect first_five([7, 8], :pass_on) == [7, 8, none, none, none]
expect first_five([], :pass_on) == [none, none, none, none, none]

test "an empty script has a length of 0, unless it passes on" {
  ending = each(Ending.all)
  expect Script<Int> { replies: [], ending }.length() == if ending is :pass_on { 1 } else { 0 }
}

// The next four replies of a script of 7 and 8, if it's given 1 and 2 after `answered` calls.
fn four_after_adding(answered: Size, ending: Ending) -> List<Int?> {
  var script = Script<Int> { replies: [7, 8], ending }
  script.add([1, 2], answered)
  List.filled_by(4, later => if script.passes_on(answered + later) {
    none
  } else {
    script.reply(answered + later)
  })
}

test "added replies come after those that haven't been given yet" {
  ending = each(Ending.all)
  expect four_after_adding(0, ending) == [7, 8, 1, 2]
  expect four_after_adding(1, ending).first_items(3) == [8, 1, 2]
}

test "added replies come next once a script has run out, however long ago that was" {
  answered = each(2..9)
  expect four_after_adding(answered, :repeat_last) == [1, 2, 2, 2]
  expect four_after_adding(answered, :pass_on) == [1, 2, none, none]
}

test "a script that has started over finishes its pass before it gives the added replies" {
  passes = each(1..4)
  expect four_after_adding(passes * 2, :start_over) == [1, 2, 7, 8]
  expect four_after_adding(passes * 2 + 1, :start_over) == [8, 1, 2, 7]
}
