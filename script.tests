fn first_five(take replies: List<Int>, ending: Ending) -> List<Int?> {
  script = Script { replies, ending }
  List.filled_by(5, answered => script.reply(answered))
}

expect first_five([7, 8], :repeat_last) == [7, 8, 8, 8, 8]
expect first_five([7, 8], :start_over) == [7, 8, 7, 8, 7]
expect first_five([], each(Ending.all)) == [none, none, none, none, none]
