// The ids that a mock gives for its expectations, and how it tells them from another mock's.

import ./tally { Tally }

// Names an expectation by its position in its mock, and by how its pattern prints, since a mock has
// no identity of its own. The text is shared, as the log has an id for every call and every reason.
pub type Id { pub readonly index: Size, printed: Frozen<Text> }

Id is Equal

Id is Shown {
  fn text(self) -> Text { "#{@index + 1}" }
}

// The id of the expectation at a position. No id is made anywhere else.
pub fn id_at(tallies: [Tally], index: Size) -> Id { Id { index, printed: tallies[index].printed } }

// Whether an id names one of these expectations, and not some other mock's.
pub fn is_own(tallies: [Tally], id: Id) -> Bool {
  claim result == (id.index < tallies.size and id == id_at(tallies, id.index))

  id.index < tallies.size and id.printed == tallies[id.index].printed
}

// How the pattern that an id was given for prints.
pub spec fn printed_pattern(id: Id) -> Str { id.printed }
