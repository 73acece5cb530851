// The rule that assigns a call to an expectation. It sees only which patterns matched, so it's the
// same code whatever the test's types are.

import ./count { Count }
import ./order { comes_before, is_overtaken, is_ready, points_backward }

// Names an expectation by its position in its mock, and by how its pattern prints, since a mock has
// no identity of its own. The text is shared, as the log has an id for every call and every reason.
pub type Id { pub readonly index: Size, printed: Frozen<Text> }

Id is Equal

Id is Shown {
  fn text(self) -> Text { "#{@index + 1}" }
}

// Of the expectations that match a call, only those of the strictest kind are considered. Otherwise
// a broad stub would hide a call that's forbidden, or one too many.
pub table Kind | strictness: Int {
  stub         | 1
  expected     | 2
  forbidden    | 3
}

// What the rule knows about an expectation. `printed` is its pattern, which only goes into ids.
pub data Tally {
  printed: Frozen<Text>,
  kind: Kind,
  count: Count,
  after: List<Size>,
  calls: Size = 0,
}

pub fn Tally.is_met(self) -> Bool { @calls >= @count.least }

fn Tally.is_full(self) -> Bool { @count.most is some(most) and @calls >= most }

// The id of the expectation at a position. No id is made anywhere else.
pub fn id_at(tallies: [Tally], index: Size) -> Id { Id { index, printed: tallies[index].printed } }

// Whether an id names one of these expectations, and not some other mock's.
pub fn is_own(tallies: [Tally], id: Id) -> Bool {
  claim result == (id.index < tallies.size and id == id_at(tallies, id.index))

  id.index < tallies.size and id.printed == tallies[id.index].printed
}

// Why an expectation didn't take a call that it matched. A call is too early while the named
// expectation is short of calls, and too late once the named one has taken a call. The last case
// is for a script that passes the call on, when the caller gave it nothing to pass it to.
pub type Obstacle = forbidden | full | too_early(Id) | too_late(Id) | no_real_function

pub data Refusal { expectation: Id, obstacle: Obstacle }

// An id holds text, so Stet doesn't let another package print these two by their parts.

Obstacle is Shown {
  fn text(self) -> Text {
    match self {
      :forbidden => "forbidden"
      :full => "full"
      :too_early(earlier) => "too_early({earlier})"
      :too_late(later) => "too_late({later})"
      :no_real_function => "no_real_function"
    }
  }
}

Refusal is Shown {
  fn text(self) -> Text {
    "Refusal \{ expectation: {@expectation}, obstacle: {@obstacle} }"
  }
}

// If a call is refused and there are no refusals, no pattern matched it.
pub type Decision = assign(Id) | refuse(List<Refusal>)

// Decides which expectation takes a call, given whether each one's pattern matches it.
pub fn decide(tallies: [Tally], matched: [Bool]) -> Decision {
  proved require matched.size == tallies.size and points_backward(tallies)
  claim match result {
    :assign(id) => is_own(tallies, id) and is_taker(tallies, matched, id.index)
    :refuse(_) => every index in 0..tallies.size { not may_take(tallies, matched, index) }
  }

  claim if result is :refuse(refusals) { are_all_reasons(refusals, tallies, matched) }

  kind = strictest_match(tallies, matched)
  awaited = order.awaited(tallies)
  overtakers = order.overtakers(tallies)
  var refusals = List<Refusal>()
  for index, tally in tallies {
    invariant every refusal in refusals {
      refusal.expectation.index < index and is_true(refusal, tallies)
    }

    // Each expectation that has been considered so far has given one refusal.
    invariant every done in 0..tallies.size {
      refusals.count(refusal => refusal.expectation.index == done)
        == if done < index and is_considered(tallies, matched, done) { 1 } else { 0 }
    }

    if not matched[index] or tally.kind != kind { continue }
    id = id_at(tallies, index)
    obstacle =
      obstacle_to(tallies, index, awaited[index], overtakers[index]) else return :assign(id)
    refusals.push(Refusal { expectation: id, obstacle })
  }

  :refuse(refusals)
}

// The strictest kind among the expectations that matched, or the least strict if none did.
fn strictest_match(tallies: [Tally], matched: [Bool]) -> Kind {
  proved require matched.size == tallies.size
  claim every index, tally in tallies {
    if matched[index] { not is_stricter(tally.kind, result) }
  }

  claim result is :stub or any index, tally in tallies { matched[index] and tally.kind == result }

  var strictest = Kind.stub
  for index, tally in tallies {
    if matched[index] and tally.kind.strictness > strictest.strictness { strictest = tally.kind }
  }

  strictest
}

fn obstacle_to(tallies: [Tally], index: Size, awaited: Size?, overtaker: Size?) -> Obstacle? {
  tally = tallies[index]
  if tally.kind is :forbidden { return :forbidden }
  if tally.is_full() { return :full }
  if awaited is some(earlier) { return :too_early(id_at(tallies, earlier)) }
  if overtaker is some(later) { return :too_late(id_at(tallies, later)) }
  none
}

// The rule as README.md words it, for the claims.

// How the pattern that an id was given for prints.
pub spec fn printed_pattern(id: Id) -> Str { id.printed }

spec fn is_stricter(one: Kind, other: Kind) -> Bool {
  (one is :forbidden and other is not :forbidden) or (one is :expected and other is :stub)
}

pub spec fn is_open(tallies: [Tally], index: Int) -> Bool {
  0 <= index < tallies.size
    and tallies[index].kind is not :forbidden
    and (if tallies[index].count.most is some(most) { tallies[index].calls < most })
    and is_ready(tallies, index)
    and not is_overtaken(tallies, index)
}

// Whether an expectation matches, and nothing stricter does.
spec fn is_considered(tallies: [Tally], matched: [Bool], index: Int) -> Bool {
  matched.size == tallies.size
    and 0 <= index < tallies.size
    and matched[index]
    and every other, tally in tallies {
      if matched[other] { not is_stricter(tally.kind, tallies[index].kind) }
    }
}

pub spec fn may_take(tallies: [Tally], matched: [Bool], index: Int) -> Bool {
  is_open(tallies, index) and is_considered(tallies, matched, index)
}

// Whether an expectation is the first that may take the call.
pub spec fn is_taker(tallies: [Tally], matched: [Bool], index: Int) -> Bool {
  may_take(tallies, matched, index)
    and every earlier in 0..index { not may_take(tallies, matched, earlier) }
}

// Whether there's one true refusal from each expectation that was considered, and none from others.
pub spec fn are_all_reasons(refusals: [Refusal], tallies: [Tally], matched: [Bool]) -> Bool {
  (every refusal in refusals { is_true(refusal, tallies) }) and every index in 0..tallies.size {
    refusals.count(refusal => refusal.expectation.index == index)
      == if is_considered(tallies, matched, index) { 1 } else { 0 }
  }
}

// Whether the obstacle that a refusal names is really in that expectation's way.
spec fn is_true(refusal: Refusal, tallies: [Tally]) -> Bool {
  index = refusal.expectation.index
  is_own(tallies, refusal.expectation) and match refusal.obstacle {
    :forbidden => tallies[index].kind is :forbidden
    :full => tallies[index].count.most is some(most) and tallies[index].calls >= most
    :too_early(earlier) =>
      is_own(tallies, earlier) and order.is_awaited(tallies, index, earlier.index)
    :too_late(later) => is_own(tallies, later) and order.is_overtaker(tallies, index, later.index)
    :no_real_function => false
  }
}
