// How many calls an expectation wants, and how many rounds a loop does.

// The count that a test asks for. `whole_script` is exactly one call for each reply, and one more
// if the script passes on.
pub type Times =
  | whole_script
  | exactly(Size)
  | at_least(Size)
  | at_most(Size)
  | between(Size, Size)
  | any_number

// The count of rounds that a test asks for. A loop has no script to take one from.
pub type Rounds = exactly(Size) | at_least(Size) | at_most(Size) | between(Size, Size) | any_number

pub fn Rounds.as_times(self) -> Times {
  claim every number: Int { result.allows(number, 0) == @allows(number) }

  match self {
    :exactly(rounds) => :exactly(rounds)
    :at_least(least) => :at_least(least)
    :at_most(most) => :at_most(most)
    :between(least, most) => :between(least, most)
    :any_number => :any_number
  }
}

// From `least` to `most`, inclusive. If `most` is none, there's no upper limit.
pub data Count { least: Size, most: Size? }

// Returns the range that `times` stands for, or none if no number of calls would fit it.
pub fn count_for(times: Times, script_length: Size) -> Count? {
  claim (result is none) == times.is_impossible()
  claim if result is some(range) { range.stands_for(times, script_length) }

  match times {
    :whole_script => Count { least: script_length, most: script_length }
    :exactly(calls) => Count { least: calls, most: calls }
    :at_least(least) => Count { least, most: none }
    :at_most(most) => Count { least: 0, most }
    :between(least, most) => if least <= most { Count { least, most } } else { none }
    :any_number => Count { least: 0, most: none }
  }
}

// The range in words. `counted` is calls_text or rounds_text.
pub fn Count.in_words(self, counted: fn(Size) -> Text) -> Text {
  match @most {
    none => "at least {counted(@least)}"
    some(most) if most == @least => counted(most)
    some(most) => "{@least} to {counted(most)}"
  }
}

pub fn calls_text(calls: Size) -> Text { calls.with_noun("call", "calls") }

pub fn rounds_text(rounds: Size) -> Text { rounds.with_noun("round", "rounds") }

// What each count means, as README.md words it, for the claims.

pub spec fn Times.allows(self, calls: Int, script_length: Int) -> Bool {
  match self {
    :whole_script => calls == script_length
    :exactly(wanted) => calls == wanted
    :at_least(least) => calls >= least
    :at_most(most) => calls <= most
    :between(least, most) => least <= calls <= most
    :any_number => true
  }
}

pub spec fn Rounds.allows(self, rounds: Int) -> Bool {
  match self {
    :exactly(wanted) => rounds == wanted
    :at_least(least) => rounds >= least
    :at_most(most) => rounds <= most
    :between(least, most) => least <= rounds <= most
    :any_number => true
  }
}

pub spec fn Rounds.is_impossible(self) -> Bool { self is :between(least, most) and least > most }

pub spec fn Times.is_impossible(self) -> Bool { self is :between(least, most) and least > most }

// Whether this range holds just the numbers of calls that `times` allows.
pub spec fn Count.stands_for(self, times: Times, script_length: Int) -> Bool {
  every calls: Size {
    is_within = calls >= @least and if @most is some(most) { calls <= most }
    is_within == times.allows(calls, script_length)
  }
}

pub spec fn Count.holds(self, number: Int) -> Bool {
  number >= @least and if @most is some(most) { number <= most }
}

pub spec fn Count.goes_above_zero(self) -> Bool {
  if @most is some(most) { most > 0 }
}
