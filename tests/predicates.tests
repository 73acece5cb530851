import doubles { Mock }
import doubles/args { Range, Value, Wording }

// Each of these gives how a predicate prints, and which of a few arguments it accepts.

fn try_value(predicate: Value<u8>) -> Text {
  "{predicate}: {[1, 2, 3].filter(number => predicate.accepts(u8(number)))}"
}

test try_value {
  :anything        => "anything: [1, 2, 3]"
  :equal_to(2)     => "equal_to(2): [2]"
  :one_of([3, 1])  => "one_of([3, 1]): [1, 3]"
  :one_of([])      => "one_of([]): []"
  :none_of([3, 1]) => "none_of([3, 1]): [2]"
}

fn try_range(predicate: Range<Int>) -> Text {
  "{predicate}: {[1, 2, 3, 4].filter(number => predicate.accepts(number))}"
}

test try_range {
  :anything      => "anything: [1, 2, 3, 4]"
  :equal_to(2)   => "equal_to(2): [2]"
  :below(2)      => "below(2): [1]"
  :at_most(2)    => "at_most(2): [1, 2]"
  :above(2)      => "above(2): [3, 4]"
  :at_least(2)   => "at_least(2): [2, 3, 4]"
  :between(2, 3) => "between(2, 3): [2, 3]"
  :between(3, 2) => "between(3, 2): []"
}

fn try_wording(predicate: Wording) -> Text {
  "{predicate}: {["a", "ab", "ba", "bab", "A"].filter(text => predicate.accepts(text)).join(" ")}"
}

test try_wording {
  :anything         => `anything: a ab ba bab A`
  :equal_to("a")    => `equal_to("a"): a`
  :equal_to("[a ]") => `equal_to("[a ]"): `
  :starts_with("a") => `starts_with("a"): a ab`
  :ends_with("a")   => `ends_with("a"): a ba`
  :contains("a")    => `contains("a"): a ab ba bab`
}

test "a predicate can be the whole pattern for a function of one argument" {
  var square_root = Mock<F64, F64, Range<F64>>.new()
  square_root.stub(:at_least(0.0), [2.0])
  expect square_root.call(4.0, Range.accepts) == 2.0
  expect square_root.call(each(-1.0, 0.0 / 0.0), Range.accepts) fails _
}
