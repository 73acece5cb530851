import doubles { Mock }
import doubles/args { Range, Value, Wording }

// Each of these gives how a predicate prints, and which of a few arguments it accepts.

fn try_value(predicate: Value<u8>) -> Text {
  "{predicate}: {[1, 2, 3].filter(number => predicate.accepts(u8(number)))}"
}

test try_value {
  :anything           => "anything: [1, 2, 3]"
  :equal_to(2)        => "equal_to(2): [2]"
  :one_of([3, 1])     => "one_of([3, 1]): [1, 3]"
  :one_of([])         => "one_of([]): []"
  :one_of([5, 4, 2])  => "one_of([5, 4, 2]): [2]"
  :none_of([3, 1])    => "none_of([3, 1]): [2]"
  :none_of([])        => "none_of([]): [1, 2, 3]"
  :none_of([5, 4, 2]) => "none_of([5, 4, 2]): [1, 3]"
}

fn try_range(predicate: Range<Int>) -> Text {
  "{predicate}: {[1, 2, 3, 4].filter(number => predicate.accepts(number))}"
}

test try_range {
  :anything      => "anything: [1, 2, 3, 4]"
  :equal_to(2)   => "equal_to(2): [2]"
  :below(2)      => "below(2): [1]"
  :at_most(2)    => "at_most(2): [1, 2]"
  :above(2)      => "above(2): [3, 4]"
  :at_least(2)   => "at_least(2): [2, 3, 4]"
  :between(2, 3) => "between(2, 3): [2, 3]"
  :between(3, 2) => "between(3, 2): []"
}

fn try_wording(predicate: Wording) -> Text {
  "{predicate}: {["a", "ab", "ba", "bab", "A"].filter(text => predicate.accepts(text)).join(" ")}"
}

test try_wording {
  :anything         => `anything: a ab ba bab A`
  :equal_to("a")    => `equal_to("a"): a`
  :equal_to("[a ]") => `equal_to("[a ]"): `
  :starts_with("a") => `starts_with("a"): a ab`
  :ends_with("a")   => `ends_with("a"): a ba`
  :contains("a")    => `contains("a"): a ab ba bab`
}

test "text is compared byte for byte, so its case and its spaces matter" {
  predicate: Wording =
    each(:equal_to("Té a"), :starts_with("Té a"), :ends_with("Té a"), :contains("Té a"))
  expect predicate.accepts("Té a")
  expect not predicate.accepts(each("té a", "Té A", "Te a", "Téa", "Té  a", ""))
}

test "a space at either end of an argument isn't ignored" {
  expect not Wording.equal_to("a").accepts(each(" a", "a "))
  expect not Wording.starts_with("a").accepts(" a")
  expect not Wording.ends_with("a").accepts("a ")
}

test "NaN is in no range but `anything`" {
  nan = 0.0 / 0.0
  range: Range<F64> = each(
    :equal_to(nan),
    :below(1.0),
    :at_most(1.0),
    :above(1.0),
    :at_least(1.0),
    :between(0.0, 1.0),
  )
  expect not range.accepts(nan)
  expect Range<F64>.anything.accepts(nan)
}

test "a list that's one value keeps its own brackets" {
  expect "{Value<List<Int>>.equal_to([1, 2])}" == "equal_to([1, 2])"
}

test "a predicate can be the whole pattern for a function of one argument" {
  var square_root = Mock<F64, F64, Range<F64>>.new()
  square_root.stub(:at_least(0.0), [2.0])
  expect square_root.call(4.0, Range.accepts) == 2.0
  expect square_root.call(each(-1.0, 0.0 / 0.0), Range.accepts) fails _
}
