// Ready-made predicates on one argument, as data. Put them in the cases of your pattern type, and
// call `accepts` from your `matches` function.

pub module

import ./quoting { as_written }

// For any type that can be compared with ==.
pub type Value<T: Owned + Equal> = anything | equal_to(T) | one_of(List<T>) | none_of(List<T>)

pub fn Value.accepts(self, argument: T) -> Bool {
  match self {
    :anything => true
    :equal_to(value) => argument == value
    :one_of(values) => values.has(argument)
    :none_of(values) => not values.has(argument)
  }
}

// For numbers, and anything else that has an order. `between` includes both of its ends.
pub type Range<T: Owned + Ordered> =
  | anything
  | equal_to(T)
  | below(T)
  | at_most(T)
  | above(T)
  | at_least(T)
  | between(T, T)

pub fn Range.accepts(self, argument: T) -> Bool {
  match self {
    :anything => true
    :equal_to(value) => argument == value
    :below(limit) => argument < limit
    :at_most(limit) => argument <= limit
    :above(limit) => argument > limit
    :at_least(limit) => argument >= limit
    :between(low, high) => low <= argument <= high
  }
}

// For text, which is compared byte for byte.
pub type Wording = anything | equal_to(Text) | starts_with(Text) | ends_with(Text) | contains(Text)

pub fn Wording.accepts(self, argument: Str) -> Bool {
  match self {
    :anything => true
    :equal_to(text) => argument == text
    :starts_with(prefix) => argument.starts_with(prefix)
    :ends_with(suffix) => argument.ends_with(suffix)
    :contains(part) => argument.contains(part)
  }
}

// Reports show each predicate as it's written.

Value<T: Owned + Equal + Copy + Shown> is Shown {
  fn text(self) -> Text {
    match self {
      :anything => "anything"
      :equal_to(value) => written("equal_to", [value])
      :one_of(values) => "one_of({values})"
      :none_of(values) => "none_of({values})"
    }
  }
}

Range<T: Owned + Ordered + Copy + Shown> is Shown {
  fn text(self) -> Text {
    match self {
      :anything => "anything"
      :equal_to(value) => written("equal_to", [value])
      :below(limit) => written("below", [limit])
      :at_most(limit) => written("at_most", [limit])
      :above(limit) => written("above", [limit])
      :at_least(limit) => written("at_least", [limit])
      :between(low, high) => written("between", [low, high])
    }
  }
}

Wording is Shown {
  fn text(self) -> Text {
    match self {
      :anything => "anything"
      :equal_to(text) => written("equal_to", [text])
      :starts_with(prefix) => written("starts_with", [prefix])
      :ends_with(suffix) => written("ends_with", [suffix])
      :contains(part) => written("contains", [part])
    }
  }
}

fn written<T: Shown>(name: Str, values: [T]) -> Text { "{name}({as_written(values)})" }
