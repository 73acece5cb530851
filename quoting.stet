// Prints a test's own values for an explanation.

// The values as they'd be written between a call's parentheses. Printing them as a list quotes and
// escapes text, so that a stray space can be seen, and a line break doesn't start a new line.
pub fn as_written<T: Shown>(values: [T]) -> Text { "{values}".trim_prefix("[").trim_suffix("]") }
