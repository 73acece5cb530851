// Prints a test's own values for an explanation.

// The values as they'd be written between a call's parentheses. Printing them as a list quotes and
// escapes text, so that a stray space can be seen, and a line break doesn't start a new line.
pub fn as_written<T: Shown>(values: [T]) -> Text { "{values}".trim_prefix("[").trim_suffix("]") }

const plain_ascii = ascii_set_where(byte => not is_hard_to_see(Char(byte)))

// Spells out each character that's hard to see, as in `\u{a0}`. Ids mustn't go by this text, since
// a type's own wording may already have those very letters.
pub fn escaped(text: Str) -> Text {
  var shown = "", rest = text
  loop {
    // A failure passes over several patterns, which may be long, so plain runs are copied whole.
    end = rest.skip(0, plain_ascii)
    shown.add(rest[..end])
    rest = rest[end..]

    char = rest.next_char() else return shown
    if is_hard_to_see(char) { shown.add("\\u\{{Int(char).hex(1)}}") } else { shown.push_char(char) }
  }
}

// Whether a character prints as nothing, or could pass for a plain space.
fn is_hard_to_see(char: Char) -> Bool {
  Int(char) is 0x7f..=0xa0 | 0x2000..=0x200f | 0x2028..=0x202f | 0x205f..=0x206f
    or Int(char) is 0xad | 0x3000 | 0xfeff
}
