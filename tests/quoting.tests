// Stet quotes text that's inside a variant, but not text that's printed by itself. An explanation
// has to quote both, wherever it names a call or a pattern, and escape what can't be seen.
import doubles { Mock, Times }
import doubles/args { Value, Wording }
import ./errors { failure_of }

type Which = Int where 0 <= it <= 2
type Action = stub(Which) | next(Which, Times) | forbid(Which) | call(Which)

// All that a mock says during these actions and after them. Each of the values is a call, and also
// the pattern for that call.
fn said_about<T: Owned + Copy + Shown + Equal>(values: [T], actions: [Action]) -> List<Text> {
  var mock = Mock<T, Int, T>.new(), said = List<Text>()
  for action in actions {
    match action {
      :stub(which) => mock.stub(values[which], [], ending: :pass_on)
      :next(which, times) => mock.expect_next(values[which], [0], times) catch :impossible_count {
        continue
      }
      :forbid(which) => mock.forbid(values[which])
      :call(which) => said.push(failure_of(edit mock, values[which], doubles.equal) else continue)
    }
  }

  said.push(mock.report())
  said
}

type InVariant = holding(Text)

// Text that quotes itself, just as it would be inside a variant.
type Quoted { words: Text }

Quoted is Shown {
  fn text(self) -> Text {
    "{InVariant.holding(@words)}".trim_prefix("holding(").trim_suffix(")")
  }
}

test "any text is quoted wherever it's named" (texts: [Text; 3], actions: List<Action>) {
  expect said_about(texts, actions) == said_about(texts.map(words => Quoted { words }), actions)
}

fn line_counts(said: [Text]) -> List<Int> { said.map(text => text.count("\n")) }

test "no text adds a line to an explanation" (texts: [Text; 3], actions: List<Action>) {
  numbers = texts.map(text => texts.find(text) else panic("it's one of them"))
  expect line_counts(said_about(texts, actions)) == line_counts(said_about(numbers, actions))
}

test "a no-break space doesn't look like a plain one" {
  [failure, report] = said_about<Text>(["1 000", "1\u{a0}000"], [:next(0, :exactly(1)), :call(1)])
    else panic("the call should fail")
  expect failure.lines() == [
    `call 1, "1\u{a0}000", was unexpected`,
    `  no pattern matched it`,
    `  the mock is waiting for #1 "1 000"`,
  ]
  expect report.ends_with(`  1. "1\u{a0}000" was unexpected`)
}

// How a report prints a pattern.
fn in_report<T: Owned + Copy + Shown + Equal>(pattern: T) -> Text {
  said_about([pattern], [:next(0, :exactly(1))])[0]
    .trim_prefix("#1 ")
    .trim_suffix(" wanted 1 call, and got 0\nthere were no calls")
}

// A type whose own wording is just these words, with nothing quoted.
type Worded { words: Text }

Worded is Shown {
  fn text(self) -> Text { @words }
}

test "a zero-width space shows alone, in a variant, in a predicate and in a type's own wording" {
  text: Text = "a\u{200b}"
  expect in_report(text) == `"a\u{200b}"`
  expect in_report<Char>('\u{200b}') == `'\u{200b}'`
  expect in_report(InVariant.holding(text)) == `holding("a\u{200b}")`
  expect in_report(Wording.contains(text)) == `contains("a\u{200b}")`
  expect in_report<Value<Text>>(:one_of([text])) == `one_of(["a\u{200b}"])`
  expect in_report(Worded { words: text }) == `a\u{200b}`
}

test "text that spells out an escape doesn't print like the character" {
  expect in_report<Text>(`\u{a0}`) == `"\\u{a0}"`
  expect in_report<Text>("\u{a0}") == `"\u{a0}"`
}

test "letters of any script are left as they are" {
  expect in_report<Text>("é") == `"é"`
  expect in_report<Text>("茶") == `"茶"`
}

test "an id goes by its pattern's text before that's escaped" {
  var one = Mock<Int, Int, Worded>.new(), other = Mock<Int, Int, Worded>.new()
  id = one.stub(Worded { words: "\u{a0}" }, [0])
  other.stub(Worded { words: `\u{a0}` }, [0])
  expect other.add_replies(id, [1]) fails :foreign_expectation(_)
}

// The first and last of each run of characters that README.md says are escaped.
const escaped_runs: List<(Int, Int)> = [
  (0x7f, 0xa0),
  (0xad, 0xad),
  (0x2000, 0x200f),
  (0x2028, 0x202f),
  (0x205f, 0x206f),
  (0x3000, 0x3000),
  (0xfeff, 0xfeff),
]

fn spelled(char: Char) -> Text {
  code = Int(char)
  is_escaped = escaped_runs.any(((first, last)) => first <= code <= last)
  if is_escaped { `\u{` + code.to_radix(16) + `}` } else { "{char}" }
}

test "of all the characters, just the listed ones are escaped" {
  set_time_limit(120s)
  for start in 0..0x110000 by 0x1000 {
    chars = List.filled_by(0x1000, at => u32(start + at)).filter_map(code => Char.of(code))
    words = chars.map(char => "{char}").join("")
    expect in_report(Worded { words }) == chars.map(spelled).join("")
  }
}

// Generated text seldom has a character that's escaped, so each of these has one in its middle.
data Hiding { before: Text, run: u8, offset: u8, after: Text }

fn Hiding.words(self) -> Text {
  (first, last) = escaped_runs[Int(@run) % escaped_runs.size]
  hidden = Char.of(u32(first + Int(@offset) % (last - first + 1))) else panic("it's in a run")
  "{@before}{hidden}{@after}"
}

test "any wording is escaped wherever it's named" (texts: [Hiding; 3], actions: List<Action>) {
  // The numbers keep two that are spelled alike from matching each other.
  raw = List.filled_by(3, at => Worded { words: "{texts[at].words()}{at}" })
  escaped = raw.map(value => Worded { words: value.words.char_list().map(spelled).join("") })
  expect said_about(raw, actions) == said_about(escaped, actions)
}
