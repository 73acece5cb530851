// Stet quotes text that's inside a variant, but not text that's printed by itself. An explanation
// has to quote both, wherever it names a call or a pattern.
import doubles { Mock, Times, UnexpectedCall }

type Which = Int where 0 <= it <= 2
type Step = stub(Which) | next(Which, Times) | forbid(Which) | call(Which)

// All that a mock says during these steps and after them. Each of the values is a call, and also
// the pattern for that call.
fn said_about<T: Owned + Copy + Shown + Equal>(values: [T], steps: [Step]) -> List<Text> {
  var mock = Mock<T, Int, T>.new(), said = List<Text>()
  for step in steps {
    match step {
      :stub(which) => mock.stub(values[which], [], ending: :pass_on)
      :next(which, times) => mock.expect_next(values[which], [0], times) catch :impossible_count {
        continue
      }
      :forbid(which) => mock.forbid(values[which])
      :call(which) => _ = mock.call(values[which], doubles.equal) catch UnexpectedCall(failure) {
        said.push(failure.explanation)
        continue
      }
    }
  }

  said.push(mock.report())
  said
}

type InVariant = holding(Text)

// Text that quotes itself, just as it would be inside a variant.
type Quoted { words: Text }

Quoted is Shown {
  fn text(self) -> Text {
    "{InVariant.holding(@words)}".trim_prefix("holding(").trim_suffix(")")
  }
}

test "any text is quoted wherever it's named" (texts: [Text; 3], steps: List<Step>) {
  expect said_about(texts, steps) == said_about(texts.map(words => Quoted { words }), steps)
}

fn line_counts(said: [Text]) -> List<Int> { said.map(text => text.count("\n")) }

test "no text adds a line to an explanation" (texts: [Text; 3], steps: List<Step>) {
  numbers = texts.map(text => texts.find(text) else panic("it's one of them"))
  expect line_counts(said_about(texts, steps)) == line_counts(said_about(numbers, steps))
}
