#!/bin/sh
# Uses the package from another project. Stet lets a user do less with a package's types than the
# tests in tests/ can, so only this notices when one can no longer be printed or used as a key.
set -e
package=$PWD
project=$(mktemp -d)
trap 'rm -rf "$project"' EXIT
cd "$project"
stet new . package empty --name user
stet add "$package" me/doubles

cat > user.tests <<'END'
import me/doubles { Mock, Step }

test "ids, problems and reasons can be printed, and used as keys" {
  var mock = Mock<Text, Int, Text>.new()
  open = mock.expect_next("open", [1], times: :at_least(1))
  read = mock.expect_next("read", [1])
  mock.stub("seek", [], ending: :pass_on)
  mock.forbid("close")
  expect read.index == 1 and Set.of([open, read, open]).size == 2
  expect mock.call("read", doubles.equal) fails _
  expect "{mock.problems()}" == "[unexpected_call(0), too_few_calls(#1), too_few_calls(#2)]"
  expect Set.of(mock.problems()).size == 3

  for call in ["open", "read", "read", "open", "seek", "close"] {
    _ = mock.call(call, doubles.equal) catch _ { 0 }
  }

  var printed = List<Text>()
  for entry in mock.log {
    if entry.outcome is :unexpected([refusal]) { printed.push("{refusal}") }
  }

  expect printed == [
    `Refusal { expectation: #2, obstacle: too_early(#1) }`,
    `Refusal { expectation: #2, obstacle: full }`,
    `Refusal { expectation: #1, obstacle: too_late(#2) }`,
    `Refusal { expectation: #3, obstacle: no_real_function }`,
    `Refusal { expectation: #4, obstacle: forbidden }`,
  ]
}

test "a loop can be set up, and its rounds, problems and reasons can be printed" {
  var mock = Mock<Text, Int, Text>.new()
  ids = mock.expect_loop([Step("open", [1]), Step("close", [1])], rounds: :exactly(1))
  expect "{mock.problems()}" == "[too_few_rounds(#1)]"
  for call in ["open", "open"] { _ = mock.call(call, doubles.equal) catch _ { 0 } }
  expect mock.log[0].round == 1 and mock.rounds_begun(ids[1]) == 1
  expect mock.log[1].outcome is :unexpected([refusal]) and "{refusal.obstacle}" == "no_more_rounds"
}

test "replies can be added, and a refusal can be matched and printed" {
  var mock = Mock<Text, Int, Text>.new()
  mock.add_replies(mock.stub("open", [1]), [2])
  expect mock.call("open", doubles.equal) == 1 and mock.call("open", doubles.equal) == 2
  close = mock.forbid("close")
  expect mock.add_replies(close, [1]) fails doubles.SetupError(error)
    and error == :forbidden_pattern(close)
    and "{error}" == "#2 is forbidden, so it gives no replies"
  seek = mock.expect_calls("seek", [])
  expect mock.add_replies(seek, [1]) fails :allows_no_calls(id) and id == seek
}
END

# Each sample in README.md becomes a file of tests.
awk '/^```/ { file = /^```stet/ ? "sample_" NR ".tests" : ""; next } file { print > file }' \
  "$package/README.md"
stet test user.tests sample_*.tests
