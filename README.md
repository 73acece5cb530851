# doubles

This package lets a Stet test stand in for a real dependency, such as a payment gateway or a sensor.
A *stub* gives scripted replies, a *spy* records the calls that it passes on to a real function, and
a *mock* also checks how often the calls come, and in what order. All of them are plain values. When
the code under test gets it wrong, the mock says how.

The sections up to [Limits](#limits) are all that you need to begin. The ones after it cover finer
points, and the last says [what's proved, and what's only tested](#whats-proved).

## Testing with a mock

Add the package to your project with `stet add DIR me/doubles`, where DIR is this folder. A test
then does four things:

1. It describes the dependency's calls and replies with its own types, and also the *patterns* that
   say which calls it has in mind.
2. It makes a mock, and tells it what calls to expect and what to reply.
3. It runs the code under test, and hands each of that code's calls to the mock.
4. It checks the mock's report, which is empty if all went as expected.

To try this example, save it as pay.tests, and run `stet test pay.tests`.

```stet
import me/doubles { Mock }
import me/doubles/args { Range }

// One case for each function of the real dependency.
type Call = charge(cents: Int) | send_receipt
type Reply = done | busy

// The code under test.
fn pay<E>(cents: Int, gateway: fn(Call) -> Reply fails E) fails E {
  for _ in 0..3 {
    if gateway(:charge(cents)) is :done {
      _ = gateway(:send_receipt)
      return
    }
  }
}

// Patterns are data, and `matches` says what they mean.
type Pattern = charge(Range<Int>) | send_receipt

fn matches(pattern: Pattern, call: Call) -> Bool {
  match pattern {
    :charge(wanted) => call is :charge(cents) and wanted.accepts(cents)
    :send_receipt => call is :send_receipt
  }
}

test "a busy gateway is tried again, and the receipt comes last" {
  var gateway = Mock<Call, Reply, Pattern>.new()
  charge = gateway.expect_calls(:charge(:equal_to(500)), [:busy, :done])
  gateway.expect_calls(:send_receipt, [:done], after: [charge])

  pay(500, call => gateway.call(call, matches))
  expect gateway.report() == ""
}
```

If `pay` sent the receipt without trying again, the call would fail, and the report would be:

    call 2, send_receipt, was unexpected
      #2 send_receipt matched it, but had to wait for #1 charge(equal_to(500))
    #1 charge(equal_to(500)) wanted 2 calls, and got 1
    #2 send_receipt wanted 1 call, and got 0
    the calls were:
      1. charge(500) went to #1
      2. send_receipt was unexpected

examples/payment.stet is a demo that you can run, and examples/sensor.tests puts a mock behind a
port to check a driver's startup sequence. If you do that, read the first of the limits.

## Mocks and stubs

A `Mock` holds any number of stubs, expectations and forbidden patterns. The list of replies that a
stub or an expectation gives, one for each call, is its *script*.

| To set up | |
|-|-|
| `stub(pattern, replies)` | This adds a stub, which answers any number of matching calls. |
| `expect_calls(pattern, replies)` | This adds an expectation, which wants one matching call for each reply. It also takes `times:` and `after:`. |
| `expect_next(pattern, replies)` | This does the same, but comes after the expectation or [loop](#loops) that was added last. Use it for a sequence. |
| `forbid(pattern)` | This makes every matching call unexpected. |

Each returns an `Id`. One that couldn't work, such as a stub with no replies, fails with a
`SetupError`.

- **`times:`** is `:exactly(n)`, `:at_least(n)`, `:at_most(n)`, `:between(least, most)` or
  `:any_number`. With it, replies may be left over.
- **`after: [a, b]`** means that a and b get all their calls before this gets its first. Order
  carries through a chain, even if an optional step in it is skipped. A stub needs no calls, so
  nothing waits for one. Another mock's id is a `SetupError`, so to order calls to two dependencies,
  put both behind one mock.
- **`ending:`** says what a stub or an expectation does when its replies run out: `:repeat_last`
  (the default), `:start_over`, or `:pass_on` to the real function. Without `times:`, an expectation
  that passes on wants one call more than it has replies.

| To use and check | |
|-|-|
| `call(call, matches)` | This returns the reply, or fails with an `UnexpectedCall` that explains itself. The mock is updated either way. |
| `call_through(call, matches, real)` | This does the same, but `real` answers the calls that are passed on. With plain `call`, those are unexpected. |
| `verify()` | This fails with `NotVerified` unless every expectation and loop was met, in any required order, and no call was unexpected. |
| `report()` | This explains why `verify` would fail, and is empty if it wouldn't. A test prints this best. |
| `problems()`, `log`, `calls()`, `calls_to(id)` | These give the same facts as data. |

Always end with `report` or `verify`, since the code under test may swallow a call's failure, and
only they notice a call that never came.

Calls and patterns have to be printable, as your own variants and `data` records are. If the calls
are their own patterns, pass `doubles.equal` for `matches`. `doubles/args` has predicates for one
argument: `Value` for equality, `Range` for order and `Wording` for text.

## The matching rule

One rule decides which stub or expectation takes a call.

1. If a forbidden pattern matches the call, it's unexpected.
2. Otherwise, if any expectations match, the call goes to the first of them that's *open*, in the
   order that they were added. If none is open, it's unexpected, and no stub answers it.
3. Otherwise it goes to the first open stub that matches. If there's none, it's unexpected.

An expectation is open if it has room for another call, all that come before it have had their
least number of calls, and nothing that comes after it has taken a call. A stub is always open,
unless you name it in an `after`. A step of a [loop](#loops) is judged on the loop's latest round,
and a first step is also open if it can begin another.

The rule is applied once, as the call arrives, so add narrow patterns before broad ones. An
unexpected call is logged, and uses up no reply.

## Spies

A `Spy` needs no patterns. It runs the real function, passes on its reply or failure, and records
the call. To add counts or an order, use a mock with `ending: :pass_on`.

```stet
import me/doubles { Spy }

test "each word is measured once" {
  var spy = Spy<Text, Int>.new()
  expect spy.call("tea", word => word.size) == 3
  expect spy.calls() == ["tea"] and spy.log[0].observed == :returned(3)
}
```

## Limits

### Where a test can mislead you

**A fake behind a port holds a copy of the mock, so checking the original can pass whatever the code
did.** This is the worst of the limits, since nothing warns of it. Check the fake's own mock, by the
port's name and inside the `with`, as `Db.mock` is checked here.

```stet
import me/doubles { Mock }

port Db {
  run(statement: Str) -> Int?
}

type FakeDb { mock: Mock<Text, Int, Text> }

FakeDb is Db {
  fn run(edit self, statement: Str) -> Int? {
    some(@mock.call(statement, doubles.equal)) catch _ { none }
  }
}

test "only the fake's own mock sees the forbidden call" {
  var original = Mock<Text, Int, Text>.new()
  original.forbid("drop")
  with Db = FakeDb { mock: original } {
    _ = Db.run("drop")
    expect Db.mock.verify() fails _  // This is the one to check.
  }

  expect original.verify() succeeds  // This one never saw a call.
}
```

**An expectation with no upper limit takes the calls meant for a later one like it,** since the
first open expectation takes a call. In a sequence of "a" with `times: :at_least(1)` and then "a"
again, the second never gets a call, so the mock never verifies. Give the first an exact count.

**A [loop](#loops) with rounds left does the same.** After a loop of "charge" and "sleep", a last
"charge" begins another round, and never reaches an expectation of its own. Give such a loop an
exact count of rounds. You can instead make its "sleep" optional and leave the last expectation out,
but then code that never sleeps verifies too.

**An expectation that passes on may be met by [added replies](#adding-replies), and never run the
real function.** With one reply and `ending: :pass_on`, it wants two calls, and a reply that's added
answers the second. If the real function has to run, look for a `:passed_on` outcome in `log`.

**Values that print alike can't be told apart,** in a report or by an [id](#ids). A plain value has
no identity, so two mocks with the same printed pattern at the same position each accept the other's
id for it. Two `Url`s that differ only in path or query print alike, unless you
[print them whole](#whats-printed).

### What doesn't compile

- A spy can't be called through itself, as it would be by a real function that's recursive. Nor can
  tasks share a spy while its function waits.
- A `Value<Url>` can't be printed, so it can't be in a pattern, and neither can a `Value` of bytes
  or of an optional. Put such an argument in a `data` record.
- A mock's `log` and its outcomes can't be interpolated in a string, and a spy's `log` can't if it
  holds text. Interpolate `calls()` or `problems()`, or look at the log with `trace`.
- A mock or an id can't be a `const`. To use one setup in several tests, build it in a function.

### Time and memory

A call looks at every expectation. In an optimized build, a million calls to ten stubs take about
0.1 s, and a sequence of 10,000 steps takes about 0.6 s. A plain `stet test` doesn't optimize, and
there they take about 0.6 s and 4 s. A call in a loop's 250,000th round costs no more than one in
its first.

The log keeps every reason for every unexpected call. So code that skips the first of 10,000
alternating steps, and swallows each failure, takes about 3.3 GB.

## Adding replies

A test often learns a reply only as it goes. `add_replies(id, replies)` puts more on the end of the
script of a stub, an expectation or a step, at any time and as often as you like.

```stet
import me/doubles { Mock }

test "the lookup finds the order that was just placed" {
  var shop = Mock<Text, Int, Text>.new()
  shop.expect_calls("place", [42])
  lookup = shop.stub("lookup", [0])
  for _ in 0..3 { expect shop.call("lookup", doubles.equal) == 0 }

  order = shop.call("place", doubles.equal)
  shop.add_replies(lookup, [order])
  expect shop.call("lookup", doubles.equal) == 42
  expect shop.report() == ""
}
```

- **No reply is skipped.** The script gives the replies that it has left, and then the new ones. If
  it had run out, they come next, however many calls its ending has answered. If it's partway
  through starting over, it finishes that pass first.
- **The ending stays,** and applies when the longer script runs out.
- **The count stays,** even one that was taken from the number of replies at setup. So give `times:`
  to an expectation that's to take more calls, or the new replies will be left over.

It isn't a call, and reports don't mention it. It fails with a `SetupError`, and changes nothing,
for the first of these that applies: no replies are given, the id isn't the mock's own, it's that of
a forbidden pattern, or its count allows no calls or its loop no rounds. One that has only become
full, or too late, still accepts replies, which are left over.

**To expect a call whose reply isn't known yet,** give it `ending: :pass_on`. Without that,
`expect_calls(pattern, [])` wants no calls, and so refuses the reply.

```stet
import me/doubles { Mock }

test "the order that was placed is looked up once" {
  var shop = Mock<Text, Int, Text>.new()
  shop.expect_calls("place", [42])
  lookup = shop.expect_calls("lookup", [], ending: :pass_on)

  order = shop.call("place", doubles.equal)
  shop.add_replies(lookup, [order])
  expect shop.verify() fails _
  expect shop.call("lookup", doubles.equal) == 42
  expect shop.report() == ""
}
```

It wants one call, unless you give `times:`, and needs no real function if its reply is added first.

## Loops

A loop is a group of calls that repeats, round after round.

```stet
import me/doubles { Mock, Step }

test "each batch is committed before the connection closes" {
  var db = Mock<Text, Int, Text>.new()
  db.expect_next("connect", [0])
  steps = db.expect_next_loop([
    Step("begin", [0]),
    Step("write", [0], times: :at_least(1)),
    Step("commit", [0]),
  ])
  db.expect_next("close", [0])

  for call in "connect begin write write commit begin write commit close".words() {
    _ = db.call(call, doubles.equal)
  }

  expect db.report() == ""
  expect db.rounds_begun(steps[0]) == 2 and db.log[5].round == 2
}
```

Without the last commit, the report would begin:

    call 8, "close", was unexpected
      #5 "close" matched it, but had to wait for #4 "commit"
    #4 "commit" wanted 1 call in round 2, and got 0
    #5 "close" wanted 1 call, and got 0
    the calls were:
      1. "connect" went to #1
      2. "begin" went to #2 in round 1

| For loops | |
|-|-|
| `Step(pattern, replies)` | This is one expectation of a loop. It also takes `ending:`, and `times:`, which is for each round and by default `:exactly(1)`. Its replies run on from round to round. |
| `expect_loop(steps)` | This adds a loop, whole or not at all, and returns its steps' ids. It also takes `after:`, and `rounds:`, which has the same five forms as `times:` and is by default `:at_least(1)`. |
| `expect_next_loop(steps)` | This does the same, but comes after the expectation or loop that was added last. |
| `rounds_begun(id)` | This says how many rounds that step's loop has begun. It stops the test if the id isn't a step of this mock. |
| `log[n].round` | This is a call's round, from 1, or none if no step took it. `calls_to` gives a step's calls of all rounds. |

- **The first step has to need a call,** and loops don't nest. Within a round, the steps are a
  sequence, and the round is finished once each has its least number of calls. A call to the first
  step stays in the latest round if that step is still open there. Otherwise it begins a new round,
  provided that none is unfinished and the count allows another.
- **A loop is met** when it has its least number of rounds, and none is unfinished. One that isn't
  met is one problem: `too_few_calls` for the first step that's short in its unfinished round, or
  else `too_few_rounds`. Waiting for it is waiting for that step, or else for its first.
- **To come after any step is to come after its whole loop.** What follows a loop waits until it's
  met, and once that takes a call, the loop takes no more. Order carries through a loop that's
  skipped.

## Ids

A mock takes an id as its own exactly when it holds, at that id's position, a pattern that prints
the same as the one that the id was given for. Any other id is a `SetupError` in an `after` or in
`add_replies`, and stops the test if it's given to `calls_to`. A copy of a mock accepts the ids from
before it was copied, and the ids in `log` and `problems` equal those that setup returned.

## What's printed

Reports and ids see only what's printed, and never reveal what a value hides. **A `Url` prints
without its path and query.** So a report shows posts to /charge and /refund alike, and a mock that
holds one accepts another mock's id for the other, at the same position. To print addresses whole,
give your calls their own text, and your patterns too if they're of another type:

```stet
import me/doubles { Mock }

type Call = get(Url) | post(Url)

Call is Shown {
  fn text(self) -> Text {
    match self {
      :get(url) => "get({Str(url)})"
      :post(url) => "post({Str(url)})"
    }
  }
}

test "the report tells a refund from a charge" {
  var web = Mock<Call, Int, Call>.new()
  web.expect_calls(:post("https://shop.example/charge"), [200])
  expect web.call(:post("https://shop.example/refund"), doubles.equal) fails _

  lines = web.report().lines()
  expect lines[0] == "call 1, post(https://shop.example/refund), was unexpected"
  expect lines[2] == "#1 post(https://shop.example/charge) wanted 1 call, and got 0"
}
```

Have `text` return a `Text`, since a `LogLine` cuts long values short.

Wherever a report or a failure prints a call or a pattern, even by a type's own text, it escapes
these characters, which are hard to see: U+007F to U+00A0, U+00AD, U+2000 to U+200F, U+2028 to
U+202F, U+205F to U+206F, U+3000 and U+FEFF. So "1 000" with a no-break space is `"1\u{a0}000"`.
**Other characters may still look alike,** such as a Latin and a Cyrillic "a".

## Long reports

A call with more than five reasons is given at most two: that of the last-added expectation that's
full or too late, and that of the first-added with any other reason. In a sequence, those are the
steps on either side of the slip. The rest are counted, and `log` still has them all. A first step
whose loop allows no more rounds counts as full, and so does every step of a loop that allows none.

If more than five expectations are short of calls and waiting for another, one line counts them, and
`problems` still has them all. A loop counts as one. Every unexpected call is explained, and every
call is listed. So one repeated call in a sequence of 200 steps gives this, and then the calls:

    call 52, "write", was unexpected
      #51 "write" matched it, but allows no more than 1 call
      #53 "write" matched it, but had to wait for #52 "read"
      and 98 more matched it, but couldn't take it
    #52 "read" wanted 1 call, and got 0
    148 more expectations got no calls, and were waiting for earlier ones

A call's failure ends with what the mock is waiting for: each expectation or loop that isn't met,
and isn't itself waiting for another. Of more than five, it names the five that were added first,
and ends `and is waiting for N more`. A loop counts as one, and the report lists them all.

## What's proved

In short, it's proved that a mock holds just what you set up, that each call goes where the matching
rule says and gets the right reply, and that a mock verifies exactly when it should. It's also
proved that a spy passes each call on once. The words of reports and errors, the speed and the
ready-made predicates are only tested.

### The proofs in full

- Each setup call adds just what you asked for: its pattern, replies, count, ending and order, with
  the defaults above, and for a loop, each of its steps and its count of rounds. `expect_next` and
  `expect_next_loop` come after the expectation or loop that was added last, even if that's optional
  or has taken calls. Nothing else in the mock changes.
- A setup call fails exactly when it would have no reply to give, a count is impossible, it's a
  loop that doesn't begin with a step that needs a call, or it comes after an id that isn't the
  mock's own. It then changes nothing, and its error names the mistake. If only ids are wrong, it
  names the first bad one.
- `add_replies` puts the given replies on the end of one script, and changes nothing else in the
  mock. It fails exactly when "Adding replies" says, with the first error that applies, and then
  changes nothing. Whether an expectation or a step allows calls goes by the `times:` and
  `rounds:` that you gave, whatever calls have been made since.
- A mock takes an id as its own exactly when "Ids" says, and goes on doing so, whatever is added or
  called. Setup, `log` and `problems` all give the same id for an expectation, and it's the mock's
  own.
- `verify` passes, and `report` and `problems` are empty, exactly when the log has no unexpected
  call, gives each expectation a number of calls within its count, and keeps the required order.
  For a loop, that's a number of rounds within its count, and each step's calls in every round.
- Each call goes where the matching rule says, in the round that it says, and is logged once. What's
  logged never changes, and that includes the round.
- No round begins, and nothing that follows a loop takes a call, while one of its rounds is
  unfinished. No loop begins too many rounds, and `rounds_begun` is its highest round in the log.
- An unexpected call fails, and changes nothing but the log. Its entry has a true reason from each
  forbidden pattern that matched, or if none did, from each expectation that did, or else from each
  stub that did. If it only lacked a real function, it has just that reason.
- No expectation ever takes too many calls (for a step, in one round), or one that's too early or
  too late.
- A stub, an expectation or a step gives its replies in order, and skips none, even of those that
  are added later. After the last, it does what its ending says. While it has a reply left, neither
  `call` nor `call_through` passes its call on, or refuses it for lack of a real function.
- A spy runs the real function once for each call, and a mock once for each call that it passes on.
  Both return its reply or its failure unchanged.
- `problems` has each unexpected call, each loop that isn't met and each other expectation that's
  short of calls once, and nothing else. `calls` has every call and `calls_to` every call that one
  expectation took, oldest first, including those that were passed on.
- An explanation picks each reason and problem once, apart from those that "Long reports" says are
  counted. Each expectation or loop that it leaves out got no calls, and is waiting for another.
- Setting a mock up, adding replies, calling a mock or a spy, and checking either one don't panic,
  unless your own code does, you give `calls_to` an id that isn't the mock's own, or you give
  `rounds_begun` one that isn't one of its steps.

The generic code is proved with Int for calls, replies and patterns, and with closures that stand
for any `matches` and any real function (proved.stet).

### What's only tested

- The words of a setup error are only tested, and so is which error a loop gets when it has several
  mistakes.
- So are the words of a report and of a failure. The tests check that they spell out what was picked
  and count the rest, name or count all that the mock is waiting for, quote text, escape what's hard
  to see, and keep an address's path and query hidden.
- Tests check that whatever a call is told to wait for could really come next.
- Tests check the order of problems and of reasons, and which reason is given when several are true.
  Picking the first-added and the last-added reason relies on that order.
- Tests check that a late round costs no more than an early one, and that a thousand failures among
  a thousand long patterns take seconds at most.
- Tests check how a pattern is printed for its id, so that different texts give different ids.
- The predicates in `args` are only tested, and so is `equal`.

A slow model (tests/model/) is compared with the mock on generated setups, calls and added
replies, down to the whole text of each report and each unexpected call's failure. The ids that are
given to `calls_to` and `rounds_begun` are checked at run time.
