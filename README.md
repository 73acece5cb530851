# doubles

Typed stubs, spies and mocks for Stet tests, held as plain values. You describe calls, replies and
argument patterns with your own types, and pass a mock to the code under test. When that code gets
it wrong, the mock says how.

Add it to a project with `stet add DIR me/doubles`, where DIR is this folder.

```stet
import me/doubles { Mock }
import me/doubles/args { Range }

// One case for each function of the real dependency.
type Call = charge(cents: Int) | send_receipt
type Reply = done | busy

// The code under test.
fn pay<E>(cents: Int, gateway: fn(Call) -> Reply fails E) fails E {
  for _ in 0..3 {
    if gateway(:charge(cents)) is :done {
      _ = gateway(:send_receipt)
      return
    }
  }
}

// Patterns are data, and `matches` says what they mean.
type Pattern = charge(Range<Int>) | send_receipt

fn matches(pattern: Pattern, call: Call) -> Bool {
  match pattern {
    :charge(wanted) => call is :charge(cents) and wanted.accepts(cents)
    :send_receipt => call is :send_receipt
  }
}

test "a busy gateway is tried again, and the receipt comes last" {
  var gateway = Mock<Call, Reply, Pattern>.new()
  charge = gateway.expect_calls(:charge(:equal_to(500)), [:busy, :done])
  gateway.expect_calls(:send_receipt, [:done], after: [charge])

  pay(500, call => gateway.call(call, matches))
  expect gateway.report() == ""
}
```

If `pay` sent the receipt without trying again, the call would fail, and the report would be:

    call 2, send_receipt, was unexpected
      #2 send_receipt matched it, but had to wait for #1 charge(equal_to(500))
    #1 charge(equal_to(500)) wanted 2 calls, and got 1
    #2 send_receipt wanted 1 call, and got 0
    the calls were:
      1. charge(500) went to #1
      2. send_receipt was unexpected

examples/payment.stet is a demo that you can run, and examples/sensor.tests puts a mock behind a
port to check a driver's startup sequence.

## Mocks and stubs

| To set up | |
|-|-|
| `stub(pattern, replies)` | Answers any number of matching calls. |
| `expect_calls(pattern, replies)` | Wants one matching call for each reply. It also takes `times:` and `after:`. |
| `expect_next(pattern, replies)` | The same, but comes after the expectation that was added last. Use it for a sequence. |
| `forbid(pattern)` | Makes every matching call unexpected. |

Each returns an `Id`. One that couldn't work, such as a stub with no replies, fails with a
`SetupError`.

- **`times:`** is `:exactly(n)`, `:at_least(n)`, `:at_most(n)`, `:between(least, most)` or
  `:any_number`. With it, replies may be left over.
- **`after: [a, b]`** means that a and b get all their calls before this gets its first. Order
  carries through a chain, even if an optional step in it is skipped. A stub needs no calls, so
  nothing waits for one. Another mock's id is a `SetupError`, so to order calls to two dependencies,
  put both behind one mock.
- **`ending:`** says what a stub or an expectation does when its replies run out: `:repeat_last`
  (the default), `:start_over`, or `:pass_on` to the real function. Without `times:`, an expectation
  that passes on wants one call more than it has replies.

| To use and check | |
|-|-|
| `call(call, matches)` | Returns the reply, or fails with an `UnexpectedCall` that explains itself. The mock is updated either way. |
| `call_through(call, matches, real)` | The same, but `real` answers the calls that are passed on. With plain `call`, those are unexpected. |
| `verify()` | Fails with `NotVerified` unless every expectation was met, in any required order, and no call was unexpected. |
| `report()` | Explains why `verify` would fail, and is empty if it wouldn't. A test prints this best. |
| `problems()`, `log`, `calls()`, `calls_to(id)` | The same facts, as data. |

Always end with `report` or `verify`, since the code under test may swallow a call's failure, and
only they notice a call that never came.

Calls and patterns have to be printable, as your own variants and `data` records are. If the calls
are their own patterns, pass `doubles.equal` for `matches`. `doubles/args` has predicates for one
argument: `Value` for equality, `Range` for order and `Wording` for text. A `Value` of bytes or of
an optional can't be printed, so put such an argument in a `data` record.

### Ids

A mock takes an id as its own exactly when it holds, at that id's position, a pattern that prints
the same as the one that the id was given for. Any other id fails the setup if it's in an `after`,
and stops the test if it's given to `calls_to`. A copy of a mock accepts the ids from before it was
copied, and the ids in `log` and `problems` equal those that setup returned.

A plain value has no identity, so there's a limit: two mocks with the same printed pattern at the
same position can't be told apart, and each accepts the other's id for it.

A mock or an id can't be a `const`. To use one setup in several tests, build it in a function.

### The matching rule

1. If a forbidden pattern matches the call, it's unexpected.
2. Otherwise, if any expectations match, the call goes to the first of them that's *open*, in the
   order that they were added. If none is open, it's unexpected, and no stub answers it.
3. Otherwise it goes to the first open stub that matches. If there's none, it's unexpected.

An expectation is open if it has room for another call, all that come before it have had their
least number of calls, and nothing that comes after it has taken a call. A stub is always open,
unless you name it in an `after`.

The rule is applied once, as the call arrives, so add narrow patterns before broad ones. An
unexpected call is logged, and uses up no reply.

A call looks at every expectation. A million calls to ten stubs take about 0.1 s, and a sequence of
10,000 steps about 0.4 s.

### Long reports

A call with more than five reasons is given at most two: that of the last-added expectation that's
full or too late, and that of the first-added with any other reason. In a sequence, those are the
steps on either side of the slip. The rest are counted, and `log` still has them all.

If more than five expectations are short of calls and waiting for another, one line counts them, and
`problems` still has them all. Every unexpected call is explained, and every call is listed. So one
repeated call in a sequence of 200 steps gives this, and then the calls:

    call 52, "write", was unexpected
      #51 "write" matched it, but allows no more than 1 call
      #53 "write" matched it, but had to wait for #52 "read"
      and 98 more matched it, but couldn't take it
    #52 "read" wanted 1 call, and got 0
    148 more expectations got no calls, and were waiting for earlier ones

## Spies

A `Spy` needs no patterns. It runs the real function, passes on its reply or failure, and records
the call. To add counts or an order, use a mock with `ending: :pass_on`.

```stet
import me/doubles { Spy }

test "each word is measured once" {
  var spy = Spy<Text, Int>.new()
  expect spy.call("tea", word => word.size) == 3
  expect spy.calls() == ["tea"] and spy.log[0].observed == :returned(3)
}
```

## What's proved

- Each setup call adds just what you asked for: its pattern, replies, count, ending and order, with
  the defaults above. `expect_next` comes after the expectation that was added last, even if that's
  optional or has taken calls. Nothing else in the mock changes.
- A setup call fails exactly when it would have no reply to give, its count is impossible, or it
  comes after an id that isn't the mock's own. Its error says which, and names an id only if
  nothing else is wrong, and then the first bad one. It changes nothing.
- An id is a mock's own just when the rule above says so, and then stays so, whatever is added or
  called. Each id that setup returns, or that's in `log` or `problems`, is the mock's own, and it
  has just one for each position.
- `verify` passes, and `report` and `problems` are empty, exactly when the log has no unexpected
  call, gives each expectation a number of calls within its count, and keeps the required order.
- Each call goes where the matching rule says, and is logged once. What's logged never changes.
- An unexpected call fails, and changes nothing but the log. Its entry has a true reason from each
  expectation of the strictest kind that matched. If it only lacked a real function, it has just
  that reason.
- No expectation ever takes too many calls, or one that's too early or too late.
- An expectation's nth call gets its nth reply, and after the last, what its ending says.
- A spy runs the real function once for each call, and a mock once for each call that it passes on.
  Both return its reply or its failure unchanged.
- `problems` has each unexpected call and each expectation that's short of calls once, and nothing
  else. `calls` has every call and `calls_to` every call that one expectation took, oldest first,
  including those that were passed on.
- An explanation picks each reason and problem once, apart from those that "Long reports" says are
  counted. Each expectation that it leaves out got no calls, and is waiting for another.
- Setting a mock up, calling a mock or a spy, and checking either one don't panic, unless your own
  code does or you give `calls_to` an id that isn't the mock's own.

The generic code is proved with Int for calls, replies and patterns, and with closures that stand for
any `matches` and any real function (proved.stet).

The proofs stop at the data. These are only tested:

- The words of a report and of a failure: that they spell out what was picked and count the rest,
  name all that the mock is waiting for, and quote text.
- The order of problems and of reasons, and which reason is given when several are true. Picking the
  first-added and the last-added reason relies on that order.
- How a pattern is printed for its id, so that different texts give different ids.
- The predicates in `args`, and `equal`.

A slow model (tests/model.tests) is compared with the mock on generated setups and calls, down to
the whole text of each report and each unexpected call's failure. That an id given to `calls_to` is
the mock's own is checked at run time.
