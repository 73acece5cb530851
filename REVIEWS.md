# Reviews

## 2027-01-06, of ae49f26

**No bug found.**

### What was tried

The package was added to a separate project, and called from there.

- 30,000 random mocks, with about 900,000 setup calls, calls and added replies mixed together, against
  a new model that judges counts and order from the log alone. They had overlapping patterns, loops,
  and every count and ending. Every reply, round, list of problems and verdict agreed, and so did
  which setups failed.
- By hand: the words for loops of no rounds and for steps with the same pattern, a count of 2^56, a
  mock that passes on to another mock, a spy around a mock, and a call made inside the arguments of
  `add_replies`. README.md's four samples pass.
- Ids and reports for values that nearly print alike: brackets, quotes, escapes, 100 KB texts that
  differ in the last byte, bytes that aren't UTF-8, floats, and times a microsecond apart.
- Size. A million added replies, or a million unexpected calls, take under a second. The slowest run
  was 10,000 unexpected calls against 10,000 expectations in no order, at 9 s.

### For the owner to decide

None of these breaks a written rule, but each was seen, and could hurt a user.

1. **A test can pass without using an added reply.** `expect_calls("lookup", [])`, then given the
   reply 42, verifies if lookup is never called, and refuses the call if it comes. That's a natural
   way to write "I'll learn the reply later". Likewise `expect_calls("a", [1], ending: :pass_on)`,
   then given 2, verifies after two calls, though the real function never ran. The count stays, as
   the ticket asked, but should an expectation that allows no calls refuse replies?
2. **The limit on ids now reaches `add_replies`.** One mock expects "open" as its #1, and another
   stubs "open" as its #1. The second takes the first's id, and adds the replies to its own stub. It
   also accepts "publish" after that id, and verifies with no call to "open".
3. **An order that names a stub may check nothing.** With "read" after a stub for "open", read alone
   verifies. With two stubs for "read", and "close" after the first, read, close, read verifies.
4. **One slip in a long sequence can take gigabytes,** since `log` keeps every reason. With "reset"
   and then 10,000 alternating steps, code that skips the reset and swallows each failure takes 3.3 GB
   and 4 s. With 4,000 steps it's 340 MB. README.md gives a time for 10,000 steps, but no memory.
5. **Some setups are accepted that can never verify.** README.md warns of a loop that takes the call
   meant for what follows it. The same happens with no loop: after "a" `:at_least(1)`, a next "a"
   never gets a call.
6. **An explanation can be hard to act on.** In a loop of "a" and "b" with `rounds: :exactly(0)`, "b"
   is told that it `had to wait for #1 "a"`, which can never come. A zero-width space isn't escaped,
   so a report can say that no pattern matched "a" beside a pattern that looks just like it.

### What's called proved

README.md said that each call gets the next reply of the longer script, whenever replies are added.
That's proved of `call_through`. But once a script has passed calls on, the claims let plain `call`
refuse a call for lack of a real function, though an added reply is due. `has_run_out` counts the
calls that were passed on as replies given, and `skips_no_reply` never uses plain `call`. A scratch
copy with that slip passed `stet prove`, and failed just one test, in tests/model.tests. The
committed code gives the right reply, and README.md now says that this part is only tested.

## 2027-01-06, a second review, of 1636e23

**One bug found, which is of speed.** No reply or verdict broke a written rule.

### The bug: a failing test takes three minutes, and times out before its report

The test expects each page of a 4 MB image to be written once, in any order. The code is off by one
page. Each failure is swallowed, as it is behind the port in examples/sensor.tests.

```stet
import me/doubles { Mock }

type Call = write_page(Int, List<u8>) | flush

fn page(n: Int) -> List<u8> { List.filled_by(4096, i => u8.wrap(i + n)) }

test "each page of a 4 MB image is written once, in any order" {
  var flash = Mock<Call, Int, Call>.new()
  for n in 0..1024 { flash.expect_calls(:write_page(n, page(n)), [0]) }
  for n in 0..1024 { _ = flash.call(:write_page(n + 1, page(n)), doubles.equal) catch _ { 0 } }
  expect flash.report() == ""
}
```

**What it should do:** fail within seconds, and print the report, since SPEC.md asks for a
verification that explains what went wrong. Without the slip the test takes 0.4 s. With the slip and
`expect_next` it has its report in 1.2 s.

**What it did:** `stet test` gave up at its limit of 30 s, as INCONCLUSIVE, and said nothing about
the calls. Given more time, it failed after 191 s. An optimized build takes 41 s, and a test of 256
pages takes 10 s.

Some of that time is owed to a written rule. Each failure has to name all that the mock is waiting
for, which here is 19 MB. But a test that built the same failures by hand took 23 s, and not 191.
To go much below that, the owner would have to let a failure say less.

### What else was tried

The package was added to a separate project, and tried where the first review hadn't looked.

- About 30 types as calls, patterns and replies, among them tuples, Maps, Decimals, dates, Urls, a
  tree 300 deep, and optionals and bytes inside variants and records. Replies of `none` and `()`.
- A spy behind a port, around a function that waits. A passed-on call that's cut short by a deadline.
  A mock under `backoff.retry_any_failure`, and one that's shared by isolated tasks that panic.
- Calls and added replies that are taken from the mock's own log, and a reply that's edited afterward.
- Plain `call` for a reply that's added after calls were passed on, which README.md says is only tested.
- What a failing test or `main` prints for `report` and `verify`.

### For the owner to decide

None of these breaks a written rule, but each was seen, and could hurt a user.

1. **Urls that differ only in path or query look alike, in reports and to ids.** Stet prints a Url
   without those parts. With `type Call = get(Url) | post(Url)`, a post to /refund in place of /charge
   reads `call 1, post(https://HOST/...), was unexpected`, and then `the mock is waiting for #1
   post(https://HOST/...)`. Worse, a mock whose #1 is a stub for /ping accepts another mock's id for
   /charge. With /receipt after that id, receipt and then charge verifies in both mocks, which is the
   mistake that ids were meant to refuse. Giving Call its own `Shown` text, with `Str(url)`, mends
   both, but README.md doesn't say so. A `Shown` text that's a LogLine has the same trouble with
   long texts, which it cuts short.
2. **A test can verify a copy that never got the calls.** After `mock.forbid("drop")` and
   `with Db = FakeDb { mock } { _ = Db.run("drop") }`, `mock.report()` is empty, since the fake holds a
   copy. `stet check` doesn't warn. A mock with only stubs and forbidden patterns then passes whatever
   the code did. The sensor example rightly reads `Bus.mock`, but README.md doesn't warn of this.
3. **A spy can't watch every function.** It doesn't compile if the real function calls back through
   the same spy, as a recursive one would, or if it waits and several tasks share the spy. README.md
   names neither limit.
4. **Some things can't be printed, beyond what README.md lists.** A pattern that holds a `Value<Url>`
   doesn't compile. Nor, from another project, does interpolating `mock.log`, an outcome or `spy.log`.
5. **README.md doesn't say that tests run slower than its times.** Under a plain `stet test`, which
   doesn't optimize, its 0.1 s and 0.4 s were about 1 s and 4 s, compiling included.
