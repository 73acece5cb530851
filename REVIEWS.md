# Reviews

## 2027-01-06, of ae49f26

**No bug found.**

### What was tried

The package was added to a separate project, and called from there.

- 30,000 random mocks, with about 900,000 setup calls, calls and added replies mixed together, against
  a new model that judges counts and order from the log alone. They had overlapping patterns, loops,
  and every count and ending. Every reply, round, list of problems and verdict agreed, and so did
  which setups failed.
- By hand: the words for loops of no rounds and for steps with the same pattern, a count of 2^56, a
  mock that passes on to another mock, a spy around a mock, and a call made inside the arguments of
  `add_replies`. README.md's four samples pass.
- Ids and reports for values that nearly print alike: brackets, quotes, escapes, 100 KB texts that
  differ in the last byte, bytes that aren't UTF-8, floats, and times a microsecond apart.
- Size. A million added replies, or a million unexpected calls, take under a second. The slowest run
  was 10,000 unexpected calls against 10,000 expectations in no order, at 9 s.

### For the owner to decide

None of these breaks a written rule, but each was seen, and could hurt a user.

1. **A test can pass without using an added reply.** `expect_calls("lookup", [])`, then given the
   reply 42, verifies if lookup is never called, and refuses the call if it comes. That's a natural
   way to write "I'll learn the reply later". Likewise `expect_calls("a", [1], ending: :pass_on)`,
   then given 2, verifies after two calls, though the real function never ran. The count stays, as
   the ticket asked, but should an expectation that allows no calls refuse replies?
2. **The limit on ids now reaches `add_replies`.** One mock expects "open" as its #1, and another
   stubs "open" as its #1. The second takes the first's id, and adds the replies to its own stub. It
   also accepts "publish" after that id, and verifies with no call to "open".
3. **An order that names a stub may check nothing.** With "read" after a stub for "open", read alone
   verifies. With two stubs for "read", and "close" after the first, read, close, read verifies.
4. **One slip in a long sequence can take gigabytes,** since `log` keeps every reason. With "reset"
   and then 10,000 alternating steps, code that skips the reset and swallows each failure takes 3.3 GB
   and 4 s. With 4,000 steps it's 340 MB. README.md gives a time for 10,000 steps, but no memory.
5. **Some setups are accepted that can never verify.** README.md warns of a loop that takes the call
   meant for what follows it. The same happens with no loop: after "a" `:at_least(1)`, a next "a"
   never gets a call.
6. **An explanation can be hard to act on.** In a loop of "a" and "b" with `rounds: :exactly(0)`, "b"
   is told that it `had to wait for #1 "a"`, which can never come. A zero-width space isn't escaped,
   so a report can say that no pattern matched "a" beside a pattern that looks just like it.

### What's called proved

README.md said that each call gets the next reply of the longer script, whenever replies are added.
That's proved of `call_through`. But once a script has passed calls on, the claims let plain `call`
refuse a call for lack of a real function, though an added reply is due. `has_run_out` counts the
calls that were passed on as replies given, and `skips_no_reply` never uses plain `call`. A scratch
copy with that slip passed `stet prove`, and failed just one test, in tests/model.tests. The
committed code gives the right reply, and README.md now says that this part is only tested.
