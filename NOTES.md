# Notes

## Open questions about the spec
None.

## Rules that must always hold
1. Verification passes exactly when every expectation and every loop is met, in any required order,
   and no call was unexpected. Code that swallows a call's failure can't hide it.
2. Each call goes to at most one expectation, by the one rule in README.md. Neither its expectation
   nor its round ever changes.
3. An unexpected call is logged, uses up no reply, begins no round and counts toward nothing.
4. No call gets through too often, too early or too late, or when it's forbidden, and no stub
   covers for one that does. So while a loop has an unfinished round, no other round begins, and
   nothing that follows the loop takes a call. Once something that follows it has taken a call, the
   loop takes no more.
5. Replies come in the order that they were scripted, and none is skipped. A step's replies run on
   from round to round. Added replies aren't skipped either, even if the script had run out.
6. A spy calls the real function once for each call, and passes on its reply or failure unchanged.
7. A mock holds just what the test asked for. No setup call loses or changes a pattern, a reply, a
   count, an ending, an order, an id, a round or a logged call. A loop is added whole or not at all.
   Added replies go to one script alone, and never to one that was set up to take no calls.
8. An explanation is true, and every problem and reason is either spelled out or counted, exactly
   once. So, in a failure, is all that the mock is waiting for. `log` and `problems` hold every
   reason and problem, and `calls` and `calls_to` leave out no call.
9. An id never stands for an expectation whose pattern prints differently, and a mock and its copies
   always accept the ids given before they were copied.
10. A call costs no more in a late round than in an early one.
11. No report, failure or id reveals what a value hides when it prints.

## Other rules
- A call edits the mock that it's given, and doesn't return a pair. To keep the mock as it was, copy
  it first.
- A call's failure means that it was unexpected. An error that the dependency itself gives, such as
  a declined card, is one of the cases of the test's reply type.
- A call that's passed on counts even if the real function fails. The log says that it failed, and
  doesn't keep the failure.
- An `after` may name a forbidden pattern, as it may a stub, and doesn't wait for a call to it. Once
  a stub has been closed by a later expectation, another stub that matches may answer, so rule 4 is
  about expectations. To make such a call unexpected, use `expect_calls` with `times: :any_number`
  in place of the first stub.
- Stubs, expectations and forbidden patterns can be added after calls have begun. They apply only to
  later calls.
- An expectation that wants no calls keeps stubs from answering, but unlike `forbid` it leaves a
  call to another expectation that matches.
- A script starts over only when a call needs it to. So one that has just given its last reply, in
  any pass, goes on to the replies that are added then.
- A step needs a reply even if its loop allows no rounds. With `times: :whole_script`, it wants one
  call in every round for each reply that it was set up with.
- Of several mistakes in a setup, the error is for the first of these: a count or the replies, step
  by step in a loop; a first step that needs no call; the count of rounds; an id.
- Ids compare patterns as a report prints them, but before it escapes what's hard to see. Two Sets
  that are equal, but in different orders, give different ids, and the mocks that hold them aren't
  equal.
- Of the reasons that an expectation could give, being forbidden comes before being full, and that
  before being out of order. Every step of a loop that allows no rounds gives that as its reason,
  whatever else is true.
- A call that's too early is told of an expectation that isn't itself waiting. A step of a loop that
  allows rounds, but was skipped, is too late once something after the loop has taken a call. It
  isn't told to wait for the first step, which can no longer come.
- The two reasons in a shortened explanation come in the order that their expectations were added.
  The line that counts waiting expectations comes after the last expectation that's listed.
- Reports number calls, expectations and rounds from 1. `Id.index` and a problem's index start at 0.
- A call or a pattern that's text or a Char is quoted and escaped, as it would be inside a variant.
  A type with its own `Shown` text is printed as it chooses, line breaks included, apart from the
  characters that README.md says are escaped. Its backslashes aren't doubled, and what it has
  already escaped its own way, as a `LogLine` does with `\x7f`, stays so.
- Reports leave out replies, so that a reply type needn't be printable.
