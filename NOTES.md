# Notes

## Open questions about the spec
- Should an id from another mock be refused? It's only noticed if it's out of range, and otherwise
  names whatever is at that position in this mock. So a mailer's receipt with `after: [charge]`,
  where charge is a gateway's id, can be sent first, and both mocks verify. A plain value has no
  identity to check. An `Id` that's generic in the pattern type would catch mocks of different
  types, but would change `Id`, `Problem`, `Refusal` and `Outcome` for every user.
- "Each call returns a reply or a failure, along with the updated mock." A call edits the mock that
  it's given (`edit`), which is how Stet threads a value, and the edit stays when the call fails.
  No call returns a pair. To keep the mock as it was, copy it first.
- "A failure" is taken to mean that the call was unexpected. An error that the dependency itself
  gives, such as a declined card, is one of the cases of the test's reply type.
- Is naming a stub in an `after` a "required order"? The stub closes once the later expectation has
  begun, but another stub that matches may then answer, and verification passes. That follows
  README.md's matching rule, so rule 4 below is read as being about expectations. To make such a
  call unexpected, use `expect_calls` with `times: :any_number` in place of the first stub.
  Nor does coming after a stub wait for a call to it, since a stub needs none. The alternative to
  both is a `SetupError` for an `after` that names a stub or a forbidden pattern.
- Should a call that only lacks a real function also be told why earlier expectations refused it?
  It isn't, since `call_through` would have taken it. But if the mistake was one call too many, the
  explanation doesn't mention the expectation that's full.
- Should a report be shortened? It's complete (rule 8), so it grows with the unexpected calls times
  the expectations that match each. If code skips the first of 4,001 steps that alternate between
  two patterns, and swallows each failure, the report is about 370 MB and takes 1 GB to make.
- Does "any function" need predicates on bytes and optionals? A `Value` of either can't be printed,
  so it can't be in a pattern unless the argument is wrapped in a `data` record. Stet allows `Value`
  only one way to print, so the alternative is a separate predicate type for each.

## Rules that must always hold
1. Verification passes exactly when every expectation got its calls, in any required order, and no
   call was unexpected. Code that swallows a call's failure can't hide it.
2. Each call goes to at most one expectation, by the one rule in README.md, and stays there.
3. An unexpected call is logged, uses up no reply and counts toward nothing.
4. No call gets through too often, too early or too late, or when it's forbidden, and no stub
   covers for one that does.
5. Replies come in the order that they were scripted, and none is skipped.
6. A spy calls the real function once for each call, and passes on its reply or failure unchanged.
7. A mock holds just what the test asked for. No setup call loses or changes a pattern, a reply, a
   count, an ending or an order.
8. An explanation is true, and leaves out no problem. `calls` and `calls_to` leave out no call.

## Other rules
- Stubs, expectations and forbidden patterns can be added after calls have begun. They apply only to
  later calls.
- `expect_calls` with no replies and no `times:` wants no calls. Like `:exactly(0)`, it keeps stubs
  from answering, but unlike `forbid` it leaves a call to another expectation that matches.
- A call that's passed on counts even if the real function fails. The log says that it failed, and
  doesn't keep the failure.
- A setup call that fails changes nothing.
- An unexpected call gets one reason from each expectation of the strictest kind that matched it.
  Being forbidden comes before being full, and that before being out of order. If the rule did pick
  an expectation, and there was no real function to pass the call to, that's the only reason given.
- A call that's too early is told of an expectation that isn't itself waiting. Its failure, like any
  unexpected call's, also names each one that's short of calls and isn't waiting for another.
- Reports number calls and expectations from 1. `Id.index` and a problem's index start at 0.
- A call or a pattern that's text or a Char is quoted and escaped, as it would be inside a variant.
  A type with its own `Shown` text is printed as it chooses, line breaks included.
- Reports leave out replies, so that a reply type needn't be printable.
