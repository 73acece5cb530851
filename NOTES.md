# Notes

## Open questions about the spec
- "Each call returns a reply or a failure, along with the updated mock." A call edits the mock that
  it's given (`edit`), which is how Stet threads a value, and the edit stays when the call fails.
  No call returns a pair. To keep the mock as it was, copy it first.
- "A failure" is taken to mean that the call was unexpected. An error that the dependency itself
  gives, such as a declined card, is one of the cases of the test's reply type.

## Rules that must always hold
1. Verification passes exactly when every expectation got its calls, in any required order, and no
   call was unexpected. Code that swallows a call's failure can't hide it.
2. Each call goes to at most one expectation, by the one rule in README.md, and stays there.
3. An unexpected call is logged, uses up no reply and counts toward nothing.
4. No call gets through too often, too early or too late, or when it's forbidden, and no stub
   covers for one that does.
5. Replies come in the order that they were scripted, and none is skipped.
6. A spy calls the real function once for each call, and passes on its reply or failure unchanged.

## Other rules
- Stubs, expectations and forbidden patterns can be added after calls have begun. They apply only to
  later calls.
- `expect_calls` with no replies and no `times:` wants no calls. Like `:exactly(0)`, it keeps stubs
  from answering, but unlike `forbid` it leaves a call to another expectation that matches.
- A call that's passed on counts even if the real function fails. The log says that it failed, and
  doesn't keep the failure.
- A setup call that fails changes nothing.
- An id from another mock is only noticed if it's out of range.
- Reports number calls and expectations from 1. `Id.index` and a problem's index start at 0.
- Reports leave out replies, so that a reply type needn't be printable.
