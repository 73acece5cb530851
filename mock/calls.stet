// Answering a call, or refusing it.

part of doubles

// The failure of a call that no expectation took.
pub data UnexpectedCall { explanation: Text }

UnexpectedCall is Shown {
  fn text(self) -> Text { @explanation }
}

// Assigns a call to an expectation, logs it and returns its reply. `matches` says whether a pattern
// describes the call. A call that fails is logged too, and changes nothing else.
pub fn Mock.call(edit self, take call: Call, matches: fn(Pattern, Call) -> Bool) -> Reply
    fails UnexpectedCall {
  spec matched = (old @expectations).map(expectation => matches(expectation.pattern, old call))

  claim @has_logged(old self, old call)
    and (old self).is_right_outcome(@last_outcome(), matched, false)
  claim (old self).is_right_round(@log[old @log.size])
  claim (old self).is_explained(@last_outcome(), matched)
  claim fails == (@last_outcome() is :unexpected(_))
  claim if succeeds {
    @last_outcome() is :scripted(_, given) and identical(result, given)
  }

  claim never panics

  to = @admit(call, matches, has_real_function: false)
  @answer_from_script(to, call)
}

// Like `call`, but if the script passes the call on, `real` answers it. A call that `real` fails
// still counts, and an unexpected one never reaches it.
pub fn Mock.call_through<Call: Owned + Copy + Shown, Reply: Owned + Copy, Pattern: Owned + Copy + Shown, E>(
  edit self,
  take call: Call,
  matches: fn(Pattern, Call) -> Bool,
  real: fn(Call) -> Reply fails E,
) -> Reply fails UnexpectedCall | E {
  spec matched = (old @expectations).map(expectation => matches(expectation.pattern, old call))

  claim @has_logged(old self, old call)
    and (old self).is_right_outcome(@last_outcome(), matched, true)
  claim (old self).is_right_round(@log[old @log.size])
  claim (old self).is_explained(@last_outcome(), matched)
  claim match @last_outcome() {
    :scripted(_, given) | :passed_on(_, :returned(given)) => succeeds and identical(result, given)
    :passed_on(_, :failed) | :unexpected(_) => fails
  }

  claim never panics

  to = @admit(call, matches, has_real_function: true)
  if not @passes_on(to.id) { return @answer_from_script(to, call) }

  reply = real(call) catch failure {
    @record(Entry { call, outcome: :passed_on(to.id, :failed), round: to.round })
    fail failure
  }

  @record(Entry { call, outcome: :passed_on(to.id, :returned(reply)), round: to.round })
  reply
}

// Whether the only change since `before` is that this call was logged, and counted if it was taken.
spec fn Mock.has_logged(self, before: Mock<Call, Reply, Pattern>, call: Call) -> Bool {
  @log.size == before.log.size + 1
    and identical(@log[before.log.size].call, call)
    and identical(@expectations, before.expectations)
    and @tallies.size == before.tallies.size
    and if @log[before.log.size].expectation() is some(id) {
      has_counted(before.tallies, @tallies, id.index, @log[before.log.size].round else 0)
    } else {
      @tallies == before.tallies
    }
}

spec fn Mock.last_outcome(self) -> Outcome<Reply> {
  if @log.size == 0 { :unexpected([]) } else { @log[@log.size - 1].outcome }
}

// Whether the rule and the scripts call for this outcome, given which patterns match the next call.
spec fn Mock.is_right_outcome(
  self,
  outcome: Outcome<Reply>,
  matched: [Bool],
  has_real_function: Bool,
) -> Bool {
  match outcome {
    :scripted(id, reply) => rule.is_taker(@tallies, matched, id.index)
      and @expectations[id.index].script.gives(calls_taken(@log, id.index), reply)
    :passed_on(id, _) =>
      rule.is_taker(@tallies, matched, id.index) and has_real_function and @has_run_out(id.index)
    :unexpected(_) => every index in 0..@tallies.size {
      if rule.is_taker(@tallies, matched, index) { not has_real_function and @has_run_out(index) }
    }
  }
}

// Whether an expectation has given all its replies, including any that were added, and leaves the
// rest to the real function.
spec fn Mock.has_run_out(self, index: Int) -> Bool {
  answers = @expectations[index].script
  answers.ending is :pass_on and answers.reached(calls_taken(@log, index)) == answers.replies.size
}

// Whether a call that's taken next goes in the round that the rule calls for.
spec fn Mock.is_right_round(self, entry: Entry<Call, Reply>) -> Bool {
  if entry.expectation() is some(id) { rule.is_its_round(@tallies, id.index, entry.round) }
}

// Whether an unexpected call's refusals say all that stood in its way. If the rule did pick an
// expectation, that's just the lack of a real function.
spec fn Mock.is_explained(self, outcome: Outcome<Reply>, matched: [Bool]) -> Bool {
  :unexpected(refusals) = outcome else return true
  if refusals.size == 1 and refusals[0].obstacle is :no_real_function {
    return rule.is_taker(@tallies, matched, refusals[0].expectation.index)
  }

  rule.are_all_reasons(refusals, @tallies, matched)
}

// The `matches` function for a mock whose patterns are the calls themselves.
pub fn equal<Call: Equal>(pattern: Call, call: Call) -> Bool { pattern == call }

// Returns where a call is to go, or else logs the call as unexpected and fails.
fn Mock.admit(
  edit self,
  call: Call,
  matches: fn(Pattern, Call) -> Bool,
  has_real_function: Bool,
) -> Assignment fails UnexpectedCall {
  claim if succeeds {
    identical(self, old self)
      and is_own(@tallies, result.id)
      and rule.is_open(@tallies, result.id.index)
      and rule.is_its_round(@tallies, result.id.index, result.round)
  }

  matched = @expectations.map(expectation => matches(expectation.pattern, call))
  refusals: List<Refusal> = match rule.decide(@tallies, matched) {
    :assign(to) if has_real_function or not @passes_on(to.id) => return to
    :assign(to) => [Refusal { expectation: to.id, obstacle: :no_real_function }]
    :refuse(refusals) => refusals
  }

  @record(Entry { call, outcome: :unexpected(refusals) })
  fail @failure_of_last_call()
}

fn Mock.passes_on(self, id: Id) -> Bool {
  @expectations[id.index].script.passes_on(@tallies[id.index].calls)
}

fn Mock.answer_from_script(edit self, to: Assignment, take call: Call) -> Reply {
  proved require is_own(@tallies, to.id)
    and rule.is_open(@tallies, to.id.index)
    and rule.is_its_round(@tallies, to.id.index, to.round)
    and not @passes_on(to.id)

  Assignment { id, round } = to
  reply = @expectations[id.index].script.reply(@tallies[id.index].calls)
  @record(Entry { call, outcome: :scripted(id, reply), round })
  reply
}

// The only place where the log or a count changes.
fn Mock.record(edit self, take entry: Entry<Call, Reply>) {
  proved require if entry.expectation() is some(id) {
    rule.is_open(@tallies, id.index) and rule.is_its_round(@tallies, id.index, entry.round)
  } else {
    entry.round is none
  }

  proved require entry.agrees_with(@tallies)
  claim identical(@log, old @log + [old entry]) and @has_logged(old self, old entry.call)

  if entry.expectation() is some(id) {
    proof stays_in_order(@log, @tallies, entry)
    count_call(edit @tallies, id.index, entry.round)
    proof counting_is_sound(old @tallies, @tallies, id.index, entry.round)
  }

  proof order.order_is_kept(old @tallies, @tallies)
  @log.push(entry)
}
