import doubles { Refusal, Times }
import ./shop { Gateway, send }

// Which numbers of calls, from 0 to 4, leave a mock with no problems.
fn passing_counts(times: Times) -> List<Int> {
  var gateway = Gateway.new(), passing = List<Int>()
  gateway.expect_calls(:anything, [:busy, :ok], times)
  for calls in 0..=4 {
    if gateway.problems().is_empty() { passing.push(calls) }
    send(edit gateway, [:balance])
  }

  passing
}

expect passing_counts(:whole_script) == [2]
expect passing_counts(:exactly(0)) == [0]
expect passing_counts(:exactly(3)) == [3]
expect passing_counts(:at_least(1)) == [1, 2, 3, 4]
expect passing_counts(:at_most(2)) == [0, 1, 2]
expect passing_counts(:between(1, 3)) == [1, 2, 3]
expect passing_counts(:any_number) == [0, 1, 2, 3, 4]

test "a full expectation leaves the call to the next one that matches" {
  var gateway = Gateway.new()
  gateway.expect_calls(:anything, [:busy])
  gateway.expect_calls(:anything, [:ok])
  expect send(edit gateway, [:balance, :balance, :balance]) == [:busy, :ok, none]
  expect gateway.problems() == [:unexpected_call(2)]
}

test "an assignment isn't revised, even where another would have met everything" {
  var gateway = Gateway.new()
  broad = gateway.expect_calls(:anything, [:ok])
  narrow = gateway.expect_calls(:exactly(:balance), [:cents(1)])
  expect send(edit gateway, [:balance, :charge(5)]) == [:ok, none]
  expect gateway.calls_to(broad) == [:balance]
  expect gateway.problems() == [:unexpected_call(1), :too_few_calls(narrow)]
}

test "a stub neither takes an expected call nor hides a second charge" {
  var gateway = Gateway.new()
  gateway.stub(:anything, [:busy])
  charge = gateway.expect_calls(:charge_over(0), [:ok])
  expect send(edit gateway, [:charge(5), :charge(5), :balance]) == [:ok, none, :busy]
  expect gateway.log[1].outcome == :unexpected([Refusal { expectation: charge, obstacle: :full }])
}

test "a forbidden call is refused, whatever else matches it" {
  var gateway = Gateway.new()
  gateway.stub(:anything, [:busy])
  gateway.expect_calls(:charge_over(0), [:ok], times: :any_number)
  ban = gateway.forbid(:charge_over(100))
  expect gateway.problems() == []
  expect send(edit gateway, [:charge(101), :charge(100)]) == [none, :ok]
  expect gateway.log[0].outcome == :unexpected([Refusal { expectation: ban, obstacle: :forbidden }])
}

test "an expectation that's added late doesn't get the calls that came before it" {
  var gateway = Gateway.new()
  send(edit gateway, [:balance])
  late = gateway.expect_calls(:anything, [:ok])
  expect gateway.problems() == [:unexpected_call(0), :too_few_calls(late)]
}

test "an empty script expects no calls, and can't be asked for more" {
  var gateway = Gateway.new()
  expect gateway.expect_calls(:anything, [], times: :at_most(1)) fails :no_replies
  expect gateway.expect_calls(:anything, [:ok], times: :between(2, 1)) fails :impossible_count
  expect gateway == Gateway.new()

  gateway.expect_calls(:anything, [])
  expect gateway.problems() == []
  expect send(edit gateway, [:balance]) == [none]
}
