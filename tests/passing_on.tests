import doubles { Refusal, UnexpectedCall }
import ./text_mock { TextMock }
import ./shop { Call, Gateway, Reply, matches, send }

data NoSuchCharge {}

type Bank { cents: Int = 0 }

fn Bank.handle(edit self, call: Call) -> Reply {
  match call {
    :charge(cents) => @cents += cents
    :refund(_) => fail NoSuchCharge {}
    :balance => {}
  }

  :cents(@cents)
}

fn through(edit gateway: Gateway, edit bank: Bank, call: Call) -> Reply {
  gateway.call_through(call, matches, passed => bank.handle(passed))
}

test "a script can be busy twice, and then let one call reach the real function" {
  var gateway = Gateway.new(), bank = Bank {}
  gateway.expect_calls(:exactly(:charge(5)), [:busy, :busy], ending: :pass_on)
  expect through(edit gateway, edit bank, :charge(5)) == :busy
  expect through(edit gateway, edit bank, :charge(5)) == :busy
  expect bank.cents == 0 and gateway.verify() fails _
  expect through(edit gateway, edit bank, :charge(5)) == :cents(5)
  expect gateway.verify() succeeds

  expect through(edit gateway, edit bank, :charge(5)) fails UnexpectedCall { .. }
  expect bank.cents == 5
}

test "a call that the real function fails still counts, and takes its place in the order" {
  var gateway = Gateway.new(), bank = Bank {}
  refund = gateway.expect_next(:exactly(:refund(5)), [], ending: :pass_on)
  balance = gateway.expect_next(:exactly(:balance), [], ending: :pass_on)
  expect through(edit gateway, edit bank, :refund(5)) fails NoSuchCharge {}
  expect through(edit gateway, edit bank, :balance) == :cents(0)
  expect gateway.log[0].outcome == :passed_on(refund, :failed)
  expect gateway.log[1].outcome == :passed_on(balance, :returned(:cents(0)))
  expect gateway.verify() succeeds
}

test "an expectation's calls include those that it passed on, however they ended" {
  var gateway = Gateway.new(), bank = Bank {}
  gateway.expect_calls(:exactly(:balance), [], ending: :pass_on)
  rest = gateway.stub(:anything, [:busy], ending: :pass_on)
  expect through(edit gateway, edit bank, :charge(1)) == :busy
  expect through(edit gateway, edit bank, :charge(2)) == :cents(2)
  expect through(edit gateway, edit bank, :balance) == :cents(2)
  expect through(edit gateway, edit bank, :refund(3)) fails NoSuchCharge {}
  expect gateway.calls_to(rest) == [:charge(1), :charge(2), :refund(3)]
  expect gateway.calls() == [:charge(1), :charge(2), :balance, :refund(3)]
}

test "a call that's to be passed on is unexpected if there's no real function" {
  var gateway = Gateway.new()
  gateway.stub(:anything, [:busy], ending: :pass_on)
  gateway.stub(:anything, [:ok])
  expect send(edit gateway, [:balance, :balance]) == [:busy, none]
  expect gateway.report().contains("#1 anything matched it, but passes it on")
}

test "a call that only lacks a real function isn't blamed on an expectation that's full" {
  var gateway = Gateway.new()
  gateway.expect_calls(:anything, [:busy])
  rest = gateway.expect_calls(:anything, [], ending: :pass_on)
  expect send(edit gateway, [:balance, :balance]) == [:busy, none]
  expect gateway.log[1].outcome
    == :unexpected([Refusal { expectation: rest, obstacle: :no_real_function }])
}

fn through_both(edit outer: TextMock, edit inner: TextMock, call: Str) -> Int {
  outer.call_through(call, doubles.equal, passed => inner.call(passed, doubles.equal))
}

test "a mock can pass calls on to another, whose failure isn't the outer mock's problem" {
  var outer = TextMock.new(), inner = TextMock.new()
  outer.expect_calls("a", [1], times: :exactly(3), ending: :pass_on)
  inner.expect_calls("a", [2])
  expect through_both(edit outer, edit inner, "a") == 1
  expect through_both(edit outer, edit inner, "a") == 2

  words = """
    call 2, "a", was unexpected
      #1 "a" matched it, but allows no more than 1 call
    """
  expect through_both(edit outer, edit inner, "a") fails failure and "{failure}" == words
  expect outer.verify() succeeds
  expect inner.verify() fails _
}
