import doubles { Obstacle }
import ./shop { Gateway, id_from_elsewhere, send }

// Why each expectation that matched the latest call refused it.
fn last_obstacles(gateway: Gateway) -> List<Obstacle> {
  :unexpected(refusals) = gateway.log[gateway.log.size - 1].outcome else return []
  refusals.map(refusal => refusal.obstacle)
}

test "a call that comes too early uses up no reply, and isn't forgiven later" {
  var gateway = Gateway.new()
  charge = gateway.expect_calls(:exactly(:charge(5)), [:busy, :ok])
  gateway.expect_calls(:exactly(:refund(5)), [:cents(5)], after: [charge])
  expect send(edit gateway, [:charge(5), :refund(5)]) == [:busy, none]
  expect last_obstacles(gateway) == [:too_early(charge)]
  expect send(edit gateway, [:charge(5), :refund(5)]) == [:ok, :cents(5)]
  expect gateway.problems() == [:unexpected_call(1)]
}

test "an expectation takes no more calls once a later one has begun, and no stub steps in" {
  var gateway = Gateway.new()
  gateway.stub(:anything, [:busy])
  charge = gateway.expect_calls(:exactly(:charge(5)), [:ok], times: :at_least(1))
  refund = gateway.expect_calls(:exactly(:refund(5)), [:ok], after: [charge])
  expect send(edit gateway, [:charge(5), :charge(5), :refund(5), :charge(5)])
    == [:ok, :ok, :ok, none]
  expect last_obstacles(gateway) == [:too_late(refund)]
}

test "order holds across an optional step that's skipped" {
  var gateway = Gateway.new()
  charge = gateway.expect_next(:exactly(:charge(5)), [:ok], times: :at_least(1))
  gateway.expect_next(:exactly(:balance), [:cents(5)], times: :any_number)
  refund = gateway.expect_next(:exactly(:refund(5)), [:ok])
  expect send(edit gateway, [:refund(5)]) == [none]
  expect last_obstacles(gateway) == [:too_early(charge)]
  expect send(edit gateway, [:charge(5), :refund(5), :charge(5)]) == [:ok, :ok, none]
  expect last_obstacles(gateway) == [:too_late(refund)]
}

test "an expectation can wait for two that come in either order" {
  (first, second) = each((1, 2), (2, 1))
  var gateway = Gateway.new()
  one = gateway.expect_calls(:exactly(:charge(1)), [:ok])
  two = gateway.expect_calls(:exactly(:charge(2)), [:ok])
  gateway.expect_calls(:exactly(:balance), [:cents(3)], after: [one, two])
  replies = send(edit gateway, [:charge(first), :balance, :charge(second), :balance])
  expect replies == [:ok, none, :ok, :cents(3)]
}

test "a sequence can use one pattern twice, and leaves out stubs and forbidden calls" {
  var gateway = Gateway.new()
  gateway.expect_next(:exactly(:balance), [:cents(0)], times: :at_least(1))
  gateway.stub(:exactly(:refund(1)), [:busy])
  gateway.forbid(:charge_over(5))
  gateway.expect_next(:exactly(:charge(5)), [:ok])
  gateway.expect_next(:exactly(:balance), [:cents(5)])
  replies = send(edit gateway, [:charge(5), :balance, :balance, :charge(5), :balance, :refund(1)])
  expect replies == [none, :cents(0), :cents(0), :ok, :cents(5), :busy]
}

test "an expectation can't come after itself, or after one that doesn't exist" {
  var gateway = Gateway.new()
  unknown = id_from_elsewhere(each(0, 7))
  expect gateway.expect_calls(:anything, [:ok], after: [unknown]) fails :unknown_expectation(_)
  expect gateway == Gateway.new()
}

test "a step closes the one before it, even if that's optional" {
  var gateway = Gateway.new()
  gateway.expect_next(:exactly(:balance), [:cents(5)], times: each(:any_number, :at_most(1)))
  charge = gateway.expect_next(:exactly(:charge(5)), [:ok])
  expect send(edit gateway, [:charge(5), :balance]) == [:ok, none]
  expect last_obstacles(gateway) == [:too_late(charge)]
  expect gateway.verify() fails _
}

test "a step comes after the one before it, even if that has already taken a call" {
  var gateway = Gateway.new()
  charge = gateway.expect_calls(:exactly(:charge(5)), [:busy, :ok], times: :at_least(2))
  send(edit gateway, [:charge(5)])
  refund = gateway.expect_next(:exactly(:refund(5)), [:ok])
  expect send(edit gateway, [:refund(5)]) == [none]
  expect last_obstacles(gateway) == [:too_early(charge)]
  expect send(edit gateway, [:charge(5), :refund(5), :charge(5)]) == [:ok, :ok, none]
  expect last_obstacles(gateway) == [:too_late(refund)]
}

test "a stub that's named in an order closes, and leaves the call to the next stub that matches" {
  var gateway = Gateway.new()
  before = gateway.stub(:exactly(:balance), [:cents(0)])
  charge = gateway.expect_calls(:exactly(:charge(5)), [:ok], after: [before])
  expect send(edit gateway, [:balance, :charge(5)]) == [:cents(0), :ok]

  var alone = copy gateway
  expect send(edit alone, [:balance]) == [none]
  expect last_obstacles(alone) == [:too_late(charge)]

  gateway.stub(:anything, [:cents(5)])
  expect send(edit gateway, [:balance]) == [:cents(5)]
  expect gateway.verify() succeeds
}

test "coming after a stub or a forbidden pattern doesn't wait for a call to it" {
  var gateway = Gateway.new()
  balance = gateway.stub(:exactly(:balance), [:cents(0)])
  ban = gateway.forbid(:charge_over(5))
  gateway.expect_calls(:exactly(:charge(5)), [:ok], after: [each(balance, ban)])
  expect send(edit gateway, [:charge(5)]) == [:ok]
  expect gateway.verify() succeeds
}
