import doubles { Mock, UnexpectedCall }
import sim
import tasks
import ./shop { Gateway, matches, send }

test "a stub gives its replies in order, and then repeats the last" {
  var gateway = Gateway.new()
  gateway.stub(:anything, [:busy, :ok])
  expect send(edit gateway, [:balance, :charge(1), :refund(1)]) == [:busy, :ok, :ok]
}

test "a stub can start its script over" {
  var gateway = Gateway.new()
  gateway.stub(:anything, [:busy, :ok], ending: :start_over)
  expect send(edit gateway, [:balance, :balance, :balance]) == [:busy, :ok, :busy]
}

test "the first stub that matches answers, and each keeps its own place in its script" {
  var gateway = Gateway.new()
  large = gateway.stub(:charge_over(100), [:busy, :ok])
  rest = gateway.stub(:anything, [:cents(1), :cents(2)])
  replies = send(edit gateway, [:charge(101), :charge(100), :charge(500), :balance])
  expect replies == [:busy, :cents(1), :ok, :cents(2)]
  expect gateway.calls_to(large) == [:charge(101), :charge(500)]
  expect gateway.calls_to(rest) == [:charge(100), :balance]
}

test "an unexpected call fails, is logged and uses up no reply" {
  var gateway = Gateway.new()
  id = gateway.stub(:exactly(:balance), [:cents(1), :cents(2)])
  expect gateway.call(:refund(5), matches) fails UnexpectedCall { .. }
  expect gateway.call(:balance, matches) == :cents(1)
  expect gateway.calls() == [:refund(5), :balance]
  expect gateway.log.map(entry => entry.expectation()) == [none, id]
}

test "calls_to doesn't answer for an id that the mock doesn't have" {
  var gateway = Gateway.new(), other = Gateway.new()
  gateway.stub(:anything, [:ok])
  known = other.stub(:anything, [:ok])
  unknown = other.stub(:anything, [:ok])
  expect tasks.isolated(() => gateway.calls_to(known).size) == 0

  sim.allow_panics(1)
  expect tasks.isolated(() => gateway.calls_to(unknown).size) fails tasks.StopReport { .. }
}

test "a stub with no replies is refused" {
  var gateway = Gateway.new()
  expect gateway.stub(:anything, []) fails :no_replies
  expect gateway == Gateway.new()
}

test "a call can be its own pattern, and a reply can be optional" {
  var lookup = Mock<Text, Int?, Text>.new()
  lookup.stub("ann", [none, 3])
  expect lookup.call("ann", doubles.equal) is none
  expect lookup.call("ann", doubles.equal) == 3
  expect lookup.call("bo", doubles.equal) fails UnexpectedCall { .. }
}

test "a copy of a mock goes its own way" {
  var gateway = Gateway.new()
  gateway.stub(:anything, [:busy, :ok])
  var twin = copy gateway
  expect send(edit gateway, [:balance]) == [:busy]
  expect twin != gateway and twin.log.is_empty()
  expect send(edit twin, [:balance]) == [:busy]
  expect twin == gateway
}
