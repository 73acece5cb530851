// Checks a payment flow's retries with a mock. Run it to see what the mock says about a flow that's
// right, and about one that forgets to stop once the charge has gone through.
import doubles { Mock }
import doubles/args { Range }

// The code under test reaches the gateway through one function, with a case for each request.
type Call = charge(order: Text, cents: Int) | send_receipt(order: Text) | log(Text)
type Reply = done | busy | declined

fn pay<E>(order: Str, cents: Int, gateway: fn(Call) -> Reply fails E) -> Bool fails E {
  for attempt in 1..=3 {
    match gateway(:charge(order, cents)) {
      :done => return gateway(:send_receipt(order)) is :done
      :declined => return false
      :busy => _ = gateway(:log("attempt {attempt} found the gateway busy"))
    }
  }

  false
}

fn pay_carelessly<E>(order: Str, cents: Int, gateway: fn(Call) -> Reply fails E) {
  for _ in 1..=3 {
    _ = gateway(:charge(order, cents)) catch _ { continue }
  }
}

// The test's side: patterns are data, and `matches` says what they mean.
type Pattern = charge(cents: Range<Int>) | send_receipt | log

fn matches(pattern: Pattern, call: Call) -> Bool {
  match pattern {
    :charge(wanted) => call is :charge(_, cents) and wanted.accepts(cents)
    :send_receipt => call is :send_receipt(_)
    :log => call is :log(_)
  }
}

fn gateway_that_is_busy_once() -> Mock<Call, Reply, Pattern> {
  var gateway = Mock<Call, Reply, Pattern>.new()
  gateway.stub(:log, [:done])
  charge = gateway.expect_calls(:charge(:equal_to(500)), [:busy, :done])
  gateway.expect_calls(:send_receipt, [:done], after: [charge])
  gateway
}

fn main() {
  var gateway = gateway_that_is_busy_once()
  is_paid = pay("tea", 500, call => gateway.call(call, matches))
  gateway.verify()
  Console.print("The careful flow passes. Paid: {is_paid}")

  gateway = gateway_that_is_busy_once()
  pay_carelessly("tea", 500, call => gateway.call(call, matches))
  Console.print("The careless flow doesn't:\n{gateway.report()}")
}
