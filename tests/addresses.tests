// Stet prints a web address without its path and query, and reports and ids see only what's
// printed.
import doubles { Mock }
import ./errors { failure_of }

// This prints its address whole, as README.md advises.
type Call = post(Url)

Call is Shown {
  fn text(self) -> Text {
    match self {
      :post(url) => "post({Str(url)})"
    }
  }
}

type WholeMock = Mock<Call, Int, Call>

test "a report tells apart addresses that are printed whole" {
  var gateway = WholeMock.new()
  gateway.expect_calls(:post("https://shop.example/charge"), [200])
  expect gateway.call(:post("https://shop.example/refund"), doubles.equal) fails _
  expect gateway.report() == """
    call 1, post(https://shop.example/refund), was unexpected
      no pattern matched it
    #1 post(https://shop.example/charge) wanted 1 call, and got 0
    the calls were:
      1. post(https://shop.example/refund) was unexpected
    """
}

test "ids tell apart addresses that are printed whole" {
  var gateway = WholeMock.new(), mailer = WholeMock.new()
  charge = gateway.expect_calls(:post("https://shop.example/charge"), [200])
  mailer.stub(:post("https://shop.example/ping"), [200])
  receipt = Call.post("https://shop.example/receipt")
  expect mailer.expect_calls(receipt, [200], after: [charge]) fails error
    and "{error}" == "#1 belongs to another mock"
}

type MaskedCall = post(Url)
type MaskedMock = Mock<MaskedCall, Int, MaskedCall>

test "neither a failure nor a report reveals what an address hides" {
  var gateway = MaskedMock.new()
  gateway.expect_calls(:post("https://shop.example/charge?key=secret"), [200])
  refund = MaskedCall.post("https://shop.example/refund?key=secret")
  failure = failure_of(edit gateway, refund, doubles.equal) else panic("the call was taken")
  for said in [failure, gateway.report()] {
    expect said.starts_with("call 1, {refund}, was unexpected")
    expect not ["charge", "refund", "secret"].any(hidden => said.contains(hidden))
  }
}

test "ids can't tell apart addresses that print alike" {
  var gateway = MaskedMock.new(), mailer = MaskedMock.new()
  charge = gateway.expect_calls(:post("https://shop.example/charge"), [200])
  expect mailer.stub(:post("https://shop.example/ping"), [200]) == charge
}
