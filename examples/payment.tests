import system { FakeLog, FakeStdout }

test "the flow gives up after three busy replies, and sends no receipt" {
  var gateway = Mock<Call, Reply, Pattern>.new()
  gateway.stub(:log, [:done])
  gateway.expect_calls(:charge(:anything), [:busy], times: :exactly(3))
  expect not pay("tea", 500, call => gateway.call(call, matches))
  expect gateway.report() == ""
}

test "the demo explains the careless flow's second charge" {
  var stdout = FakeStdout.new()
  code = with Console = edit stdout, Log = FakeLog.new() { main() }
  expect code == 0
  expect stdout.out.utf8_lossy() == """
    The careful flow passes. Paid: true
    The careless flow doesn't:
    call 3, charge("tea", 500), was unexpected
      #2 charge(equal_to(500)) matched it, but allows no more than 2 calls
    #3 send_receipt wanted 1 call, and got 0
    the calls were:
      1. charge("tea", 500) went to #2
      2. charge("tea", 500) went to #2
      3. charge("tea", 500) was unexpected

    """
}
