import doubles { Id, NotVerified, Times }
import ./errors { failure_of, setup_error }
import ./shop { Gateway, Reply, id_from_elsewhere, matches, send }
import ./text_mock { TextMock }

test "a mock that's satisfied has nothing to report" {
  var gateway = Gateway.new()
  expect gateway.verify() succeeds
  gateway.stub(:exactly(:refund(1)), [:ok])
  gateway.expect_calls(:exactly(:balance), [:cents(1)])
  send(edit gateway, [:balance])
  expect gateway.verify() succeeds
  expect gateway.report() == ""
}

fn report_with_no_calls(times: Times) -> Text {
  var gateway = Gateway.new()
  gateway.expect_calls(:anything, [:ok], times)
  gateway.report()
}

test report_with_no_calls {
  :whole_script  => "#1 anything wanted 1 call, and got 0\nthere were no calls"
  :at_least(2)   => "#1 anything wanted at least 2 calls, and got 0\nthere were no calls"
  :between(1, 3) => "#1 anything wanted 1 to 3 calls, and got 0\nthere were no calls"
}

test "a report gives the reason that each call was refused when it arrived" {
  var gateway = Gateway.new()
  gateway.expect_next(:charge_over(0), [:ok], times: :at_least(1))
  gateway.expect_next(:exactly(:refund(5)), [:ok])
  gateway.expect_next(:exactly(:refund(9)), [:busy, :ok])
  gateway.forbid(:charge_over(100))
  send(edit gateway, [:refund(9), :charge(5), :refund(5), :refund(5)])
  send(edit gateway, [:charge(6), :charge(101), :balance, :refund(9)])

  report = """
    call 1, refund(9), was unexpected
      #3 exactly(refund(9)) matched it, but had to wait for #1 charge_over(0)
    call 4, refund(5), was unexpected
      #2 exactly(refund(5)) matched it, but allows no more than 1 call
    call 5, charge(6), was unexpected
      #1 charge_over(0) matched it, but had to come before #2 exactly(refund(5))
    call 6, charge(101), was unexpected
      #4 charge_over(100) matched it, but is forbidden
    call 7, balance, was unexpected
      no pattern matched it
    #3 exactly(refund(9)) wanted 2 calls, and got 1
    the calls were:
      1. refund(9) was unexpected
      2. charge(5) went to #1
      3. refund(5) went to #2
      4. refund(5) was unexpected
      5. charge(6) was unexpected
      6. charge(101) was unexpected
      7. balance was unexpected
      8. refund(9) went to #3
    """
  expect gateway.report() == report
  expect gateway.verify() fails NotVerified(failure) and "{failure}" == report
}

test "an unexpected call gets a reason from each expectation that matched it" {
  var gateway = Gateway.new()
  gateway.stub(:anything, [:busy])
  gateway.expect_next(:charge_over(0), [:ok], times: :any_number)
  gateway.expect_next(:exactly(:charge(5)), [:ok], times: :at_most(0))
  gateway.expect_next(:exactly(:balance), [:ok, :ok])
  gateway.expect_next(:charge_over(1), [:ok])
  gateway.expect_calls(:exactly(:refund(5)), [:ok])
  send(edit gateway, [:balance])

  reasons = """
    call 2, charge(5), was unexpected
      #2 charge_over(0) matched it, but had to come before #4 exactly(balance)
      #3 exactly(charge(5)) matched it, but allows no more than 0 calls
      #5 charge_over(1) matched it, but had to wait for #4 exactly(balance)
    """
  expect failure_of(edit gateway, :charge(5), matches) == """
    {reasons}
      the mock is waiting for #4 exactly(balance)
      the mock is waiting for #6 exactly(refund(5))
    """
  expect gateway.report().starts_with("{reasons}\n#4 ")
}

test "every expectation that's short of calls is a problem, even one that's still waiting" {
  var gateway = Gateway.new()
  charge = gateway.expect_next(:exactly(:charge(5)), [:busy, :ok])
  refund = gateway.expect_next(:exactly(:refund(5)), [:ok])
  gateway.expect_calls(:charge_over(9), [:ok], times: :at_most(1))
  balance = gateway.expect_calls(:exactly(:balance), [:cents(0)])
  send(edit gateway, [:charge(5)])

  expect gateway.problems()
    == [:too_few_calls(charge), :too_few_calls(refund), :too_few_calls(balance)]
  expect gateway.report() == """
    #1 exactly(charge(5)) wanted 2 calls, and got 1
    #2 exactly(refund(5)) wanted 1 call, and got 0
    #4 exactly(balance) wanted 1 call, and got 0
    the calls were:
      1. charge(5) went to #1
    """
}

test "an unexpected call's failure says what could have come instead" {
  var gateway = Gateway.new()
  gateway.expect_next(:exactly(:balance), [:cents(9)])
  gateway.expect_next(:exactly(:charge(5)), [:ok])
  gateway.expect_next(:exactly(:refund(5)), [:ok])
  send(edit gateway, [:balance])

  expect failure_of(edit gateway, :charge(6), matches) == """
    call 2, charge(6), was unexpected
      no pattern matched it
      the mock is waiting for #2 exactly(charge(5))
    """
}

fn expectation_error(replies: List<Reply>, times: Times, after: [Id]) -> Text? {
  var gateway = Gateway.new()
  setup_error(edit gateway, it => it.expect_calls(:anything, replies, times, after: after))
}

test expectation_error {
  [], :exactly(1), []                        => "the script has no reply to give"
  [:ok], :between(2, 1), []                  => "the least number of calls is more than the most"
  [:ok], :exactly(1), [id_from_elsewhere(2)] => "this mock has no expectation #3"
}

test "a call or a pattern that's plain text is quoted, so a space or a line break in it shows" {
  var lookup = TextMock.new()
  lookup.expect_calls("ann", [1])
  lookup.forbid("")
  for name in ["ann ", "", "bo\ncy"] { expect lookup.call(name, doubles.equal) fails _ }

  expect lookup.report() == """
    call 1, "ann ", was unexpected
      no pattern matched it
    call 2, "", was unexpected
      #2 "" matched it, but is forbidden
    call 3, "bo\\ncy", was unexpected
      no pattern matched it
    #1 "ann" wanted 1 call, and got 0
    the calls were:
      1. "ann " was unexpected
      2. "" was unexpected
      3. "bo\\ncy" was unexpected
    """
}
