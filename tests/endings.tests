import doubles { Ending }
import ./shop { Gateway, Reply, send }

fn four_replies(edit gateway: Gateway) -> List<Reply?> {
  send(edit gateway, [:balance, :balance, :balance, :balance])
}

test "each way of setting a mock up keeps the ending that it's given" {
  ending = each(Ending.all)
  var stubbed = Gateway.new(), expected = Gateway.new(), sequence = Gateway.new()
  stubbed.stub(:anything, [:busy, :ok], ending)
  expected.expect_calls(:anything, [:busy, :ok], times: :any_number, ending: ending)
  sequence.expect_next(:anything, [:busy, :ok], times: :any_number, ending: ending)

  replies: List<Reply?> = match ending {
    :repeat_last => [:busy, :ok, :ok, :ok]
    :start_over => [:busy, :ok, :busy, :ok]
    :pass_on => [:busy, :ok, none, none]
  }

  expect four_replies(edit stubbed) == replies
  expect four_replies(edit expected) == replies
  expect four_replies(edit sequence) == replies
}

test "an expectation repeats its last reply, unless it's given another ending" {
  var expected = Gateway.new(), sequence = Gateway.new()
  expected.expect_calls(:anything, [:busy, :ok], times: :exactly(4))
  sequence.expect_next(:anything, [:busy, :ok], times: :exactly(4))
  expect four_replies(edit expected) == [:busy, :ok, :ok, :ok]
  expect four_replies(edit sequence) == [:busy, :ok, :ok, :ok]
}
