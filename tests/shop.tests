// The calls, replies and patterns that the other tests share.
import doubles { Id, Mock }

pub type Call = charge(Int) | refund(Int) | balance
pub type Reply = ok | busy | cents(Int)
pub type Pattern = anything | exactly(Call) | charge_over(Int)
pub type Gateway = Mock<Call, Reply, Pattern>

pub fn matches(pattern: Pattern, call: Call) -> Bool {
  match pattern {
    :anything => true
    :exactly(wanted) => call == wanted
    :charge_over(limit) => call is :charge(cents) and cents > limit
  }
}

// The id that another gateway gives for `:anything`, at this position.
pub fn id_from_elsewhere(index: Size) -> Id {
  var other = Gateway.new()
  for _ in 0..index { other.forbid(:anything) }
  other.forbid(:anything)
}

// Makes each call, as code that swallows failures would. An unexpected call's reply is none.
pub fn send(edit gateway: Gateway, calls: [Call]) -> ignorable List<Reply?> {
  var replies = List<Reply?>()
  for call in calls {
    replies.push(some(gateway.call(call, matches)) catch _ { none })
  }

  replies
}
