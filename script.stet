// The replies that a stub or an expectation gives, and what it does once they've run out.

// What a script does once each of its replies has been given. With `pass_on`, the real function
// answers the rest.
pub type Ending = repeat_last | start_over | pass_on

pub data Script<Reply: Owned + Copy> { replies: List<Reply>, ending: Ending }

// A step for each reply, and one for passing on.
pub fn Script.steps(self) -> Size {
  @replies.size + if @ending is :pass_on { 1 } else { 0 }
}

// Whether it leaves a call that comes after `answered` others to the real function.
pub fn Script.passes_on(self, answered: Size) -> Bool {
  @ending is :pass_on and answered >= @replies.size
}

// The reply to a call that comes after `answered` others.
pub fn Script.reply(self, answered: Size) -> Reply {
  require @steps() > 0 and not @passes_on(answered)
  claim @gives(answered, result)

  if @ending is :start_over { return @replies[answered % @replies.size] }
  @replies[min(answered, @replies.size - 1)]
}

// Whether this is the reply that the test scripted for a call that comes after `answered` others.
pub spec fn Script.gives(self, answered: Int, reply: Reply) -> Bool {
  size = @replies.size
  if answered < 0 or size == 0 { return false }
  if answered < size { return identical(reply, @replies[answered]) }
  match @ending {
    :repeat_last => identical(reply, @replies[size - 1])
    :start_over => identical(reply, @replies[answered % size])
    :pass_on => false
  }
}
