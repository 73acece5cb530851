// The replies that a stub or an expectation gives, and what it does once they've run out.

// What a script does once each of its replies has been given. With `pass_on`, the real function
// answers the rest.
pub type Ending = repeat_last | start_over | pass_on

pub data Script<Reply: Owned + Copy> { replies: List<Reply>, ending: Ending }

// A step for each reply, and one for passing on.
pub fn Script.steps(self) -> Size {
  @replies.size + if @ending is :pass_on { 1 } else { 0 }
}

// Whether it leaves a call that comes after `answered` others to the real function.
pub fn Script.passes_on(self, answered: Size) -> Bool {
  @ending is :pass_on and answered >= @replies.size
}

// The reply to a call that comes after `answered` others.
pub fn Script.reply(self, answered: Size) -> Reply {
  require @steps() > 0 and not @passes_on(answered)

  if @ending is :start_over { return @replies[answered % @replies.size] }
  @replies[min(answered, @replies.size - 1)]
}
