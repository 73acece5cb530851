// The replies that a stub or an expectation gives, and what it does once they've run out.

// What a script does once each of its replies has been given. With `pass_on`, the real function
// answers the rest.
pub type Ending = repeat_last | start_over | pass_on

// Calls that the ending answered mustn't use up replies that were added afterward, so `set_aside`
// of the answered calls don't count toward its place. That's 0 unless it has been given more.
pub data Script<Reply: Owned + Copy> { replies: List<Reply>, ending: Ending, set_aside: Size = 0 }

// How many calls it takes to get through the script: one for each reply, and one for passing on.
pub fn Script.length(self) -> Size {
  @replies.size + if @ending is :pass_on { 1 } else { 0 }
}

// Whether it leaves a call that comes after `answered` others to the real function.
pub fn Script.passes_on(self, answered: Size) -> Bool {
  @ending is :pass_on and answered - @set_aside >= @replies.size
}

// The reply to a call that comes after `answered` others.
pub fn Script.reply(self, answered: Size) -> Reply {
  require @length() > 0 and answered >= @set_aside and not @passes_on(answered)
  claim @gives(answered, result)

  counted = answered - @set_aside
  if @ending is :start_over { return @replies[counted % @replies.size] }
  @replies[min(counted, @replies.size - 1)]
}

// Adds replies at the end, and keeps the place that the script has reached after `answered` calls.
pub fn Script.add(edit self, take more: List<Reply>, answered: Size) {
  require answered >= @set_aside
  claim identical(@replies, old @replies + old more) and @ending == old @ending
  claim @set_aside <= answered and @reached(answered) == (old self).reached(answered)

  @set_aside = answered - @place(answered)
  @replies.append(more)
}

// How many replies it has given in its latest pass. It doesn't start over until a call needs it to.
fn Script.place(self, answered: Size) -> Size {
  proved require answered >= @set_aside
  claim result == @reached(answered)

  counted = answered - @set_aside
  size = @replies.size
  if @ending is :start_over and counted > size > 0 { return (counted - 1) % size + 1 }
  min(counted, size)
}

// Whether this is the reply that the test scripted for a call that comes after `answered` others.
pub spec fn Script.gives(self, answered: Int, reply: Reply) -> Bool {
  size = @replies.size
  counted = answered - @set_aside
  if counted < 0 or size == 0 { return false }
  if counted < size { return identical(reply, @replies[counted]) }
  match @ending {
    :repeat_last => identical(reply, @replies[size - 1])
    :start_over => identical(reply, @replies[counted % size])
    :pass_on => false
  }
}

// How many of its replies are behind it after `answered` calls. The rest are given before its
// ending next applies.
pub spec fn Script.reached(self, answered: Int) -> Int {
  size = @replies.size
  counted = answered - @set_aside
  if counted <= size { return counted }
  if @ending is :start_over and size > 0 and counted % size > 0 { counted % size } else { size }
}
