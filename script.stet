// The replies that a stub or an expectation gives, and what it does once they've run out.

// What a script does once each of its replies has been given.
pub type Ending = repeat_last | start_over

pub data Script<Reply: Owned + Copy> { replies: List<Reply>, ending: Ending }

// The reply to a call that comes after `answered` others, or none if the script has none for it.
pub fn Script.reply(self, answered: Size) -> Reply? {
  if answered < @replies.size { return @replies[answered] }
  if @replies.is_empty() { return none }
  match @ending {
    :repeat_last => @replies[@replies.size - 1]
    :start_over => @replies[answered % @replies.size]
  }
}
