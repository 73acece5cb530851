// What the proof of skips_no_reply, in proved.stet, has to know of a mock's insides.

part of doubles

// Whether an id has this script, and the replies before `next` are behind it.
internal spec fn Mock.is_at(self, id: Id, replies: [Reply], ending: Ending, next: Int) -> Bool {
  @holds(id)
    and identical(@expectations[id.index].script.replies, replies)
    and @expectations[id.index].script.ending == ending
    and @expectations[id.index].script.reached(@tallies[id.index].calls) == next
    and (replies.size > 0 or ending is :pass_on)
}

// A call moves a script on by one reply, unless it has run out.
internal proof fn Mock.moves_by_one(self, id: Id) {
  require @holds(id)

  spec answers = @expectations[id.index].script
  spec calls = @tallies[id.index].calls
  spec size = answers.replies.size

  claim answers.reached(calls + 1)
    == if answers.reached(calls) < size {
      answers.reached(calls) + 1
    } else if answers.ending is :start_over and size > 0 {
      1
    } else {
      size
    }
}
