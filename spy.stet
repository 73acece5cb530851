// A spy passes each call on to a real function, and records how it went.

// How the real function ended.
pub type Observed<Reply: Owned> = returned(Reply) | failed

pub data Recording<Call: Owned, Reply: Owned> { call: Call, observed: Observed<Reply> }

pub type Spy<Call: Owned + Copy, Reply: Owned + Copy> {
  // Every call so far, oldest first.
  pub readonly log: List<Recording<Call, Reply>>,
}

Spy is Equal

pub fn Spy.new() -> Spy<Call, Reply> {
  claim result.log.is_empty()

  Spy { log: [] }
}

// Calls `real` once, and passes on its reply or its failure. The call is recorded either way.
pub fn Spy.call<Call: Owned + Copy, Reply: Owned + Copy, E>(
  edit self,
  take call: Call,
  real: fn(Call) -> Reply fails E,
) -> Reply fails E {
  claim never panics

  reply = real(call) catch failure {
    @log.push(Recording { call, observed: :failed })
    fail failure
  }

  @log.push(Recording { call, observed: :returned(reply) })
  reply
}

// Every call so far, oldest first.
pub fn Spy.calls(self) -> List<Call> {
  claim result.size == @log.size
  claim every index, recording in @log { identical(result[index], recording.call) }
  claim never panics

  @log.map(recording => recording.call)
}
