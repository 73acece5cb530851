// What the proof of run_batches, in proved.stet, has to know of a mock's insides.

part of doubles

// Whether a loop has two steps of one call each and is followed by `close`, and each step has had a
// call for each round so far.
internal spec fn Mock.has_batches(self, begin: Id, commit: Id, close: Id, rounds: Rounds) -> Bool {
  once = Count { least: 1, most: 1 }
  @holds(begin)
    and @holds(commit)
    and @holds(close)
    and @tallies[begin.index].in_loop is some(group)
    and group.first == begin.index
    and group.last == commit.index
    and commit.index == begin.index + 1
    and (every number: Size { group.rounds.holds(number) == rounds.allows(number) })
    and @tallies[begin.index].count == once
    and @tallies[commit.index].count == once
    and @tallies[close.index].count == once
    and @tallies[close.index].in_loop is none
    and @tallies[close.index].after.has(commit.index)
    and @tallies[begin.index].calls == @tallies[begin.index].round
    and @tallies[commit.index].calls
      == max(@tallies[commit.index].round - 1, 0) + @tallies[commit.index].calls_in_round
}

internal proof fn Mock.closes_after_batches(
  self,
  begin: Id,
  commit: Id,
  close: Id,
  rounds: Rounds,
) {
  require @has_batches(begin, commit, close, rounds)
  claim if calls_taken(@log, close.index) > 0 {
    calls_taken(@log, begin.index) == calls_taken(@log, commit.index)
      and rounds.allows(calls_taken(@log, begin.index))
  }
}

internal proof fn Mock.keeps_batches(
  self,
  before: Mock<Call, Reply, Pattern>,
  begin: Id,
  commit: Id,
  close: Id,
  rounds: Rounds,
) {
  require before.has_batches(begin, commit, close, rounds)
    and @holds(begin)
    and @holds(commit)
    and @holds(close)
  require @log.size > 0
    and if @log[@log.size - 1].expectation() is some(id) {
      round = @log[@log.size - 1].round
      rule.is_open(before.tallies, id.index)
        and rule.is_its_round(before.tallies, id.index, round)
        and has_counted(before.tallies, @tallies, id.index, round else 0)
    } else {
      @tallies == before.tallies
    }

  claim @has_batches(begin, commit, close, rounds)

  id = @log[@log.size - 1].expectation() else return
  prove before.tallies[commit.index].round == before.tallies[begin.index].round
  prove first_of(before.tallies, commit.index) == begin.index
  prove @tallies[begin.index].has_setup_of(before.tallies[begin.index])
  prove @tallies[commit.index].has_setup_of(before.tallies[commit.index])
  prove @tallies[close.index].has_setup_of(before.tallies[close.index])
  prove if first_of(before.tallies, id.index) == begin.index {
    id.index == begin.index or id.index == commit.index
  }

  prove @tallies[begin.index].calls == @tallies[begin.index].round
}
