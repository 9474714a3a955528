// A record with one item for each tick, which can only be added to.
import ./turn { Run, Tick }

// Only the latest items stay in memory. `history` has them all, and exists only for proofs.
pub type Tape<T: Copy + Owned + Equal> {
  pub readonly start: Tick,  // the first tick that's still in memory
  pub readonly end: Tick,    // the first tick that has no item yet
  items: List<T>,
  pub readonly history: ProofOnly<List<T>>,
}
  claim @start <= @end and @history.size == @end
  claim @items.size == @end - @start
  claim every tick in @start..@end { identical(@items[tick - @start], @history[tick]) }

pub fn Tape.new<T: Copy + Owned + Equal>() -> Tape<T> {
  claim result.start == 0 and result.end == 0

  Tape { start: 0, end: 0, items: [], history: proof_only([]) }
}

// Returns none if the tick has no item yet.
pub fn Tape.get(self, tick: Tick) -> T? {
  require tick >= @start
  claim identical(result, @history.get(tick))

  if tick < @end { @items[tick - @start] } else { none }
}

// The part of the run that's new is added. Where a tick already has an item, that one stands.
pub spec fn merged<T: Copy + Owned + Equal>(history: [T], run: Run<T>) -> [T] {
  require run.first <= history.size

  if run.end() <= history.size { history } else { history + run.items[history.size - run.first..] }
}

pub fn Tape.merge(edit self, run: Run<T>) {
  require run.first <= @end
  claim @start == old @start and @end == max(old @end, run.end())
  claim identical(@history, merged(old @history, run))
  claim every tick in 0..old @end { identical(@history[tick], (old @history)[tick]) }
  claim every tick in old @end..@end { identical(@history[tick], run.items[tick - run.first]) }

  if run.end() <= @end { return }
  fresh = run.items[@end - run.first..]
  @history = proof_only(@history + fresh)
  @items.extend(fresh)
  @end = run.end()
}

// Frees the items before `tick`.
pub fn Tape.forget_before(edit self, tick: Tick) {
  require @start <= tick <= @end
  claim @start == tick and @end == old @end and identical(@history, old @history)

  @items.remove_range(0, tick - @start)
  @start = tick
}

test "a repeated or overlapping run adds only what's new, and rewrites nothing" {
  var tape = Tape.new<u8>()
  tape.merge(Run { first: 0, items: [1, 2] })
  tape.merge(Run { first: 0, items: [9] })
  tape.merge(Run { first: 1, items: [9, 3, 4] })
  expect tape.items == [1, 2, 3, 4]

  tape.forget_before(3)
  expect tape.items == [4] and tape.get(3) == 4 and tape.get(4) is none
}
