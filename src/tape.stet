// What one player has sent for each tick. It can only be added to, and has gaps where they were
// away.
import ./turn { Run, Tick }

// Only the latest items stay in memory. `history` has them all, and exists only for proofs.
pub type Tape<T: Copy + Owned + Equal> {
  pub readonly start: Tick,  // the first tick that's still in memory
  pub readonly end: Tick,    // the first tick that can still get an item
  items: List<T?>,
  pub readonly history: ProofOnly<List<T?>>,
}
  claim @start <= @end and @history.size == @end
  claim @items.size == @end - @start
  claim every tick in @start..@end { identical(@items[tick - @start], @history[tick]) }

pub fn Tape.new<T: Copy + Owned + Equal>() -> Tape<T> {
  claim result.start == 0 and result.end == 0

  Tape { start: 0, end: 0, items: [], history: proof_only([]) }
}

pub spec fn item_at<T: Copy + Owned + Equal>(history: [T?], tick: Int) -> T? {
  if 0 <= tick < history.size { history[tick] } else { none }
}

pub spec fn Tape.at(self, tick: Int) -> T? { item_at(@history, tick) }

// Returns none if the tick has no item.
pub fn Tape.get(self, tick: Tick) -> T? {
  require tick >= @start
  claim identical(result, @at(tick))

  if tick < @end { @items[tick - @start] } else { none }
}

pub spec fn has_any_from<T: Copy + Owned + Equal>(history: [T?], first: Int) -> Bool {
  any tick in first..history.size { item_at(history, tick) is not none }
}

// Whether there's an item for this tick, or for a later one.
pub fn Tape.has_any_from(self, first: Tick) -> Bool {
  require first >= @start
  claim result == has_any_from(@history, first)

  for tick in first..@end {
    if @get(tick) is not none { return true }
  }

  false
}

// The part of the run that's new is added. Where a tick already has an item or a gap, that stands.
pub spec fn merged<T: Copy + Owned + Equal>(history: [T?], run: Run<T>) -> [T?] {
  require run.first <= history.size

  if run.end() <= history.size { return history }
  history + run.items[history.size - run.first..].map(item => some(item))
}

pub fn Tape.merge(edit self, run: Run<T>) {
  require run.first <= @end
  claim @start == old @start and @end == max(old @end, run.end())
  claim identical(@history, merged(old @history, run))
  claim every tick in 0..old @end { identical(@history[tick], (old @history)[tick]) }
  claim every tick in old @end..@end {
    identical(@history[tick], some(run.items[tick - run.first]))
  }

  if run.end() <= @end { return }
  fresh = run.items[@end - run.first..]
  @history = proof_only(@history + fresh.map(item => some(item)))
  for item in fresh { @items.push(item) }
  @end = run.end()
}

// The ticks up to `end` that have nothing yet become a gap.
pub spec fn skipped<T: Copy + Owned + Equal>(history: [T?], end: Int) -> [T?] {
  claim result.size == max(history.size, end) and history.is_prefix_of(result)
  claim every tick in history.size..end { result[tick] is none }

  history + range_list(history.size, max(history.size, end)).map(_ => item_at(history, -1))
}

// Leaves a gap up to `end`. A gap may be very long, so this also frees all that's before `start`.
pub fn Tape.skip_to(edit self, end: Tick, start: Tick) {
  require @start <= start <= end, @end <= end
  claim @start == start and @end == end and identical(@history, skipped(old @history, end))

  @items.remove_range(0, min(start, @end) - @start)
  @items.grow_to(end - start, none)
  @history = proof_only(skipped(@history, end))
  @start = start
  @end = end
}

// Frees the items before `tick`.
pub fn Tape.forget_before(edit self, tick: Tick) {
  require @start <= tick <= @end
  claim @start == tick and @end == old @end and identical(@history, old @history)

  @items.remove_range(0, tick - @start)
  @start = tick
}

test "a repeated or overlapping run adds only what's new, and rewrites nothing" {
  var tape = Tape.new<u8>()
  tape.merge(Run { first: 0, items: [1, 2] })
  tape.merge(Run { first: 0, items: [9] })
  tape.merge(Run { first: 1, items: [9, 3, 4] })
  expect tape.items == [1, 2, 3, 4]

  tape.forget_before(3)
  expect tape.items == [4] and tape.get(3) == 4 and tape.get(4) is none
}

test "a gap is never filled, and a long one takes no memory" {
  var tape = Tape.new<u8>()
  tape.merge(Run { first: 0, items: [1, 2] })
  tape.skip_to(4, start: 1)
  expect tape.has_any_from(1) and not tape.has_any_from(2)

  tape.merge(Run { first: 1, items: [9, 9, 9, 5] })
  expect tape.items == [2, none, none, 5] and tape.has_any_from(2)

  tape.skip_to(4_000_000_000, start: 3_999_999_999)
  expect tape.items == [none]
}
