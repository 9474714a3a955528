// The turns that a match has published.
import ./turn { Run, Tick, Turn, max_lead, max_run_size }

// How many turns are kept. It's always enough for those that a player hasn't acknowledged, which
// are at most `max_lead`.
pub type Depth = Int where max_lead <= it <= 10_000_000, "has to be from 30 to 10000000"

// Only the latest turns stay in memory. `history` has them all, and exists only for proofs.
pub type History {
  pub readonly depth: Depth,
  pub readonly start: Tick = 0,  // the oldest tick that's kept
  pub readonly end: Tick = 0,    // the first tick that isn't published
  kept: Deque<Turn> = Deque(),   // Dropping a List's oldest turn would move all the others.
  pub readonly history: ProofOnly<List<Turn>> = proof_only([]),
}
  claim @start == max(@end - @depth, 0) and @history.size == @end
  claim @kept.size == @end - @start
  claim every tick in @start..@end { identical(@kept[tick - @start], @history[tick]) }

pub fn History.new(depth: Depth) -> History {
  claim result.depth == depth and result.end == 0

  History { depth }
}

pub fn History.push(edit self, take turn: Turn) {
  require @end < 0xffff_ffff
  claim identical(@history, old @history + [turn])
  claim @depth == old @depth and @end == old @end + 1

  if @kept.size == @depth {
    @kept.pop_front()
    @start += 1
  }

  @history = proof_only(@history + [turn])
  @kept.push_back(turn)
  @end += 1
}

// Returns up to 30 turns from `first` on, or an empty run if that tick isn't kept.
pub fn History.run_from(self, first: Tick) -> Run<Turn> {
  claim result.first == first
  claim if @start <= first <= @end {
    identical(result.items, @history[first..min(first + 30, @end)])
  } else {
    result.items.is_empty()
  }

  count = if @start <= first <= @end { min(@end - first, max_run_size) } else { 0 }
  Run { first, items: List.filled_by(count, at => @kept[first - @start + at]) }
}

test "just the latest turns are kept, and any 30 of them can be read" {
  var turns = History.new(40)
  for tick in u32(0)..100 { turns.push(Turn { delay: 1, inputs: [tick, none] }) }
  expect turns.start == 60 and turns.end == 100

  (first, count) = each((0, 0), (59, 0), (60, 30), (70, 30), (71, 29), (100, 0), (0xffff_ffff, 0))
  run = turns.run_from(first)
  expect run.first == first
  expect run.items.map(turn => turn.inputs[0]) == List.filled_by(count, at => some(u32(first + at)))
}

// If each push moved the turns that are kept, this would take many minutes.
test "a full history takes a new turn as quickly as an empty one" {
  var turns = History.new(500_000)
  for _ in 0..1_000_000 { turns.push(Turn { delay: 1, inputs: [] }) }
  expect turns.start == 500_000
}
