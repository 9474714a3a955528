// Assembles the players' inputs into turns, and keeps track of who has which.
import ./history { Depth, History }
import ./tape { Tape }
import ./terms { PlayerCount, max_players }
import ./turn { Buttons, Delay, Run, Tick, Turn, max_lead, max_rejoin_lag }

pub type Seat {
  pub readonly inputs: Tape<Buttons>,
  pub readonly acknowledged: Tick,  // how many turns the player is known to have
  pub readonly is_retired: Bool,    // If so, `inputs.end` is the first tick without them.
}

pub type Lockstep { pub readonly seats: List<Seat>, pub readonly turns: History }
  claim 2 <= @seats.size <= max_players
  claim every seat in @seats { seat.inputs.start <= @turns.end }
  claim every seat in @seats { seat.is_retired or keeps_pace(seat, @turns) }

  // Each turn holds just what each player sent for its tick.
  claim every tick in 0..@turns.end { is_made_of(@turns.history[tick], tick, @seats) }

  // A published turn never changes.
  claim every method { (old @turns.history).is_prefix_of(@turns.history) }
  claim every method { @turns.depth == old @turns.depth }

  // Until a retired player is brought back, the tick that they were retired at never moves.
  claim every method except [bring_back] { keeps_retirements(old @seats, @seats) }

// No turn is published without this player, and they can't send inputs far ahead of the turns that
// they have. So the turns that they lack are few, and are all still in memory.
spec fn keeps_pace(seat: Seat, turns: History) -> Bool {
  turns.start <= seat.acknowledged <= turns.end <= seat.inputs.end <= seat.acknowledged + max_lead
}

spec fn keeps_retirements(before: [Seat], after: [Seat]) -> Bool {
  after.size == before.size and every at, seat in before {
    if seat.is_retired {
      after[at].is_retired and after[at].inputs.end == seat.inputs.end
    }
  }
}

spec fn is_made_of(turn: Turn, tick: Int, seats: [Seat]) -> Bool {
  turn.inputs.size == seats.size
    and every at in 0..seats.size { turn.inputs[at] == seats[at].inputs.at(tick) }
}

pub fn Lockstep.new(players: PlayerCount, depth: Depth) -> Lockstep {
  claim result.seats.size == players and result.turns.end == 0 and result.turns.depth == depth

  Lockstep {
    seats: List.filled(players, Seat { inputs: Tape.new(), acknowledged: 0, is_retired: false }),
    turns: History.new(depth),
  }
}

// A player who follows the protocol never acknowledges a turn that doesn't exist, skips an input,
// or runs too far ahead.
pub fn Lockstep.can_accept(self, at: Size, acknowledged: Tick, inputs: Run<Buttons>) -> Bool {
  require at < @seats.size

  not @seats[at].is_retired
    and acknowledged <= @turns.end
    and inputs.first <= @seats[at].inputs.end
    and inputs.end() <= acknowledged + max_lead
}

pub fn Lockstep.accept(edit self, at: Size, acknowledged: Tick, inputs: Run<Buttons>) {
  require at < @seats.size, @can_accept(at, acknowledged, inputs)

  // The player's new inputs are recorded at their ticks, and nobody else's change.
  claim @seats.size == old @seats.size
  claim every other in 0..@seats.size {
    other == at or identical(@seats[other], (old @seats)[other])
  }

  claim @seats[at].acknowledged == max((old @seats)[at].acknowledged, acknowledged)
  claim @seats[at].inputs.end == max((old @seats)[at].inputs.end, inputs.end())
  claim every tick in 0..@seats[at].inputs.end {
    @seats[at].inputs.history[tick]
      == if tick < (old @seats)[at].inputs.end {
        (old @seats)[at].inputs.history[tick]
      } else {
        some(inputs.items[tick - inputs.first])
      }
  }

  edit seat = @seats[at]
  seat.acknowledged = max(seat.acknowledged, acknowledged)
  seat.inputs.merge(inputs)
}

// The inputs that the player has already sent are still played.
pub fn Lockstep.retire(edit self, at: Size) {
  require at < @seats.size
  claim identical(@seats, (old @seats).with_item_at(at, Seat {
    ..(old @seats)[at],
    is_retired: true,
  }))

  @seats[at].is_retired = true
}

// The player is in every turn from the next one on, and has no input for those that they missed.
pub fn Lockstep.bring_back(edit self, at: Size, acknowledged: Tick) {
  require at < @seats.size, @seats[at].is_retired, @seats[at].inputs.end <= @turns.end
  require acknowledged <= @turns.end <= acknowledged + max_rejoin_lag

  claim @seats.size == old @seats.size and identical(@turns, old @turns)
  claim every other in 0..@seats.size {
    other == at or identical(@seats[other], (old @seats)[other])
  }

  claim not @seats[at].is_retired and @seats[at].acknowledged == acknowledged
  claim @seats[at].inputs.history == tape.skipped((old @seats)[at].inputs.history, @turns.end)

  edit seat = @seats[at]
  seat.inputs.skip_to(@turns.end, start: @turns.end)
  seat.acknowledged = acknowledged
  seat.is_retired = false
}

// Whether the next turn can't be published without hearing from this player.
fn Lockstep.is_waiting_for(self, seat: Seat) -> Bool {
  not seat.is_retired and seat.inputs.end == @turns.end
}

// Whether some player has sent their input for the next turn.
fn Lockstep.has_begun_turn(self) -> Bool { @seats.any(seat => seat.inputs.end > @turns.end) }

// Whether some player who is still playing has sent an input that isn't published.
pub fn Lockstep.has_unpublished_input(self) -> Bool {
  @seats.any(seat => not seat.is_retired and seat.inputs.end > @turns.end)
}

// Publishes the next turn if every input for it has arrived, and returns whether it did.
pub fn Lockstep.publish_next(edit self, delay: Delay) -> Bool {
  // A retired player holds nobody up.
  claim result
    == ((any seat in old @seats { seat.inputs.end > old @turns.end })
      and every seat in old @seats { seat.is_retired or seat.inputs.end > old @turns.end })
  claim @turns.end == old @turns.end + Int(result)
  claim every at, seat in old @seats {
    @seats[at].acknowledged == seat.acknowledged
      and @seats[at].inputs.history == seat.inputs.history
  }

  claim if result { @turns.history[old @turns.end].delay == delay }

  tick = @turns.end
  if not @has_begun_turn() or @seats.any(seat => @is_waiting_for(seat)) { return false }
  @turns.push(Turn { delay, inputs: @seats.map(seat => seat.inputs.get(tick)) })
  for edit seat in @seats { seat.inputs.forget_before(min(tick, seat.inputs.end)) }
  true
}

// Returns every turn that this player hasn't acknowledged.
pub fn Lockstep.turns_for(self, at: Size) -> Run<Turn> {
  require at < @seats.size, not @seats[at].is_retired

  // All players' turns are cut from the one history.
  claim result.first == @seats[at].acknowledged
  claim result.items == @turns.history[result.first..]

  @turns.run_from(@seats[at].acknowledged)
}
