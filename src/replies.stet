// What a game tells each of its players.
part of game

pub fn Game.reply_for(self, seat: Size, now: Uptime) -> Reply {
  require seat < @seat_count()

  // Whoever asks and whenever, their turns are the end of the one published history.
  claim (result is :update(_)) == @is_playing(seat)
  claim if result is :update(update) {
    update.turns.first == @lockstep.seats[seat].acknowledged
      and update.turns.items == @lockstep.turns.history[update.turns.first..]
  }

  // Each turn has just what's on record for each seat at its tick.
  claim if result is :update(update) {
    every at, turn in update.turns.items {
      turn.inputs.size == @seat_count() and every other, input in turn.inputs {
        input == tape.item_at(@record(other).inputs, update.turns.first + at)
      }
    }
  }

  claim layout.is_readable(result)

  // A player is told their own seat, and just what has arrived from it.
  claim if result is :update(update) {
    update.seat == seat
      and update.players == @seat_count()
      and update.stamp == now
      and update.inputs_received == @record(seat).inputs.size
      and update.fingerprints_received == @record(seat).fingerprints.size
  }

  claim if @record(seat).retired_for is some(reason) {
    result is :retired(told, from, _) and told == reason and from == @record(seat).inputs.size
  }

  // Everyone is told just what the referee found.
  claim if result is :update(update) { update.verdicts == @referee.verdicts() }
  claim if result is :retired(_, _, verdicts) { verdicts == @referee.verdicts() }

  // A retired player is told the same tick that the others' turns show.
  claim if result is :retired(_, from, _) {
    every tick, turn in @lockstep.turns.history {
      (turn.inputs[seat] is none)
        == (tick >= from or referee.was_away(@record(seat).absences, tick))
    }
  }

  inputs_received = @lockstep.seats[seat].inputs.end
  verdicts = @referee.verdicts()
  if @players[seat].retired_for is some(reason) {
    return :retired(reason, inputs_received, verdicts)
  }

  :update(Update {
    seat: u8(seat),
    players: @players.size,
    stamp: now,
    inputs_received,
    fingerprints_received: @referee.witnesses[seat].fingerprints.end,
    verdicts,
    turns: @lockstep.turns_for(seat),
  })
}

// What a player gets for a fetch of this tick.
pub fn Game.excerpt_for(self, seat: Size, first: Tick) -> Excerpt {
  require seat < @seat_count()

  claim result.seat == seat and result.players == @seat_count()
  claim result.published == @turns_published()
  claim result.oldest == max(result.published - @lockstep.turns.depth, 0)

  // A fetched turn is exactly the turn that was published.
  claim result.turns.first == first
  claim if result.oldest <= first < result.published {
    result.turns.items == @lockstep.turns.history[first..min(first + 30, result.published)]
  } else {
    result.turns.items.is_empty()
  }

  claim layout.is_readable(:history(result))

  Excerpt {
    seat: u8(seat),
    players: @players.size,
    oldest: @lockstep.turns.start,
    published: @lockstep.turns.end,
    turns: @lockstep.turns.run_from(first),
  }
}
