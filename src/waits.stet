// Times what a game is waiting for, and retires whoever keeps it waiting too long. The rules come
// first, as spec functions, then the code, and last the harms that it must never do.
part of game

// A player answers only once a tick. In a slow match the timeout may be just a few of those, so
// nobody is retired for a wait that's shorter than this.
const least_wait_ticks = 60

// In a fast match, 60 ticks can be less than a working link's round trip. So nobody is dropped
// until the wait has lasted this long too.
const least_wait_for_drop = 1s

// What a player who is still playing has sent, and is waiting for the rest to send.
type Need = input(Tick) | fingerprint(Tick)
type Wait { need: Need, since: Uptime }

// PROTOCOL.md's *waited for*. If nothing happens but that time passes, they're retired for
// stalling.
spec fn Game.is_waited_for(self, seat: Int) -> Bool {
  require 0 <= seat < @seat_count()

  wait = @wait else return false
  match wait.need {
    :input(tick) => @record(seat).inputs.size <= tick
    :fingerprint(tick) => @record(seat).fingerprints.size <= tick
  }
}

// Whether this player has sent an input that isn't in a turn yet, or a fingerprint that isn't
// judged. They may be waited for all the same.
spec fn Game.has_sent_ahead(self, seat: Int) -> Bool {
  require 0 <= seat < @seat_count()

  own = @record(seat)
  own.inputs.size > @turns_published() or tape.has_any_from(own.fingerprints, @referee.checked)
}

// PROTOCOL.md's *waiting*.
spec fn Game.is_waiting(self, seat: Int) -> Bool {
  0 <= seat < @seat_count()
    and @record(seat).retired_for is none
    and @has_sent_ahead(seat)
    and not @is_waited_for(seat)
}

// The clock starts afresh whenever there's something new to wait for, and at no other time.
pub spec fn Game.has_timed_wait(self, before: Game, now: Uptime) -> Bool {
  need = @need() else return @wait is none
  @wait == if before.wait?.need == need { before.wait } else { some(Wait { need, since: now }) }
}

// Whether the others have waited for one input or fingerprint of this seat's, for this long and for
// 60 ticks, since the seat's latest return.
pub spec fn Game.is_overdue(self, seat: Int, least_wait: Duration, now: Uptime) -> Bool {
  require 0 <= seat < @seat_count()

  wait = @wait else return false
  waited = now - max(wait.since, @record(seat).back_at else wait.since)
  waited >= least_wait and waited.micros() * @tick_rate >= 60 * 1_000_000 and @is_waited_for(seat)
}

// Whether more than half of the players who are waiting have asked to stop, in this freeze.
pub spec fn Game.is_asked_to_stop(self) -> Bool {
  seats = range_list(0, @seat_count())
  2 * seats.count(seat => @is_waiting(seat) and @record(seat).asked_at == @turns_published())
    > seats.count(seat => @is_waiting(seat))
}

pub spec fn Game.drops(self, seat: Int, now: Uptime) -> Bool {
  require 0 <= seat < @seat_count()

  @is_asked_to_stop() and @is_overdue(seat, 1s, now)
}

// A fingerprint comes first. Once a game is over, its players send no more inputs, and they aren't
// to blame for that while they wait for its last tick to be judged.
fn Game.need(self) -> Need? {
  if @referee.has_unjudged_fingerprint() { return :fingerprint(@referee.checked) }
  if @lockstep.has_unpublished_input() { :input(@lockstep.turns.end) } else { none }
}

fn Game.next_wait(self, now: Uptime) -> Wait? {
  need = try @need()
  if @wait?.need == need { @wait } else { Wait { need, since: now } }
}

// An ask is about one freeze, so a late or an early one changes nothing.
pub fn Game.ask_to_stop(edit self, seat: Size, turns_received: Tick) {
  require seat < @seat_count()
  claim @record(seat) == (old self).record(seat).after_asking(turns_received, @turns_published())
  claim every other in 0..@seat_count() {
    other == seat or @record(other) == (old self).record(other)
  }

  if @is_playing(seat) and turns_received == @lockstep.turns.end {
    @players[seat].asked_at = turns_received
  }
}

// A player can keep sending and still hold the others up, as when their game has hung or they can't
// hear the relay.
pub fn Game.retire_stalled(edit self, now: Uptime, timeout: Duration) {
  claim every seat in 0..@seat_count() {
    before = (old self).record(seat)
    @record(seat)
      == if (old self).is_overdue(seat, timeout, now) {
        before.after_retiring(:stalled)
      } else {
        before
      }
  }

  @retire_overdue(now, timeout, :stalled)
}

// Asks cut the timeout short, but not the 60 ticks. In ordinary play, whoever sends first is for a
// moment the only one waiting, and could otherwise drop all the rest.
pub fn Game.drop_if_asked(edit self, now: Uptime) {
  claim every seat in 0..@seat_count() {
    before = (old self).record(seat)
    @record(seat)
      == if (old self).drops(seat, now) { before.after_retiring(:dropped) } else { before }
  }

  if @have_most_asked() { @retire_overdue(now, least_wait_for_drop, :dropped) }
}

fn Game.retire_overdue(edit self, now: Uptime, least_wait: Duration, reason: Reason) {
  claim every seat in 0..@seat_count() {
    before = (old self).record(seat)
    @record(seat)
      == if (old self).is_overdue(seat, least_wait, now) {
        before.after_retiring(reason)
      } else {
        before
      }
  }

  Wait { need, since } = @wait else return
  for seat in 0..@players.size {
    // The wait may have begun while this player was away.
    waited = now - max(since, @players[seat].back_at else since)
    if waited < least_wait or waited * @tick_rate < 1s * least_wait_ticks { continue }
    if not @has_sent(seat, need) { @retire(seat, reason) }
  }
}

fn Game.have_most_asked(self) -> Bool {
  claim result == @is_asked_to_stop()

  var waiting = 0, asking = 0
  for seat, player in @players {
    if not @counts_as_waiting(seat) { continue }
    waiting += 1
    if player.asked_at == @lockstep.turns.end { asking += 1 }
  }

  2 * asking > waiting
}

fn Game.counts_as_waiting(self, seat: Size) -> Bool {
  require seat < @seat_count()
  claim result == @is_waiting(seat)

  if not @is_playing(seat) or (@wait is some(wait) and not @has_sent(seat, wait.need)) {
    return false
  }

  // One who has just come back may owe nothing, and yet have sent nothing to wait on.
  @lockstep.seats[seat].inputs.end > @lockstep.turns.end
    or @referee.witnesses[seat].fingerprints.has_any_from(@referee.checked)
}

fn Game.has_sent(self, seat: Size, need: Need) -> Bool {
  require seat < @seat_count()

  match need {
    :input(tick) => @lockstep.seats[seat].inputs.end > tick
    :fingerprint(tick) => @referee.witnesses[seat].fingerprints.end > tick
  }
}

// The harms that the clock for a stall must never do, whatever its rule is.
pub spec fn Game.times_fairly(self) -> Bool {
  every seat in 0..@seat_count() {
    if @record(seat).retired_for is none {
      (not @is_waited_for(seat) or @is_to_blame(seat))
        and (not @has_sent_ahead(seat) or any other in 0..@seat_count() {
          @record(other).retired_for is none and @is_waited_for(other)
        })
    }
  }
}

// Of those who are still playing, someone has sent what this player hasn't, and nobody owes a
// fingerprint for a tick as early as this player's last. So it's never a player whose game is over,
// and who only wants its verdict.
spec fn Game.is_to_blame(self, seat: Int) -> Bool {
  require 0 <= seat < @seat_count()

  own = @record(seat)
  (any other in 0..@seat_count() {
    theirs = @record(other)
    theirs.retired_for is none
      and (theirs.inputs.size > own.inputs.size
        or tape.has_any_from(theirs.fingerprints, own.fingerprints.size))
  })
    and every other in 0..@seat_count() {
      theirs = @record(other)
      theirs.retired_for is not none
        or not tape.has_any_from(own.fingerprints, theirs.fingerprints.size)
    }
}

proof fn is_timed_fairly(game: Game) {
  require game.is_up_to_date(), game.wait?.need == game.need()
  claim game.times_fairly()
}

// The harms that asks must never do, whatever the rule for them is. Whoever is dropped is to blame,
// and has had a second and 60 ticks. And someone who asked in this very freeze, and was waiting,
// plays on.
pub proof fn drops_fairly(game: Game, seat: Size, now: Uptime) {
  require seat < game.seat_count(), game.record(seat).retired_for is none
  require game.times_fairly(), game.drops(seat, now)

  claim game.is_to_blame(seat)
  claim game.wait is some(wait) and (now - wait.since).micros() * game.tick_rate >= 60 * 1_000_000
  claim game.wait is some(wait) and now - wait.since >= 1s
  claim if game.record(seat).back_at is some(back_at) { now - back_at >= 1s }
  claim any other in 0..game.seat_count() {
    game.record(other).retired_for is none
      and game.record(other).asked_at == game.turns_published()
      and game.has_sent_ahead(other)
      and not game.drops(other, now)
  }
}
