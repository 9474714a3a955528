// A match that has started, and what each request does to it.
part replies, waits

import ./delay { Governor, Link }
import ./events { Event }
import ./history { Depth }
import ./layout
import ./lockstep { Lockstep, Seat }
import ./messages { Excerpt, Reason, Reply, Report, Update }
import ./record { Record }
import ./referee { Referee, Witness }
import ./returns { ReturnLimits, Ruling }
import ./tape
import ./terms { Terms, TickRate }
import ./turn { Delay, Tick, max_lead, max_rejoin_lag }
import ./uptime { Uptime }

type Player {
  link: Link,
  retired_for: Reason? = none,
  has_left: Bool = false,   // They have sent a leave, though perhaps after they were retired.
  back_at: Uptime? = none,  // when they last came back
  asked_at: Tick? = none,   // how many turns were published when they last asked to stop waiting
}

pub type Game {
  tick_rate: TickRate,
  lockstep: Lockstep,
  referee: Referee,
  players: List<Player>,
  governor: Governor,
  wait: Wait? = none,
  published_delay: Delay? = none,
  events: List<Event> = [],  // those that `take_events` hasn't returned yet
}
  claim @lockstep.seats.size == @players.size and @referee.witnesses.size == @players.size
  claim every seat in 0..@players.size {
    is_one_player(@players[seat], @lockstep.seats[seat], @referee.witnesses[seat])
  }

  claim @referee.checked <= @lockstep.turns.end
  claim every witness in @referee.witnesses { witness.fingerprints.end <= @lockstep.turns.end }

  // No ask is kept for a freeze that's still to come, so one that has lapsed never counts again.
  claim every player in @players {
    if player.asked_at is some(turns) { turns <= @lockstep.turns.end }
  }

  claim every event in @events { @bears_out(event) }
  claim every method { @follows(old self) }

  // Only a report or a return changes what's known of a link.
  claim every method except [receive, rejoin] {
    every seat, player in old @players { identical(@players[seat].link, player.link) }
  }

  claim every method { @tick_rate == old @tick_rate }

  claim every method except [advance] {
    @wait == old @wait and @turns_published() == (old self).turns_published()
  }

// Whatever players send, and whenever they time out, no published turn or finding changes.
pub spec fn Game.follows(self, before: Game) -> Bool {
  before.lockstep.turns.history.is_prefix_of(@lockstep.turns.history)
    and @lockstep.turns.depth == before.lockstep.turns.depth
    and @referee.follows(before.referee)
    and every seat in 0..before.seat_count() { @record(seat).follows(before.record(seat)) }
}

// An event is about a real seat, and blames only whom the referee has named.
pub spec fn Game.bears_out(self, event: Event) -> Bool {
  (event.seat() is not some(seat) or seat < @players.size)
    and if event is :drifted(named, drift) { @referee.witnesses.get(named)?.drift == drift }
}

pub spec fn Game.record(self, seat: Int) -> Record {
  require 0 <= seat < @seat_count()

  Record {
    inputs: @lockstep.seats[seat].inputs.history,
    fingerprints: @referee.witnesses[seat].fingerprints.history,
    turns_received: @lockstep.seats[seat].acknowledged,
    retired_for: @players[seat].retired_for,
    has_left: @players[seat].has_left,
    absences: @referee.witnesses[seat].absences,
    back_at: @players[seat].back_at,
    asked_at: @players[seat].asked_at,
  }
}

pub spec fn Game.has_records_of(self, other: Game) -> Bool {
  @seat_count() == other.seat_count()
    and every seat in 0..@seat_count() { @record(seat) == other.record(seat) }
}

pub spec fn Game.turns_published(self) -> Tick { @lockstep.turns.end }

// The referee counts a player for exactly the ticks whose turns have their input.
spec fn is_one_player(player: Player, seat: Seat, witness: Witness) -> Bool {
  seat.is_retired == (player.retired_for is not none)
    and witness.retired_at == (if seat.is_retired { some(seat.inputs.end) } else { none })
    and witness.fingerprints.end <= seat.inputs.end
    and (not player.has_left or seat.is_retired)
    and every tick in 0..seat.inputs.end {
      (seat.inputs.history[tick] is none) == referee.was_away(witness.absences, tick)
    }
}

pub spec fn Game.is_new(self, depth: Depth) -> Bool {
  @turns_published() == 0
    and @lockstep.turns.depth == depth
    and every seat in 0..@seat_count() { @record(seat) == Record {} }
}

pub fn Game.new(terms: Terms, depth: Depth, now: Uptime) -> Game {
  claim result.seat_count() == terms.players and result.tick_rate == terms.tick_rate
  claim result.is_new(depth)

  Game {
    tick_rate: terms.tick_rate,
    lockstep: Lockstep.new(terms.players, depth),
    referee: Referee.new(terms.players),
    players: List.filled(terms.players, Player { link: Link.new(now) }),
    governor: Governor.new(now),
    events: List.filled_by(terms.players, seat => :seated(seat)),
  }
}

// A report that breaks the protocol changes nothing.
pub fn Game.receive(edit self, seat: Size, report: Report, now: Uptime) {
  require seat < @seat_count()

  claim @record(seat) == (old self).record(seat).after_report(report, (old self).turns_published())

  claim if (old self).record(seat).ignores(report, (old self).turns_published()) {
    identical(self, old self)
  } else {
    @players[seat].link.has_heard((old @players)[seat].link, report.echo, now, @tick_rate)
  }

  // A turn is repeated until this player says that they have it.
  claim @lockstep.seats[seat].acknowledged
    <= max((old @lockstep.seats)[seat].acknowledged, report.turns_received)

  // Nobody presses, vouches or measures a link for anyone else.
  claim every other in 0..@players.size {
    other == seat
      or (identical(@lockstep.seats[other], (old @lockstep.seats)[other])
        and identical(@referee.witnesses[other], (old @referee.witnesses)[other])
        and identical(@players[other], (old @players)[other]))
  }

  if not @can_accept(seat, report) { return }
  @lockstep.accept(seat, report.turns_received, report.inputs)
  @referee.accept(seat, report.fingerprints)
  @players[seat].link.hear_echo(report.echo, now, @tick_rate)
}

// A game can't have run a turn that it doesn't have. And inputs come from running turns, so a
// player who kept their fingerprints back can't play on, with everyone else's piling up unjudged.
fn Game.can_accept(self, seat: Size, report: Report) -> Bool {
  require seat < @seat_count()

  report.fingerprints.end() <= report.turns_received
    and report.inputs.end() <= report.fingerprints.end() + max_lead
    and @lockstep.can_accept(seat, report.turns_received, report.inputs)
    and @referee.can_accept(seat, report.fingerprints)
}

pub fn Game.retire(edit self, seat: Size, reason: Reason) {
  require seat < @seat_count()
  claim @record(seat) == (old self).record(seat).after_retiring(reason)
  claim every other in 0..@seat_count() {
    other == seat or @record(other) == (old self).record(other)
  }

  if reason is :left { @players[seat].has_left = true }
  if @players[seat].retired_for is not none { return }
  @players[seat].retired_for = reason
  @lockstep.retire(seat)
  tick = @lockstep.seats[seat].inputs.end
  @referee.retire(seat, tick)
  @events.push(:retired(seat, reason, tick))
}

pub fn Game.ruling(self, seat: Size, turns_run: Tick, limits: ReturnLimits) -> Ruling {
  require seat < @seat_count()
  claim result == @record(seat).ruling(turns_run, @turns_published(), limits)

  retired_at = @referee.witnesses[seat].retired_at else return :usual_reply
  returns = @referee.witnesses[seat].absences.size
  if @players[seat].has_left or returns >= limits.max_returns { return :refused(:no_return) }

  // A late copy of an earlier rejoin stops here, as it hasn't run the latest retirement's tick.
  has_caught_up = retired_at < turns_run <= @lockstep.turns.end <= turns_run + max_rejoin_lag
  if not has_caught_up { return :usual_reply }
  if limits.is_host_full { :refused(:host_full) } else { :welcome }
}

// Gives a retired player their seat back, if they may have it.
pub fn Game.rejoin(edit self, seat: Size, turns_run: Tick, limits: ReturnLimits, now: Uptime) {
  require seat < @seat_count()

  spec before = (old self).record(seat)
  claim @record(seat) == before.after_rejoin(turns_run, @turns_published(), limits, now)
  claim if before.ruling(turns_run, @turns_published(), limits) is :welcome {
    identical(@players[seat].link, Link.new(now))
  } else {
    identical(self, old self)
  }

  claim every other in 0..@seat_count() {
    other == seat
      or (@record(other) == (old self).record(other)
        and identical(@players[other], (old @players)[other]))
  }

  if @ruling(seat, turns_run, limits) is not :welcome { return }
  tick = @lockstep.turns.end
  @players[seat] = Player { link: Link.new(now), back_at: now }
  @lockstep.bring_back(seat, turns_run)
  @referee.bring_back(seat, tick)
  @events.push(:came_back(seat, tick))
}

// Everyone's turns lack a player's input from each retirement until their return, and only then.
pub proof fn turns_show_absences(game: Game, seat: Size) {
  require seat < game.seat_count()
  claim every tick, turn in game.lockstep.turns.history {
    (turn.inputs[seat] is none) == game.record(seat).is_away_for(tick)
  }
}

spec fn Game.covers_every_link(self, delay: Int) -> Bool {
  every player in @players {
    player.retired_for is not none or player.link.is_covered_by(delay, @tick_rate)
  }
}

// Whether the next turn, and the next tick to judge, each lack something from a player who is still
// playing, or else have nothing from anyone.
pub spec fn Game.is_up_to_date(self) -> Bool {
  (@lockstep.seats.any(seat => not seat.is_retired and seat.inputs.end <= @lockstep.turns.end)
      or @lockstep.seats.all(seat => seat.inputs.end <= @lockstep.turns.end))
    and (@referee.witnesses.any(
      witness => witness.retired_at is none and witness.fingerprints.end <= @referee.checked
    ) or @referee.witnesses.all(witness => witness.fingerprints.end <= @referee.checked))
}

// Judges and publishes every tick that's complete, and returns whether any was published. Call it
// after a report or a retirement.
pub fn Game.advance(edit self, now: Uptime) -> Bool {
  claim @has_records_of(old self)

  // Each new turn's delay covers every link that's still playing, unless it's as long as it can be.
  claim every tick in (old self).turns_published()..@turns_published() {
    @lockstep.turns.history[tick].delay == 30
      or @covers_every_link(@lockstep.turns.history[tick].delay)
  }

  // It's the governor's delay, which rises no further than it has to.
  claim every tick in (old self).turns_published()..@turns_published() {
    @lockstep.turns.history[tick].delay == @governor.delay
  }

  claim @governor.delay <= old @governor.delay or not @covers_every_link(@governor.delay - 1)

  claim @has_timed_wait(old self, now)
  claim @times_fairly()

  // Nothing that's complete is left waiting, and no retired player is waited for.
  claim result == (@turns_published() > (old self).turns_published())
  claim @is_up_to_date()

  while @referee.judge_next() { @note_findings(@referee.checked - 1) }

  @governor.adjust(@needed_delay(), now)
  first = @lockstep.turns.end
  while @lockstep.publish_next(@governor.delay) {}

  has_published = @lockstep.turns.end > first
  if has_published and @published_delay != @governor.delay {
    @events.push(:delay_set(@governor.delay, first))
    @published_delay = @governor.delay
  }

  @wait = @next_wait(now)
  if @is_over() { @events.push(:ended(@lockstep.turns.end, @referee.checked)) }
  proof is_timed_fairly(self)
  has_published
}

fn Game.note_findings(edit self, tick: Tick) {
  for seat, witness in @referee.witnesses {
    if witness.drift is some(drift) and drift.tick == tick { @events.push(:drifted(seat, drift)) }
  }

  if @referee.split_at == tick { @events.push(:split(tick)) }
}

pub fn Game.take_events(edit self) -> List<Event> {
  // Without this, the claims on Room.advance take a long search.
  claim @has_records_of(old self) and @times_fairly() == (old self).times_fairly()

  replace(edit @events, [])
}

fn Game.needed_delay(self) -> Delay {
  claim result == 30 or @covers_every_link(result)
  claim result == 1 or not @covers_every_link(result - 1)

  var needed: Delay = 1
  for player in @players {
    if player.retired_for is none { needed = max(needed, player.link.needed_delay(@tick_rate)) }
  }

  needed
}

pub fn Game.is_over(self) -> Bool {
  claim result == every seat in 0..@seat_count() { @record(seat).retired_for is not none }

  @players.all(player => player.retired_for is not none)
}

pub fn Game.is_playing(self, seat: Size) -> Bool {
  require seat < @seat_count()

  @players[seat].retired_for is none
}

pub fn Game.seat_count(self) -> Size { @players.size }
