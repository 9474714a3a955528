// One match, from its first join to its end: who has which seat, and who is sent what.
import ./game { Game }
import ./history { Depth }
import ./layout
import ./messages { Outgoing, Refusal, Reply, Report, Token }
import ./outbox { Notice, Outbox }
import ./record { Record }
import ./returns { ReturnLimits }
import ./terms { Terms }
import ./turn { Tick }
import ./uptime { Uptime }

// A seated player's request, with all that their room needs to know to handle it.
pub type Action =
  | repeat_join
  | report(read Report)
  | leave
  | fetch(Tick)
  | rejoin(turns_run: Tick, limits: ReturnLimits)
  | stop_waiting(turns_received: Tick)

pub spec fn Action.may_return(self) -> Bool {
  self is :rejoin(_, limits) and not limits.is_host_full
}

// A player's seat is their position in `tokens`. The game starts when every seat is taken.
pub type Room {
  pub readonly terms: Terms,
  pub readonly tokens: List<Token> = [],
  pub readonly game: Game? = none,
}
  claim match @game {
    some(game) => @tokens.size == @terms.players and game.seat_count() == @tokens.size
    none => @tokens.size < @terms.players
  }

  // Nobody has two seats.
  claim every seat, token in @tokens {
    every earlier in 0..seat { @tokens[earlier] != token }
  }

  claim every method { @follows(old self) }

  // No complete turn is left unpublished until the next request.
  claim every pub method {
    if @game is some(game) { game.is_up_to_date() }
  }

  // At each sweep, the clock for a stall is running against just the right players.
  claim every pub method {
    if @game is some(game) { game.times_fairly() }
  }

// Once a match has started, it keeps its game and its seating.
pub spec fn Room.follows(self, before: Room) -> Bool {
  @terms == before.terms
    and if before.game is some(earlier) {
      @tokens == before.tokens and @game is some(game) and game.follows(earlier)
    }
}

// A request does what it asks for its own token's seat, and does nothing for any other.
pub spec fn Room.has_handled(
  self,
  before: Room,
  token: Token,
  action: Action,
  now: Uptime,
) -> Bool {
  earlier = before.game else return @game is none
    and @tokens == before.tokens.filter(holder => holder != token or action is not :leave)
  @game is some(game)
    and game.seat_count() == earlier.seat_count()
    and game.has_timed_wait(earlier, now)
    and every seat, holder in before.tokens {
      record = earlier.record(seat)
      game.record(seat)
        == if holder != token {
          record
        } else {
          match action {
            :repeat_join | :fetch(_) => record
            :report(report) => record.after_report(report, earlier.turns_published())
            :leave => record.after_retiring(:left)
            :rejoin(turns_run, limits) =>
              record.after_rejoin(turns_run, earlier.turns_published(), limits, now)
            :stop_waiting(turns) => record.after_asking(turns, earlier.turns_published())
          }
        }
    }
}

// A sweep retires whoever is dropped, is silent or has held the others up, and nobody else. Before
// the start, it frees just the seats of the silent.
pub spec fn Room.has_swept(
  self,
  before: Room,
  silent: [Token],
  timeout: Duration,
  now: Uptime,
) -> Bool {
  earlier = before.game
    else return @game is none and @tokens == before.tokens.filter(token => not silent.has(token))
  @game is some(game)
    and game.seat_count() == earlier.seat_count()
    and game.has_timed_wait(earlier, now)
    and every seat, token in before.tokens {
      game.record(seat) == swept_record(earlier, seat, silent.has(token), timeout, now)
    }
}

spec fn swept_record(
  game: Game,
  seat: Int,
  is_silent: Bool,
  timeout: Duration,
  now: Uptime,
) -> Record {
  require 0 <= seat < game.seat_count()

  record = game.record(seat)
  if game.drops(seat, now) { return record.after_retiring(:dropped) }
  if is_silent { return record.after_retiring(:silent) }
  if game.is_overdue(seat, timeout, now) { record.after_retiring(:stalled) } else { record }
}

// Whether this is for one of the room's players, and is what their own seat is due.
pub spec fn Room.owes(self, sent: Outgoing, now: Uptime) -> Bool {
  @tokens.has(sent.token) and sent.reply == @reply_for(sent.token, now)
}

// Whether this is one of the game's events, with the player whose seat it's about.
pub spec fn Room.bears_out(self, notice: Notice) -> Bool {
  notice.name == @terms.name
    and @game is some(game)
    and game.bears_out(notice.event)
    and notice.player == notice.event.seat().map(seat => @tokens[seat])
}

// Whether a reply has been added for everyone who is still playing.
spec fn Room.has_updated(self, outbox: Outbox, before: Outbox, except: Token?) -> Bool {
  game = @game else return true
  every seat, token in @tokens {
    if game.record(seat).retired_for is none and token != except {
      outbox.adds_reply_to(before, token)
    }
  }
}

// Whether this token has a seat, and hasn't been retired from it.
pub spec fn Room.has_in_play(self, token: Token) -> Bool {
  any seat, holder in @tokens {
    holder == token and (@game is not some(game) or game.record(seat).retired_for is none)
  }
}

spec fn Room.turns_published(self) -> Int { @game?.turns_published() else 0 }

pub fn Room.new(take terms: Terms) -> Room { Room { terms } }

pub fn Room.refusal(self, terms: Terms) -> Refusal? {
  if @game is not none { :in_progress } else if @terms != terms { :other_terms } else { none }
}

pub fn Room.admit(edit self, token: Token, depth: Depth, now: Uptime, edit outbox: Outbox) {
  require @game is none
  proved require not @tokens.has(token)

  // Seats go in the order of joining, and the last one starts a game in which nothing has happened.
  claim @tokens == old @tokens + [token]
  claim if @game is some(game) { game.is_new(depth) }
  claim outbox.adds_reply_to(old outbox, token)
  claim @has_updated(outbox, old outbox, none)
  claim outbox.adds_only(old outbox, sent => @owes(sent, now))
  claim outbox.notes_only(old outbox, notice => @bears_out(notice))

  @tokens.push(token)
  if @tokens.size < @terms.players { return outbox.send(token, @reply_for(token, now)) }
  @game = Game.new(@terms, depth, now)
  @post_events(edit outbox)
  @update_players(now, edit outbox)
}

pub fn Room.handle(edit self, token: Token, action: Action, now: Uptime, edit outbox: Outbox) {
  proved require @tokens.has(token)

  claim @has_handled(old self, token, action, now)
  claim outbox.adds_reply_to(old outbox, token)
  claim outbox.replies.last() == Outgoing { token, reply: @answer(token, action, now) }
  claim if @turns_published() > (old self).turns_published() {
    @has_updated(outbox, old outbox, none)
  }

  claim outbox.adds_only(
    old outbox,
    sent => @owes(sent, now) or sent == Outgoing { token, reply: @answer(token, action, now) },
  )
  claim outbox.notes_only(old outbox, notice => @bears_out(notice))

  // Only a return puts a player in play, and only if their host has room.
  claim every other: Token {
    if @has_in_play(other) {
      (old self).has_in_play(other) or (other == token and action.may_return())
    }
  }

  seat = @tokens.find(token) else panic("a member is in their room")
  if edit @game is some(game) {
    match action {
      :repeat_join | :fetch(_) => {}
      :report(report) => game.receive(seat, report, now)
      :leave => game.retire(seat, :left)
      :rejoin(turns_run, limits) => game.rejoin(seat, turns_run, limits, now)
      :stop_waiting(turns_received) => game.ask_to_stop(seat, turns_received)
    }
  } else if action is :leave {
    _ = @tokens.remove(seat)
  }

  @advance(now, edit outbox, except: token)
  outbox.send(token, @answer(token, action, now))
}

// The reply to a request that has just been handled. Usually that's the player's latest status.
pub fn Room.answer(self, token: Token, action: Action, now: Uptime) -> Reply {
  claim never panics
  claim layout.is_readable(result)
  claim if @game is none or @is_over() { result == @reply_for(token, now) }
  claim every seat, holder in @tokens {
    if holder == token and @game is some(game) and not game.is_over() {
      match action {
        :fetch(tick) => result == :history(game.excerpt_for(seat, tick))
        :rejoin(turns_run, limits) => match game.record(seat)
            .ruling(turns_run, game.turns_published(), limits) {
          :refused(refusal) => result == :refused(refusal)
          :usual_reply | :welcome => result == @reply_for(token, now)
        }
        :repeat_join | :report(_) | :leave | :stop_waiting(_) => result == @reply_for(token, now)
      }
    }
  }

  if @game is some(game) and not game.is_over() and @tokens.find(token) is some(seat) {
    if action is :fetch(tick) { return :history(game.excerpt_for(seat, tick)) }
    if action is :rejoin(turns_run, limits)
        and game.ruling(seat, turns_run, limits) is :refused(refusal) {
      return :refused(refusal)
    }
  }

  @reply_for(token, now)
}

// Frees these players' seats, before the start.
pub fn Room.unseat(edit self, players: [Token]) {
  proved require @game is none
  claim @game is none and @tokens == (old @tokens).filter(token => not players.has(token))

  @tokens.retain(token => not players.has(token))
}

// Retires the `silent` players of a match that has started, and any who are stalling or whom the
// others have stopped waiting for.
pub fn Room.sweep(edit self, silent: [Token], timeout: Duration, now: Uptime, edit outbox: Outbox) {
  proved require @game is not none
  claim @has_swept(old self, silent, timeout, now)
  claim if @turns_published() > (old self).turns_published() {
    @has_updated(outbox, old outbox, none)
  }

  claim outbox.adds_only(old outbox, sent => @owes(sent, now))
  claim outbox.notes_only(old outbox, notice => @bears_out(notice))

  edit game = @game else panic("the match has started")
  spec before = game
  game.drop_if_asked(now)
  spec remaining = game
  for seat, token in @tokens {
    invariant every other in 0..@tokens.size {
      game.record(other)
        == if other < seat and silent.has(@tokens[other]) {
          remaining.record(other).after_retiring(:silent)
        } else {
          remaining.record(other)
        }
    }

    if silent.has(token) { game.retire(seat, :silent) }
  }

  prove every seat in 0..@tokens.size {
    game.is_overdue(seat, timeout, now) == before.is_overdue(seat, timeout, now)
  }

  game.retire_stalled(now, timeout)
  prove every seat, token in @tokens {
    game.record(seat) == swept_record(before, seat, silent.has(token), timeout, now)
  }

  @advance(now, edit outbox)
}

pub fn Room.is_over(self) -> Bool {
  claim result == every seat in 0..@tokens.size {
    @game is some(game) and game.record(seat).retired_for is not none
  }

  @game?.is_over() else @tokens.is_empty()
}

// Whether this player is waiting for the match, or still playing it.
pub fn Room.is_in_play(self, token: Token) -> Bool {
  claim result == @has_in_play(token)

  seat = @tokens.find(token) else return false
  @game?.is_playing(seat) else true
}

pub fn Room.reply_for(self, token: Token, now: Uptime) -> Reply {
  claim never panics
  claim layout.is_readable(result)
  claim every seat, holder in @tokens {
    if holder == token and @game is some(game) { result == game.reply_for(seat, now) }
  }

  claim if not @tokens.has(token) { result == :refused(:not_joined) }
  claim if @tokens.has(token) and @game is none {
    result == :waiting(u8(@tokens.size), @terms.players)
  }

  seat = @tokens.find(token) else return :refused(:not_joined)
  @game?.reply_for(seat, now) else :waiting(u8(@tokens.size), @terms.players)
}

// Whoever has a player's token can take their seat, so a reply doesn't depend on anyone else's.
pub proof fn keeps_tokens_secret(a: Room, b: Room, token: Token, action: Action, now: Uptime) {
  require a.terms == b.terms, identical(a.game, b.game), a.tokens.size == b.tokens.size
  require every seat in 0..a.tokens.size { (a.tokens[seat] == token) == (b.tokens[seat] == token) }
  claim a.reply_for(token, now) == b.reply_for(token, now)
  claim a.answer(token, action, now) == b.answer(token, action, now)
}

// New turns go out at once, without waiting for the next reports.
fn Room.advance(edit self, now: Uptime, edit outbox: Outbox, except: Token? = none) {
  claim @tokens == old @tokens and (@game is none) == (old @game is none)
  claim if @game is some(game) and old @game is some(before) {
    game.is_up_to_date()
      and game.times_fairly()
      and game.has_records_of(before)
      and game.has_timed_wait(before, now)
  }

  claim outbox.adds_only(old outbox, sent => @owes(sent, now))
  claim if @turns_published() > (old self).turns_published() {
    @has_updated(outbox, old outbox, except)
  }

  claim outbox.notes_only(old outbox, notice => @bears_out(notice))

  edit game = @game else return
  has_published = game.advance(now)
  @post_events(edit outbox)
  if has_published { @update_players(now, edit outbox, except) }
}

fn Room.post_events(edit self, edit outbox: Outbox) {
  claim if old @game is some(before) {
    @game is some(game) and game.times_fairly() == before.times_fairly()
  }

  claim outbox.notes_only(old outbox, notice => @bears_out(notice))

  edit game = @game else return
  for event in game.take_events() {
    player =
      event.seat().map(seat => @tokens.get(seat) else panic("an event is about a seat in its game"))
    outbox.notices.push(Notice { name: @terms.name, event, player })
  }
}

fn Room.update_players(self, now: Uptime, edit outbox: Outbox, except: Token? = none) {
  claim outbox.adds_only(old outbox, sent => @owes(sent, now))
  claim @has_updated(outbox, old outbox, except)

  game = @game else return
  for seat, token in @tokens {
    if game.is_playing(seat) and token != except { outbox.send(token, game.reply_for(seat, now)) }
  }
}
