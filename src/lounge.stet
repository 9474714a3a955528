// Every match that the relay hosts, and who is in each. Here and in the modules below, `now` is how
// long the relay has been running.
import ./game { Game }
import ./messages { Outgoing, Reason, Refusal, Reply, Request, Token }
import ./terms { MatchName, Terms }

// How long a token is remembered once it's out of its room. Its player may have missed the last
// reply, and a late copy of their join mustn't take a seat in the rematch.
pub const memory_span = 30s

pub data Limits {
  timeout: Duration = 10s,  // how long a player may be silent, or hold the others up
}

// A player's seat is their position in `tokens`. The game starts when every seat is taken.
type Room { terms: Terms, tokens: List<Token> = [], game: Game? = none }

type Member = in_room(name: MatchName, heard_at: Duration) | gone(last_reply: Reply, at: Duration)

pub type Lounge {
  limits: Limits,
  rooms: Map<MatchName, Room> = Map(),
  members: Map<Token, Member> = Map(),
}

// What the lounge wants sent.
pub data Outbox { replies: List<Outgoing> = [] }

fn Outbox.send(edit self, token: Token, take reply: Reply) {
  @replies.push(Outgoing { token, reply })
}

pub fn Lounge.new(limits: Limits) -> Lounge { Lounge { limits } }

pub fn Lounge.knows(self, token: Token) -> Bool { @members.has(token) }

// Any request gets the player's latest status as its reply.
pub fn Lounge.handle(
  edit self,
  token: Token,
  request: Request,
  now: Duration,
  edit outbox: Outbox,
) {
  match @members.get(token) {
    some(:in_room(name, _)) => @handle_in_room(name, token, request, now, edit outbox)
    some(:gone(last_reply, _)) => outbox.send(token, last_reply)
    none => {
      :join(terms) = request else return outbox.send(token, :refused(:not_joined))
      if @refusal(terms) is some(refusal) { return outbox.send(token, :refused(refusal)) }
      @admit(token, terms, now, edit outbox)
    }
  }
}

fn Lounge.refusal(self, terms: Terms) -> Refusal? {
  room = try @rooms.get(terms.name)
  if room.game is not none { return :in_progress }
  if room.terms != terms { :other_terms } else { none }
}

fn Lounge.admit(edit self, token: Token, terms: Terms, now: Duration, edit outbox: Outbox) {
  @members[token] = :in_room(terms.name, now)
  edit room = @rooms.get_or_insert(terms.name, Room { terms })
  room.tokens.push(token)
  if room.tokens.size < terms.players { return outbox.send(token, room.reply_for(token, now)) }
  room.game = Game.new(terms, now)
  room.update_players(now, edit outbox)
}

fn Lounge.handle_in_room(
  edit self,
  name: MatchName,
  token: Token,
  request: Request,
  now: Duration,
  edit outbox: Outbox,
) {
  @members[token] = :in_room(name, now)
  edit room = @rooms[name]
  seat = room.seat_of(token)
  if edit room.game is some(game) {
    match request {
      :join(_) => {}
      :report(report) => game.receive(seat, report, now)
      :leave => game.retire(seat, :left)
    }
  } else if request is :leave {
    _ = room.tokens.remove(seat)
    @members[token] = :gone(:refused(:not_joined), now)
    outbox.send(token, :refused(:not_joined))
    return @close_if_over(name, now)
  }

  if room.advance(now) { room.update_players(now, edit outbox, except: token) }
  outbox.send(token, room.reply_for(token, now))
  @close_if_over(name, now)
}

// Deals with whoever has run out of time. Call it several times a second.
pub fn Lounge.sweep(edit self, now: Duration, edit outbox: Outbox) {
  for name in @rooms.keys() {
    edit room = @rooms[name]
    silent = room.tokens.filter(token => @members[token].has_been_silent(@limits.timeout, now))
    if edit room.game is some(game) {
      for seat, token in room.tokens {
        if silent.has(token) { game.retire(seat, :silent) }
      }

      game.retire_stalled(now, @limits.timeout)
    } else {
      // Nothing has been played yet, so they're welcome to join again.
      room.tokens.retain(token => not silent.has(token))
      for token in silent { _ = @members.swap_remove(token) }
    }

    if room.advance(now) { room.update_players(now, edit outbox) }
    @close_if_over(name, now)
  }

  @members.retain((_, member) => not (member is :gone(_, at) and now - at >= memory_span))
}

fn Member.has_been_silent(self, period: Duration, now: Duration) -> Bool {
  self is :in_room(_, heard_at) and now - heard_at >= period
}

// Closing a room frees its name for a rematch.
fn Lounge.close_if_over(edit self, name: MatchName, now: Duration) {
  room = @rooms[name]
  if not (room.game?.is_over() else room.tokens.is_empty()) { return }
  for token in room.tokens { @members[token] = :gone(room.reply_for(token, now), now) }
  _ = @rooms.swap_remove(name)
}

fn Room.seat_of(self, token: Token) -> Size {
  @tokens.find(token) else panic("a member is in their room")
}

fn Room.reply_for(self, token: Token, now: Duration) -> Reply {
  @game?.reply_for(@seat_of(token), now) else :waiting(u8(@tokens.size), @terms.players)
}

// Returns whether there are new turns. Those go out at once, without waiting for the next reports.
fn Room.advance(edit self, now: Duration) -> Bool { edit @game is some(game) and game.advance(now) }

fn Room.update_players(self, now: Duration, edit outbox: Outbox, except: Token? = none) {
  game = @game else return
  for seat, token in @tokens {
    if game.is_playing(seat) and token != except { outbox.send(token, game.reply_for(seat, now)) }
  }
}
