// Every match that the relay hosts, and who is in each.
import addr { Addr }
import ./history { Depth }
import ./layout
import ./messages { Outgoing, Refusal, Reply, Request, Token }
import ./outbox { Outbox }
import ./returns { ReturnCount, ReturnLimits }
import ./room { Action, Room }
import ./terms { MatchName, Terms, max_players }
import ./uptime { Uptime }

// How long a token is remembered once it's out of its room. Its player may have missed the last
// reply, and a late copy of their join mustn't take a seat in the rematch.
const memory_span = 30s

// A match doesn't start with anyone who has been silent for longer than this.
const max_silence_at_start = 1s

// This leaves room for a full match, and for those who are remembered from the three before it.
const members_per_match = 4 * max_players

// For each player that a host may have, this leaves room for them and three who are remembered.
const members_per_player = 4

// This is ten minutes at 60 ticks a second.
pub const default_history = 36_000

pub const default_max_returns = 3

pub type Quota = Int where 1 <= it <= 1_000_000, "has to be from 1 to 1000000"

pub data Limits {
  timeout: Duration,  // how long a player may be silent, or hold the others up
  max_matches: Quota,
  max_per_host: Quota,
  history: Depth = default_history,
  max_returns: ReturnCount = default_max_returns,
}

type Place = in_room(name: MatchName, heard_at: Uptime) | gone(last_reply: Reply, at: Uptime)
type Member { joined_from: Addr, place: Place }
type Rooms = Map<MatchName, Room>
type Members = Map<Token, Member>

pub type Lounge { limits: Limits, rooms: Rooms = Map(), members: Members = Map() }
  // The two tables agree: each seat is held by a member, who is in that room and no other.
  claim every name, room in @rooms {
    room.terms.name == name and every token in room.tokens {
      @members.get(token)?.place is some(:in_room(at, _)) and at == name
    }
  }

  claim every token, member in @members {
    if member.place is :in_room(name, _) {
      @rooms.get(name) is some(room) and room.tokens.has(token)
    }
  }

  claim every _, member in @members {
    if member.place is :gone(last_reply, _) { layout.is_readable(last_reply) }
  }

  // However many try to join, the quotas hold.
  claim @rooms.size <= @limits.max_matches and @members.size <= 32 * @limits.max_matches
  claim every host: Addr { @tokens_from(host) <= 4 * @limits.max_per_host }
  claim every host: Addr { players_from(host, @rooms, @members) <= @limits.max_per_host }
  claim every method { @limits == old @limits }

  // No method, even one that's added later, can swap a started match for another.
  claim every method {
    every name, before in old @rooms {
      if @rooms.get(name) is some(room) { room.follows(before) }
    }
  }

spec fn Lounge.tokens_from(self, host: Addr) -> Int {
  @members.values().count(member => member.joined_from == host)
}

spec fn players_from(host: Addr, rooms: Rooms, members: Members) -> Int {
  opaque
  members.keys().count(token => is_player_from(host, rooms, members, token))
}

// Whether this token joined from that host, and is waiting for a match or still playing one.
spec fn is_player_from(host: Addr, rooms: Rooms, members: Members, token: Token) -> Bool {
  members.get(token) is some(member)
    and member.joined_from == host
    and member.place is :in_room(name, _)
    and rooms.get(name) is some(room)
    and room.has_in_play(token)
}

// A host's players are no more than they were, and these newcomers.
proof fn gains_only(
  newcomers: [Token],
  host: Addr,
  before: Lounge,
  rooms: Rooms,
  members: Members,
) {
  require every token: Token {
    if is_player_from(host, rooms, members, token) {
      is_player_from(host, before.rooms, before.members, token) or newcomers.has(token)
    }
  }

  claim players_from(host, rooms, members)
    <= players_from(host, before.rooms, before.members) + newcomers.size

  earlier =
    before.members.keys().filter(token => is_player_from(host, before.rooms, before.members, token))
  later = members.keys().filter(token => is_player_from(host, rooms, members, token))
  prove later.all_distinct(token => token)
  prove every token: Token {
    if is_player_from(host, before.rooms, before.members, token) { earlier.has(token) }
  }

  pigeonhole(later, token => token, earlier + newcomers)
}

spec fn Lounge.is_no_fuller_than(self, before: Lounge) -> Bool {
  @members.size <= before.members.size and every host: Addr {
    @tokens_from(host) <= before.tokens_from(host)
      and players_from(host, @rooms, @members) <= players_from(host, before.rooms, before.members)
  }
}

// Why a newcomer is turned away, if they are. It only counts tokens, so it can't give one away.
spec fn Lounge.refusal_for(self, host: Addr, request: Request) -> Refusal? {
  :join(terms) = request else return :not_joined
  match @rooms.get(terms.name) {
    some(room) if room.game is not none => :in_progress
    some(room) if room.terms != terms => :other_terms
    none if @rooms.size >= @limits.max_matches => :relay_full
    _ if @members.size >= 32 * @limits.max_matches => :relay_full
    _ if @tokens_from(host) >= 4 * @limits.max_per_host => :host_full
    _ if players_from(host, @rooms, @members) >= @limits.max_per_host => :host_full
    else => none
  }
}

// Whether this player gives up their seat, if a newcomer is let in on these terms.
spec fn Lounge.is_unseated(self, player: Token, terms: Terms, now: Uptime) -> Bool {
  @members.get(player)?.place is some(:in_room(name, heard_at))
    and name == terms.name
    and now - heard_at > 1s
    and @rooms.get(name)?.tokens.size == terms.players - 1
}

spec fn Lounge.seats_kept(self, terms: Terms, now: Uptime) -> [Token] {
  room = @rooms.get(terms.name) else return []
  room.tokens.filter(player => not @is_unseated(player, terms, now))
}

// Whether this is what has become of a room. It stays open until it's over, and then each of its
// players is left with their own last reply.
spec fn Lounge.holds(self, room: Room, now: Uptime) -> Bool {
  if not room.is_over() { return identical(@rooms.get(room.terms.name), some(room)) }
  not @rooms.has(room.terms.name) and every token in room.tokens {
    @members.get(token)?.place == :gone(room.reply_for(token, now), now)
  }
}

// Whether this is what a member is due: their own seat's reply, or else the last one that they had.
pub spec fn Lounge.owes(self, sent: Outgoing, now: Uptime) -> Bool {
  claim if result { layout.is_readable(sent.reply) }

  member = @members.get(sent.token) else return false
  match member.place {
    :in_room(name, _) => @rooms.get(name) is some(room) and room.owes(sent, now)
    :gone(last_reply, _) => sent.reply == last_reply
  }
}

// Whether this is what a seated member's own room answers to this request of theirs.
pub spec fn Lounge.answers(self, sent: Outgoing, request: Request, now: Uptime) -> Bool {
  claim if result { layout.is_readable(sent.reply) and @knows(sent.token) }

  @members.get(sent.token)?.place is some(:in_room(name, _))
    and @rooms.get(name) is some(room)
    and any limits: ReturnLimits {
      sent.reply == room.answer(sent.token, as_action(request, limits), now)
    }
}

// A seated player's request is handled by their own room, for their own seat.
spec fn Lounge.has_served(
  self,
  before: Lounge,
  token: Token,
  request: Request,
  outbox: Outbox,
  now: Uptime,
) -> Bool {
  member = before.members.get(token) else return true
  :in_room(name, _) = member.place else return true
  room = before.rooms[name]
  action = as_action(request, before.limits_for(member.joined_from))
  any after: Room {
    after.follows(room)
      and after.has_handled(room, token, action, now)
      and outbox.replies.last() == Outgoing { token, reply: after.answer(token, action, now) }
      and @holds(after, now)
  }
}

// A newcomer gets the next seat. If it would be the last, the silent give up theirs first.
spec fn Lounge.has_seated(
  self,
  before: Lounge,
  token: Token,
  host: Addr,
  terms: Terms,
  now: Uptime,
) -> Bool {
  @members.get(token)?.joined_from == host
    and @rooms.get(terms.name) is some(room)
    and room.terms == terms
    and room.tokens == before.seats_kept(terms, now) + [token]
    and (room.game is not some(game) or game.is_new(@limits.history))
}

spec fn as_action(request: Request, limits: ReturnLimits) -> Action {
  match request {
    :join(_) => :repeat_join
    :report(report) => :report(report)
    :leave => :leave
    :fetch(tick) => :fetch(tick)
    :rejoin(turns_run) => :rejoin(turns_run, limits)
    :stop_waiting(turns_received) => :stop_waiting(turns_received)
  }
}

// A return counts toward the address that the player joined from.
spec fn Lounge.limits_for(self, host: Addr) -> ReturnLimits {
  ReturnLimits {
    max_returns: @limits.max_returns,
    is_host_full: players_from(host, @rooms, @members) >= @limits.max_per_host,
  }
}

pub fn Lounge.new(limits: Limits) -> Lounge { Lounge { limits } }

pub fn Lounge.knows(self, token: Token) -> Bool { @members.has(token) }

// `host` is the computer that the request came from.
pub fn Lounge.handle(
  edit self,
  token: Token,
  host: Addr,
  request: Request,
  now: Uptime,
  edit outbox: Outbox,
) {
  claim never panics

  claim @has_served(old self, token, request, outbox, now)

  // A newcomer is seated whenever there's room for them, and otherwise changes nothing.
  claim if not (old self).knows(token) {
    match (old self).refusal_for(host, request) {
      none => request is :join(terms) and @has_seated(old self, token, host, terms, now)
      some(refusal) => identical(self, old self)
        and outbox.replies == old outbox.replies + [Outgoing { token, reply: :refused(refusal) }]
    }
  }

  // A match never starts with someone who has been silent for more than a second.
  claim every name, room in @rooms {
    if room.game is not none and (old @rooms).get(name)?.game is none {
      every player in room.tokens {
        @members.get(player)?.place is some(:in_room(_, heard_at)) and now - heard_at <= 1s
      }
    }
  }

  // No other room is touched, unless it hasn't started and a newcomer asks to join it.
  claim every name, room in old @rooms {
    is_joined = not (old self).knows(token) and room.game is none and request == :join(room.terms)
    room.tokens.has(token) or is_joined or identical(@rooms.get(name), some(room))
  }

  // A player is heard from whenever they send a request, and never when someone else does.
  claim if @members.get(token)?.place is some(:in_room(_, heard_at)) { heard_at == now }
  claim every other, member in @members {
    other == token
      or identical((old @members).get(other), some(member))
      or (member.place is :gone(_, _)
        and (old @members).get(other)?.place is some(:in_room(name, _))
        and not @rooms.has(name))
  }

  // Just those who are unseated are forgotten, so that they may join again.
  claim every other, _ in old @members {
    @knows(other)
      != (not (old self).knows(token)
        and request is :join(terms)
        and (old self).refusal_for(host, request) is none
        and (old self).is_unseated(other, terms, now))
  }

  // The asker is always answered. If they aren't a member, that's a refusal, and all that's sent.
  claim outbox.adds_reply_to(old outbox, token)
  claim outbox.adds_only(old outbox, sent => if @knows(token) {
    @owes(sent, now) or (sent.token == token and @answers(sent, request, now))
  } else {
    sent.token == token and sent.reply is :refused(_)
  })

  claim outbox.notes_only(
    old outbox,
    notice => @knows(token) and (notice.player is not some(player) or @knows(player)),
  )

  // While a token that has left is remembered, its late requests change nothing.
  claim if (old @members).get(token)?.place is some(:gone(_, _)) { identical(self, old self) }

  member = @members.get(token) else {
    :join(terms) = request else return outbox.send(token, :refused(:not_joined))
    return @admit(token, host, terms, now, edit outbox)
  }

  match member.place {
    :gone(last_reply, _) => outbox.send(token, last_reply)
    :in_room(name, _) => @serve(token, member.joined_from, name, request, now, edit outbox)
  }
}

// Handles the request of a player who joined from `host`, and has a seat in the room of this name.
fn Lounge.serve(
  edit self,
  token: Token,
  host: Addr,
  name: MatchName,
  request: Request,
  now: Uptime,
  edit outbox: Outbox,
) {
  proved require @members.get(token) is some(member)
    and member.joined_from == host
    and member.place is :in_room(at, _)
    and at == name

  claim @has_served(old self, token, request, outbox, now)
  claim every other: Token { @knows(other) == (old self).knows(other) }
  claim outbox.adds_only(
    old outbox,
    sent => @owes(sent, now) or (sent.token == token and @answers(sent, request, now)),
  )
  claim outbox.notes_only(old outbox, notice => notice.player is not some(player) or @knows(player))

  claim every other: MatchName {
    other == name or identical(@rooms.get(other), (old @rooms).get(other))
  }

  claim if @members.get(token)?.place is some(:in_room(_, heard_at)) { heard_at == now }
  claim every other, member in @members {
    other == token
      or identical((old @members).get(other), some(member))
      or (member.place is :gone(_, _)
        and (old @rooms)[name].tokens.has(other)
        and not @rooms.has(name))
  }

  action = @action_for(request, host)
  edit room = @rooms.get(name) else panic("a member's room is open")
  room.handle(token, action, now, edit outbox)
  edit member = @members.get(token) else panic("a seated player is a member")
  if not room.tokens.has(token) {
    member.place = :gone(room.reply_for(token, now), now)
  } else if edit member.place is :in_room(_, heard_at) {
    heard_at = now
  }

  spec after = room
  prove every any_host: Addr {
    players_from(any_host, @rooms, @members) <= @limits.max_per_host
  } by {
    gains_only(
      if action.may_return() and any_host == host { [token] } else { [] },
      any_host,
      old self,
      @rooms,
      @members,
    )
  }

  prove outbox.notes_only(
    old outbox,
    notice => notice.player is not some(player) or after.tokens.has(player),
  )
  prove every player in after.tokens { (old self).knows(player) }
  @close_if_over(name, now)
  prove @holds(after, now)
}

// `host` is the computer that the player joined from. Counting its players takes a search, which
// only a rejoin pays for.
fn Lounge.action_for(self, request: Request, host: Addr) -> Action {
  from request
  claim result == as_action(request, @limits_for(host))

  match request {
    :join(_) => :repeat_join
    :report(report) => :report(report)
    :leave => :leave
    :fetch(tick) => :fetch(tick)
    :rejoin(turns_run) => :rejoin(turns_run, ReturnLimits {
      max_returns: @limits.max_returns,
      is_host_full: @is_host_full(host),
    })
    :stop_waiting(turns_received) => :stop_waiting(turns_received)
  }
}

fn Lounge.admit(
  edit self,
  token: Token,
  host: Addr,
  terms: Terms,
  now: Uptime,
  edit outbox: Outbox,
) {
  proved require not @members.has(token)
  claim outbox.adds_only(old outbox, sent => if @knows(token) {
    @owes(sent, now)
  } else {
    sent.token == token and sent.reply is :refused(_)
  })

  claim outbox.notes_only(
    old outbox,
    notice => @knows(token) and (notice.player is not some(player) or @knows(player)),
  )

  if @refusal(host, terms) is some(refusal) { return outbox.send(token, :refused(refusal)) }
  @unseat_silent(terms, now)
  spec swept = self
  @members[token] = Member { joined_from: host, place: :in_room(terms.name, now) }
  @rooms.get_or_insert(terms.name, Room.new(terms)).admit(token, @limits.history, now, edit outbox)
  prove every any_host: Addr {
    players_from(any_host, @rooms, @members) <= @limits.max_per_host
  } by {
    gains_only(if any_host == host { [token] } else { [] }, any_host, swept, @rooms, @members)
  }
}

// If the next seat would start the match, the silent give up theirs.
fn Lounge.unseat_silent(edit self, terms: Terms, now: Uptime) {
  proved require @rooms.get(terms.name)?.refusal(terms) is none

  claim @rooms.get(terms.name)?.refusal(terms) is none
  claim (@rooms.get(terms.name)?.tokens else []) == (old self).seats_kept(terms, now)
  claim @is_no_fuller_than(old self)
  claim @rooms.has(terms.name) or @rooms.size < old @rooms.size or identical(self, old self)
  claim every other: MatchName {
    other == terms.name or identical(@rooms.get(other), (old @rooms).get(other))
  }

  claim every token: Token {
    is_unseated = (old self).is_unseated(token, terms, now)
    identical(@members.get(token), if is_unseated { none } else { (old @members).get(token) })
  }

  room = @rooms.get(terms.name) else return
  if room.tokens.size != terms.players - 1 { return }
  silent = @silent_players(room, now, silence => silence > max_silence_at_start)
  prove every token: Token { silent.has(token) == @is_unseated(token, terms, now) }
  prove room.tokens.filter(token => not silent.has(token)) == @seats_kept(terms, now)
  @unseat(terms.name, silent, now)
}

// Frees these players' seats in a match that hasn't started. They're forgotten, and may join again.
fn Lounge.unseat(edit self, name: MatchName, players: [Token], now: Uptime) {
  proved require @rooms.get(name) is some(room) and room.game is none
  proved require every token in players { @rooms[name].tokens.has(token) }

  spec before = (old @rooms)[name]
  claim any after: Room {
    after.follows(before)
      and after.game is none
      and after.tokens == before.tokens.filter(token => not players.has(token))
      and @holds(after, now)
  }

  claim @is_no_fuller_than(old self) and (@rooms.has(name) or @rooms.size < old @rooms.size)
  claim every other: MatchName {
    other == name or identical(@rooms.get(other), (old @rooms).get(other))
  }

  claim every token: Token {
    identical(
      @members.get(token),
      if players.has(token) { none } else { (old @members).get(token) },
    )
  }

  edit room = @rooms.get(name) else panic("a seated player's room is open")
  room.unseat(players)
  for at, token in players {
    invariant @members.size <= old @members.size
    invariant every host: Addr {
      @members.values().count(member => member.joined_from == host) <= (old self).tokens_from(host)
    }

    invariant every other: Token {
      identical(
        @members.get(other),
        if players[..at].has(other) { none } else { (old @members).get(other) },
      )
    }

    _ = @members.swap_remove(token)
  }

  prove every host: Addr {
    players_from(host, @rooms, @members) <= players_from(host, old @rooms, old @members)
  } by {
    gains_only([], host, old self, @rooms, @members)
  }

  @close_if_over(name, now)
}

// The room's players whose silence has lasted too long.
fn Lounge.silent_players(
  self,
  room: Room,
  now: Uptime,
  is_too_long: fn(Duration) -> Bool,
) -> List<Token> {
  room.tokens.filter(token => {
    member = @members.get(token) else panic("a seated player is a member")
    member.place is :in_room(_, heard_at) and is_too_long(now - heard_at)
  })
}

// Tokens that are only remembered have quotas too, or joining and leaving could fill the relay's
// memory.
fn Lounge.refusal(self, host: Addr, terms: Terms) -> Refusal? {
  claim result == @refusal_for(host, :join(terms))

  if @rooms.get(terms.name) is some(room) {
    if room.refusal(terms) is some(refusal) { return refusal }
  } else if @rooms.size >= @limits.max_matches {
    return :relay_full
  }

  if @members.size >= @limits.max_matches * members_per_match { return :relay_full }
  tokens = @members.count((_, member) => member.joined_from == host)
  if tokens >= @limits.max_per_host * members_per_player { return :host_full }
  if @is_host_full(host) { :host_full } else { none }
}

fn Lounge.is_host_full(self, host: Addr) -> Bool {
  claim result == (players_from(host, @rooms, @members) >= @limits.max_per_host)

  players =
    @members.count((token, member) => member.joined_from == host and @is_in_play(token, member))
  players >= @limits.max_per_host
}

// A retired player stays in their room until its match ends, so only the room can tell.
fn Lounge.is_in_play(self, token: Token, member: Member) -> Bool {
  :in_room(name, _) = member.place else return false
  room = @rooms.get(name) else panic("a member's room is open")
  room.is_in_play(token)
}

// Deals with whoever has run out of time. Call it several times a second.
pub fn Lounge.sweep(edit self, now: Uptime, edit outbox: Outbox) {
  claim never panics
  spec timeout = old @limits.timeout
  claim every _, room in old @rooms {
    @has_swept(room, (old self).silent_in(room, timeout, now), timeout, now)
  }

  claim every name, _ in @rooms { (old @rooms).has(name) }
  claim every token: Token {
    if @knows(token) { (old self).knows(token) }
  }

  claim outbox.adds_only(old outbox, sent => @owes(sent, now))
  claim outbox.notes_only(old outbox, notice => notice.player is not some(player) or @knows(player))

  // A sweep hears from nobody, and forgets a departed player only after 30 s.
  claim every token, member in @members {
    member.place is :gone(_, _) or identical((old @members).get(token), some(member))
  }

  claim every token, member in old @members {
    if member.place is :gone(_, at) {
      identical(@members.get(token), if now - at < 30s { some(member) } else { none })
    }
  }

  names = @rooms.keys()
  for done, name in names {
    invariant every other, _ in @rooms { (old @rooms).has(other) }
    invariant every token: Token {
      if @knows(token) { (old self).knows(token) }
    }

    invariant outbox.notes_only(
      old outbox,
      notice => notice.player is not some(player) or @will_keep(player, now),
    )
    invariant outbox.adds_only(old outbox, sent => any earlier in names[..done] {
      @has_sent_from((old @rooms)[earlier], sent, now)
    })

    invariant every later in names[done..] { identical(@rooms.get(later), (old @rooms).get(later)) }
    invariant every later in names[done..] {
      every token in (old @rooms)[later].tokens {
        identical(@members.get(token), (old @members).get(token))
      }
    }

    invariant every earlier in names[..done] {
      room = (old @rooms)[earlier]
      @has_swept(room, (old self).silent_in(room, timeout, now), timeout, now)
    }

    invariant every token, member in @members {
      member.place is :gone(_, _) or identical((old @members).get(token), some(member))
    }

    invariant every token, member in old @members {
      if member.place is :gone(_, _) { identical(@members.get(token), some(member)) }
    }

    // Sweeping one room changes neither who is silent in this one, nor what became of the others.
    spec before = self
    prove every token in @rooms[name].tokens {
      identical(@members.get(token), (old @members).get(token))
    }

    @sweep_room(name, now, edit outbox)
    prove every room: Room {
      if room.terms.name != name and before.holds(room, now) { @holds(room, now) }
    }
  }

  // Those whose rooms have just closed aren't forgotten yet.
  spec swept = self
  prove every _, room in old @rooms {
    @has_swept(room, (old self).silent_in(room, timeout, now), timeout, now)
  }

  @members.retain((_, member) => not (member.place is :gone(_, at) and now - at >= memory_span))
  prove every host: Addr { players_from(host, @rooms, @members) <= @limits.max_per_host } by {
    gains_only([], host, swept, @rooms, @members)
  }

  prove every room: Room {
    if swept.holds(room, now) { @holds(room, now) }
  }
}

// The players in this room who haven't been heard from for the whole timeout.
spec fn Lounge.silent_in(self, room: Room, timeout: Duration, now: Uptime) -> [Token] {
  room.tokens.filter(
    token => @members.get(token)?.place is some(:in_room(_, heard_at)) and now - heard_at >= timeout
  )
}

spec fn Lounge.has_swept(
  self,
  before: Room,
  silent: [Token],
  timeout: Duration,
  now: Uptime,
) -> Bool {
  any after: Room {
    after.follows(before) and after.has_swept(before, silent, timeout, now) and @holds(after, now)
  }
}

// Whether this is due to one of that room's players, and will be when the sweep ends.
spec fn Lounge.has_sent_from(self, room: Room, sent: Outgoing, now: Uptime) -> Bool {
  room.tokens.has(sent.token)
    and @owes(sent, now)
    and (@members.get(sent.token)?.place is not some(:gone(_, at)) or at == now)
}

// Whether this member outlasts the sweep, as one does whose match has started or has just ended.
spec fn Lounge.will_keep(self, token: Token, now: Uptime) -> Bool {
  member = @members.get(token) else return false
  match member.place {
    :in_room(name, _) => @rooms.get(name)?.game is not none
    :gone(_, at) => at == now
  }
}

fn Lounge.sweep_room(edit self, name: MatchName, now: Uptime, edit outbox: Outbox) {
  proved require @rooms.has(name)
  spec before = (old @rooms)[name]
  spec timeout = old @limits.timeout
  claim @has_swept(before, (old self).silent_in(before, timeout, now), timeout, now)
  claim outbox.adds_only(old outbox, sent => @has_sent_from(before, sent, now))
  claim outbox.notes_only(
    old outbox,
    notice => notice.player is not some(player) or @will_keep(player, now),
  )
  claim every token: Token {
    if (old self).will_keep(token, now) { @will_keep(token, now) }
  }

  // Whoever times out before the start is forgotten, and nobody is told.
  claim if before.game is none {
    identical(outbox, old outbox)
      and every token in (old self).silent_in(before, timeout, now) { not @knows(token) }
  }

  claim every other: MatchName {
    other == name or identical(@rooms.get(other), (old @rooms).get(other))
  }

  claim every token: Token {
    identical(@members.get(token), (old @members).get(token))
      or (before.tokens.has(token) and @members.get(token)?.place is not some(:in_room(_, _)))
  }

  room = @rooms.get(name) else panic("only the room that's being swept is closed")
  silent = @silent_players(room, now, silence => silence >= @limits.timeout)
  if room.game is none { return @unseat(name, silent, now) }

  @rooms[name].sweep(silent, @limits.timeout, now, edit outbox)
  spec after = @rooms[name]
  prove every token: Token {
    if after.has_in_play(token) { before.has_in_play(token) }
  }

  prove every host: Addr {
    players_from(host, @rooms, @members) <= players_from(host, old @rooms, old @members)
  } by {
    gains_only([], host, old self, @rooms, @members)
  }

  @close_if_over(name, now)
}

// Closing a room frees its name for a rematch.
fn Lounge.close_if_over(edit self, name: MatchName, now: Uptime) {
  proved require @rooms.has(name)
  claim every other: MatchName {
    other == name or identical(@rooms.get(other), (old @rooms).get(other))
  }

  claim @holds((old @rooms)[name], now)
  claim @is_no_fuller_than(old self) and (@rooms.has(name) or @rooms.size < old @rooms.size)
  claim every token: Token { @knows(token) == (old self).knows(token) }
  claim every token: Token {
    identical(@members.get(token), (old @members).get(token))
      or ((old @rooms)[name].tokens.has(token) and not @rooms.has(name))
  }

  room = @rooms.get(name) else panic("a room is closed only once")
  if not room.is_over() { return }
  for at, token in room.tokens {
    invariant identical(@rooms, old @rooms)
    invariant every other: Token {
      if room.tokens[..at].has(other) {
        @members.get(other)?.place == :gone(room.reply_for(other, now), now)
      } else {
        identical(@members.get(other), (old @members).get(other))
      }
    }

    edit member = @members.get(token) else panic("a seated player is a member")
    member.place = :gone(room.reply_for(token, now), now)
  }

  _ = @rooms.swap_remove(name)
  prove every host: Addr {
    players_from(host, @rooms, @members) <= players_from(host, old @rooms, old @members)
  } by {
    gains_only([], host, old self, @rooms, @members)
  }
}
