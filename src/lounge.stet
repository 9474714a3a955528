// Every match that the relay hosts, and who is in each. Here and in the modules below, `now` is how
// long the relay has been running.
import ./game { Game }
import ./messages { Outgoing, Refusal, Reply, Request, Token }
import ./terms { MatchName, Terms }

// A player's seat is their position in `tokens`. The game starts when every seat is taken.
type Room { terms: Terms, tokens: List<Token> = [], game: Game? = none }

pub type Lounge { rooms: Map<MatchName, Room> = Map(), members: Map<Token, MatchName> = Map() }

// What the lounge wants sent.
pub data Outbox { replies: List<Outgoing> = [] }

fn Outbox.send(edit self, token: Token, take reply: Reply) {
  @replies.push(Outgoing { token, reply })
}

pub fn Lounge.new() -> Lounge { Lounge {} }

// Any request gets the player's latest status as its reply.
pub fn Lounge.handle(
  edit self,
  token: Token,
  request: Request,
  now: Duration,
  edit outbox: Outbox,
) {
  name = @members.get(token) else {
    :join(terms) = request else return outbox.send(token, :refused(:not_joined))
    return @admit(token, terms, now, edit outbox)
  }

  edit room = @rooms[name]
  seat = room.tokens.find(token) else panic("a member is in their room")
  if request is :report(report)
      and edit room.game is some(game)
      and game.receive(seat, report, now) {
    return room.tell_everyone(now, edit outbox)
  }

  room.tell(seat, now, edit outbox)
}

pub fn Lounge.knows(self, token: Token) -> Bool { @members.has(token) }

fn Lounge.admit(edit self, token: Token, terms: Terms, now: Duration, edit outbox: Outbox) {
  if @refusal(terms) is some(refusal) { return outbox.send(token, :refused(refusal)) }
  @members[token] = terms.name
  edit room = @rooms.get_or_insert(terms.name, Room { terms })
  room.tokens.push(token)
  if room.tokens.size < terms.players { return room.tell(room.tokens.size - 1, now, edit outbox) }
  room.game = Game.new(terms, now)
  room.tell_everyone(now, edit outbox)
}

fn Lounge.refusal(self, terms: Terms) -> Refusal? {
  room = try @rooms.get(terms.name)
  if room.game is not none { return :in_progress }
  if room.terms != terms { :other_terms } else { none }
}

fn Room.tell(self, seat: Size, now: Duration, edit outbox: Outbox) {
  reply = @game?.reply_for(seat, now) else :waiting(u8(@tokens.size), @terms.players)
  outbox.send(@tokens[seat], reply)
}

fn Room.tell_everyone(self, now: Duration, edit outbox: Outbox) {
  for seat in 0..@tokens.size { @tell(seat, now, edit outbox) }
}
