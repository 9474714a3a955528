// Every match that the relay hosts, and who is in each.
import ./messages { Outgoing, Refusal, Reply, Request, Token }
import ./terms { MatchName, Terms }

// A player's seat is their position in `tokens`.
type Room { terms: Terms, tokens: List<Token> = [] }

pub type Lounge { rooms: Map<MatchName, Room> = Map(), members: Map<Token, MatchName> = Map() }

// What the lounge wants sent.
pub data Outbox { replies: List<Outgoing> = [] }

fn Outbox.send(edit self, token: Token, take reply: Reply) {
  @replies.push(Outgoing { token, reply })
}

pub fn Lounge.new() -> Lounge { Lounge {} }

pub fn Lounge.handle(edit self, token: Token, request: Request, edit outbox: Outbox) {
  if not @members.has(token) {
    :join(terms) = request
    if @refusal(terms) is some(refusal) { return outbox.send(token, :refused(refusal)) }
    @rooms.get_or_insert(terms.name, Room { terms }).tokens.push(token)
    @members[token] = terms.name
  }

  room = @rooms[@members[token]]
  outbox.send(token, :waiting(u8(room.tokens.size), room.terms.players))
}

fn Lounge.refusal(self, terms: Terms) -> Refusal? {
  room = try @rooms.get(terms.name)
  if room.tokens.size == room.terms.players { return :in_progress }
  if room.terms != terms { :other_terms } else { none }
}
