// What the rules want done in the outside world, which they can't reach themselves.
import ./events { Event }
import ./messages { Outgoing, Reply, Token }
import ./terms { MatchName }

// `player` is whoever the event is about.
pub data Notice { name: MatchName, event: Event, player: Token? }

pub data Outbox { replies: List<Outgoing> = [], notices: List<Notice> = [] }

pub fn Outbox.send(edit self, token: Token, take reply: Reply) {
  @replies.push(Outgoing { token, reply })
}
