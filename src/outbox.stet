// What the rules want done in the outside world, which they can't reach themselves.
import ./messages { Outgoing, Reply, Token }

pub data Outbox { replies: List<Outgoing> = [] }

pub fn Outbox.send(edit self, token: Token, take reply: Reply) {
  @replies.push(Outgoing { token, reply })
}
