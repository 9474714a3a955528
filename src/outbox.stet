// What the rules want done in the outside world, which they can't reach themselves.
import ./events { Event }
import ./messages { Outgoing, Reply, Token }
import ./terms { MatchName }

// `player` is whoever the event is about.
pub data Notice { name: MatchName, event: Event, player: Token? }

pub data Outbox { replies: List<Outgoing> = [], notices: List<Notice> = [] }

// Whether `is_right` is true of each reply that has been added, and no earlier one has changed.
pub spec fn Outbox.adds_only(self, before: Outbox, is_right: fn(Outgoing) -> Bool) -> Bool {
  before.replies.is_prefix_of(@replies)
    and every at in before.replies.size..@replies.size { is_right(@replies[at]) }
}

pub spec fn Outbox.notes_only(self, before: Outbox, is_right: fn(Notice) -> Bool) -> Bool {
  before.notices.is_prefix_of(@notices)
    and every at in before.notices.size..@notices.size { is_right(@notices[at]) }
}

pub spec fn Outbox.adds_reply_to(self, before: Outbox, token: Token) -> Bool {
  any at in before.replies.size..@replies.size { @replies[at].token == token }
}

pub fn Outbox.send(edit self, token: Token, take reply: Reply) {
  @replies.push(Outgoing { token, reply })
}
