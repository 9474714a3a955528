// A match that has started: what each report does to it, and who is told what.
import ./lockstep { Lockstep }
import ./messages { Reply, Report, Update }
import ./terms { Terms }

pub type Game { lockstep: Lockstep }

pub fn Game.new(terms: Terms) -> Game { Game { lockstep: Lockstep.new(terms.players) } }

// Returns whether any turn was published. A report that breaks the protocol changes nothing.
pub fn Game.receive(edit self, seat: Size, report: Report) -> Bool {
  if not @lockstep.can_accept(seat, report.turns_received, report.inputs) { return false }
  @lockstep.accept(seat, report.turns_received, report.inputs)
  published = @lockstep.turns.end
  while @lockstep.publish_next() {}
  @lockstep.turns.end > published
}

pub fn Game.reply_for(self, seat: Size) -> Reply {
  :update(Update {
    seat: u8(seat),
    players: @lockstep.seats.size,
    inputs_received: @lockstep.seats[seat].inputs.end,
    turns: @lockstep.turns_for(seat),
  })
}
