// A match that has started: what each report does to it, and who is told what.
import ./delay { Governor, Link }
import ./lockstep { Lockstep }
import ./messages { Reply, Report, Update }
import ./terms { Terms, TickRate }
import ./turn { Delay }

pub type Game { tick_rate: TickRate, lockstep: Lockstep, links: List<Link>, governor: Governor }

pub fn Game.new(terms: Terms, now: Duration) -> Game {
  Game {
    tick_rate: terms.tick_rate,
    lockstep: Lockstep.new(terms.players),
    links: List.filled(terms.players, Link.new(now)),
    governor: Governor.new(now),
  }
}

// Returns whether any turn was published. A report that breaks the protocol changes nothing.
pub fn Game.receive(edit self, seat: Size, report: Report, now: Duration) -> Bool {
  if not @lockstep.can_accept(seat, report.turns_received, report.inputs) { return false }
  @lockstep.accept(seat, report.turns_received, report.inputs)
  @links[seat].hear_echo(report.echo, now)
  @governor.adjust(@needed_delay(), now)

  published = @lockstep.turns.end
  while @lockstep.publish_next(@governor.delay) {}
  @lockstep.turns.end > published
}

fn Game.needed_delay(self) -> Delay {
  var needed: Delay = 1
  for link in @links { needed = max(needed, link.needed_delay(@tick_rate)) }
  needed
}

pub fn Game.reply_for(self, seat: Size, now: Duration) -> Reply {
  :update(Update {
    seat: u8(seat),
    players: @lockstep.seats.size,
    stamp: now,
    inputs_received: @lockstep.seats[seat].inputs.end,
    turns: @lockstep.turns_for(seat),
  })
}
