// A player's half of the datagram format: it writes requests and reads replies.
import cursor { Cursor }
import /src/messages { Finding, Incoming, Outgoing, Reason, Refusal, Reply, Update, Verdicts }
import /src/terms { PlayerCount }
import /src/turn { Buttons, Delay, Run, Turn }
import /src/wire { Kind, Malformed }

pub fn encode(incoming: Incoming) -> List<u8> {
  kind: Kind = match incoming.request {
    :join(_) => :join
    :report(_) => :report
    :leave => :leave
  }

  var bytes = wire.header(kind, incoming.token) + incoming.cookie
  match incoming.request {
    :join(terms) => {
      bytes.extend([u8(terms.players), u8(terms.tick_rate), u8(terms.name.size)])
      bytes.extend(terms.name)
    }
    :report(report) => {
      bytes.put_be64(u64(report.echo.micros()))
      bytes.put_be32(u32(report.turns_received))
      put_run(edit bytes, report.inputs, (edit out, buttons) => out.put_be32(buttons))
      put_run(edit bytes, report.fingerprints, (edit out, hash) => out.put_be64(hash))
    }
    :leave => {}
  }

  bytes
}

fn put_run<T>(edit bytes: List<u8>, run: Run<T>, put_item: fn(edit List<u8>, T)) {
  bytes.put_be32(u32(run.first))
  bytes.push(u8(run.items.size))
  for item in run.items { put_item(edit bytes, item) }
}

pub fn decode(datagram: [u8]) -> Outgoing {
  var input = cursor.new(datagram)
  (kind, token) = wire.read_header(edit input)
  reply: Reply = match kind {
    :challenge => :challenge(wire.read_cookie(edit input))
    :waiting => :waiting(input.u8(), read_players(edit input))
    :update => :update(read_update(edit input))
    :retired => {
      code = input.u8()
      reason = Reason.all.first_where(known => known.code == code) else fail Malformed {}
      :retired(reason, input.be32(), read_verdicts(edit input))
    }
    :refused => {
      code = input.u8()
      :refused(Refusal.all.first_where(known => known.code == code) else fail Malformed {})
    }
    :join | :report | :leave => fail Malformed {}
  }

  if not input.is_at_end() { fail Malformed {} }
  Outgoing { token, reply }
}

fn read_players(edit input: Cursor) -> PlayerCount {
  PlayerCount.of(input.u8()) else fail Malformed {}
}

fn read_update(edit input: Cursor) -> Update {
  seat = input.u8()
  players = read_players(edit input)
  Update {
    seat,
    players,
    stamp: wire.read_stamp(edit input),
    inputs_received: input.be32(),
    fingerprints_received: input.be32(),
    verdicts: read_verdicts(edit input),
    turns: read_turns(edit input, players),
  }
}

fn read_verdicts(edit input: Cursor) -> Verdicts {
  checked = input.be32()
  var findings = List<Finding>()
  for _ in 0..input.u8() {
    seat = input.u8()
    tick = input.be32()
    findings.push(if seat == wire.nobody { :split(tick) } else { :drifted(seat, tick) })
  }

  Verdicts { checked, findings }
}

fn read_turns(edit input: Cursor, players: PlayerCount) -> Run<Turn> {
  (first, count) = wire.read_run_head(edit input)
  var items = List<Turn>()
  for _ in 0..count { items.push(read_turn(edit input, players)) }
  Run { first, items }
}

fn read_turn(edit input: Cursor, players: PlayerCount) -> Turn {
  delay = Delay.of(input.u8()) else fail Malformed {}
  present = input.u8()
  var inputs = List<Buttons?>()
  for seat in 0..players {
    inputs.push(if ((present >> seat) & 1) == 1 { input.be32() } else { none })
  }

  Turn { delay, inputs }
}
