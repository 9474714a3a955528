// A player's half of the datagram format: it writes requests and reads replies.
import cursor { Cursor }
import /src/layout
import /src/messages {
  Excerpt, Finding, Incoming, Outgoing, Reason, Refusal, Reply, Update, Verdicts,
}
import /src/terms { PlayerCount, max_players }
import /src/turn { Buttons, Delay, Run, Turn }
import /src/wire { Kind, Malformed }

pub fn encode(incoming: Incoming) -> List<u8> {
  kind: Kind = match incoming.request {
    :join(_) => :join
    :report(_) => :report
    :leave => :leave
    :fetch(_) => :fetch
    :rejoin(_) => :rejoin
    :stop_waiting(_) => :stop_waiting
  }

  var bytes = wire.header(kind, incoming.token) + incoming.cookie
  match incoming.request {
    :join(terms) => {
      bytes.extend([u8(terms.players), u8(terms.tick_rate), u8(terms.name.size)])
      bytes.extend(terms.name)
    }
    :report(report) => {
      bytes.put_be64(u64(report.echo.micros()))
      bytes.put_be32(u32(report.turns_received))
      put_run(edit bytes, report.inputs, (edit out, buttons) => out.put_be32(buttons))
      put_run(edit bytes, report.fingerprints, (edit out, hash) => out.put_be64(hash))
    }
    :leave => {}
    :fetch(tick) | :rejoin(tick) | :stop_waiting(tick) => bytes.put_be32(u32(tick))
  }

  bytes
}

fn put_run<T>(edit bytes: List<u8>, run: Run<T>, put_item: fn(edit List<u8>, T)) {
  bytes.put_be32(u32(run.first))
  bytes.push(u8(run.items.size))
  for item in run.items { put_item(edit bytes, item) }
}

// A player reads just what the relay meant to send.
pub proof fn reads_back(outgoing: Outgoing) {
  require layout.is_readable(outgoing.reply)
  claim decode(wire.encode(outgoing)) == outgoing
}

pub fn decode(datagram: [u8]) -> Outgoing {
  claim every outgoing: Outgoing {
    if layout.is_readable(outgoing.reply) and datagram == layout.reply_bytes(outgoing) {
      succeeds and result == outgoing
    }
  }

  var input = cursor.new(datagram)
  (kind, token) = wire.read_header(edit input)
  reply: Reply = match kind {
    :challenge => :challenge(wire.read_cookie(edit input))
    :waiting => :waiting(input.u8(), read_players(edit input))
    :update => :update(read_update(edit input))
    :retired => {
      code = input.u8()
      reason = Reason.all.first_where(known => known.code == code) else fail Malformed {}
      :retired(reason, input.be32(), read_verdicts(edit input))
    }
    :refused => {
      code = input.u8()
      :refused(Refusal.all.first_where(known => known.code == code) else fail Malformed {})
    }
    :history => :history(read_excerpt(edit input))
    :join | :report | :leave | :fetch | :rejoin | :stop_waiting => fail Malformed {}
  }

  if not input.is_at_end() { fail Malformed {} }
  Outgoing { token, reply }
}

fn read_players(edit input: Cursor) -> PlayerCount {
  PlayerCount.of(input.u8()) else fail Malformed {}
}

fn read_update(edit input: Cursor) -> Update {
  claim every update: Update {
    if layout.is_readable(:update(update))
        and (old input.rest).starts_with(layout.update_bytes(update)) {
      succeeds and result == update and old input.rest == layout.update_bytes(update) + input.rest
    }
  }

  seat = input.u8()
  players = read_players(edit input)
  Update {
    seat,
    players,
    stamp: wire.read_stamp(edit input),
    inputs_received: input.be32(),
    fingerprints_received: input.be32(),
    verdicts: read_verdicts(edit input),
    turns: read_turns(edit input, players),
  }
}

fn read_excerpt(edit input: Cursor) -> Excerpt {
  claim every excerpt: Excerpt {
    if layout.is_readable(:history(excerpt))
        and (old input.rest).starts_with(layout.excerpt_bytes(excerpt)) {
      succeeds
        and result == excerpt
        and old input.rest == layout.excerpt_bytes(excerpt) + input.rest
    }
  }

  seat = input.u8()
  players = read_players(edit input)
  Excerpt {
    seat,
    players,
    oldest: input.be32(),
    published: input.be32(),
    turns: read_turns(edit input, players),
  }
}

fn read_verdicts(edit input: Cursor) -> Verdicts {
  claim every verdicts: Verdicts {
    if layout.names_seats(verdicts)
        and (old input.rest).starts_with(layout.verdicts_bytes(verdicts)) {
      succeeds
        and result == verdicts
        and old input.rest == layout.verdicts_bytes(verdicts) + input.rest
    }
  }

  checked = input.be32()
  count = input.u8()
  if count > max_players + 1 { fail Malformed {} }
  var findings = List<Finding>()
  for at in 0..Int(count) {
    invariant every verdicts: Verdicts {
      if layout.names_seats(verdicts)
          and (old input.rest).starts_with(layout.verdicts_bytes(verdicts)) {
        checked == verdicts.checked
          and count == verdicts.findings.size
          and findings == verdicts.findings[..at]
          and old input.rest
            == big_endian_bytes(checked, 4)
              + [count]
              + verdicts.findings[..at].flat_map(layout.finding_bytes)
              + input.rest
      }
    }

    findings.push(read_finding(edit input))
  }

  Verdicts { checked, findings }
}

fn read_finding(edit input: Cursor) -> Finding {
  claim every finding: Finding {
    if finding is not :drifted(255, _)
        and (old input.rest).starts_with(layout.finding_bytes(finding)) {
      succeeds
        and result == finding
        and old input.rest == layout.finding_bytes(finding) + input.rest
    }
  }

  seat = input.u8()
  tick = input.be32()
  if seat == wire.nobody { :split(tick) } else { :drifted(seat, tick) }
}

fn read_turns(edit input: Cursor, players: PlayerCount) -> Run<Turn> {
  claim every turns: Run<Turn> {
    if layout.has_seats(turns, players)
        and (old input.rest).starts_with(layout.turns_bytes(turns)) {
      succeeds and result == turns and old input.rest == layout.turns_bytes(turns) + input.rest
    }
  }

  (first, count) = wire.read_run_head(edit input)
  var items = List<Turn>()
  for at in 0..count {
    invariant every turns: Run<Turn> {
      if layout.has_seats(turns, players)
          and (old input.rest).starts_with(layout.turns_bytes(turns)) {
        first == turns.first
          and count == turns.items.size
          and items == turns.items[..at]
          and old input.rest
            == layout.run_head_bytes(first, count)
              + turns.items[..at].flat_map(layout.turn_bytes)
              + input.rest
      }
    }

    items.push(read_turn(edit input, players))
  }

  Run { first, items }
}

fn read_turn(edit input: Cursor, players: PlayerCount) -> Turn {
  claim every turn: Turn {
    if turn.inputs.size == players and (old input.rest).starts_with(layout.turn_bytes(turn)) {
      succeeds and result == turn and old input.rest == layout.turn_bytes(turn) + input.rest
    }
  }

  delay = Delay.of(input.u8()) else fail Malformed {}
  present = input.u8()
  var inputs = List<Buttons?>()
  for seat in 0..players {
    invariant every turn: Turn {
      if turn.inputs.size == players and (old input.rest).starts_with(layout.turn_bytes(turn)) {
        delay == turn.delay
          and present == layout.presence(turn.inputs)
          and inputs == turn.inputs[..seat]
          and old input.rest
            == [u8(delay), present] + turn.inputs[..seat].flat_map(layout.input_bytes) + input.rest
      }
    }

    prove every turn: Turn {
      if turn.inputs.size == players and present == layout.presence(turn.inputs) {
        (((present >> seat) & 1) == 1) == (turn.inputs[seat] is not none)
      }
    } by {
      has_its_bit(turn.inputs, seat)
    }

    inputs.push(read_input(edit input, ((present >> seat) & 1) == 1))
  }

  Turn { delay, inputs }
}

fn read_input(edit input: Cursor, is_present: Bool) -> Buttons? {
  claim every buttons: Buttons? {
    if (buttons is not none) == is_present
        and (old input.rest).starts_with(layout.input_bytes(buttons)) {
      succeeds and result == buttons and old input.rest == layout.input_bytes(buttons) + input.rest
    }
  }

  if is_present { input.be32() } else { none }
}

proof fn has_its_bit(inputs: [Buttons?], seat: Int) {
  require 0 <= seat < inputs.size <= 8
  claim (((u8(layout.presence(inputs)) >> seat) & 1) == 1) == (inputs[seat] is not none)

  if seat < inputs.size - 1 { has_its_bit(inputs[..inputs.size - 1], seat) }
}
