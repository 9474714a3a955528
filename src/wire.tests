import /test/support/player_wire
import ./messages { Finding, Reason }
import ./turn { Buttons, Delay, Fingerprint }

const token = Token { high: 1, low: 2 }

fn incoming(take request: Request) -> Incoming {
  Incoming { token, cookie: List.filled(32, u8(3)), request }
}

fn reads_back(outgoing: Outgoing) -> Bool { player_wire.decode(encode(outgoing)) == outgoing }

test "a report reads back" (
  echo: u32,
  turns: Tick,
  inputs: Run<Buttons>,
  hashes: Run<Fingerprint>,
) {
  sent = incoming(:report(Report {
    echo: 1us * echo,
    turns_received: turns,
    inputs,
    fingerprints: hashes,
  }))

  expect decode(player_wire.encode(sent)) == sent
}

test "a join reads back" (players: PlayerCount, tick_rate: TickRate) {
  sent = incoming(:join(Terms { name: each("x", "Table_7-b", "n".repeat(32)), players, tick_rate }))
  expect decode(player_wire.encode(sent)) == sent
}

test "a fetch, a rejoin or an ask to stop waiting reads back" (tick: Tick) {
  sent = incoming(each(:fetch(tick), :rejoin(tick), :stop_waiting(tick)))
  expect decode(player_wire.encode(sent)) == sent
}

test "turns read back, whichever seats are empty" (
  players: PlayerCount,
  rows: Run<(Delay, [Buttons?; 8])>,
) {
  items = rows.items.map(((delay, inputs)) => Turn { delay, inputs: copy inputs[..players] })
  update = Update {
    seat: 1,
    players,
    stamp: 5s,
    inputs_received: 6,
    fingerprints_received: 7,
    verdicts: Verdicts { checked: 4, findings: [] },
    turns: Run { first: rows.first, items },
  }

  expect reads_back(Outgoing { token, reply: :update(update) })

  excerpt = Excerpt { seat: 1, players, oldest: 2, published: 0xffff_ffff, turns: update.turns }
  expect reads_back(Outgoing { token, reply: :history(excerpt) })
}

test "a farewell reads back" (reason: Reason, tick: Tick, checked: Tick, at: Tick) {
  verdicts = Verdicts { checked, findings: [:drifted(7, at), :split(checked)] }
  expect reads_back(Outgoing { token, reply: :retired(reason, tick, verdicts) })
}

test "the largest update fits in one datagram" {
  turn = Turn { delay: 30, inputs: List.filled(8, some(u32.max_value())) }
  findings = List.filled_by(8, seat => Finding.drifted(u8(seat), 5)) + [:split(6)]
  update = Update {
    seat: 7,
    players: 8,
    stamp: 5s,
    inputs_received: 0xffff_ffff,
    fingerprints_received: 0xffff_ffff,
    verdicts: Verdicts { checked: 9, findings },
    turns: Run { first: 0xffff_ffff - 30, items: List.filled(30, turn) },
  }

  outgoing = Outgoing { token, reply: :update(update) }
  expect encode(outgoing).size <= 1200 and reads_back(outgoing)
}

fn sample_report() -> List<u8> {
  inputs = Run { first: 0xffff_fffd, items: [u32(1), 2] }
  report = Report {
    echo: 1s,
    turns_received: 3,
    inputs,
    fingerprints: Run { first: 2, items: [9] },
  }

  player_wire.encode(incoming(:report(report)))
}

test "a report that's cut short is refused" {
  whole = sample_report()
  expect decode(whole[..each(0..whole.size)]) is none
}

test "a damaged report is refused, or else read as exactly what arrived" {
  var damaged = sample_report()
  damaged[each(0..damaged.size)] = each(0, 1, 0x7f, 0xff)
  if decode(damaged) is some(read) { expect player_wire.encode(read) == damaged }
}
