// The bytes of each datagram, written out from PROTOCOL.md for proofs. None of this runs, and it
// shares no constant or helper with the code that it checks.
import ./messages {
  Excerpt, Finding, Incoming, Outgoing, Reason, Refusal, Reply, Report, Request, Token, Update,
  Verdicts,
}
import ./terms { Terms }
import ./turn { Buttons, Fingerprint, Run, Turn }

pub spec fn request_bytes(incoming: Incoming) -> [u8] {
  match incoming.request {
    :join(terms) => header_bytes(0x01, incoming.token) + incoming.cookie + terms_bytes(terms)
    :report(report) => header_bytes(0x02, incoming.token) + incoming.cookie + report_bytes(report)
    :leave => header_bytes(0x03, incoming.token) + incoming.cookie
    :fetch(tick) => header_bytes(0x04, incoming.token) + incoming.cookie + big_endian_bytes(tick, 4)
    :rejoin(turns) =>
      header_bytes(0x05, incoming.token) + incoming.cookie + big_endian_bytes(turns, 4)
    :stop_waiting(turns) =>
      header_bytes(0x06, incoming.token) + incoming.cookie + big_endian_bytes(turns, 4)
  }
}

// No request can be read with a number outside the range that PROTOCOL.md gives it.
claim every request: Request {
  match request {
    :join(terms) =>
      2 <= terms.players <= 8 and 1 <= terms.tick_rate <= 240 and 1 <= terms.name.size <= 32
    :report(report) => 0 <= report.echo.micros() < 1 << 60
      and is_run_in_range(report.inputs.first, report.inputs.items.size)
      and is_run_in_range(report.fingerprints.first, report.fingerprints.items.size)
    :leave => true
    :fetch(number) | :rejoin(number) | :stop_waiting(number) => 0 <= number < 1 << 32
  }
}

spec fn is_run_in_range(first: Int, count: Int) -> Bool {
  first >= 0 and count <= 30 and first + count - 1 <= (1 << 32) - 2
}

pub spec fn terms_bytes(terms: Terms) -> [u8] {
  [u8(terms.players), u8(terms.tick_rate), u8(terms.name.size)] + terms.name.bytes
}

pub spec fn report_bytes(report: Report) -> [u8] {
  big_endian_bytes(report.echo.micros(), 8)
    + big_endian_bytes(report.turns_received, 4)
    + inputs_bytes(report.inputs)
    + fingerprints_bytes(report.fingerprints)
}

pub spec fn inputs_bytes(run: Run<Buttons>) -> [u8] {
  run_head_bytes(run.first, run.items.size) + run.items.flat_map(buttons_bytes)
}

pub spec fn fingerprints_bytes(run: Run<Fingerprint>) -> [u8] {
  run_head_bytes(run.first, run.items.size) + run.items.flat_map(fingerprint_bytes)
}

pub spec fn run_head_bytes(first: Int, count: Int) -> [u8] {
  big_endian_bytes(first, 4) + big_endian_bytes(count, 1)
}

pub spec fn buttons_bytes(buttons: Buttons) -> [u8] { big_endian_bytes(buttons, 4) }
pub spec fn fingerprint_bytes(fingerprint: Fingerprint) -> [u8] { big_endian_bytes(fingerprint, 8) }

// The bytes don't say how many seats a turn has, and seat 255 stands for a split. So a reply can be
// read back only if its turns have a seat for each player, and it names no such seat.
pub spec fn is_readable(reply: Reply) -> Bool {
  match reply {
    :update(update) => has_seats(update.turns, update.players) and names_seats(update.verdicts)
    :retired(_, _, verdicts) => names_seats(verdicts)
    :history(excerpt) => has_seats(excerpt.turns, excerpt.players)
    :challenge(_) | :waiting(_, _) | :refused(_) => true
  }
}

pub spec fn has_seats(turns: Run<Turn>, players: Int) -> Bool {
  every turn in turns.items { turn.inputs.size == players }
}

pub spec fn names_seats(verdicts: Verdicts) -> Bool {
  every finding in verdicts.findings { finding is not :drifted(255, _) }
}

pub spec fn reply_bytes(outgoing: Outgoing) -> [u8] {
  token = outgoing.token
  match outgoing.reply {
    :challenge(cookie) => header_bytes(0x80, token) + cookie
    :waiting(present, players) => header_bytes(0x81, token) + [present, u8(players)]
    :refused(refusal) => header_bytes(0x82, token) + [refusal_code(refusal)]
    :update(update) => header_bytes(0x83, token) + update_bytes(update)
    :retired(reason, tick, verdicts) => header_bytes(0x84, token)
      + [reason_code(reason)]
      + big_endian_bytes(tick, 4)
      + verdicts_bytes(verdicts)
    :history(excerpt) => header_bytes(0x85, token) + excerpt_bytes(excerpt)
  }
}

pub spec fn header_bytes(kind: u8, token: Token) -> [u8] {
  ['S', 'M', 'T', '1', kind] + big_endian_bytes(token.high, 8) + big_endian_bytes(token.low, 8)
}

pub spec fn refusal_code(refusal: Refusal) -> u8 {
  match refusal {
    :other_terms => 1
    :in_progress => 2
    :not_joined => 3
    :relay_full => 4
    :host_full => 5
    :no_return => 6
  }
}

pub spec fn reason_code(reason: Reason) -> u8 {
  match reason {
    :left => 1
    :silent => 2
    :stalled => 3
    :dropped => 4
  }
}

pub spec fn update_bytes(update: Update) -> [u8] {
  [update.seat, u8(update.players)]
    + big_endian_bytes(update.stamp.micros(), 8)
    + big_endian_bytes(update.inputs_received, 4)
    + big_endian_bytes(update.fingerprints_received, 4)
    + verdicts_bytes(update.verdicts)
    + turns_bytes(update.turns)
}

pub spec fn excerpt_bytes(excerpt: Excerpt) -> [u8] {
  [excerpt.seat, u8(excerpt.players)]
    + big_endian_bytes(excerpt.oldest, 4)
    + big_endian_bytes(excerpt.published, 4)
    + turns_bytes(excerpt.turns)
}

pub spec fn verdicts_bytes(verdicts: Verdicts) -> [u8] {
  big_endian_bytes(verdicts.checked, 4)
    + [u8(verdicts.findings.size)]
    + verdicts.findings.flat_map(finding_bytes)
}

pub spec fn finding_bytes(finding: Finding) -> [u8] {
  match finding {
    :drifted(seat, tick) => [seat] + big_endian_bytes(tick, 4)
    :split(tick) => [u8(255)] + big_endian_bytes(tick, 4)
  }
}

pub spec fn turns_bytes(turns: Run<Turn>) -> [u8] {
  run_head_bytes(turns.first, turns.items.size) + turns.items.flat_map(turn_bytes)
}

pub spec fn turn_bytes(turn: Turn) -> [u8] {
  [u8(turn.delay), u8(presence(turn.inputs))] + turn.inputs.flat_map(input_bytes)
}

// Has the bit `1 << seat` for each seat that has an input.
pub spec fn presence(inputs: [Buttons?]) -> Int {
  claim 0 <= result < 1 << inputs.size

  if inputs.is_empty() { return 0 }
  last = inputs.size - 1
  presence(inputs[..last]) + if inputs[last] is none { 0 } else { 1 << last }
}

pub spec fn input_bytes(input: Buttons?) -> [u8] {
  if input is some(buttons) { buttons_bytes(buttons) } else { [] }
}
