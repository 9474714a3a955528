// The relay's half of the datagram format: it reads requests and writes replies.
import cursor { Cursor }
import ./layout
import ./messages {
  Cookie, Echo, Excerpt, Incoming, Outgoing, Report, Request, Token, Update, Verdicts, cookie_size,
}
import ./terms { MatchName, PlayerCount, Terms, TickRate }
import ./turn { Buttons, Fingerprint, Run, Tick, Turn, max_run_size }
import ./uptime { Uptime }

pub const magic = "SMT1"

// This fits in one packet on any usual link.
pub const max_datagram_size = 1200

// This stands in a finding where a seat would be.
pub const nobody: u8 = 0xff

pub table Kind | code: u8 {
  join         | 0x01
  report       | 0x02
  leave        | 0x03
  fetch        | 0x04
  rejoin       | 0x05
  stop_waiting | 0x06
  challenge    | 0x80
  waiting      | 0x81
  refused      | 0x82
  update       | 0x83
  retired      | 0x84
  history      | 0x85
}

pub data Malformed {}

// Returns none for anything but one whole request whose numbers are in range.
pub fn decode(datagram: [u8]) -> Incoming? {
  claim if result is some(incoming) { datagram == layout.request_bytes(incoming) }
  claim every incoming: Incoming {
    if datagram == layout.request_bytes(incoming) { result == incoming }
  }

  var input = cursor.new(datagram)
  incoming = read_incoming(edit input) catch _ { return none }
  if input.is_at_end() { incoming } else { none }
}

pub fn encode(outgoing: Outgoing) -> List<u8> {
  proved require layout.is_readable(outgoing.reply)
  claim result == layout.reply_bytes(outgoing)
  claim result.size <= 1200

  match outgoing.reply {
    :challenge(cookie) => header(:challenge, outgoing.token) + cookie
    :waiting(present, players) => header(:waiting, outgoing.token) + [present, u8(players)]
    :update(update) => encode_update(outgoing.token, update)
    :retired(reason, tick, verdicts) => {
      var bytes = header(:retired, outgoing.token) + [reason.code]
      bytes.put_be32(u32(tick))
      put_verdicts(edit bytes, verdicts)
      bytes
    }
    :refused(refusal) => header(:refused, outgoing.token) + [refusal.code]
    :history(excerpt) => encode_history(outgoing.token, excerpt)
  }
}

fn encode_update(token: Token, update: Update) -> List<u8> {
  claim result == layout.header_bytes(0x83, token) + layout.update_bytes(update)
  claim result.size <= 1200

  var bytes = header(:update, token)
  bytes.push(update.seat)
  bytes.push(u8(update.players))
  bytes.put_be64(u64(update.stamp.micros()))
  bytes.put_be32(u32(update.inputs_received))
  bytes.put_be32(u32(update.fingerprints_received))
  put_verdicts(edit bytes, update.verdicts)
  put_turns(edit bytes, update.turns)
  bytes
}

fn encode_history(token: Token, excerpt: Excerpt) -> List<u8> {
  claim result == layout.header_bytes(0x85, token) + layout.excerpt_bytes(excerpt)
  claim result.size <= 1200

  var bytes = header(:history, token)
  bytes.push(excerpt.seat)
  bytes.push(u8(excerpt.players))
  bytes.put_be32(u32(excerpt.oldest))
  bytes.put_be32(u32(excerpt.published))
  put_turns(edit bytes, excerpt.turns)
  bytes
}

fn put_turns(edit bytes: List<u8>, turns: Run<Turn>) {
  claim bytes == old bytes + layout.turns_bytes(turns)
  claim bytes.size <= old bytes.size + 5 + 30 * 34

  bytes.put_be32(u32(turns.first))
  bytes.push(u8(turns.items.size))
  for turn in turns.items { put_turn(edit bytes, turn) }
}

fn put_verdicts(edit bytes: List<u8>, verdicts: Verdicts) {
  claim bytes == old bytes + layout.verdicts_bytes(verdicts)
  claim bytes.size == old bytes.size + 5 + 5 * verdicts.findings.size

  bytes.put_be32(u32(verdicts.checked))
  bytes.push(u8(verdicts.findings.size))
  for finding in verdicts.findings {
    (seat, tick) = match finding {
      :drifted(seat, tick) => (seat, tick)
      :split(tick) => (nobody, tick)
    }

    bytes.push(seat)
    bytes.put_be32(u32(tick))
  }
}

fn put_turn(edit bytes: List<u8>, turn: Turn) {
  claim bytes == old bytes + layout.turn_bytes(turn)
  claim bytes.size <= old bytes.size + 34

  bytes.push(u8(turn.delay))
  var present = u8(0)
  for seat, input in turn.inputs {
    invariant present == layout.presence(turn.inputs[..seat])

    if input is not none { present |= u8(1) << seat }
  }

  bytes.push(present)
  for input in turn.inputs {
    if input is some(buttons) { bytes.put_be32(buttons) }
  }
}

pub fn header(kind: Kind, token: Token) -> List<u8> {
  claim result == layout.header_bytes(kind.code, token)

  var bytes = copy magic.bytes
  bytes.push(kind.code)
  bytes.put_be64(token.high)
  bytes.put_be64(token.low)
  bytes
}

pub fn read_header(edit input: Cursor) -> (Kind, Token) {
  claim if succeeds {
    old input.rest == layout.header_bytes(result.0.code, result.1) + input.rest
  }

  claim every kind: Kind {
    every token: Token {
      if (old input.rest).starts_with(layout.header_bytes(kind.code, token)) {
        succeeds and result == (kind, token)
      }
    }
  }

  if input.bytes(magic.size) != magic.bytes { fail Malformed {} }
  code = input.u8()
  kind = Kind.all.first_where(known => known.code == code) else fail Malformed {}
  (kind, Token { high: input.be64(), low: input.be64() })
}

fn read_incoming(edit input: Cursor) -> Incoming {
  claim if succeeds { old input.rest == layout.request_bytes(result) + input.rest }
  claim every incoming: Incoming {
    if (old input.rest).starts_with(layout.request_bytes(incoming)) {
      succeeds and result == incoming
    }
  }

  (kind, token) = read_header(edit input)
  cookie = read_cookie(edit input)
  request: Request = match kind {
    :join => :join(read_terms(edit input))
    :report => :report(read_report(edit input))
    :leave => :leave
    :fetch => :fetch(input.be32())
    :rejoin => :rejoin(input.be32())
    :stop_waiting => :stop_waiting(input.be32())
    :challenge | :waiting | :refused | :update | :retired | :history => fail Malformed {}
  }

  Incoming { token, cookie, request }
}

pub fn read_cookie(edit input: Cursor) -> Cookie {
  Cookie.of(copy input.bytes(cookie_size))
    else panic("the cursor returns the size that's asked for")
}

fn read_terms(edit input: Cursor) -> Terms {
  claim if succeeds { old input.rest == layout.terms_bytes(result) + input.rest }
  claim every terms: Terms {
    if (old input.rest).starts_with(layout.terms_bytes(terms)) { succeeds and result == terms }
  }

  players = PlayerCount.of(input.u8()) else fail Malformed {}
  tick_rate = TickRate.of(input.u8()) else fail Malformed {}
  size = input.u8()
  text = input.bytes(size).utf8() else fail Malformed {}
  Terms { name: MatchName.of(text) else fail Malformed {}, players, tick_rate }
}

fn read_report(edit input: Cursor) -> Report {
  claim if succeeds { old input.rest == layout.report_bytes(result) + input.rest }
  claim every report: Report {
    if (old input.rest).starts_with(layout.report_bytes(report)) { succeeds and result == report }
  }

  echo = Echo.of(read_stamp(edit input)) else fail Malformed {}
  turns_received = input.be32()
  inputs = read_inputs(edit input)
  fingerprints = read_fingerprints(edit input)
  Report { echo, turns_received, inputs, fingerprints }
}

pub fn read_stamp(edit input: Cursor) -> Uptime {
  claim if succeeds {
    old input.rest == big_endian_bytes(result.micros(), 8) + input.rest
  }

  claim every stamp: Uptime {
    if (old input.rest).starts_with(big_endian_bytes(stamp.micros(), 8)) {
      succeeds and result == stamp
    }
  }

  micros = Int.of(input.be64()) else fail Malformed {}
  elapsed = Duration.checked_from_micros(micros) else fail Malformed {}
  Uptime.of(elapsed) else fail Malformed {}
}

fn read_inputs(edit input: Cursor) -> Run<Buttons> {
  claim if succeeds { old input.rest == layout.inputs_bytes(result) + input.rest }
  claim every run: Run<Buttons> {
    if (old input.rest).starts_with(layout.inputs_bytes(run)) { succeeds and result == run }
  }

  (first, count) = read_run_head(edit input)
  var items = List<Buttons>()
  for at in 0..count {
    invariant old input.rest
      == layout.run_head_bytes(first, count) + items.flat_map(layout.buttons_bytes) + input.rest
    invariant every run: Run<Buttons> {
      if (old input.rest).starts_with(layout.inputs_bytes(run)) {
        first == run.first and count == run.items.size and items == run.items[..at]
      }
    }

    prove every run: Run<Buttons> {
      if (old input.rest).starts_with(layout.inputs_bytes(run)) {
        input.rest.starts_with(layout.buttons_bytes(run.items[at]))
      }
    }

    items.push(read_buttons(edit input))
  }

  Run { first, items }
}

fn read_buttons(edit input: Cursor) -> Buttons {
  claim if succeeds { old input.rest == layout.buttons_bytes(result) + input.rest }
  claim every buttons: Buttons {
    if (old input.rest).starts_with(layout.buttons_bytes(buttons)) {
      succeeds and result == buttons
    }
  }

  input.be32()
}

fn read_fingerprints(edit input: Cursor) -> Run<Fingerprint> {
  claim if succeeds {
    old input.rest == layout.fingerprints_bytes(result) + input.rest
  }

  claim every run: Run<Fingerprint> {
    if (old input.rest).starts_with(layout.fingerprints_bytes(run)) { succeeds and result == run }
  }

  (first, count) = read_run_head(edit input)
  var items = List<Fingerprint>()
  for at in 0..count {
    invariant old input.rest
      == layout.run_head_bytes(first, count) + items.flat_map(layout.fingerprint_bytes) + input.rest
    invariant every run: Run<Fingerprint> {
      if (old input.rest).starts_with(layout.fingerprints_bytes(run)) {
        first == run.first and count == run.items.size and items == run.items[..at]
      }
    }

    items.push(read_fingerprint(edit input))
  }

  Run { first, items }
}

fn read_fingerprint(edit input: Cursor) -> Fingerprint {
  claim if succeeds {
    old input.rest == layout.fingerprint_bytes(result) + input.rest
  }

  claim every fingerprint: Fingerprint {
    if (old input.rest).starts_with(layout.fingerprint_bytes(fingerprint)) {
      succeeds and result == fingerprint
    }
  }

  input.be64()
}

// Returns a run's first tick, and how many items follow.
pub fn read_run_head(edit input: Cursor) -> (Tick, Size) {
  claim if succeeds {
    result.1 <= max_run_size and result.0 + result.1 <= 0xffff_ffff
  }

  claim if succeeds {
    old input.rest == layout.run_head_bytes(result.0, result.1) + input.rest
  }

  claim every first: Tick {
    every count in 0..=min(30, 0xffff_ffff - first) {
      if (old input.rest).starts_with(layout.run_head_bytes(first, count)) {
        succeeds and result == (first, count)
      }
    }
  }

  first = Int(input.be32())
  count = Int(input.u8())
  if count > max_run_size or Tick.of(first + count) is none { fail Malformed {} }
  (first, count)
}
