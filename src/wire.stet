// The relay's half of the datagram format: it reads requests and writes replies.
import cursor { Cursor }
import ./messages { Incoming, Outgoing, Request, Token }
import ./terms { MatchName, PlayerCount, Terms, TickRate }

pub const magic = "SMT1"

// This fits in one packet on any usual link.
pub const max_datagram_size = 1200

pub table Kind | code: u8 {
  join         | 0x01
  waiting      | 0x81
  refused      | 0x82
}

pub data Malformed {}

// Returns none for anything but one whole request whose numbers are in range.
pub fn decode(datagram: [u8]) -> Incoming? {
  var input = cursor.new(datagram)
  incoming = read_incoming(edit input) catch _ { return none }
  if input.is_at_end() { incoming } else { none }
}

pub fn encode(outgoing: Outgoing) -> List<u8> {
  match outgoing.reply {
    :waiting(present, players) => header(:waiting, outgoing.token) + [present, u8(players)]
    :refused(refusal) => header(:refused, outgoing.token) + [refusal.code]
  }
}

pub fn header(kind: Kind, token: Token) -> List<u8> {
  var bytes = copy magic.bytes
  bytes.push(kind.code)
  bytes.put_be64(token.high)
  bytes.put_be64(token.low)
  bytes
}

pub fn read_header(edit input: Cursor) -> (Kind, Token) {
  if input.bytes(magic.size) != magic.bytes { fail Malformed {} }
  code = input.u8()
  kind = Kind.all.first_where(known => known.code == code) else fail Malformed {}
  (kind, Token { high: input.be64(), low: input.be64() })
}

fn read_incoming(edit input: Cursor) -> Incoming {
  (kind, token) = read_header(edit input)
  request: Request = match kind {
    :join => :join(read_terms(edit input))
    :waiting | :refused => fail Malformed {}
  }

  Incoming { token, request }
}

fn read_terms(edit input: Cursor) -> Terms {
  players = PlayerCount.of(input.u8()) else fail Malformed {}
  tick_rate = TickRate.of(input.u8()) else fail Malformed {}
  size = input.u8()
  text = input.bytes(size).utf8() else fail Malformed {}
  Terms { name: MatchName.of(text) else fail Malformed {}, players, tick_rate }
}
