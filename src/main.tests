// These tests run the real main on a simulated network and clock. They spell out each datagram's
// bytes, so that the format can't change unnoticed.
import cursor { Cursor }
import tasks
import server/scenarios {
  checkpoint, kill, main_host, send_sigterm, start, udp_connect_to, wait, write_bytes,
}
import /test/support/bot { Bot }
import ./messages { Token }
import ./terms { Terms }

with scenarios

// Runs a scene against a fresh relay. Players a to e each have a connection of their own.
fn with_relay(options: Str, scene: fn()) {
  settings = "--listen 127.0.0.1:8090 {options}".words().map(word => copy word)
  scenarios.run(main, settings: settings, () => {
    for player in ["a", "b", "c", "d", "e"] { udp_connect_to(player, 8090) }
    scene()
  })
}

// A player's token is their letter, 16 times.
fn packet(kind: u8, player: Str, body: [u8]) -> List<u8> {
  concat(["SMT1", [kind], player.repeat(16), body])
}

fn be32(number: Int) -> [u8; 4] { u32(number).be_bytes() }

// The ticks from the first number up to, but not including, the second.
type Span = (Int, Int)

// `items` has the bytes of each tick's input, fingerprint or turn.
data Run { first: Int, count: Int, items: List<u8> }

fn run_of(span: Span, item: fn(Int) -> List<u8>) -> Run {
  (first, end) = span
  Run {
    first,
    count: end - first,
    items: List.filled_by(end - first, at => item(first + at)).join([]),
  }
}

fn Run.bytes(self) -> List<u8> { concat([be32(@first), [u8(@count)], @items]) }

type Reply =
  | nothing
  | challenge(cookie: List<u8>)
  | waiting(taken: u8, players: u8)
  | refused(code: u8)
  | update(Update, stamp: u64)
  | retired(code: u8, tick: Int, verdicts: Verdicts)
  | history(History)

// The codes of a retirement.
const left: u8 = 1
const silent: u8 = 2
const stalled: u8 = 3
const dropped: u8 = 4

// The defaults are those of a match's first update. The stamp is kept apart, since it depends on
// the simulated clock.
data Update {
  seat: u8,
  players: u8,
  inputs: Int = 0,
  fingerprints: Int = 0,
  verdicts: Verdicts = Verdicts { checked: 0 },
  turns: Run = Run { first: 0, count: 0, items: [] },
}

data History { seat: u8, players: u8, oldest: Int, published: Int, turns: Run }
data Verdicts { checked: Int, findings: List<Finding> = [] }
data Finding { seat: u8, tick: Int }

// Fails the test unless the datagram is empty, or is exactly one reply to this player.
fn read_reply(player: Str, datagram: [u8]) -> Reply {
  if datagram.is_empty() { return :nothing }
  var input = cursor.new(datagram)
  expect input.bytes(4) == "SMT1".bytes
  kind = input.u8()
  expect input.bytes(16) == player.repeat(16).bytes
  reply: Reply = match kind {
    0x80 => :challenge(copy input.bytes(32))
    0x81 => :waiting(input.u8(), input.u8())
    0x82 => :refused(input.u8())
    0x83 => {
      (seat, players, stamp) = (input.u8(), input.u8(), input.be64())
      (inputs, fingerprints) = (input.be32(), input.be32())
      verdicts = read_verdicts(edit input)
      :update(
        Update { seat, players, inputs, fingerprints, verdicts, turns: read_turns(edit input) },
        stamp,
      )
    }
    0x84 => :retired(input.u8(), input.be32(), read_verdicts(edit input))
    0x85 => :history(History {
      seat: input.u8(),
      players: input.u8(),
      oldest: input.be32(),
      published: input.be32(),
      turns: read_turns(edit input),
    })
    else => panic("no reply is of kind {kind}")
  }

  expect input.is_at_end()
  reply
}

fn read_verdicts(edit input: Cursor) -> Verdicts {
  var verdicts = Verdicts { checked: input.be32() }
  for _ in 0..input.u8() {
    verdicts.findings.push(Finding { seat: input.u8(), tick: input.be32() })
  }

  verdicts
}

// A reply's turns are the last thing in it.
fn read_turns(edit input: Cursor) -> Run {
  Run { first: input.be32(), count: input.u8(), items: copy input.bytes(input.remaining()) }
}

fn Reply.as_update(self) -> Update {
  :update(update, _) = self else panic("{self} isn't an update")
  update
}

fn Reply.stamp(self) -> u64 {
  :update(_, stamp) = self else panic("{self} isn't an update")
  stamp
}

fn Reply.cookie(self) -> List<u8> {
  :challenge(cookie) = self else panic("{self} isn't a challenge")
  cookie
}

// What a retired player is told, if nothing has been found.
fn retired(code: u8, tick: Int, checked: Int) -> Reply {
  :retired(code, tick, Verdicts { checked })
}

// An input says whose it is, and for which tick.
fn input_of(letter: u8, tick: Int) -> List<u8> { [0, 0, letter, u8(tick)] }

// Every game has the same fingerprint for a tick, until it drifts.
fn fingerprint_of(tick: Int, drifts_at: Int?) -> List<u8> {
  has_drifted = drifts_at is some(first) and tick >= first
  copy u64(5 + tick + Int(has_drifted)).be_bytes()[..]
}

// The turns for these ticks. `present` gives the letters of each one's players, and a has seat 0.
fn turns_of(ticks: Span, present: fn(Int) -> Text, delay: u8 = 1) -> Run {
  run_of(ticks, tick => {
    letters = present(tick)
    seats = letters.bytes.sum(letter => 1 << (letter - 'a'))
    concat([[delay, u8(seats)], letters.bytes.flat_map(letter => input_of(letter, tick))])
  })
}

// Sends a datagram, unless it's empty, and returns the next one that arrives.
fn exchange(connection: Str, datagram: [u8], patience: Duration = 5ms) -> List<u8> {
  write_bytes(connection, datagram, patience).bytes()
}

// Returns what the relay has sent this player unasked.
fn listen(player: Str) -> Reply { read_reply(player, exchange(player, [])) }

const no_cookie = [u8(0); 32]

// Returns this request's own reply. It skips any updates that are waiting, and answers a challenge.
fn request(player: Str, kind: u8, body: [u8], patience: Duration = 5ms) -> Reply {
  while not exchange(player, [], 1ms).is_empty() {}
  reply =
    read_reply(player, exchange(player, packet(kind, player, concat([no_cookie, body])), patience))
  :challenge(cookie) = reply else return reply
  read_reply(player, exchange(player, packet(kind, player, concat([cookie, body])), patience))
}

fn join(
  player: Str,
  players: u8,
  name: Str = "duel",
  tick_rate: u8 = 60,
  patience: Duration = 5ms,
) -> Reply {
  request(player, 0x01, concat([[players, tick_rate, u8(name.size)], name]), patience)
}

fn leave(player: Str) -> Reply { request(player, 0x03, []) }
fn fetch(player: Str, tick: Int) -> Reply { request(player, 0x04, be32(tick)) }
fn rejoin(player: Str, turns_run: Int) -> Reply { request(player, 0x05, be32(turns_run)) }
fn stop_waiting(player: Str, turns: Int) -> Reply { request(player, 0x06, be32(turns)) }

// Reports that the player has this many turns, with their inputs and fingerprints for these ticks.
// Without `fingerprints`, their run is empty and starts where the inputs do.
fn report(
  player: Str,
  turns: Int,
  inputs: Span = (0, 0),
  fingerprints: Span? = none,
  drifts_at: Int? = none,
  echo: u64 = 0,
) -> Reply {
  request(player, 0x02, concat([
    echo.be_bytes(),
    be32(turns),
    run_of(inputs, tick => input_of(player[0], tick)).bytes(),
    run_of(fingerprints else (inputs.0, inputs.0), tick => fingerprint_of(tick, drifts_at)).bytes(),
  ]))
}

// These players take all of a match's seats, in order.
fn start_match(players: [Str]) {
  for player in players { _ = join(player, u8(players.size)) }
}

// These players send the inputs for these ticks, ten at a time, and then the same fingerprints.
fn play(players: [Str], ticks: Span) {
  for first in ticks.0..ticks.1 by 10 {
    end = min(first + 10, ticks.1)
    for player in players { _ = report(player, turns: first, inputs: (first, end)) }
    for player in players { _ = report(player, turns: end, fingerprints: (first, end)) }
  }
}

// These players are heard from for this long, but send and acknowledge nothing new.
fn keep_reporting(players: [Str], time: Duration) {
  until = checkpoint().at + time.ms()
  while checkpoint().at < until {
    for player in players { _ = report(player, turns: 0) }
    wait(50ms)
  }
}

test "players gather under a match's name, and a repeated join takes no second seat" {
  with_relay("", () => {
    expect join("a", 3) == :waiting(1, 3)
    expect join("a", 3) == :waiting(1, 3)
    expect join("b", 3) == :waiting(2, 3)
  })
}

test "a player is refused if the terms differ, or the seats are taken" {
  with_relay("", () => {
    _ = join("a", 2)
    expect join("c", 3) == :refused(1)
    _ = join("b", 2)
    expect join("c", 2) == :refused(2)
  })
}

test "a rematch under the same name is refused until all of the last match's players are retired" {
  with_relay("", () => {
    start_match(["a", "b"])
    play(["a", "b"], (0, 10))
    _ = leave("a")
    expect join("c", 2) == :refused(2)
    expect leave("b") == retired(left, tick: 10, checked: 10)
    expect join("c", 2) == :waiting(1, 2)
  })
}

test "a leave that overtakes its join is lost" {
  with_relay("", () => {
    expect leave("a") == :refused(3)
    expect join("a", 2) == :waiting(1, 2)
    expect join("b", 2).as_update().seat == 1 and listen("a").as_update().seat == 0
  })
}

test "a name has only letters, digits, hyphens and underscores" {
  with_relay("", () => {
    allowed = "abcdefghijklmnopqrstuvwxyzABCDEFGHIJKLMNOPQRSTUVWXYZ0123456789-_"
    _ = join("a", 2)
    for byte in u8(0)..=255 {
      expect (request("a", 0x01, [2, 50, 1, byte]) is :nothing) == not allowed.has(byte)
    }
  })
}

test "--max-matches limits the matches" {
  with_relay("--max-matches 1", () => {
    _ = join("a", 3)
    expect join("b", 2, name: "other") == :refused(4)
    expect join("b", 3) == :waiting(2, 3)
  })
}

test "--max-per-host limits the players from one address" {
  with_relay("--max-per-host 2", () => {
    for player in ["a", "b"] { _ = join(player, 3) }
    expect join("c", 3) == :refused(5)
  })
}

test "a player who has left makes room for one more from their address" {
  with_relay("--max-per-host 2", () => {
    _ = start_duel()
    expect join("c", 3, name: "other") == :refused(5)

    farewell = retired(left, tick: 0, checked: 0)
    expect leave("a") == farewell and join("b", 2) is :update(_, _)
    expect join("c", 3, name: "other") == :waiting(1, 3)
    expect join("d", 3, name: "other") == :refused(5)
    expect join("a", 2) == farewell
  })
}

// Returns the stamp of the first update.
fn start_duel(tick_rate: u8 = 60) -> u64 {
  _ = join("a", 2, tick_rate: tick_rate)
  first_update = join("b", 2, tick_rate: tick_rate)
  expect first_update.as_update() == Update { seat: 1, players: 2 }
  expect listen("a").as_update() == Update { seat: 0, players: 2 }
  first_update.stamp()
}

test "the last input for a tick sends its turn to everyone, and it's repeated until acknowledged" {
  with_relay("", () => {
    echo = start_duel()
    before = Update { seat: 0, players: 2, inputs: 1 }
    expect report("a", turns: 0, inputs: (0, 1), echo: echo).as_update() == before

    // These are the delay, the seats that are present and their inputs.
    turn = concat([[1, 0b11], input_of('a', 0), input_of('b', 0)])
    after = Update { ..before, turns: Run { first: 0, count: 1, items: turn } }
    expect report("b", turns: 0, inputs: (0, 1), echo: echo).as_update()
      == Update { ..after, seat: 1 }
    expect listen("a").as_update() == after
    expect report("a", turns: 0, echo: echo).as_update() == after
    expect report("a", turns: 1, echo: echo).as_update()
      == Update { ..before, turns: Run { first: 1, count: 0, items: [] } }
  })
}

// Echoes twenty stamps, each about this late, which is enough to measure a link. They're a tick
// apart at 25 ticks a second.
fn echo_late(player: Str, lateness: Duration) {
  behind = lateness / 40ms
  var stamps = List<u64>()
  for at in 0..behind + 20 {
    echo = if at < behind { 0 } else { stamps[at - behind] }
    stamps.push(report(player, turns: 0, echo: echo).stamp())
    wait(14ms)  // The request takes the rest of the tick.
  }
}

test "one slow link sets the delay for both players" {
  with_relay("", () => {
    echo = start_duel(tick_rate: 25)
    _ = report("a", turns: 0, inputs: (0, 1), echo: echo)
    echo_late("b", 360ms)
    turns = turns_of((0, 1), _ => "ab", delay: 11)
    expect report("b", turns: 0, inputs: (0, 1), echo: echo).as_update().turns == turns
    expect listen("a").as_update().turns == turns
  })
}

test "a vanished player is retired, and the other plays on and then leaves" {
  with_relay("", () => {
    echo = start_duel()
    wait(5s)
    _ = report("a", turns: 0, inputs: (0, 1))
    wait(5.2s)
    expect listen("a").as_update().turns == turns_of((0, 1), _ => "a")
    expect report("b", turns: 0, inputs: (0, 1), echo: echo) == retired(silent, tick: 0, checked: 0)
    expect leave("a") == retired(left, tick: 1, checked: 0)
  })
}

test "--timeout retires a silent player, even if the socket is never idle" {
  with_relay("--timeout 2s", () => {
    echo = start_duel()
    since = checkpoint()

    // The two overlap, so the relay hears from one of them between any two of its sweeps.
    _ = tasks.map(["a", "c"], player => {
      if player == "c" { wait(50ms) }
      while checkpoint().at - since.at < 2100 { _ = join(player, 2) }
    })

    expect since.log_lines().any(line => line.contains("seat 1 retired at tick 0: silent"))
    expect report("a", turns: 0, inputs: (0, 1), echo: echo).as_update().turns
      == turns_of((0, 1), _ => "a")
  })
}

test "a player whose reports leave a gap in their fingerprints is retired for stalling" {
  with_relay("--timeout 2s", () => {
    start_match(["a", "b"])
    play(["a", "b"], (0, 10))
    for player in ["a", "b"] { _ = report(player, turns: 10, inputs: (10, 13)) }
    vouched_at = report("a", turns: 13, fingerprints: (10, 13)).stamp()
    var playing_at = vouched_at
    loop {
      _ = fetch("a", 13)
      reply = report("b", turns: 13, inputs: (13, 14), fingerprints: (11, 13))
      :update(update, stamp) = reply else {
        expect reply == retired(stalled, tick: 13, checked: 13)
        break
      }

      expect update.inputs == 13 and update.fingerprints == 10 and stamp - vouched_at < 2_200_000
      playing_at = stamp
    }

    expect playing_at - vouched_at > 1_900_000
    expect report("a", turns: 13).as_update().verdicts == Verdicts { checked: 13 }
  })
}

// Both players go on sending, twice a second, while the relay's machine is frozen.
fn freeze_relay(time: Duration) {
  until = checkpoint().at + time.ms()
  main_host().pause(time)
  while checkpoint().at < until {
    for player in ["a", "b"] { _ = join(player, 2, patience: 250ms) }
  }
}

test "a relay that was frozen doesn't blame the players for its own silence" {
  with_relay("", () => {
    _ = start_duel()
    freeze_relay(11s)
    expect join("a", 2) is :update(_, _) and join("b", 2) is :update(_, _)
  })
}

type FreezeMillis = Int where 1 <= it <= 6000

test "freezing the relay for any time gets nobody retired, and the timeout still works afterward" (
  millis: FreezeMillis,
  is_turn_waiting: Bool,
) {
  with_relay("--timeout 2s", () => {
    echo = start_duel()
    if is_turn_waiting { _ = report("a", turns: 0, inputs: (0, 1), echo: echo) }
    since = checkpoint()
    freeze_relay(1ms * millis)
    expect join("a", 2) is :update(_, _) and join("b", 2) is :update(_, _)

    wait(2.1s)
    expect since.was_logged("ended after")
  })
}

test "the largest report is read whole" {
  with_relay("", () => {
    echo = start_duel()
    for player in ["a", "b"] { _ = report(player, turns: 0, inputs: (0, 30), echo: echo) }
    update = report("a", turns: 30, inputs: (0, 30), fingerprints: (0, 30), echo: echo).as_update()
    expect update.inputs == 30 and update.fingerprints == 30
  })
}

// These players play two ticks, of which the drifter's second differs, and then they all leave.
// Returns what a is told after that.
fn play_with_drifter(players: [Str], drifter: Str) -> Reply {
  start_match(players)
  for player in players { _ = report(player, turns: 0, inputs: (0, 2)) }
  for player in players {
    drifts_at: Int? = if player == drifter { 1 } else { none }
    _ = report(player, turns: 2, fingerprints: (0, 2), drifts_at: drifts_at)
  }

  for player in players { _ = leave(player) }
  leave("a")
}

test "the odd one out of three is named, with the tick" {
  with_relay("", () => {
    expect play_with_drifter(["a", "b", "c"], drifter: "c")
      == :retired(left, 2, Verdicts { checked: 2, findings: [Finding { seat: 2, tick: 1 }] })
  })
}

test "the log tells a match's story" {
  with_relay("", () => {
    since = checkpoint()
    _ = play_with_drifter(["a", "b", "c"], drifter: "b")
    lines = since.log_lines()
    expect lines.map(line => line.cut_text(" (127.0.0.1:").0) == [
      "match duel: seat 0 starts",
      "match duel: seat 1 starts",
      "match duel: seat 2 starts",
      "match duel: delay is 1 from tick 0",
      "match duel: seat 1 diverged at tick 1: it had 0000000000000007, the majority 0000000000000006",
      "match duel: seat 0 retired at tick 2: left",
      "match duel: seat 1 retired at tick 2: left",
      "match duel: seat 2 retired at tick 2: left",
      "match duel: ended after 2 ticks, 2 of them checked",
    ]
    expect lines[4].cut('(').1 == lines[1].cut('(').1 and lines[4].cut('(').1 != lines[0].cut('(').1

    // The part that was cut off has only a port, so no token is logged.
    for rest in lines.filter_map(line => line.cut_text(" (127.0.0.1:").1) {
      expect rest.trim_suffix(")").to_int() is some(0..=65535)
    }
  })
}

test "the log has each new delay, and a split" {
  with_relay("", () => {
    echo = start_duel(tick_rate: 25)
    since = checkpoint()
    for player in ["a", "b"] { _ = report(player, turns: 0, inputs: (0, 1)) }
    echo_late("a", 2s)
    _ = report("a", turns: 1, inputs: (0, 2), fingerprints: (0, 1), echo: echo)
    _ = report("b", turns: 1, inputs: (0, 2), fingerprints: (0, 1), drifts_at: 0)
    expect since.log_lines() == [
      "match duel: delay is 1 from tick 0",
      "match duel: games diverged at tick 0, with no majority",
      "match duel: delay is 30 from tick 1",
    ]
  })
}

test "when two players differ, the tick is found and nobody is named" {
  with_relay("", () => {
    expect play_with_drifter(["a", "b"], drifter: "b")
      == :retired(left, 2, Verdicts { checked: 2, findings: [Finding { seat: 0xff, tick: 1 }] })
  })
}

// Sends player a's join from this connection.
fn join_as_a(connection: Str, cookie: [u8]) -> Reply {
  read_reply("a", exchange(connection, packet(0x01, "a", concat([cookie, [3, 60, 4], "duel"]))))
}

test "an unproved address gets no seat, and no more bytes than it sent" {
  with_relay("", () => {
    expect join_as_a("a", no_cookie) is :challenge(_)
    shortest = packet(0x03, "a", no_cookie)
    expect exchange("a", shortest).size <= shortest.size
    expect join("b", 3) == :waiting(1, 3)
  })
}

test "a cookie is good only for its address and token" {
  with_relay("", () => {
    cookie = join_as_a("a", no_cookie).cookie()
    expect join_as_a("c", cookie) is :challenge(_)
    expect read_reply("b", exchange("a", packet(0x03, "b", cookie))) is :challenge(_)
    wait(9s)
    expect join_as_a("a", cookie) == :waiting(1, 3)
  })
}

test "a cookie expires before a departed token is forgotten" {
  with_relay("", () => {
    cookie = join_as_a("a", no_cookie).cookie()
    wait(20s)
    expect join_as_a("a", cookie) is :challenge(_)
  })
}

test "a player whose address changes keeps their seat, once they've answered a challenge there" {
  with_relay("", () => {
    _ = join("a", 3)
    cookie = join_as_a("c", no_cookie).cookie()
    expect join_as_a("a", no_cookie) == :waiting(1, 3)
    expect join_as_a("c", cookie) == :waiting(1, 3)
    expect join_as_a("a", no_cookie) is :challenge(_)
  })
}

test "a stranger can't press buttons" {
  with_relay("", () => {
    echo = start_duel()
    expect report("c", turns: 0, inputs: (0, 1), echo: echo) == :refused(3)
  })
}

test "a datagram that isn't a valid request gets no reply" {
  with_relay("", () => {
    expect exchange("a", "hello").is_empty()
    expect join("a", each(0, 1, 9)) is :nothing
    expect request("a", 0x01, [2, 0, 1, 'x']) is :nothing  // no ticks
    expect request("a", 0x01, [2, 50, 0]) is :nothing      // no name
    expect request("a", 0x01, [2, 50, 1, '\n']) is :nothing
    expect request("a", 0x01, [2, 50, 1, 'x', 0]) is :nothing  // a byte too many
    expect report("a", turns: 0, inputs: (0, 31)) is :nothing
    expect request("a", 0x81, [1, 2]) is :nothing  // another relay's reply
  })
}

test "a report's stamp has to be below 2^60" {
  with_relay("", () => {
    limit = u64(1) << 60
    expect report("a", turns: 0, echo: limit - 1) == :refused(3)
    expect report("a", turns: 0, echo: limit) is :nothing
  })
}

// The last player sends ten inputs, and is retired for silence. The rest play this many ticks.
fn lose_last_player(players: [Str] = ["a", "b", "c"], length: Int = 100) {
  start_match(players)
  rest = players[..players.size - 1]
  _ = report(players[rest.size], turns: 0, inputs: (0, 10))
  play(rest, (0, 10))
  keep_reporting(rest, 1.2s)
  play(rest, (10, length))
}

test "any player of a running match, retired or not, can fetch its turns" {
  with_relay("--timeout 1s", () => {
    lose_last_player()
    expect report("c", turns: 0) == retired(silent, tick: 10, checked: 100)
    for (player, seat) in [("c", u8(2)), ("a", 0)] {
      for ticks in [(0, 30), (90, 100), (100, 100), (500, 500), (0xffff_ffff, 0xffff_ffff)] {
        turns = turns_of(ticks, tick => if tick < 10 { "abc" } else { "ab" })
        expect fetch(player, ticks.0)
          == :history(History { seat, players: 3, oldest: 0, published: 100, turns })
      }
    }

    expect fetch("d", 0) == :refused(3)
    expect request("c", 0x04, [0; 3]) is :nothing and request("c", 0x04, [0; 5]) is :nothing
  })
}

test "a fetch counts as being heard from, but acknowledges nothing" {
  with_relay("--timeout 1s", () => {
    players = ["a", "b", "c"]
    _ = join("a", 3)
    expect fetch("a", 0) == :waiting(1, 3)

    start_match(players)
    for player in players { _ = report(player, turns: 0, inputs: (0, 10)) }
    for _ in 0..3 {
      wait(600ms)
      for player in players { _ = fetch(player, 10) }
    }

    expect join("c", 3).as_update().turns == turns_of((0, 10), _ => "abc")
  })
}

test "--history limits the turns that are kept, and they go when the match ends" {
  with_relay("--timeout 1s --history 40", () => {
    lose_last_player()
    for ticks in [(59, 59), (60, 90)] {
      turns = turns_of(ticks, _ => "ab")
      expect fetch("c", ticks.0)
        == :history(History { seat: 2, players: 3, oldest: 60, published: 100, turns })
    }

    for player in ["a", "b"] { _ = leave(player) }
    expect fetch("c", 60) == retired(silent, tick: 10, checked: 100)
    expect rejoin("c", 100) == retired(silent, tick: 10, checked: 100)
    expect join("d", 2) == :waiting(1, 2)
  })
}

// The update that has c back at this tick, with the turns that it hasn't run.
fn return_of_c(turns_run: Int, tick: Int) -> Update {
  Update {
    seat: 2,
    players: 3,
    inputs: tick,
    fingerprints: tick,
    verdicts: Verdicts { checked: tick },
    turns: turns_of((turns_run, tick), _ => "ab"),
  }
}

// After its retirement, c comes back at tick 100, and that turn is published.
fn lose_c_until_100() {
  lose_last_player()
  _ = rejoin("c", 70)
  for player in ["a", "b", "c"] { _ = report(player, turns: 100, inputs: (100, 101)) }
}

test "a player who has caught up comes back at the first tick that isn't published" {
  with_relay("--timeout 1s", () => {
    since = checkpoint()
    lose_last_player()
    for turns_run in [69, 101] {
      expect rejoin("c", turns_run) == retired(silent, tick: 10, checked: 100)
    }

    expect request("c", 0x05, [0, 0, 70]) is :nothing
      and request("c", 0x05, [0, 0, 0, 70, 0]) is :nothing
    expect rejoin("d", 70) == :refused(3)
    expect rejoin("c", 70).as_update() == return_of_c(turns_run: 70, tick: 100)

    for player in ["a", "b"] {
      expect report(player, turns: 100, inputs: (100, 101)).as_update().turns
        == turns_of((100, 100), _ => "abc")
    }

    expect report("c", turns: 100, inputs: (100, 101)).as_update().turns
      == turns_of((100, 101), _ => "abc")
    expect rejoin("c", 70) is :update(_, _)
    turns = turns_of((90, 101), tick => if tick == 100 { "abc" } else { "ab" })
    expect fetch("a", 90)
      == :history(History { seat: 0, players: 3, oldest: 0, published: 101, turns })

    lines = since.log_lines()
    address = lines.first_where(line => line.contains("seat 2 starts"))?.cut('(').1 else ""
    expect lines.filter(line => line.contains("came back"))
      == ["match duel: seat 2 came back at tick 100 ({address}"]
  })
}

test "a player who has come back is judged from their return, and for no earlier tick" {
  with_relay("--timeout 1s", () => {
    lose_c_until_100()
    for player in ["a", "b"] { _ = report(player, turns: 101, fingerprints: (100, 101)) }
    expect report("c", turns: 101, fingerprints: (95, 101), drifts_at: 0).as_update().verdicts
      == Verdicts { checked: 101, findings: [Finding { seat: 2, tick: 100 }] }
  })
}

test "a player who has come back doesn't count for a tick that they missed, even if it's judged later" {
  with_relay("--timeout 1s", () => {
    lose_last_player(["a", "b", "c", "d"], length: 90)
    for player in ["a", "b", "c"] { _ = report(player, turns: 90, inputs: (90, 100)) }
    for player in ["a", "b"] { _ = report(player, turns: 100, fingerprints: (90, 100)) }
    update = rejoin("d", 100).as_update()
    expect update.inputs == 100 and update.fingerprints == 100

    expect report("c", turns: 100, fingerprints: (90, 91), drifts_at: 0).as_update().verdicts
      == Verdicts { checked: 91, findings: [Finding { seat: 2, tick: 90 }] }
  })
}

// After its return, c is retired again at tick 105, and 120 turns are published.
fn lose_c_twice() {
  lose_c_until_100()
  _ = report("c", turns: 101, inputs: (101, 105), fingerprints: (100, 100))
  play(["a", "b"], (100, 105))
  keep_reporting(["a", "b"], 1.2s)
  play(["a", "b"], (105, 120))
}

test "a second return needs the tick of the second retirement" {
  with_relay("--timeout 1s", () => {
    lose_c_twice()
    for turns_run in [100, 105] {
      expect rejoin("c", turns_run) == retired(silent, tick: 105, checked: 120)
    }

    expect rejoin("c", 106).as_update() == return_of_c(turns_run: 106, tick: 120)
  })
}

test "--max-returns limits how often a player comes back" {
  with_relay("--timeout 1s --max-returns 1", () => {
    lose_c_twice()
    for turns_run in [100, 105, 106] { expect rejoin("c", turns_run) == :refused(6) }
  })
}

test "nobody comes back after a leave, even one that came after their retirement" {
  with_relay("--timeout 1s", () => {
    lose_last_player()
    expect leave("c") == retired(silent, tick: 10, checked: 100)
    expect rejoin("c", 100) == :refused(6)
  })
}

test "a player who has left can fetch but not come back, and one who is playing needn't" {
  with_relay("", () => {
    start_match(["a", "b"])
    play(["a", "b"], (0, 10))
    _ = leave("b")
    turns = turns_of((0, 10), _ => "ab")
    expect fetch("b", 0)
      == :history(History { seat: 1, players: 2, oldest: 0, published: 10, turns })
    expect rejoin("b", 0) == :refused(6)
    expect rejoin("a", 0).as_update().inputs == 10
  })
}

test "a player comes back only if their address has room, and then counts toward it again" {
  with_relay("--timeout 1s --max-per-host 3", () => {
    lose_last_player()
    expect join("d", 2, name: "other") == :waiting(1, 2)
    expect rejoin("c", 69) == retired(silent, tick: 10, checked: 100)
    expect rejoin("c", 100) == :refused(5)

    _ = leave("d")
    expect rejoin("c", 100).as_update() == return_of_c(turns_run: 100, tick: 100)
    expect join("e", 2, name: "other") == :refused(5)
  })
}

test "of a player who comes back and a newcomer who race for an address's last place, one gets it" {
  with_relay("--timeout 1s --max-per-host 3", () => {
    lose_last_player()
    replies = tasks.map(each(["c", "d"], ["d", "c"]), player => {
      if player == "c" { rejoin("c", 100) } else { join("d", 2, name: "other") }
    })

    expect replies.count(reply => reply == :refused(5)) == 1
    expect replies.count(reply => reply is :waiting(_, _) | :update(_, _)) == 1
  })
}

test "a player who has gone silent gives up their seat when a newcomer would take the last" {
  with_relay("", () => {
    _ = join("a", 2)
    wait(2s)
    expect join("b", 2) == :waiting(1, 2)
    expect fetch("a", 0) == :refused(3)
    expect join("c", 2).as_update().seat == 1 and listen("b").as_update().seat == 0
  })
}

test "a newcomer may unseat all of a match's players, even when the relay has room for no other" {
  with_relay("--max-matches 1", () => {
    for player in ["a", "b"] { _ = join(player, 3) }
    wait(2s)
    expect join("c", 3) == :waiting(1, 3)
    expect fetch("a", 0) == :refused(3)
    expect join("b", 3) == :waiting(2, 3)
  })
}

test "a player who keeps sending joins keeps their seat when a newcomer takes the last" {
  with_relay("", () => {
    for _ in 0..10 {
      _ = join("a", 2)
      wait(200ms)
    }

    expect join("b", 2).as_update().seat == 1 and listen("a").as_update().seat == 0
  })
}

test "an earlier seat or a refused join unseats nobody, and whoever is unseated may join again" {
  with_relay("", () => {
    _ = join("a", 3, name: "trio")
    wait(2s)
    expect join("b", 3, name: "trio") == :waiting(2, 3)
    expect join("d", 4, name: "trio") == :refused(1)
    expect join("b", 3, name: "trio") == :waiting(2, 3)
    expect join("c", 3, name: "trio") == :waiting(2, 3)
    expect join("a", 3, name: "trio").as_update().seat == 2
    expect listen("b").as_update().seat == 0 and listen("c").as_update().seat == 1
  })
}

test "an ask to stop waiting gets the usual reply, and none if it's the wrong size" {
  with_relay("", () => {
    expect stop_waiting("a", 0) == :refused(3)
    _ = join("a", 3)
    expect stop_waiting("a", 0) == :waiting(1, 3)
    expect request("a", 0x06, [0; 3]) is :nothing and request("a", 0x06, [0; 5]) is :nothing
  })
}

test "an ask counts as being heard from, but acknowledges nothing" {
  with_relay("--timeout 1s", () => {
    players = ["a", "b", "c"]
    start_match(players)
    for player in players { _ = report(player, turns: 0, inputs: (0, 10)) }
    for _ in 0..3 {
      wait(600ms)
      for player in players {
        expect stop_waiting(player, 10).as_update().turns == turns_of((0, 10), _ => "abc")
      }
    }
  })
}

// All play ten ticks. Those who are `live` send three more inputs, and wait two seconds for the
// rest. Returns when the last player went silent.
fn stall_at_ten(players: [Str] = ["a", "b", "c"], live: [Str] = ["a", "b"]) -> Int {
  start_match(players)
  play(players, (0, 10))
  silent_from = checkpoint().at
  for player in live { _ = report(player, turns: 10, inputs: (10, 13)) }
  keep_reporting(live, 2s)
  silent_from
}

// How many turns are published, in a match where player a has acknowledged ten.
fn published() -> Int {
  turns = report("a", turns: 10).as_update().turns
  expect turns.first == 10
  turns.first + turns.count
}

test "once most of those waiting have asked, the missing player is dropped, and can come back" {
  with_relay("--timeout 5s", () => {
    since = checkpoint()
    _ = stall_at_ten()
    for _ in 0..2 { expect stop_waiting("a", 10) is :update(_, _) }

    keep_reporting(["a", "b"], 1s)
    expect published() == 10

    _ = stop_waiting("b", 10)
    wait(150ms)
    turns = turns_of((10, 13), _ => "ab")
    for player in ["a", "b"] { expect listen(player).as_update().turns == turns }

    expect report("c", turns: 10) == retired(dropped, tick: 10, checked: 10)
      and stop_waiting("c", 13) == retired(dropped, tick: 10, checked: 10)
    lines = since.log_lines()
    address = lines.first_where(line => line.contains("seat 2 starts"))?.cut('(').1 else ""
    expect lines.filter(line => line.contains("retired"))
      == ["match duel: seat 2 retired at tick 10: dropped ({address}"]

    expect fetch("c", 10)
      == :history(History { seat: 2, players: 3, oldest: 0, published: 13, turns })
    update = rejoin("c", 13).as_update()
    expect update.inputs == 13 and update.fingerprints == 13
  })
}

test "an ask to stop waiting doesn't count unless it has just the turns that are published" {
  with_relay("--timeout 5s", () => {
    silent_from = stall_at_ten()
    for player in ["a", "b"] {
      for turns in [9, 11] { _ = stop_waiting(player, turns) }
    }

    keep_reporting(["a", "b"], 4.8s - 1ms * (checkpoint().at - silent_from))
    expect published() == 10
    keep_reporting(["a", "b"], 400ms)
    expect published() == 13 and report("c", turns: 10) == retired(silent, tick: 10, checked: 10)
  })
}

test "an ask lapses when another turn is published" {
  with_relay("--timeout 5s", () => {
    _ = stall_at_ten()
    _ = stop_waiting("a", 10)
    _ = report("c", turns: 10, inputs: (10, 11))
    keep_reporting(["a", "b"], 2s)
    _ = stop_waiting("b", 11)
    keep_reporting(["a", "b"], 500ms)
    expect published() == 11

    _ = stop_waiting("a", 11)
    wait(200ms)
    expect report("c", turns: 10) == retired(dropped, tick: 11, checked: 10)
  })
}

test "two asks from three who are waiting are enough to drop a player" {
  with_relay("--timeout 5s", () => {
    _ = stall_at_ten(["a", "b", "c", "d"], live: ["a", "b", "d"])
    for player in ["a", "b"] { _ = stop_waiting(player, 10) }
    wait(200ms)
    expect report("c", turns: 10) == retired(dropped, tick: 10, checked: 10)
      and report("d", turns: 10) is :update(_, _)
  })
}

test "two players who have gone at once are dropped together" {
  with_relay("--timeout 5s", () => {
    _ = stall_at_ten(["a", "b", "c", "d"])
    _ = stop_waiting("a", 10)
    keep_reporting(["a", "b"], 500ms)
    expect published() == 10

    _ = stop_waiting("b", 10)
    wait(200ms)
    for player in ["c", "d"] {
      expect report(player, turns: 10) == retired(dropped, tick: 10, checked: 10)
    }
  })
}

test "in a duel, one ask drops a player whose game has hung" {
  with_relay("--timeout 5s", () => {
    start_match(["a", "b"])
    play(["a", "b"], (0, 10))
    _ = report("a", turns: 10, inputs: (10, 11))
    keep_reporting(["a", "b"], 2s)
    _ = stop_waiting("a", 10)
    wait(200ms)
    expect report("b", turns: 10) == retired(dropped, tick: 10, checked: 10)
  })
}

test "in a fast match, asks drop nobody until the wait has lasted a second" {
  with_relay("--timeout 5s", () => {
    for player in ["a", "b"] { _ = join(player, 2, tick_rate: 240) }
    play(["a", "b"], (0, 10))
    frozen_at = checkpoint().at
    _ = report("a", turns: 10, inputs: (10, 11))
    while checkpoint().at - frozen_at < 800 {
      _ = stop_waiting("a", 10)
      wait(50ms)
    }

    expect published() == 10
    wait(1.3s - 1ms * (checkpoint().at - frozen_at))
    expect report("b", turns: 10) == retired(dropped, tick: 10, checked: 10)
  })
}

test "players whose game is over can stop waiting for a last fingerprint" {
  with_relay("--timeout 5s", () => {
    start_match(["a", "b", "c"])
    for player in ["a", "b", "c"] { _ = report(player, turns: 0, inputs: (0, 10)) }
    for player in ["a", "b"] { _ = report(player, turns: 10, fingerprints: (0, 10)) }
    _ = report("c", turns: 10, fingerprints: (0, 9))
    keep_reporting(["a", "b"], 2s)
    expect report("a", turns: 10).as_update().verdicts == Verdicts { checked: 9 }

    for player in ["a", "b"] { _ = stop_waiting(player, 10) }
    wait(200ms)
    expect report("c", turns: 10) == retired(dropped, tick: 10, checked: 10)
      and report("a", turns: 10).as_update().verdicts == Verdicts { checked: 10 }
  })
}

test "when the last asks race with the missing input, all are told the same tick" {
  with_relay("--timeout 5s", () => {
    _ = stall_at_ten()
    lateness = each(0ms, 50ms, 200ms)
    simulate(only: [], () => {
      _ = tasks.map(["a", "b", "c"], player => {
        if player != "c" { return stop_waiting(player, 10) }
        wait(lateness)
        report("c", turns: 10, inputs: (10, 11))
      })
    })

    wait(200ms)
    is_dropped = report("c", turns: 10) == retired(dropped, tick: 10, checked: 10)
    expect is_dropped or report("c", turns: 10) is :update(_, _)
    turns = if is_dropped { turns_of((10, 13), _ => "ab") } else { turns_of((10, 11), _ => "abc") }
    for player in ["a", "b"] { expect report(player, turns: 10).as_update().turns == turns }
  })
}

// Returns the bot once it has left. The last of each three has a bug at tick 2.
fn play_as_bot(number: Int) -> Bot {
  var bot = Bot {
    token: Token { high: 0, low: u64(number) },
    terms: Terms { name: "table-{number / 3}", players: 3, tick_rate: 50 },
    length: 5,
    drifts_at: if number % 3 == 2 { 2 } else { none },
  }

  connection = "bot-{number}"
  udp_connect_to(connection, 8090)
  while bot.farewell is none {
    var datagram = exchange(connection, bot.frame())
    while not datagram.is_empty() {
      bot.hear(datagram)
      datagram = exchange(connection, [])
    }
  }

  bot
}

test "two matches that are played at once each get their own moves and findings" {
  with_relay("", () => {
    bots = simulate(only: [], () => tasks.map_index(6, number => play_as_bot(number)))
    for table in bots.chunks(3) {
      seats = table.map(bot => bot.update?.seat else panic("it has played"))
      for at, bot in table {
        expect bot.turns[..5] == table[0].turns[..5]
        expect bot.turns[..5].map(turn => turn.inputs[seats[at]])
          == bot.pressed[..5].map(buttons => some(buttons))
        expect bot.farewell?.verdicts.findings == [:drifted(seats[2], 2)]
      }
    }
  })
}

test "of three players who race for two seats, each seat goes to one" {
  with_relay("", () => {
    players = ["a", "b", "c"]

    // A simulation resumes the relay late, so these wait longer for their replies.
    simulate(only: [], () => {
      _ = tasks.map(players, player => join(player, 2, patience: 1s))
    })

    replies = players.map(player => join(player, 2))
    seated = replies.filter(reply => reply != :refused(2))
    expect seated.map(reply => reply.as_update().seat).sorted() == [0, 1]
  })
}

test "an error from one receive doesn't stop the relay" {
  with_relay("", () => {
    Udp.receive.answer_next(:refused)
    wait(1s)
    expect join("a", 3) == :waiting(1, 3)
  })
}

test "a restarted relay tells a player that their match is gone" {
  with_relay("", () => {
    echo = start_duel()
    kill()
    start(["--listen", "127.0.0.1:8090"])
    expect report("a", turns: 0, inputs: (0, 1), echo: echo) == :refused(3)
  })
}

test "a shutdown doesn't wait for the players" {
  with_relay("", () => {
    _ = join("a", 2)
    since = checkpoint()
    send_sigterm()
    expect since.exit_codes() == [0] and checkpoint().at - since.at < 1000
  })
}
