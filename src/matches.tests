// Whole matches between bots and the lounge, over links that lose, repeat and reorder datagrams.
import random
import /test/support/bot { Bot, rest_of }
import ./lounge { Limits, Lounge }
import ./messages { Finding, Report, Token }
import ./outbox { Outbox }
import ./terms { PlayerCount, Terms, TickRate }
import ./turn { Tick }
import ./wire

const frame = 20ms

// `latency` is one way. If the line `repeats`, a tenth of what gets through arrives twice.
data Line {
  latency: Duration = 0s,
  jitter: Duration = 0s,
  loss_percent: Int = 0,
  repeats: Bool = true,
}

// What happens to a player's game and datagrams. Those that are held arrive when that ends.
type Fate = carried | lost | held

table Trouble   | is_running: Bool | requests: Fate | replies: Fate {
  untroubled    | true             | :carried       | :carried
  frozen        | false            | :carried       | :held
  cut_off       | true             | :lost          | :lost
  requests_lost | true             | :lost          | :carried
  replies_lost  | true             | :carried       | :lost
  held_up       | true             | :held          | :held
  requests_held | true             | :held          | :carried
  replies_held  | true             | :carried       | :held
}

data Flight { arrives: Duration, player: Size, is_request: Bool, datagram: List<u8> }

// A queue that's draining. It lets its next datagram through when that's `due`.
data Backlog { player: Size, is_request: Bool, spacing: Duration, due: Duration }

type World {
  lounge: Lounge = Lounge.new(Limits { timeout: 3s, max_matches: 1, max_per_host: 8 }),
  bots: List<Bot>,
  lines: List<Line>,
  troubles: List<Trouble>,
  impatient: List<Int> = [],  // the players who ask to stop waiting at every tick of the match
  flights: List<Flight> = [],
  backlogs: List<Backlog> = [],
  fingerprints_sent: List<Int>,     // how many of each bot's have reached the lounge
  turn_times: List<Duration> = [],  // when each of the first bot's turns reached it
  rng: random.Rng,
  step: Duration = 5ms,
  now: Duration = 0s,
}

// A bot's token is its position in the list.
fn bots_for(players: PlayerCount, tick_rate: TickRate, length: Tick) -> List<Bot> {
  terms = Terms { name: "final", players, tick_rate }
  List.filled_by(players, at => Bot { token: Token { high: 0, low: u64(at) }, terms, length })
}

fn World.new(
  players: PlayerCount,
  length: Tick,
  line: Line,
  seed: u64 = 1,
  tick_rate: TickRate = 50,
) -> World {
  World {
    bots: bots_for(players, tick_rate, length),
    lines: List.filled(players, line),
    troubles: List.filled(players, Trouble.untroubled),
    fingerprints_sent: List.filled(players, 0),
    rng: random.new(seed),
  }
}

fn World.fate(self, player: Size, is_request: Bool) -> Fate {
  if is_request { @troubles[player].requests } else { @troubles[player].replies }
}

fn World.launch(edit self, player: Size, is_request: Bool, datagram: [u8]) {
  line = @lines[player]
  if @rng.below(100) < line.loss_percent or @fate(player, is_request) is :lost { return }
  for _ in 0..(if line.repeats and @rng.below(10) == 0 { 2 } else { 1 }) {
    arrives = @now + line.latency + 1ms * @rng.below(line.jitter.ms() + 1)
    @flights.push(Flight { arrives, player, is_request, datagram: copy datagram })
  }
}

fn World.lets_through(edit self, flight: Flight) -> Bool {
  if flight.arrives > @now or @fate(flight.player, flight.is_request) is :held { return false }
  edit backlog = @backlogs.first_where(
    queue => queue.player == flight.player and queue.is_request == flight.is_request
  ) else return true
  if backlog.due > @now { return false }
  backlog.due = max(backlog.due, flight.arrives) + backlog.spacing
  true
}

fn World.run_for(edit self, time: Duration) {
  for _ in 0..time / @step {
    @now += @step
    var outbox = Outbox {}
    for flight in replace(edit @flights, []) {
      if not @lets_through(flight) {
        @flights.push(flight)
      } else if flight.is_request {
        incoming = wire.decode(flight.datagram) else panic("a bot's request is valid")
        if incoming.request is :report(report) {
          edit sent = @fingerprints_sent[flight.player]
          sent = max(sent, report.fingerprints.end())
        }

        @lounge.handle(incoming.token, :v4(1), incoming.request, @now, edit outbox)
      } else {
        @bots[flight.player].hear(flight.datagram)
      }
    }

    @turn_times.grow_to(@bots[0].turns.size, @now)
    if @now.ms() % 100 == 0 { @lounge.sweep(@now, edit outbox) }
    for sent in outbox.replies { @launch(Int(sent.token.low), false, wire.encode(sent)) }
    for player in 0..@bots.size {
      if not @is_frame_due(player) { continue }
      @launch(player, true, @bots[player].frame())
      if @impatient.has(player) and @bots[player].update is not none {
        @launch(player, true, @bots[player].ask_to_stop())
      }
    }
  }
}

// Each bot's clock is 5 ms ahead of the one before.
fn World.is_frame_due(self, player: Size) -> Bool {
  clock = @now + 5ms * player
  tick_rate = @bots[player].terms.tick_rate
  (clock * tick_rate).seconds() > ((clock - @step) * tick_rate).seconds()
    and @troubles[player].is_running
    and @bots[player].farewell is none
}

fn World.run_until(edit self, is_done: fn(World) -> Bool) {
  while not is_done(self) {
    @run_for(frame)
    expect @now < 2m
  }
}

fn World.seat_of(self, player: Size) -> u8 {
  @bots[player].update?.seat else panic("it has started")
}

// Checks every turn that any bot received against every other bot's, and against what was pressed.
fn World.expect_same_moves(self) {
  longest = @bots.max_by(bot => bot.turns.size) else panic("there are bots")
  for player, bot in @bots {
    expect longest.turns[..bot.turns.size] == bot.turns
    farewell = bot.farewell else panic("it has been retired")
    for tick, turn in longest.turns {
      expected = if tick < farewell.tick { some(bot.pressed[tick]) } else { none }
      expect turn.inputs[@seat_of(player)] == expected
    }
  }
}

type Percent = Int where 0 <= it <= 40
type Millis = Int where 0 <= it <= 200
type EarlyTick = Int where 0 <= it < 60

test "on any links, all get the same moves, a vanished player is retired, and only a drifter is named" (
  players: PlayerCount,
  links: [(Millis, Millis, Percent); 8],
  seed: u64,
  vanishes_at: EarlyTick?,
  drifts_at: EarlyTick?,
) {
  var world = World.new(players, 70, Line {}, seed)
  for player in 0..players {
    (latency, jitter, loss_percent) = links[player]
    world.lines[player] = Line { latency: 1ms * latency, jitter: 1ms * jitter, loss_percent }
  }

  world.bots[0].drifts_at = drifts_at
  last = players - 1
  var vouched_for = 70
  if vanishes_at is some(tick) {
    world.run_until(now => now.bots[last].fingerprints.size > tick)
    world.lines[last] = Line { loss_percent: 100 }
    world.run_until(now => now.bots[..last].all(bot => bot.farewell is not none))
    vouched_for = world.fingerprints_sent[last]
    world.lines[last] = Line {}
  }

  world.run_until(now => now.bots.all(bot => bot.farewell is not none))
  world.expect_same_moves()

  // Player 0 is outvoted if the others who sent that tick's fingerprint are most of its players.
  gone = world.bots[last].farewell else panic("it has been retired")
  for bot in world.bots[..last] {
    farewell = bot.farewell else panic("it has been retired")
    expect farewell.reason == :left and bot.fingerprints.size == 70
    if drifts_at is some(tick) {
      (named, split) = (Finding.drifted(world.seat_of(0), tick), Finding.split(tick))
      has_vouched = tick < vouched_for
      tick_players = if tick < gone.tick { players } else { players - 1 }
      others = if has_vouched { players - 1 } else { players - 2 }
      expected: List<Finding> = if 2 * others > tick_players {
        [named]
      } else if others > 0 {
        [split]
      } else {
        []
      }

      expect farewell.verdicts.findings == expected
    } else {
      expect farewell.verdicts.findings.is_empty()
    }
  }
}

test "updates that share a stamp may arrive in either order" {
  var world = World.new(4, 70, Line {}, seed: 0)
  for player, link in [(51, 150, 8), (100, 8, 4), (110, 44, 10), (139, 200, 11)] {
    world.lines[player] = Line { latency: 1ms * link.0, jitter: 1ms * link.1, loss_percent: link.2 }
  }

  world.run_until(now => now.bots.all(bot => bot.farewell is not none))
  world.expect_same_moves()
}

fn World.delay(self) -> Int { @bots[0].turns.last()?.delay else panic("it has started") }

// How many ticks the first bot runs in the next two seconds, of the 100 that are due.
fn World.pace(edit self) -> Int {
  before = @bots[0].fingerprints.size
  @run_for(2s)
  @bots[0].fingerprints.size - before
}

test "the delay follows the worst link up and down, and keeps the match at full speed" {
  var world = World.new(3, 1000, Line {})
  world.run_for(2s)
  expect world.delay() <= 3 and world.pace() == 100

  world.lines[2] = Line { latency: 150ms }
  world.run_for(6s)
  expect 16 <= world.delay() <= 19 and world.pace() == 100

  world.lines[2] = Line {}
  world.run_for(6s)
  expect world.delay() <= 3 and world.pace() == 100

  world.run_until(now => now.bots.all(bot => bot.farewell is not none))
  world.expect_same_moves()
}

test "loss and jitter cost a match little speed" {
  var world = World.new(8, 1000, Line { latency: 20ms, jitter: 20ms, loss_percent: 5 })
  world.run_for(3s)
  expect world.pace() >= 97
}

test "a link that's slower than the longest delay slows the match, but doesn't end it" {
  var world = World.new(2, 100, Line { latency: 500ms })
  world.run_until(now => now.bots.all(bot => bot.farewell is not none))
  world.expect_same_moves()
  expect world.delay() == 30 and world.bots.all(bot => bot.farewell?.reason == :left)
}

fn steady(latency: Duration) -> Line { Line { latency, repeats: false } }

// Players on these lines, who have been playing for a while. The default timeout is the relay's.
fn under_way(
  lines: [Line],
  tick_rate: TickRate = 60,
  seed: u64 = 1,
  timeout: Duration = 10s,
  played: Duration = 3s,
) -> World {
  var world = World.new(lines.size, 99999, Line {}, seed, tick_rate)
  world.lounge = Lounge.new(Limits { timeout, max_matches: 1, max_per_host: 3 })
  world.step = 1ms
  world.lines = copy lines
  world.run_for(played)
  world
}

const lan = steady(1ms)

fn trio(third: Line = lan, tick_rate: TickRate = 60, seed: u64 = 1) -> World {
  under_way([lan, lan, third], tick_rate, seed)
}

fn World.pause(edit self, trouble: Trouble, time: Duration, player: Size = 2) {
  @troubles[player] = trouble
  @run_for(time)
  @troubles[player] = :untroubled
}

// What this trouble held arrives in order, this far apart, and newer datagrams queue behind it.
// Whatever is left after a quarter of a second arrives at once.
fn World.drain(edit self, trouble: Trouble, spacing: Duration, player: Size = 2) {
  for (is_request, fate) in [(true, trouble.requests), (false, trouble.replies)] {
    if fate is :held {
      @backlogs.push(Backlog { player, is_request, spacing, due: @now })
    }
  }

  // If there are two, they share that time, and the relay sees the one at the player's end later.
  lag = if @backlogs.size == 2 { @lines[player].latency } else { 0s }
  @run_for(250ms - lag - @step)
  @backlogs.clear()
}

// The lowest and the highest delay of the turns that reached the first bot in this time.
fn World.delays(self, from: Duration, to: Duration = forever) -> (Int, Int) {
  (first, end) = (@turn_times.count(time => time < from), @turn_times.count(time => time <= to))
  delays = @bots[0].turns[first..end].map(turn => Int(turn.delay)).sorted()
  (delays.first() else panic("there was a turn"), delays[delays.size - 1])
}

// Since then, nobody has been retired, and the delay has kept close to that of the 2 s before.
fn World.expect_unmoved_since(self, time: Duration) {
  (before, after) = (@delays(time - 2s, time), @delays(time))
  expect before.0 - 2 <= after.0 and after.1 <= before.1 + 2
  expect @bots.all(bot => bot.farewell is none)
}

test "a game that freezes for half a second doesn't raise the delay" {
  var world = trio()
  world.pause(:frozen, 500ms)
  world.run_for(5s)
  world.expect_unmoved_since(3s)
}

test "a game that freezes for 0.2 s every 3 s doesn't raise the delay" {
  var world = trio()
  while world.now < 23s {
    world.pause(:frozen, 200ms)
    world.run_for(2.8s)
  }

  world.expect_unmoved_since(3s)
}

test "a link that loses everything for a second doesn't raise the delay" {
  var world = trio()
  world.pause(:cut_off, 1s)
  world.run_for(5s)
  world.expect_unmoved_since(3s)
}

test "replies that are held for 2 s, and then drain from a queue, don't raise the delay" {
  var world = under_way([steady(0s), steady(0s)])
  expect world.delay() == 3
  world.pause(:replies_held, 2s, player: 1)
  world.drain(:replies_held, each(1ms, 500us), player: 1)
  world.run_for(4s)
  expect world.delays(0s).1 <= 5
}

// A real link of 50 ms takes a little longer, so that its replies just miss a frame.
test "reports that are held for 0.4 s on a slower link, and then drain, don't raise the delay" {
  var world = under_way([steady(0s), steady(51ms)])
  expect world.delay() == 9
  world.pause(:requests_held, 400ms, player: 1)
  world.drain(:requests_held, 5ms, player: 1)
  world.run_for(6s)
  expect world.delays(0s).1 <= 11
}

test "a link that goes to 200 ms each way, and stays there, is covered within a second" {
  var world = under_way([steady(0s), steady(0s)])
  world.lines[1] = steady(200ms)
  world.run_for(6s)
  expect world.delays(4s).0 >= 25
}

// If `is_mid_frame`, a frozen game wakes up to send a stale report before it reads its socket.
data Pause {
  player: Guest,
  trouble: Trouble,
  millis: PauseMillis,
  is_mid_frame: Bool,
  spacing: PercentOfTick,
  millis_after: GapMillis,
}

type Guest = Int where 1 <= it <= 2
type PauseMillis = Int where 1 <= it <= 7000
type PercentOfTick = Int where 0 <= it <= 200  // A backlog with longer gaps is several pauses.
type GapMillis = Int where 1000 <= it <= 1500

fn expect_unmoved_by(pauses: [Pause], latency: Duration, tick_rate: TickRate) {
  var world = trio(steady(latency), tick_rate)
  world.run_for(10s / tick_rate)
  start = world.now
  for pause in pauses {
    world.pause(pause.trouble, 1ms * pause.millis, pause.player)
    if pause.trouble is :frozen and pause.is_mid_frame {
      world.pause(:replies_held, 1s / tick_rate, pause.player)
    }

    next = world.now + 1ms * pause.millis_after
    world.drain(pause.trouble, 10ms * pause.spacing / tick_rate, pause.player)
    world.run_for(next - world.now)
  }

  world.run_for(1s + 5s / tick_rate)
  world.expect_unmoved_since(start)
}

test "no pauses a second apart move the delay, however they drain, on any steady link at any pace" (
  pauses: [Pause; 3],
  latency: Millis,
  tick_rate: TickRate,
) {
  set_time_limit(120s)
  expect_unmoved_by(pauses, 1ms * latency, tick_rate)
}

test "a stale report a tick before the longest backlog doesn't move the delay" {
  pause = Pause {
    player: 2,
    trouble: :frozen,
    millis: 143,
    is_mid_frame: true,
    spacing: 80,
    millis_after: 1000,
  }

  expect_unmoved_by([pause], 172ms, tick_rate: 35)
}

test "a link that slows down and recovers is covered, and the delay doesn't overshoot" {
  var world = trio()
  world.lines[2] = steady(100ms)
  world.run_for(9s)
  world.lines[2] = lan
  world.run_for(8s)
  expect world.delays(4s, 12s).0 >= 13
  expect world.delays(0s).1 <= world.delays(11s, 12s).1 + 3
  expect world.delays(17s).1 <= 5
}

type BriskTickRate = Int where 20 <= it <= 240

test "between any two steady links, the delay covers the slower within a second, and stays near it" (
  latencies: (Millis, Millis),
  tick_rate: BriskTickRate,
) {
  set_time_limit(120s)
  (fast, slow) = (1ms * min(latencies.0, latencies.1), 1ms * max(latencies.0, latencies.1))
  var world = trio(steady(fast), tick_rate)
  world.lines[2] = steady(slow)
  world.run_for(6s)
  world.lines[2] = steady(fast)
  world.run_for(6s)

  round_trip_ticks = (slow * 2 * tick_rate).ms().ceil_div(1000)
  expect world.delays(4s, 9s).0 >= min(round_trip_ticks + 1, 30)
  expect world.delays(0s).1 <= world.delays(8s, 9s).1 + 3
  expect world.delays(14s).1 <= world.delays(0s, 3s).1 + 1
}

const jittery = Line { latency: 20ms, jitter: 30ms, loss_percent: 5, repeats: false }

test "a jittery link that loses datagrams keeps the match at full pace" (seed: u64) {
  var world = trio(each(jittery, Line { ..jittery, jitter: 90ms }), seed: seed)
  before = world.bots[0].fingerprints.size
  world.run_for(10s)
  expect world.bots[0].fingerprints.size - before >= 590
}

// The seeds are fixed, as a run of bad luck on such a link can move the delay, and has to. The last
// has one late echo just after a pause of 692 ms.
test "a pause on a jittery link doesn't move the delay" {
  var world = trio(jittery, seed: each(1, 2, 3, 11769250200222915155))
  trouble = each(Trouble.all)
  world.pause(trouble, each(200ms, 692ms, 3s))
  world.drain(trouble, each(0s, 3ms))
  world.run_for(2s)
  world.expect_unmoved_since(3s)
}

// Three players who come back by themselves, with a timeout of a second. Two are on a LAN.
fn persistent_trio(third: Line, seed: u64 = 1) -> World {
  var world = under_way([lan, lan, third], seed: seed, timeout: 1s, played: 2s)
  for edit bot in world.bots { bot.comes_back = true }
  world
}

// All are playing the same game, in which each has their own inputs but for when they were away.
fn World.expect_all_back(self) {
  longest = @bots.max_by(bot => bot.fingerprints.size) else panic("there are bots")
  for player, bot in @bots {
    expect not bot.is_away() and bot.update?.verdicts.findings == []
    expect longest.fingerprints[..bot.fingerprints.size] == bot.fingerprints
    for tick, turn in longest.turns {
      was_away = bot.absences.any(((from, until)) => from <= tick < until)
      expect turn.inputs[@seat_of(player)] == if was_away { none } else { some(bot.pressed[tick]) }
    }
  }
}

test "a player whose link was down for 6 s comes back, and the others hardly notice" {
  var world = persistent_trio(lan)
  world.pause(:cut_off, 6s)
  world.run_for(2s)
  expect not world.bots[2].is_away() and world.bots[2].absences.size == 1

  world.run_for(2s)
  world.expect_all_back()
  times = world.turn_times + [world.now]
  for at in 1..times.size { expect times[at] < 4s or times[at] - times[at - 1] < 250ms }
  expect world.delays(2s).1 <= world.delays(1s, 2s).1 + 2
}

test "a player who never hears of their return, and is retired again, has one long absence" {
  var world = persistent_trio(Line { latency: 67ms, jitter: 27ms, loss_percent: 17 }, seed: 0)
  world.pause(:held_up, 2080ms)
  world.run_for(991ms)
  world.pause(:held_up, 1029ms)
  world.run_for(8s)
  world.expect_all_back()
  expect world.bots[2].absences is [(from, _)]
    and world.bots[2].retired_at is some(again)
    and again > from
}

data Outage { player: Guest, trouble: Trouble, millis: OutageMillis, millis_after: OutageMillis }
type OutageMillis = Int where 1 <= it <= 2500
type ShortMillis = Int where 0 <= it <= 80
type FewPercent = Int where 0 <= it <= 20

test "after any outages, with datagrams lost, late and repeated, all get back to the same game" (
  outages: [Outage; 3],
  link: (ShortMillis, ShortMillis, FewPercent),
  seed: u64,
) {
  set_time_limit(120s)
  line = Line { latency: 1ms * link.0, jitter: 1ms * link.1, loss_percent: link.2 }
  var world = persistent_trio(line, seed)
  for outage in outages {
    world.pause(outage.trouble, 1ms * outage.millis, outage.player)
    world.run_for(1ms * outage.millis_after)
  }

  world.run_for(8s)
  world.expect_all_back()
  expect world.bots[0].retired_at is none and world.pace() > 60
}

test "players who keep asking to stop waiting drop nobody whose link works" (
  is_impatient: [Bool; 3],
  link: (Millis, ShortMillis, FewPercent),
  seed: u64,
  tick_rate: BriskTickRate,
) {
  var world = World.new(3, 200, lan, seed, each(50, tick_rate))
  world.step = 2ms
  world.lines[2] = Line { latency: 1ms * link.0, jitter: 1ms * link.1, loss_percent: link.2 }
  world.impatient = [0, 1, 2].filter(player => is_impatient[player])
  world.run_until(now => now.bots.all(bot => bot.farewell is not none))
  world.expect_same_moves()
  expect world.bots.all(bot => bot.farewell?.reason == :left)
}

test "in a fast match, asks don't drop a player whose link takes 200 ms each way" {
  var world = World.new(2, 1200, steady(0s), tick_rate: 240)
  world.step = 1ms
  world.lines[1] = steady(200ms)
  world.impatient = [0]
  world.run_until(now => now.bots.all(bot => bot.farewell is not none))
  expect world.bots.all(bot => bot.farewell?.reason == :left)
  expect world.bots[0].fingerprints == world.bots[1].fingerprints
}

test "a player who is dropped is missing from the same turns for all, and gets back" (
  link: (ShortMillis, ShortMillis, FewPercent),
  seed: u64,
) {
  set_time_limit(120s)
  var world =
    trio(Line { latency: 1ms * link.0, jitter: 1ms * link.1, loss_percent: link.2 }, 60, seed)
  world.impatient = [0, 1, 2]
  world.bots[2].comes_back = true
  world.pause(each(:frozen, :cut_off), 2s)
  expect world.bots[0].turns.last() is some(turn) and turn.inputs[world.seat_of(2)] is none

  world.run_for(4s)
  world.expect_all_back()
  expect world.bots[2].absences.size == 1 and world.bots[..2].all(bot => bot.retired_at is none)
}

// Plays a match on perfect links for this many frames, and returns its bots. Player 0 acts in every
// frame, and `cheat` rewrites each of their reports, given the frame's number. The rest keep to the
// protocol.
fn play_with_a_cheat(
  take bots: List<Bot>,
  timeout: Duration,
  frames: Int,
  is_impatient: Bool,
  cheat: fn(Int, Bot, Report) -> Report,
) -> List<Bot> {
  var lounge = Lounge.new(Limits { timeout, max_matches: 1, max_per_host: bots.size })
  for count in 0..frames {
    now = frame * count
    var outbox = Outbox {}
    for player, edit bot in bots {
      is_due = player == 0 or count % (1s / frame / bot.terms.tick_rate) == 0
      if not is_due or bot.farewell is not none { continue }
      var incoming = wire.decode(bot.frame()) else panic("a bot's request is valid")
      if player == 0 and incoming.request is :report(report) {
        incoming.request = :report(cheat(count, bot, report))
      }

      lounge.handle(incoming.token, :v4(1), incoming.request, now, edit outbox)
    }

    if is_impatient {
      lounge.handle(bots[0].token, :v4(1), :stop_waiting(bots[0].turns.size), now, edit outbox)
    }

    lounge.sweep(now, edit outbox)
    for sent in outbox.replies { bots[Int(sent.token.low)].hear(wire.encode(sent)) }
  }

  bots
}

// Player 0 claims a 15 s round trip for 20 s. Returns both players after a minute.
fn duel_with_a_false_echo(tick_rate: TickRate, timeout: Duration, is_impatient: Bool) -> List<Bot> {
  play_with_a_cheat(
    bots_for(2, tick_rate, 9999),
    timeout,
    1m / frame,
    is_impatient,
    (count, _, report) => {
      now = frame * count
      if now < 20s { Report { ..report, echo: max(now - 15s, 0s) } } else { report }
    },
  )
}

test "a fall in the delay doesn't get a player retired, though they send no input for a while" {
  (tick_rate, timeout) = each((2, 10s), (10, 2s), (25, 1s), (50, 1s))
  honest = duel_with_a_false_echo(tick_rate, timeout, is_impatient: each(false, true))[1]
  expect honest.farewell is none
  expect honest.turns.any(turn => turn.delay == 30) and honest.turns.last()?.delay is some(1..=3)
}

const short_match = 8

// For this many frames, the cheat sends no more than this many inputs and fingerprints in all.
data Ration { inputs: Portion, fingerprints: Portion, frames: Frames }
type Portion = Int where 0 <= it <= 2 * short_match
type Frames = Int where 1 <= it <= 110  // up to a little more than the timeout

fn Bot.rationed_report(self, ration: Ration) -> Report {
  update = @update else panic("it has started")
  Report {
    echo: update.stamp,
    turns_received: @turns.size,
    inputs: rest_of(@pressed.first_items(ration.inputs), update.inputs_received),
    fingerprints: rest_of(
      @fingerprints.first_items(ration.fingerprints),
      update.fingerprints_received,
    ),
  }
}

// Player 0 never leaves, and keeps to the last ration for good. Returns all three players, five
// timeouts after the other rations have ended.
fn match_on_rations(rations: [Ration], last: Ration, is_impatient: Bool = false) -> List<Bot> {
  var bots = bots_for(3, 50, short_match)
  bots[0].length = 9999
  bots[0].pressed = List.filled(2 * short_match, u32(0))
  schedule = rations.flat_map(ration => List.filled(ration.frames, ration)) + List.filled(500, last)
  play_with_a_cheat(
    bots,
    2s,
    schedule.size,
    is_impatient,
    (count, bot, _) => bot.rationed_report(schedule[count]),
  )
}

fn expect_finished(honest: [Bot]) {
  for bot in honest {
    expect bot.farewell?.reason == :left and bot.fingerprints.size == short_match
  }
}

// The honest players' last input is for tick 9.
test "a player who keeps their last fingerprint back is retired, and the others can finish" {
  bots = match_on_rations([], Ration { inputs: 10, fingerprints: 7, frames: 1 })
  expect_finished(bots[1..])
  expect bots[0].farewell?.reason == :stalled
}

test "a player who keeps a fingerprint back can't get the others retired by inputs past the game's end" {
  bots = match_on_rations([], Ration { inputs: 16, fingerprints: 7, frames: 1 })
  expect_finished(bots[1..])
  expect bots[0].farewell?.reason == :stalled
}

test "whatever one player keeps back, and for however long, the others finish their game" (
  rations: [Ration; 4],
  last: Ration,
) {
  expect_finished(match_on_rations(rations, last, is_impatient: each(false, true))[1..])
}
