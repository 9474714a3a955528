import ./messages { Outgoing, Reason, Report, Verdicts }
import ./turn { Buttons, Run }
import ./wire

const limits = Limits { timeout: 10s, max_matches: 2, max_per_host: 3 }
const no_verdicts = Verdicts { checked: 0, findings: [] }

fn token_of(player: u8) -> Token { Token { high: 0, low: player } }

// Returns the reply to this player. Each ten players share a host.
fn Lounge.ask(edit self, player: u8, request: Request, now: Duration) -> Reply {
  var outbox = Outbox {}
  @handle(token_of(player), :v4(player / 10), request, now, edit outbox)
  [outgoing] =
    outbox.replies.filter(sent => sent.token == token_of(player))[..] else panic("one reply")
  outgoing.reply
}

fn Lounge.join(edit self, player: u8, players: Int, now: Duration = 0s) -> Reply {
  @ask(player, :join(Terms { name: "duel", players, tick_rate: 50 }), now)
}

// Reports these inputs from tick 0 on, and acknowledges nothing.
fn Lounge.press(edit self, player: u8, buttons: [Buttons], now: Duration) -> Reply {
  inputs = Run { first: 0, items: copy buttons }
  @ask(
    player,
    :report(Report {
      echo: now,
      turns_received: 0,
      inputs,
      fingerprints: Run { first: 0, items: [] },
    }),
    now,
  )
}

fn Lounge.sweep_at(edit self, now: Duration) -> List<Outgoing> {
  var outbox = Outbox {}
  @sweep(now, edit outbox)
  outbox.replies
}

fn started_with(players: u8) -> Lounge {
  var lounge = Lounge.new(limits)
  for player in 0..players { _ = lounge.join(player, players) }
  lounge
}

fn inputs_in(reply: Reply) -> List<List<Buttons?>> {
  :update(update) = reply else panic("not an update")
  update.turns.items.map(turn => turn.inputs)
}

test "a silent player is retired after their last input, and the others are told at once" {
  var lounge = started_with(3)
  _ = lounge.press(2, [30], 0s)
  for player in u8(0)..2 { _ = lounge.press(player, [1, 2], 5s) }
  expect lounge.sweep_at(9999ms).is_empty()

  updates = lounge.sweep_at(10s)
  expect updates.map(sent => sent.token) == [token_of(0), token_of(1)]
  for sent in updates { expect inputs_in(sent.reply) == [[1, 1, 30], [2, 2, none]] }
  expect lounge.press(2, [30, 31], 11s) == :retired(:silent, 1, no_verdicts)
}

test "a player who keeps reporting but sends no input is retired for stalling" {
  var lounge = started_with(2)
  _ = lounge.press(0, [1], 1s)
  _ = lounge.press(0, [1, 2], 10s)
  _ = lounge.press(1, [], 10s)
  expect lounge.sweep_at(10999ms).is_empty()
  expect inputs_in(lounge.sweep_at(11s)[0].reply) == [[1, none], [2, none]]
  expect lounge.press(1, [], 11s) == :retired(:stalled, 0, no_verdicts)
}

test "in a slow match, a stall has to last for 60 ticks" {
  var lounge = Lounge.new(limits)
  for player in u8(0)..2 {
    _ = lounge.ask(player, :join(Terms { name: "slow", players: 2, tick_rate: 2 }), 0s)
  }

  for now in [0s, 29s] {
    _ = lounge.press(0, [1], now)
    _ = lounge.press(1, [], now)
  }

  expect lounge.sweep_at(29999ms).is_empty()
  expect inputs_in(lounge.sweep_at(30s)[0].reply) == [[1, none]]
}

test "each turn gets its own time, and nobody stalls while all are paused" {
  var lounge = started_with(2)
  _ = lounge.press(0, [1, 2], 0s)
  _ = lounge.press(1, [1], 9s)
  _ = lounge.press(0, [1, 2], 9s)
  expect lounge.sweep_at(18s).is_empty()
  for player in u8(0)..2 { _ = lounge.press(player, [1, 2], 18s) }
  for player in u8(0)..2 { _ = lounge.press(player, [], 60s) }
  expect lounge.sweep_at(60s).is_empty()
  expect lounge.press(each(0, 1), [], 60s) is :update(_)
}

test "a player who leaves holds nobody up" {
  var lounge = started_with(2)
  _ = lounge.press(0, [1], 0s)
  expect lounge.ask(1, :leave, 0s) == :retired(:left, 0, no_verdicts)
  expect inputs_in(lounge.press(0, [], 0s)) == [[1, none]]
}

test "a player isn't retired for holding up someone who has left" {
  var lounge = started_with(2)
  _ = lounge.press(0, [1], 0s)
  _ = lounge.ask(0, :leave, 5s)
  _ = lounge.press(1, [], 9s)
  _ = lounge.sweep_at(10s)
  expect lounge.press(1, [2], 10s) is :update(update) and update.turns.items[0].inputs == [1, 2]
}

test "a name is free once its match is over, and a late join takes no seat in the rematch" {
  var lounge = started_with(2)
  for player in u8(0)..2 { _ = lounge.ask(player, :leave, 1s) }
  expect lounge.join(0, 2, 2s) == :retired(:left, 0, no_verdicts)
  expect lounge.join(7, 3, 2s) == :waiting(1, 3)
}

test "a seat is freed if its player leaves or goes silent before the start" {
  var lounge = Lounge.new(limits)
  for player in u8(0)..3 { _ = lounge.join(player, 4) }
  expect lounge.ask(0, :leave, 1s) == :refused(:not_joined)
  expect lounge.join(0, 4, 2s) == :refused(:not_joined)
  expect lounge.join(2, 4, 2s) == :waiting(2, 4)
  _ = lounge.sweep_at(10s)
  expect lounge.join(2, 4, 10s) == :waiting(1, 4)
  expect lounge.join(1, 4, 10s) == :waiting(2, 4)
}

test "a second of silence keeps a seat at the start, and any more loses it" {
  silence = each(1s, 1s + 1us)
  var lounge = Lounge.new(Limits { ..limits, max_per_host: 8 })
  for player in u8(0)..3 { _ = lounge.join(player, 4) }
  _ = lounge.ask(1, each(:fetch(0), :rejoin(0), :stop_waiting(0)), 1us)
  reply = lounge.join(3, 4, silence)
  expect if silence == 1s { reply is :update(_) } else { reply == :waiting(2, 4) }
}

test "a join that's refused for a quota unseats nobody, even if that would have made room" {
  var lounge = Lounge.new(Limits { ..limits, max_per_host: 1 })
  _ = lounge.join(0, 2)
  expect lounge.join(1, 2, 2s) == :refused(:host_full)
  expect lounge.ask(0, :fetch(0), 2s) == :waiting(1, 2)
}

test "nothing is left of a match that everyone abandons" {
  var lounge = started_with(2)
  _ = lounge.sweep_at(10s)
  expect lounge.rooms.is_empty() and lounge.ask(0, :leave, 39s) == :retired(:silent, 0, no_verdicts)
  _ = lounge.sweep_at(40s)
  expect lounge.members.is_empty()
}

test "a full relay opens no more matches, but still fills the ones it has" {
  var lounge = Lounge.new(limits)
  for player, name in ["one", "two", "three"] {
    reply = lounge.ask(u8(player), :join(Terms { name, players: 3, tick_rate: 50 }), 0s)
    expect reply == if name == "three" { :refused(:relay_full) } else { :waiting(1, 3) }
  }

  expect lounge.ask(10, :join(Terms { name: "one", players: 3, tick_rate: 50 }), 0s)
    == :waiting(2, 3)
}

test "one host can't crowd the others out, even by joining and leaving" {
  var lounge = Lounge.new(Limits { ..limits, max_per_host: 1 })
  for player in u8(0)..4 {
    expect lounge.join(player, 8) == :waiting(1, 8)
    _ = lounge.ask(player, :leave, 0s)
  }

  expect lounge.join(4, 8) == :refused(:host_full)
  expect lounge.join(10, 8) == :waiting(1, 8)
  _ = lounge.sweep_at(30s)
  expect lounge.join(4, 8, 30s) == :waiting(1, 8)
}

test "a player who is retired for any reason stops counting, while their match goes on" {
  var lounge = Lounge.new(Limits { ..limits, max_per_host: 1 })
  reason = each(Reason.all)
  rematch = Request.join(Terms { name: "rematch", players: 3, tick_rate: 50 })
  for player in [u8(0), 10] { _ = lounge.join(player, 2) }
  if reason is :stalled | :dropped { _ = lounge.press(10, [1], 0s) }
  if reason is :dropped { _ = lounge.ask(10, :stop_waiting(0), 9s) }
  if reason is not :silent { _ = lounge.press(0, [], 9s) }
  _ = lounge.press(10, [], 9s)
  expect lounge.ask(1, rematch, 9s) == :refused(:host_full)

  if reason is :left { _ = lounge.ask(0, :leave, 10s) } else { _ = lounge.sweep_at(10s) }
  expect lounge.ask(1, rematch, 10s) == :waiting(1, 3)
  expect lounge.ask(2, rematch, 10s) == :refused(:host_full)
  expect lounge.ask(11, rematch, 10s) == :refused(:host_full)
  expect lounge.press(0, [], 10s) == :retired(reason, 0, no_verdicts)
}

// Has 24 players from one host join three matches of eight. Returns the refusals.
fn Lounge.fill_tables(edit self, round: u64, now: Duration) -> List<Refusal> {
  var outbox = Outbox {}
  for low in u64(0)..24 {
    terms = Terms { name: "table-{low / 8}", players: 8, tick_rate: 60 }
    @handle(Token { high: round, low }, :v4(1), :join(terms), now, edit outbox)
  }

  outbox.replies.filter_map(sent => if sent.reply is :refused(why) { some(why) } else { none })
}

test "a lounge behind one address gets its rematches, until it has 128 tokens remembered" {
  var lounge = Lounge.new(Limits { timeout: 10s, max_matches: 128, max_per_host: 32 })
  for round in u64(0)..5 {
    expect lounge.fill_tables(round, 1s * Int(round)).is_empty() and lounge.rooms.size == 3
    var outbox = Outbox {}
    for low in u64(0)..24 {
      lounge.handle(Token { high: round, low }, :v4(1), :leave, 1s * Int(round), edit outbox)
    }
  }

  _ = lounge.sweep_at(29s)
  expect lounge.fill_tables(5, 29s) == List.filled(16, Refusal.host_full)
  expect lounge.members.size == 128

  _ = lounge.sweep_at(30s)
  expect lounge.fill_tables(5, 30s).is_empty() and lounge.rooms.size == 3
}

test "many hosts can't make the relay remember without limit" {
  var lounge = Lounge.new(limits)
  for player in u8(0)..=255 {
    _ = lounge.join(player, 8)
    _ = lounge.ask(player, :leave, 0s)
  }

  expect lounge.members.size == 64 and lounge.join(255, 8) == :refused(:relay_full)
}

// Reports that the player has this many turns, and sends this many inputs from there on.
fn Lounge.press_from(edit self, player: u8, turns: Int, count: Int, now: Duration) -> Reply {
  report = Report {
    echo: now,
    turns_received: turns,
    inputs: Run { first: turns, items: List.filled(count, u32(player)) },
    fingerprints: Run { first: 0, items: [] },
  }

  @ask(player, :report(report), now)
}

// Player 2 was retired at tick 0 for silence. It's 10 s, and the others have published two turns.
fn with_one_retired(max_returns: ReturnCount = 3) -> Lounge {
  var lounge = started_with(3)
  lounge.limits.max_returns = max_returns
  for player in u8(0)..2 { _ = lounge.press_from(player, 0, 2, 9s) }
  _ = lounge.sweep_at(10s)
  lounge
}

test "a return starts the clock afresh for that player, and for nobody else" {
  var lounge = with_one_retired()
  _ = lounge.press_from(0, 2, 1, 10s)
  expect lounge.ask(2, :rejoin(2), 19s) is :update(_)

  for (now, playing) in [(19999ms, 3), (20s, 2), (28999ms, 2), (29s, 1)] {
    for player in u8(0)..3 { _ = lounge.press_from(player, 2, 0, now) }
    _ = lounge.sweep_at(now)
    expect [u8(0), 2, 1].map(player => lounge.press_from(player, 2, 0, now) is :update(_))
      == List.filled_by(3, at => at < playing)
  }

  expect lounge.press(2, [], 29s) is :retired(:stalled, 2, _)
}

test "coming back doesn't put the others on the clock for fingerprints that nobody has sent" {
  var lounge = with_one_retired()
  _ = lounge.ask(2, :rejoin(2), 10s)
  for player in u8(0)..3 { _ = lounge.press_from(player, 2, 0, 59s) }
  _ = lounge.sweep_at(60s)
  expect lounge.press_from(each(0, 1, 2), 2, 0, 60s) is :update(_)
}

test "--max-returns is exact, from 0 to 255" {
  max_returns = each(0, 3, 255)
  var lounge = with_one_retired(max_returns), returns = 0, now = 10s
  while lounge.ask(2, :rejoin(2 + returns), now) is :update(_) {
    returns += 1
    now += 10s
    for player in u8(0)..2 {
      turns = 1 + returns
      report = Report {
        echo: now,
        turns_received: turns,
        inputs: Run { first: turns, items: [1] },
        fingerprints: Run { first: max(turns - 2, 0), items: [7, 7] },
      }

      _ = lounge.ask(player, :report(report), now)
    }

    _ = lounge.sweep_at(now)
  }

  expect returns == max_returns and lounge.ask(2, :rejoin(0), now) == :refused(:no_return)
}

test "a return counts toward the address that the player joined from, wherever they are now" {
  var lounge = with_one_retired()
  _ = lounge.ask(3, :join(Terms { name: "other", players: 2, tick_rate: 50 }), 10s)
  var outbox = Outbox {}
  lounge.handle(token_of(2), :v4(99), :rejoin(2), 10s, edit outbox)
  expect outbox.replies == [Outgoing { token: token_of(2), reply: :refused(:host_full) }]
}

// Sweeps, and returns which of the first match's seats are still playing.
fn Lounge.playing_at(edit self, now: Duration) -> List<Int> {
  _ = @sweep_at(now)
  room = @rooms["duel"]
  List.filled_by(room.tokens.size, seat => seat).filter(seat => room.is_in_play(room.tokens[seat]))
}

fn Lounge.stop_waiting(edit self, players: [u8], turns: Int, now: Duration) {
  for player in players { _ = @ask(player, :stop_waiting(turns), now) }
}

// The first `waiting` players have sent their inputs for tick 0, and the rest haven't.
fn frozen(players: u8, waiting: u8, tick_rate: Int = 50) -> Lounge {
  var lounge = Lounge.new(Limits { timeout: 5m, max_matches: 1, max_per_host: 8 })
  for player in 0..players {
    _ = lounge.ask(player, :join(Terms { name: "duel", players, tick_rate }), 0s)
  }

  for player in 0..waiting { _ = lounge.press(player, [1], 0s) }
  lounge
}

test "a drop takes asks from more than half of those who are waiting, and each counts once" {
  players = u8(each(2..9))
  waiting = u8(each(1..Int(players)))
  var lounge = frozen(players, waiting)

  // Those who are holding the others up have no say.
  for player in waiting..players { lounge.stop_waiting([player], 0, 2s) }
  for player in 0..waiting / 2 { lounge.stop_waiting([player, player], 0, 2s) }
  expect lounge.playing_at(3s).size == players

  lounge.stop_waiting([waiting - 1], 0, 3s)
  expect lounge.playing_at(3s) == List.filled_by(waiting, seat => seat)
}

test "an ask stands until the wait has lasted a second and 60 ticks, and drops nobody sooner" {
  (tick_rate, least) = each((1, 60s), (60, 1s), (61, 1s), (240, 1s))
  var lounge = frozen(8, waiting: 1, tick_rate)
  lounge.stop_waiting([0], 0, 0s)
  expect lounge.playing_at(least - 1ms).size == 8
  expect lounge.playing_at(least) == [0]
}

test "an ask drops nobody while nobody is waiting, nor after the one who was has left" {
  var lounge = frozen(3, waiting: 0)
  lounge.stop_waiting([0, 1, 2], 0, 2s)
  expect lounge.playing_at(4s) == [0, 1, 2]

  _ = lounge.press(0, [1], 4s)
  _ = lounge.ask(0, :leave, 4s)
  expect lounge.playing_at(9s) == [1, 2]
}

test "a retired player isn't one of those waiting, and their ask doesn't count" {
  var lounge = frozen(4, waiting: 3)
  lounge.stop_waiting([0], 0, 2s)
  _ = lounge.ask(0, :leave, 2s)
  lounge.stop_waiting([0, 1], 0, 2s)
  expect lounge.playing_at(3s) == [1, 2, 3]

  _ = lounge.ask(2, :leave, 3s)
  expect lounge.playing_at(3s) == [1]
}

test "an ask isn't kept for a later freeze, or undone by a late one" {
  var lounge = frozen(2, waiting: 1)
  lounge.stop_waiting([0], 1, 0s)
  _ = lounge.press(0, [1, 2], 0s)
  _ = lounge.press(1, [1], 0s)
  expect lounge.playing_at(2s) == [0, 1]

  for turns in [1, 0, 2] { lounge.stop_waiting([0], turns, 2s) }
  expect lounge.playing_at(2s) == [0]
}

test "a player who comes back into a freeze gets 60 ticks of their own" {
  var lounge = with_one_retired()
  _ = lounge.press_from(0, 2, 1, 10s)
  lounge.stop_waiting([0], 2, 10s)
  _ = lounge.ask(2, :rejoin(2), 11s)
  expect lounge.playing_at(11.2s) == [0, 2]
  expect lounge.playing_at(12199ms) == [0, 2]
  expect lounge.playing_at(12.2s) == [0]
}

test "a player who comes back into a freeze is waiting only once they've sent something" {
  var lounge = with_one_retired()
  report = Report {
    echo: 10s,
    turns_received: 2,
    inputs: Run { first: 2, items: [] },
    fingerprints: Run { first: 0, items: [7] },
  }

  _ = lounge.ask(0, :report(report), 10s)
  _ = lounge.ask(2, :rejoin(2), 10s)
  has_sent = each(false, true)
  if has_sent { _ = lounge.press_from(2, 2, 1, 10s) }
  lounge.stop_waiting([0], 2, 12s)
  expect lounge.playing_at(12s).has(1) == has_sent
}

// Few players, names and ticks, so that steps often meet and reports are often accepted.
type Step =
  | join(player: Few, is_duel: Bool, is_trio: Bool)
  | report(
    player: Few,
    turns_received: Few,
    inputs: (Few, Few),
    fingerprints: (Few, Few),
    state: Bool,
  )
  | leave(player: Few)
  | fetch(player: Few, tick: Few)
  | rejoin(player: Few, turns_run: Few)
  | stop_waiting(player: Few, turns_received: Few)
  | wait(seconds: Seconds)

type Few = u8 where it < 5
type Seconds = Int where 0 <= it <= 31

// The lounge's and the relay's explicit panics all rely on this.
fn Lounge.expect_consistent(self, outbox: Outbox, asker: Token?) {
  for name, room in @rooms {
    expect not room.is_over()
    for token in room.tokens {
      expect @members[token].place is :in_room(at, _) and at == name
    }
  }

  seated = @members.count((_, member) => member.place is :in_room(_, _))
  expect seated == @rooms.values().sum(room => room.tokens.size)
  for sent in outbox.replies { expect @knows(sent.token) or sent.token == asker }
  for notice in outbox.notices { expect notice.player is not some(token) or @knows(token) }
}

// Returns what the step made the lounge send and log, and whose request it was.
fn Lounge.take_step(
  edit self,
  step: Step,
  tokens: [Token],
  edit now: Duration,
  is_one_host: Bool = false,
) -> (Outbox, Token?) {
  var outbox = Outbox {}
  (player, request): (u8, Request) = match step {
    :join(player, is_duel, is_trio) => {
      name = if is_duel { "duel" } else { "other" }
      (player, :join(Terms { name, players: if is_trio { 3 } else { 2 }, tick_rate: 50 }))
    }
    :report(player, turns_received, (first_input, inputs), (first_hash, hashes), state) => {
      report = Report {
        echo: now,
        turns_received,
        inputs: Run { first: first_input, items: List.filled(inputs, u32(player)) },
        fingerprints: Run { first: first_hash, items: List.filled(hashes, u64(state)) },
      }

      (player, :report(report))
    }
    :leave(player) => (player, :leave)
    :fetch(player, tick) => (player, :fetch(tick))
    :rejoin(player, turns_run) => (player, :rejoin(turns_run))
    :stop_waiting(player, turns_received) => (player, :stop_waiting(turns_received))
    :wait(seconds) => {
      now += 1s * seconds
      @sweep(now, edit outbox)
      return (outbox, none)
    }
  }

  @handle(tokens[player], :v4(if is_one_host { 0 } else { player }), request, now, edit outbox)
  (outbox, tokens[player])
}

const usual_tokens = List.filled_by(5, player => token_of(u8(player)))

test "no order of requests and timeouts confuses the lounge" (steps: List<Step>) {
  (start, started_at) =
    each((Lounge.new(limits), 0s), (started_with(3), 0s), (with_one_retired(), 10s))
  var lounge = start, now = started_at
  for step in steps {
    (outbox, asker) = lounge.take_step(step, usual_tokens, edit now)
    lounge.expect_consistent(outbox, asker)
    if asker is some(token) {
      expect outbox.replies.count(sent => sent.token == token) == 1
    }
  }

  for later in [10s, 40s] { _ = lounge.sweep_at(now + later) }
  expect lounge.rooms.is_empty() and lounge.members.is_empty()
}

// Player 0's datagrams, when these steps are taken with these tokens.
fn heard_by_first(steps: [Step], tokens: [Token], is_one_host: Bool) -> List<List<u8>> {
  var lounge = Lounge.new(limits), now = 0s, heard = List<List<u8>>()
  for step in steps {
    (outbox, _) = lounge.take_step(step, tokens, edit now, is_one_host)
    for sent in outbox.replies {
      if sent.token == tokens[0] { heard.push(wire.encode(sent)) }
    }
  }

  heard
}

test "nothing that a player is sent depends on the others' tokens" (
  steps: List<Step>,
  high: u64,
  low: u64,
) {
  // Player 0 may be in a match that has started, be waiting for one, or be locked out of one.
  first: List<u8> = each([], [0, 1], [1, 0, 2], [1, 2, 3, 0])
  joins = first.map(player => Step.join(player, true, true))
  others = List.filled_by(4, at => Token { high: high | 1, low: low -% u64(at) })
  is_one_host = each(false, true)
  expect heard_by_first(joins + steps, [token_of(0)] + others, is_one_host)
    == heard_by_first(joins + steps, usual_tokens, is_one_host)
}
