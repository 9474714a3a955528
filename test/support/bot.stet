// A player for tests. It runs a toy game by the protocol, and remembers all that it saw and did.
import /src/messages {
  Cookie, Incoming, Outgoing, Reason, Report, Request, Token, Update, Verdicts,
}
import /src/terms { Terms }
import /src/turn { Buttons, Fingerprint, Run, Tick, Turn }
import ./player_wire

pub data Farewell { reason: Reason, tick: Tick, verdicts: Verdicts }

// How many turns it can run in one tick, when it's catching up.
const top_speed = 10

pub data Bot {
  token: Token,
  terms: Terms,
  length: Tick,              // It leaves once this many ticks have been checked.
  drifts_at: Tick? = none,   // the tick at which its game has a bug
  comes_back: Bool = false,  // Otherwise any retirement is its farewell.
  cookie: Cookie = List.filled(32, u8(0)),
  update: Update? = none,  // the newest
  farewell: Farewell? = none,
  retired_at: Tick? = none,  // the highest that it has been told
  away_from: Tick = 0,  // the first since it was last back, as it may never hear of a return
  published: Tick? = none,  // from a history that has arrived since its last rejoin
  absences: List<(Tick, Tick)> = [],  // the ticks of each retirement and return that it knows of
  turns: List<Turn> = [],
  pressed: List<Buttons> = [],
  fingerprints: List<Fingerprint> = [],  // one for each tick that it has run
}

// Panics if the relay refuses it, skips a turn, or repeats one differently.
pub fn Bot.hear(edit self, datagram: [u8]) {
  Outgoing { token, reply } = player_wire.decode(datagram) catch _ { panic("a malformed reply") }
  if token != @token { panic("someone else's reply") }
  match reply {
    :challenge(cookie) => @cookie = cookie
    :waiting(_, _) => {}
    :update(update) => {
      @add_turns(update.turns)
      was_away = @is_away()
      if @update is not some(newest) or progress(update) >= progress(newest) { @update = update }
      if was_away and not @is_away() { @absences.push((@away_from, update.fingerprints_received)) }
    }
    :retired(reason, tick, verdicts) => {
      if not @is_away() { @away_from = tick }
      @retired_at = max(@retired_at else 0, tick)
      if not @comes_back or (@is_away() and @fingerprints.size == @length) {
        @farewell = Farewell { reason, tick, verdicts }
      }
    }
    :refused(refusal) => panic("refused: {refusal.name}")
    :history(excerpt) => {
      @add_turns(excerpt.turns)
      @published = excerpt.published
    }
  }
}

fn Bot.add_turns(edit self, turns: Run<Turn>) {
  if turns.first > @turns.size { panic("a turn was skipped") }
  for at, turn in turns.items {
    tick = turns.first + at
    if tick == @turns.size { @turns.push(turn) }
    if @turns[tick] != turn { panic("a published turn changed") }
  }
}

// A retirement is out of date once an update has counted inputs past its tick.
pub fn Bot.is_away(self) -> Bool {
  @retired_at is some(tick) and tick >= (@update?.inputs_received else 0)
}

// Two updates can have the same stamp, but none of these ever goes down.
fn progress(update: Update) -> (Int, Int, Int, Int) {
  (
    update.stamp.micros(),
    update.inputs_received,
    update.fingerprints_received,
    update.verdicts.checked,
  )
}

// Call this once a tick. It runs the next turn if it has that, and returns the datagram to send.
pub fn Bot.frame(edit self) -> List<u8> {
  if @update is not none { @play() }
  for _ in 1..top_speed {
    if @is_catching_up() { @play() }
  }

  request = @request()
  if request is :rejoin(_) { @published = none }
  player_wire.encode(Incoming { token: @token, cookie: @cookie, request })
}

// The datagram that asks to stop waiting.
pub fn Bot.ask_to_stop(self) -> List<u8> {
  player_wire.encode(Incoming {
    token: @token,
    cookie: @cookie,
    request: :stop_waiting(@turns.size),
  })
}

fn Bot.is_catching_up(self) -> Bool {
  @is_away() or @fingerprints.size < (@update?.fingerprints_received else 0)
}

fn Bot.play(edit self) {
  tick = @fingerprints.size
  @press_through(0)
  if tick == @length or tick == @turns.size { return }

  var state = @fingerprints.last() else 0
  for input in @turns[tick].inputs { state = state *% 1_000_003 +% (input else 1) }
  if @drifts_at == tick { state +%= @token.low +% 1 }
  @fingerprints.push(state)
  @press_through(tick + @turns[tick].delay)
}

// Each tick gets different buttons, so that an input in the wrong place would show.
fn Bot.press_through(edit self, tick: Int) {
  while @pressed.size <= tick {
    @pressed.push(u32.wrap((@token.low << 20) + u64(@pressed.size)))
  }
}

fn Bot.request(self) -> Request {
  turns_run = @fingerprints.size
  if @is_away() {
    if turns_run == @length { return :leave }
    has_caught_up = @published is some(published) and turns_run >= published
    return if has_caught_up { :rejoin(turns_run) } else { :fetch(@turns.size) }
  }

  update = @update else return :join(@terms)
  if turns_run == @length and update.verdicts.checked >= @length { return :leave }
  :report(Report {
    echo: update.stamp,
    turns_received: @turns.size,
    inputs: rest_of(@pressed, update.inputs_received),
    fingerprints: rest_of(@fingerprints, update.fingerprints_received),
  })
}

// The items from this tick on, which may be none yet.
pub fn rest_of<T: Copy + Owned>(items: [T], first: Tick) -> Run<T> {
  Run { first, items: copy items[min(first, items.size)..] }
}
