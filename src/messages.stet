// What players and the relay say to each other. Any message may be lost, repeated or late.
import ./terms { PlayerCount, Terms, max_players }
import ./turn { Buttons, Fingerprint, Run, Tick, Turn }
import ./uptime { Uptime }

// 128 random bits that a player picks for one match, and shows only to the relay.
pub data Token { high: u64, low: u64 }

// Shows that a player can receive at the address that they send from.
pub const cookie_size = 32
pub type Cookie = List<u8> where it.size == cookie_size

pub type Request =
  | join(Terms)
  | report(Report)
  | leave
  | fetch(Tick)
  | rejoin(turns_run: Tick)
  | stop_waiting(turns_received: Tick)

// The newest stamp that a player has seen.
pub type Echo = Uptime where it.micros() < 1 << 60

// A player sends one of these each tick, with all that the relay hasn't acknowledged.
pub data Report {
  echo: Echo,
  turns_received: Tick,
  inputs: Run<Buttons>,
  fingerprints: Run<Fingerprint>,
}

pub type Reply =
  | challenge(Cookie)
  | waiting(present: u8, players: PlayerCount)
  | update(Update)
  | retired(reason: Reason, tick: Tick, verdicts: Verdicts)
  | refused(Refusal)
  | history(Excerpt)

// Acknowledges a player's reports, and repeats every turn that they haven't acknowledged.
pub data Update {
  seat: u8,
  players: PlayerCount,
  stamp: Uptime,
  inputs_received: Tick,
  fingerprints_received: Tick,
  verdicts: Verdicts,
  turns: Run<Turn>,
}

// Answers a fetch. `oldest` is the first tick that's still kept.
pub data Excerpt { seat: u8, players: PlayerCount, oldest: Tick, published: Tick, turns: Run<Turn> }

// All that has been found in the first `checked` ticks.
pub data Verdicts { checked: Tick, findings: List<Finding> } where findings.size <= max_players + 1

pub type Finding =
  | drifted(seat: u8, tick: Tick)  // A majority had another fingerprint than this player.
  | split(tick: Tick)              // The fingerprints differed, and none had a majority.

pub table Reason | code: u8 {
  left           | 1
  silent         | 2
  stalled        | 3
  dropped        | 4
}

pub table Refusal | code: u8 {
  other_terms     | 1
  in_progress     | 2
  not_joined      | 3
  relay_full      | 4
  host_full       | 5
  no_return       | 6
}

pub data Incoming { token: Token, cookie: Cookie, request: Request }
pub data Outgoing { token: Token, reply: Reply }
