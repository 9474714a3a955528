// What players and the relay say to each other. Any message may be lost, repeated or late.
import ./terms { PlayerCount, Terms }

// 128 random bits that a player picks for one match, and shows only to the relay.
pub data Token { high: u64, low: u64 }

pub type Request = join(Terms)

pub type Reply = waiting(present: u8, players: PlayerCount) | refused(Refusal)

pub table Refusal | code: u8 {
  other_terms     | 1
  in_progress     | 2
}

pub data Incoming { token: Token, request: Request }
pub data Outgoing { token: Token, reply: Reply }
