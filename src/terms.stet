// What players agree on when they join a match.

pub const max_players = 8

pub type PlayerCount = Int where 2 <= it <= max_players

// Ticks per second.
pub type TickRate = Int where 1 <= it <= 240

pub type MatchName = Text where 1 <= it.size <= 32 and it.bytes.all(byte => is_name_byte(byte))

pub data Terms { name: MatchName, players: PlayerCount, tick_rate: TickRate }

fn is_name_byte(byte: u8) -> Bool { byte.is_letter() or byte.is_digit() or byte is '-' | '_' }
