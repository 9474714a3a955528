// What a match is made of.
import ./terms { max_players }

// Ticks count from 0. A Tick is also used for a count of ticks, which is the same as the next one.
pub type Tick = Int where 0 <= it <= 0xffff_ffff

// One player's input for one tick. The relay gives the bits no meaning.
pub type Buttons = u32

// A hash of a game's whole state, just after it has run a tick.
pub type Fingerprint = u64

// PROTOCOL.md gives each of these four limits as 30. None has to equal another, but the claims
// below say which can't be the smaller.
pub const max_delay = 30

// How far a player's inputs may run ahead of the turns that they have, or of their fingerprints.
pub const max_lead = 30

// How many turns behind a player may be when they come back.
pub const max_rejoin_lag = 30

// How many items a run may have. An update with this many turns has to fit in one datagram.
pub const max_run_size = 30

// A game queues inputs a whole delay ahead, and its reports would otherwise be ignored.
claim max_delay <= max_lead

// A player's inputs start again at the tick of their return, which is ahead of the turns that they
// have by their lag.
claim max_rejoin_lag <= max_lead

// No turn is published without a player's input, so they lack at most `max_lead` turns. One update
// has to carry them all.
claim max_lead <= max_run_size

// What a player presses while their game runs tick t is played at tick t + delay.
pub type Delay = Int where 1 <= it <= max_delay

// What every game needs to run one tick. It has an input for each seat, or none if that player has
// been retired. So a retirement or a new delay can only reach all players on the same tick.
pub data Turn { delay: Delay, inputs: List<Buttons?> } where inputs.size <= max_players

// Items for consecutive ticks.
pub data Run<T> { first: Tick, items: List<T> }
  where items.size <= max_run_size and first + items.size <= 0xffff_ffff

pub fn Run.end<T>(self) -> Tick { @first + @items.size }
