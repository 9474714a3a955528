// What a match is made of.
import ./terms { max_players }

// Ticks count from 0. A Tick is also used for a count of ticks, which is the same as the next one.
pub type Tick = Int where 0 <= it <= 0xffff_ffff

// One player's input for one tick. The relay gives the bits no meaning.
pub type Buttons = u32

// A hash of a game's whole state, just after it has run a tick.
pub type Fingerprint = u64

// No player is ever further than this from the turn that's being assembled, in either direction.
pub const max_delay = 30

// What a player presses while their game runs tick t is played at tick t + delay.
pub type Delay = Int where 1 <= it <= max_delay

// What every game needs to run one tick. It has an input for each seat, or none if that player has
// been retired. So a retirement or a new delay can only reach all players on the same tick.
pub data Turn { delay: Delay, inputs: List<Buttons?> } where inputs.size <= max_players

// Items for consecutive ticks.
pub data Run<T> { first: Tick, items: List<T> }
  where items.size <= max_delay and first + items.size <= 0xffff_ffff

pub fn Run.end<T>(self) -> Tick { @first + @items.size }
