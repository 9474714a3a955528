// The limits on a retired player's coming back, and what their rejoin can get.
import ./messages { Refusal }

pub type ReturnCount = Int where 0 <= it <= 255, "has to be from 0 to 255"

// What the lounge's limits say about one player's coming back.
pub data ReturnLimits { max_returns: ReturnCount, is_host_full: Bool }

// What a rejoin gets.
pub type Ruling = usual_reply | refused(Refusal) | welcome
