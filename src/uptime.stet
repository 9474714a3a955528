// How long the relay has been running. It's the only clock that the rules know.
pub type Uptime = Duration where it >= 0s
