// How long the relay has been running, not counting when it was frozen. It's the only clock that
// the rules know.
pub type Uptime = Duration where it >= 0s
