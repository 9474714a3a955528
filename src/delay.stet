// Measures each player's link, and picks the input delay that they all share.
import ./terms { TickRate }
import ./turn { Delay, max_delay }
import ./uptime { Uptime }

// The delay only comes down once it has been more than enough for this long.
const calm_period = 2s

// A smoothed round trip and its jitter, by the formulas of RFC 6298.
type Estimate { average: Duration, jitter: Duration = 0s }
  claim @average >= 0s and @jitter >= 0s

fn Estimate.add(edit self, sample: Duration) {
  proved require sample >= 0s

  // The average moves toward each sample, and never past it.
  claim min(old @average, sample) <= @average <= max(old @average, sample)

  @jitter += ((sample - @average).abs() - @jitter) / 4
  @average += (sample - @average) / 8
}

// Each update is stamped with the relay's time, and each report echoes the newest stamp. So the
// round trip includes the wait for the player's next frame, which the delay has to cover too.
pub type Link { next_stamp: Duration, round_trip: Estimate? = none }

pub fn Link.new(now: Uptime) -> Link { Link { next_stamp: now } }

// A new echo is used up, and the estimate moves no further than the round trip that it shows. Any
// other changes nothing.
pub spec fn Link.has_heard(self, before: Link, stamp: Duration, now: Uptime) -> Bool {
  if stamp < before.next_stamp or stamp > now { return identical(self, before) }
  sample = now - stamp
  earlier = before.round_trip?.average else sample
  @round_trip is some(estimate)
    and min(earlier, sample) <= estimate.average <= max(earlier, sample)
    and @next_stamp == stamp + 1us
}

// Only a stamp's first echo counts. Later ones would measure how long no update has got through.
pub fn Link.hear_echo(edit self, stamp: Duration, now: Uptime) {
  claim @has_heard(old self, stamp, now)

  if stamp < @next_stamp or stamp > now { return }
  @next_stamp = stamp + 1us
  sample = now - stamp
  if edit @round_trip is some(estimate) {
    estimate.add(sample)
  } else {
    @round_trip = Estimate { average: sample }
  }
}

// Whether all but one of the delay's ticks last as long as the link's smoothed round trip and four
// times its jitter. A link that hasn't been measured needs nothing yet.
pub spec fn Link.is_covered_by(self, delay: Int, tick_rate: Int) -> Bool {
  estimate = @round_trip else return true
  (delay - 1) * 1_000_000 >= (estimate.average.micros() + 4 * estimate.jitter.micros()) * tick_rate
}

// Enough ticks for a slow round trip, and one more in case a packet is lost. Past `max_delay`, the
// match slows down instead.
pub fn Link.needed_delay(self, tick_rate: TickRate) -> Delay {
  claim result == 30 or @is_covered_by(result, tick_rate)
  claim result == 1 or not @is_covered_by(result - 1, tick_rate)

  estimate = @round_trip else return 1
  slow_trip = estimate.average + estimate.jitter * 4
  ((slow_trip * tick_rate).micros().ceil_div(1_000_000) + 1).clamp(1, max_delay)
}

pub type Governor {
  pub readonly delay: Delay = 1,
  calm_since: Uptime,
  calm_peak: Delay = 1,  // the most that was needed since then
}
  claim @calm_peak <= @delay

pub fn Governor.new(now: Uptime) -> Governor { Governor { calm_since: now } }

// `needed` is what the worst link needs right now. A delay that's too short stalls every player, so
// it rises at once.
pub fn Governor.adjust(edit self, needed: Delay, now: Uptime) {
  claim needed <= @delay <= max(needed, old @delay)
  claim if @delay < old @delay { now - old @calm_since >= 2s and @delay >= old @calm_peak }

  // It doesn't stay up for good: each calm period ends with a fall to the most that it needed.
  claim if now - old @calm_since >= 2s {
    @delay == max(old @calm_peak, needed) and @calm_since == now and @calm_peak == 1
  }

  @calm_peak = max(@calm_peak, needed)
  if needed >= @delay or now - @calm_since >= calm_period {
    self = Governor { delay: @calm_peak, calm_since: now }
  }
}
