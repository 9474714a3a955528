// Measures each player's link, and picks the input delay that they all share.
import ./terms { TickRate }
import ./turn { Delay, max_delay }
import ./uptime { Uptime }

// The delay only comes down once it has been more than enough for this long.
const calm_period = 2s

// A link is judged without at least this many of its longest samples. A pause with no backlog can
// lengthen three, as the player may echo two stale stamps before a fresh one. The fourth allows for
// a stray late echo.
const outliers = 4

// A pause's backlog may take this long to drain. It lengthens every sample in that time, and for
// two more ticks because of those stale stamps.
const drain_time = 250ms

// A sample counts for this long, and four more ticks so that a slow match has five to compare.
// It's well under a second, so that pauses which are a second apart don't add up to a slow link.
const sample_span = 600ms

// Each update is stamped with the relay's time, and each report echoes the newest stamp. A sample
// is how old the last echo's stamp had grown when a newer one arrived. So it includes the wait for
// the player's next frame, and for whatever was lost or late, which the delay has to cover too.
data Sample { length: Duration, taken_at: Uptime }

pub type Link {
  next_stamp: Uptime,
  samples: List<Sample> = [],  // the recent ones, longest first
  round_trip: Duration? = none,
}
  claim is_longest_first(@samples)

spec fn is_longest_first(samples: [Sample]) -> Bool {
  every later, sample in samples {
    every earlier in 0..later { samples[earlier].length >= sample.length }
  }
}

pub fn Link.new(now: Uptime) -> Link { Link { next_stamp: now } }

// A new echo is used up, and gives a sample unless there was one in the last half tick. Any other
// changes nothing.
pub spec fn Link.has_heard(
  self,
  before: Link,
  stamp: Duration,
  now: Uptime,
  tick_rate: TickRate,
) -> Bool {
  if stamp < before.next_stamp or stamp > now { return identical(self, before) }
  @next_stamp == stamp + 1us
    and if before.samples.any(sample => now - sample.taken_at < 500ms / tick_rate) {
      @samples == before.samples and @round_trip == before.round_trip
    } else {
      recent = before.samples.filter(sample => now - sample.taken_at < 600ms + 4s / tick_rate)
        + [Sample { length: now - before.next_stamp, taken_at: now }]
      is_permutation(@samples, recent)
        and if are_more_than_a_pause(@samples, tick_rate) {
          @round_trip is some(round_trip) and is_measured_by(round_trip, @samples, tick_rate)
        } else {
          @round_trip == before.round_trip
        }
    }
}

// The round trip is longer than any given time just when more samples are than a pause accounts
// for. So a pause can't take it past the rest, however long it is, and any more can't be ignored.
spec fn is_measured_by(round_trip: Duration, samples: [Sample], tick_rate: TickRate) -> Bool {
  every time: Duration {
    (round_trip > time)
      == are_more_than_a_pause(samples.filter(sample => sample.length > time), tick_rate)
  }
}

// There are five, and whenever a backlog might have drained, two were taken at some other time.
spec fn are_more_than_a_pause(samples: [Sample], tick_rate: TickRate) -> Bool {
  samples.size >= 5 and every start: Duration {
    samples.count(sample => not (0s <= sample.taken_at - start < 250ms + 2s / tick_rate)) >= 2
  }
}

// Only a stamp's first echo counts, so that a player who can't hear the relay gives no samples.
pub fn Link.hear_echo(edit self, stamp: Duration, now: Uptime, tick_rate: TickRate) {
  claim @has_heard(old self, stamp, now, tick_rate)

  if stamp < @next_stamp or stamp > now { return }
  length = now - @next_stamp
  @next_stamp = stamp + 1us

  // Reports that were held up on their way arrive all at once, and count as one.
  if @samples.any(sample => now - sample.taken_at < 500ms / tick_rate) { return }

  span = sample_span + 1s * outliers / tick_rate
  @samples.retain(sample => now - sample.taken_at < span)
  rank = @samples.partition_point(sample => sample.length >= length)
  @samples.insert(rank, Sample { length, taken_at: now })
  if longest_lasting(@samples, tick_rate) is some(round_trip) { @round_trip = round_trip }
}

// Goes down the samples until there are more of them than one pause can have lengthened.
fn longest_lasting(samples: [Sample], tick_rate: TickRate) -> Duration? {
  proved require is_longest_first(samples)
  claim (result is not none) == are_more_than_a_pause(samples, tick_rate)
  claim if result is some(round_trip) { is_measured_by(round_trip, samples, tick_rate) }

  drain = drain_time + 2s / tick_rate
  var times = List<Uptime>()  // when those so far were taken, earliest first
  for rank, sample in samples {
    invariant times.size == rank and is_earliest_first(times)
    invariant every start: Duration {
      times.count(time => not (0s <= time - start < drain))
        == samples[..rank].count(other => not (0s <= other.taken_at - start < drain))
    }

    invariant not are_more_than_a_pause(samples[..rank], tick_rate)

    times.insert(times.partition_point(time => time <= sample.taken_at), sample.taken_at)
    if rank < outliers { continue }

    // Two have to fall outside the drain. While a player's reports are held, the relay has none to
    // answer, and that gap in its stamps lengthens one more sample a round trip later.
    is_lasting = times[rank - 1] - times[0] >= drain and times[rank] - times[1] >= drain
    prove is_lasting == are_more_than_a_pause(samples[..rank + 1], tick_rate) by {
      two_at_each_end_decide(times, drain)
    }

    if is_lasting {
      proof first_that_lasts_is_the_measure(samples, rank, tick_rate)
      return sample.length
    }
  }

  none
}

spec fn is_earliest_first(times: [Uptime]) -> Bool {
  every later, time in times {
    every earlier in 0..later { times[earlier] <= time }
  }
}

proof fn two_at_each_end_decide(times: [Uptime], drain: Duration) {
  require is_earliest_first(times), times.size >= 5, drain > 0s

  spec last = times.size - 1
  claim (times[last - 1] - times[0] >= drain and times[last] - times[1] >= drain)
    == every start: Duration { times.count(time => not (0s <= time - start < drain)) >= 2 }
}

proof fn first_that_lasts_is_the_measure(samples: [Sample], rank: Int, tick_rate: TickRate) {
  require is_longest_first(samples), 0 <= rank < samples.size
  require not are_more_than_a_pause(samples[..rank], tick_rate)
  require are_more_than_a_pause(samples[..rank + 1], tick_rate)

  claim are_more_than_a_pause(samples, tick_rate)
  claim is_measured_by(samples[rank].length, samples, tick_rate)

  prove every time: Duration {
    (samples[rank].length > time)
      == are_more_than_a_pause(samples.filter(sample => sample.length > time), tick_rate)
  } by {
    spec longer = samples.count(sample => sample.length > time)
    longer_ones_come_first(samples, rank, time)
    more_are_still_more(samples, longer, rank, tick_rate)
  }
}

proof fn longer_ones_come_first(samples: [Sample], rank: Int, time: Duration) {
  require is_longest_first(samples), 0 <= rank < samples.size

  spec longer = samples.count(sample => sample.length > time)
  claim (samples[rank].length > time) == (longer > rank)
  claim samples.filter(sample => sample.length > time) == samples[..longer]
}

proof fn more_are_still_more(samples: [Sample], few: Int, many: Int, tick_rate: TickRate) {
  claim if 0 <= few <= many <= samples.size and are_more_than_a_pause(samples[..few], tick_rate) {
    are_more_than_a_pause(samples[..many], tick_rate)
  }
}

// Whether the delay lasts as long as the link's round trip and half a tick. A link that hasn't been
// measured needs nothing yet.
pub spec fn Link.is_covered_by(self, delay: Int, tick_rate: Int) -> Bool {
  round_trip = @round_trip else return true
  delay * 1_000_000 >= round_trip.micros() * tick_rate + 500_000
}

// A steady link's round trip is close to a whole number of ticks, so with half a tick to spare it
// doesn't waver between two delays. Past `max_delay`, the match slows down instead.
pub fn Link.needed_delay(self, tick_rate: TickRate) -> Delay {
  claim result == 30 or @is_covered_by(result, tick_rate)
  claim result == 1 or not @is_covered_by(result - 1, tick_rate)

  round_trip = @round_trip else return 1
  (round_trip * tick_rate + 500ms).micros().ceil_div(1_000_000).clamp(1, max_delay)
}

pub type Governor {
  pub readonly delay: Delay = 1,
  calm_since: Uptime,
  calm_peak: Delay = 1,  // the most that was needed since then
}
  claim @calm_peak <= @delay

pub fn Governor.new(now: Uptime) -> Governor { Governor { calm_since: now } }

// `needed` is what the worst link needs right now. A delay that's too short stalls every player, so
// it rises at once.
pub fn Governor.adjust(edit self, needed: Delay, now: Uptime) {
  claim needed <= @delay <= max(needed, old @delay)
  claim if @delay < old @delay { now - old @calm_since >= 2s and @delay >= old @calm_peak }

  // It doesn't stay up for good: each calm period ends with a fall to the most that it needed.
  claim if now - old @calm_since >= 2s {
    @delay == max(old @calm_peak, needed) and @calm_since == now and @calm_peak == 1
  }

  @calm_peak = max(@calm_peak, needed)
  if needed >= @delay or now - @calm_since >= calm_period {
    self = Governor { delay: @calm_peak, calm_since: now }
  }
}
