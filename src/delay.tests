// Echoes a stamp each tick for two seconds, with these round trips in turn.
fn Link.measure(edit self, from: Duration, round_trips: [Duration], tick_rate: TickRate = 50) {
  for step in 0..2 * tick_rate {
    now = from + 1s * step / tick_rate
    @hear_echo(now - round_trips[step % round_trips.size], now, tick_rate)
  }
}

fn needed_for(round_trips: [Duration], tick_rate: TickRate = 50) -> Int {
  var link = Link.new(0s)
  link.measure(10s, round_trips, tick_rate)
  link.needed_delay(tick_rate)
}

expect needed_for([1ms]) == 2
expect needed_for([100ms]) == 7
expect needed_for([110ms]) == 7
expect needed_for([111ms]) == 8
expect needed_for([50ms], tick_rate: 10) == 2
expect needed_for([5s]) == 30

// Jitter costs as much as the wait for the next echo that gets ahead.
expect needed_for([60ms, 140ms]) == needed_for([80ms])

test "the round trip is the fifth longest of the recent samples, if those five are spread out" {
  var link = Link.new(0s), round_trips = List<Int?>()
  echoes = [
    (50, 100),
    (150, 200),
    (160, 400),
    (300, 440),
    (450, 500),
    (480, 520),
    (750, 880),
    (800, 900),
  ]
  for (stamp, now) in echoes {
    link.hear_echo(1ms * stamp, 1ms * now, 50)
    round_trips.push(link.round_trip.map(time => (time + 1us).ms()))
  }

  // The samples are 100, 150, 250, 280, 200, 70, 400 and 150 ms. The first two have expired by the
  // seventh, and four of the five that are then left could be one backlog.
  expect round_trips == [none, none, none, none, 100, 100, 100, 150]
}

test "long samples count once two of them are outside any quarter of a second and two ticks" {
  var link = Link.new(0s)
  link.measure(1s, [0s])
  steps = each(1..20)
  for step in 0..steps { link.hear_echo(3s + 20ms * step, 3.2s + 20ms * step, 50) }

  // The first 15 are within 290 ms.
  expect link.needed_delay(50) == if steps < 17 { 2 } else { 12 }
}

test "a link that gets better needs less" {
  var link = Link.new(0s)
  link.measure(1s, [300ms])
  link.measure(3s, [10ms])
  expect link.needed_delay(50) == 2
}

test "a repeated echo, and one that the relay can't have sent, are ignored" {
  var link = Link.new(10s)
  link.hear_echo(9s, 11s, 50)
  link.hear_echo(12s, 11s, 50)
  expect link == Link.new(10s)

  link.hear_echo(11s, 11s + 10ms, 50)
  before = link
  link.hear_echo(11s, 14s, 50)
  expect link == before and link.samples.size == 1
}

test "a flood of echoes leaves only two samples a tick" {
  var link = Link.new(0s)
  for count in 0..20_000 { link.hear_echo(100us * count, 100us * count, 50) }
  expect link.samples.size == 68
}

test "the delay rises at once, and falls to the peak of two calm seconds" {
  var governor = Governor.new(0s)
  steps: List<(Duration, Delay)> = [
    (0s, 9),
    (1s, 5),
    (1999ms, 2),
    (2s, 2),
    (3s, 2),
    (4s, 2),
    (4s, 3),
  ]
  var delays = List<Int>()
  for (now, needed) in steps {
    governor.adjust(needed, now)
    delays.push(governor.delay)
  }

  expect delays == [9, 9, 9, 5, 5, 2, 3]
}

test "a need that keeps coming back holds the delay steady" {
  var governor = Governor.new(0s)
  for second in 0..10 {
    governor.adjust(if second % 2 == 0 { 4 } else { 3 }, 1s * second)
    expect governor.delay == 4
  }
}
