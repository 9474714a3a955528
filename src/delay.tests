// Echoes a stamp every 20 ms for two seconds, with these round trips in turn.
fn Link.measure(edit self, from: Duration, round_trips: [Duration]) {
  for step in 0..100 {
    stamp = from + 20ms * step
    @hear_echo(stamp, stamp + round_trips[step % round_trips.size])
  }
}

fn needed_for(round_trips: [Duration], tick_rate: TickRate = 50) -> Int {
  var link = Link.new(0s)
  link.measure(0s, round_trips)
  link.needed_delay(tick_rate)
}

expect needed_for([1ms]) == 2
expect needed_for([100ms]) == 6
expect needed_for([101ms]) == 7
expect needed_for([100ms], tick_rate: 10) == 2
expect needed_for([5s]) == 30

// Jitter costs more than a steady link that's as slow as its worst.
expect needed_for([60ms, 140ms]) > needed_for([140ms])

test "the estimate follows RFC 6298's weights" {
  var link = Link.new(0s)
  link.hear_echo(0s, 100ms)
  link.hear_echo(1s, 1260ms)
  expect link.round_trip == Estimate { average: 120ms, jitter: 40ms }
  link.hear_echo(2s, 2040ms)
  expect link.round_trip == Estimate { average: 110ms, jitter: 50ms }
}

test "a link that gets better needs less" {
  var link = Link.new(0s)
  link.measure(0s, [300ms])
  link.measure(2s, [10ms])
  expect link.needed_delay(50) == 2
}

test "a repeated echo, and one that the relay can't have sent, are ignored" {
  var link = Link.new(10s)
  link.hear_echo(9s, 11s)
  link.hear_echo(12s, 11s)
  link.hear_echo(11s, 11s + 10ms)
  link.hear_echo(11s, 14s)
  expect link.needed_delay(50) == 2
}

test "the delay rises at once, and falls to the peak of two calm seconds" {
  var governor = Governor.new(0s)
  steps: List<(Duration, Delay)> = [
    (0s, 9),
    (1s, 5),
    (1999ms, 2),
    (2s, 2),
    (3s, 2),
    (4s, 2),
    (4s, 3),
  ]
  var delays = List<Int>()
  for (now, needed) in steps {
    governor.adjust(needed, now)
    delays.push(governor.delay)
  }

  expect delays == [9, 9, 9, 5, 5, 2, 3]
}

test "a need that keeps coming back holds the delay steady" {
  var governor = Governor.new(0s)
  for second in 0..10 {
    governor.adjust(if second % 2 == 0 { 4 } else { 3 }, 1s * second)
    expect governor.delay == 4
  }
}
