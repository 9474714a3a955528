fn run(first: Tick, items: [Buttons]) -> Run<Buttons> { Run { first, items: copy items } }

fn Lockstep.submit(edit self, at: Size, acknowledged: Tick, inputs: Run<Buttons>) {
  @accept(at, acknowledged, inputs)
  while @publish_next(3) {}
}

test "a turn waits for the last player's input" {
  var game = Lockstep.new(2, depth: 30)
  game.submit(0, 0, run(0, [10, 11]))
  expect game.turns_for(0).items.is_empty()

  game.submit(1, 0, run(0, [20]))
  expect game.turns_for(each(0, 1)).items.map(turn => turn.inputs) == [[10, 20]]
}

test "a turn is repeated until it's acknowledged, and a late packet doesn't bring it back" {
  var game = Lockstep.new(2, depth: 30)
  for at in 0..2 { game.submit(at, 0, run(0, [1, 2, 3])) }
  game.submit(0, 2, run(3, []))
  game.submit(0, 1, run(3, []))
  expect game.turns_for(0).first == 2 and game.turns_for(0).items.size == 1
  expect game.turns_for(1).first == 0 and game.turns_for(1).items.size == 3
}

test "an input can't be taken back, even before it's published" {
  var game = Lockstep.new(2, depth: 30)
  game.submit(0, 0, run(0, [10]))
  game.submit(0, 0, run(0, [99]))
  game.submit(1, 0, run(0, [20]))
  expect game.turns_for(1).items[0].inputs == [10, 20]
}

test "a new delay is in the turns that follow, and in none that's being repeated" {
  var game = Lockstep.new(2, depth: 30)
  for at in 0..2 { game.accept(at, 0, run(0, [1, 2])) }
  expect game.publish_next(3) and game.publish_next(8)
  expect game.turns_for(each(0, 1)).items.map(turn => turn.delay) == [3, 8]
}

test "a gap, an input from too far ahead and a false acknowledgment are all refused" {
  var game = Lockstep.new(2, depth: 30)
  game.submit(0, 0, run(0, [0; 30]))
  expect not game.can_accept(1, 0, run(1, [5]))
  expect not game.can_accept(0, 0, run(30, [5]))
  expect not game.can_accept(1, 1, run(0, [5]))
}

test "a long match keeps only its latest turns in memory" {
  var game = Lockstep.new(2, depth: 30)
  for tick in 0..1000 {
    for at in 0..2 { game.submit(at, tick, run(tick, [1])) }
  }

  expect game.turns.end == 1000 and game.turns.start >= 960 and game.seats[0].inputs.start >= 960
}

test "a retired player's inputs are played, and then their seat is empty" {
  var game = Lockstep.new(2, depth: 30)
  game.submit(1, 0, run(0, [20]))
  game.retire(1)
  game.submit(0, 0, run(0, [10, 11]))
  expect game.turns_for(0).items.map(turn => turn.inputs) == [[10, 20], [11, none]]
  expect not game.can_accept(1, 0, run(1, [21]))
}

test "no turn is published once everyone has been retired" {
  var game = Lockstep.new(2, depth: 30)
  for at in 0..2 { game.retire(at) }
  expect not game.publish_next(3)
}

test "a player who is brought back is waited for, and has no input for the turns that they missed" {
  var game = Lockstep.new(2, depth: 30)
  game.submit(1, 0, run(0, [20]))
  game.retire(1)
  game.submit(0, 0, run(0, [10, 11, 12]))
  game.bring_back(1, acknowledged: 2)
  game.submit(0, 0, run(3, [13]))
  expect game.turns_for(1).first == 2 and game.turns.end == 3

  game.submit(1, 2, run(1, [21, 22, 23]))
  expect game.turns_for(0).items.map(turn => turn.inputs[1]) == [20, none, none, 23]
}
