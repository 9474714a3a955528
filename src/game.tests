import ./turn { Run, Tick }

fn report(turns_received: Tick, inputs: Run<u32>, fingerprints: Run<u64>) -> Report {
  Report { echo: 0s, turns_received, inputs, fingerprints }
}

// Thirty turns have been published, and no fingerprint has been sent.
fn duel() -> Game {
  var game = Game.new(Terms { name: "duel", players: 2, tick_rate: 50 }, 30, 0s)
  inputs = Run { first: 0, items: List.filled(30, u32(1)) }
  for seat in 0..2 {
    game.receive(seat, report(0, inputs, Run { first: 0, items: [] }), 0s)
  }

  expect game.advance(0s)
  game
}

test "a report that breaks the protocol is ignored whole" {
  var game = duel()
  before = game.reply_for(0, 0s)
  next_input = Run { first: 30, items: [u32(1)] }
  broken = each(
    report(30, next_input, Run { first: 0, items: [] }),     // keeps its fingerprints back
    report(30, next_input, Run { first: 1, items: [5] }),    // skips one
    report(1, next_input, Run { first: 0, items: [5, 5] }),  // has run a turn that it lacks
    report(31, next_input, Run { first: 0, items: [5] }),    // has a turn that doesn't exist
  )
  game.receive(0, broken, 0s)
  expect game.reply_for(0, 0s) == before

  game.receive(0, report(1, next_input, Run { first: 0, items: [5] }), 0s)
  expect game.reply_for(0, 0s) is :update(update) and update.inputs_received == 31
}

test "a slow link at any seat sets the next turn's delay" {
  slow = each(0..8)
  var game = Game.new(Terms { name: "full", players: 8, tick_rate: 50 }, 30, 0s)
  first_input = report(0, Run { first: 0, items: [1] }, Run { first: 0, items: [] })
  for count in 0..20 {
    now = 200ms + 20ms * count
    for seat in 0..8 {
      echo = if seat == slow { now - 180ms } else { now }
      game.receive(seat, Report { ..first_input, echo }, now)
    }
  }

  expect game.advance(580ms) and game.lockstep.turns.run_from(0).items[0].delay == 11
}

test "a retired player's link no longer sets the delay" {
  var game = duel()
  game.players[1].link = Link.new(0s)
  for count in 0..20 {
    game.players[1].link.hear_echo(20ms * count, 1s + 20ms * count, 50)
  }

  expect game.needed_delay() == 30
  game.retire(1, :left)
  expect game.needed_delay() == 1
}

test "a link's measure from before a retirement doesn't set the delay once its player is back" {
  var game = duel()
  for count in 0..20 {
    game.players[1].link.hear_echo(1ms + 20ms * count, 1s + 20ms * count, 50)
  }

  expect game.needed_delay() == 30
  game.retire(1, :silent)
  game.receive(0, report(1, Run { first: 30, items: [1] }, Run { first: 0, items: [5] }), 2s)
  expect game.advance(2s)

  game.rejoin(1, 31, ReturnLimits { max_returns: 1, is_host_full: false }, 3s)
  expect game.is_playing(1) and game.needed_delay() == 1
}
