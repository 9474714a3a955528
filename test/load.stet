// Fills the built relay with as many full matches as it allows by default, on real sockets. One
// player in each has a bug. It prints the pace, but doesn't judge it, since machines differ.
import exec
import net
import settings
import tasks
import /src/messages { Token }
import /src/terms { Terms }
import ./support/bot { Bot }

const matches = 128
const players = 8
const tick_rate = 60
const length = 300
const frame = 1s / tick_rate

fn main() {
  program = Env.get("PROGRAM") else panic("PROGRAM isn't set")
  port = settings.port("PORT") else panic("PORT isn't set")
  arguments = ["--listen", "127.0.0.1:{port}", "--max-per-host", "{matches * players}"]
  :started(relay) = exec.start(exec.any_program(program, arguments), exec.Start { output: :pipe })
    else panic("the relay didn't start")
  if Exec.stream(relay, :output)?.next() is none { panic("the relay didn't start") }

  started = Clock.monotonic()
  _ = tasks.map_index(matches, table => check(play(table, port), table))
  Console.print(
    "{matches} matches of {length} ticks, due in {frame * length}, took {Clock.monotonic() - started}"
  )
  if exec.stop(relay, :term, 10s) is not :exited(0) { panic("the relay didn't stop cleanly") }
}

// A match's bots share a socket, and the last byte of a reply's token says whose it is.
fn play(table: Int, port: net.Port) -> List<Bot> {
  :ok(socket) = Udp.connect("127.0.0.1", port) else panic("no socket")
  var bots = List.filled_by(players, at => Bot {
    token: Token { high: u64(table), low: u64(at) },
    terms: Terms { name: "table-{table}", players, tick_rate },
    length,
    drifts_at: if at == 0 { table } else { none },
  })

  var due = Clock.monotonic() + frame * table / matches, datagram = List<u8>()
  deadline = due + 50s
  while bots.any(bot => bot.farewell is none) {
    _ = tasks.sleep(due - Clock.monotonic())
    due = max(due + frame, Clock.monotonic())
    if due > deadline { panic("match {table} didn't finish") }
    while Udp.receive_now(socket, edit datagram, 1200) is :ok(_, _) {
      bots[datagram[20]].hear(datagram)
      datagram.clear()
    }

    for edit bot in bots {
      if bot.farewell is none { _ = Udp.write(socket, bot.frame()) }
    }
  }

  bots
}

fn check(bots: [Bot], table: Int) {
  drifter = bots[0].update?.seat else panic("match {table} didn't start")
  for bot in bots {
    farewell = bot.farewell else panic("every bot has left")
    if farewell.reason != :left { panic("match {table} lost a player") }
    if bot.turns[..length] != bots[0].turns[..length] { panic("match {table} had different turns") }
    if farewell.verdicts.findings != [:drifted(drifter, table)] {
      panic("match {table} was misjudged")
    }
  }
}
