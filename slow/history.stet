// Overfills the largest history on the built relay, and fetches from both of its ends. That takes
// a minute or two, and 1 GB. After `stet build`, run it as
// `PROGRAM=tmp/main PORT=7777 stet run slow/history.stet`.
import exec
import net
import settings
import /src/messages { Incoming, Reply, Report, Request, Token }
import /src/terms { Terms }
import /src/turn { Run, Tick }
import /test/support/player_wire

const players = 8
const depth = 10_000_000
const length = 10_500_000

fn main() {
  program = Env.get("PROGRAM") else panic("PROGRAM isn't set")
  port = settings.port("PORT") else panic("PORT isn't set")
  arguments = ["--listen", "127.0.0.1:{port}", "--history", "{depth}"]
  :started(relay) = exec.start(exec.any_program(program, arguments), exec.Start { output: :pipe })
    else panic("the relay didn't start")
  if Exec.stream(relay, :output)?.next() is none { panic("the relay didn't start") }
  :ok(socket) = Udp.connect("127.0.0.1", port) else panic("no socket")

  for seat in 0..players {
    _ = ask(socket, seat, :join(Terms { name: "long", players, tick_rate: 60 }))
  }

  var started = Clock.monotonic()
  for first in 0..length by 30 {
    for seat in 0..players { _ = ask(socket, seat, :report(next_report(first))) }
    if (first + 30) % 1_500_000 == 0 {
      Console.print("the 1,500,000 turns up to {first + 30} took {Clock.monotonic() - started}")
      started = Clock.monotonic()
    }
  }

  oldest = length - depth
  for (tick, count) in [(oldest - 1, 0), (oldest, 30), (length - 1, 1)] {
    :history(excerpt) = ask(socket, 0, :fetch(tick)) else panic("no history")
    expected = List.filled_by(count, at => List.filled(players, some(u32(tick + at))))
    if excerpt.oldest != oldest or excerpt.turns.items.map(turn => turn.inputs) != expected {
      panic("the wrong turns at tick {tick}")
    }
  }

  if exec.stop(relay, :term, 10s) is not :exited(0) { panic("the relay didn't stop cleanly") }
}

// Each input is its own tick.
fn next_report(first: Tick) -> Report {
  count = min(first, 30)
  Report {
    echo: 0s,
    turns_received: first,
    inputs: Run { first, items: List.filled_by(30, at => u32(first + at)) },
    fingerprints: Run { first: first - count, items: List.filled(count, u64(0)) },
  }
}

// Answers any challenge, and skips the updates that weren't asked for.
fn ask(socket: net.Socket, seat: Int, request: Request) -> Reply {
  token = Token { high: 0, low: u64(seat) }
  var incoming = Incoming { token, cookie: List.filled(32, u8(0)), request }
  var datagram = List<u8>()
  while Udp.receive_now(socket, edit datagram, 1200) is :ok(_, _) { datagram.clear() }
  _ = Udp.write(socket, player_wire.encode(incoming))
  loop {
    datagram.clear()
    if Udp.receive(socket, edit datagram, 1200) is not :ok(_, _) { panic("no reply") }
    sent = player_wire.decode(datagram)
    if sent.token != token or (request is :fetch(_) and sent.reply is :update(_)) { continue }
    :challenge(cookie) = sent.reply else return sent.reply
    incoming.cookie = cookie
    _ = Udp.write(socket, player_wire.encode(incoming))
  }
}
