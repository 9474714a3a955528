// Senders that the simulated network can't play.
import fake_net
import keys { FakeKeys }
import net { fake_sender }

with Keys, KeyChecks = FakeKeys.new()

test "a datagram from port 0 of the address :: is dropped, and the relay goes on" with fake_net {
  socket = net.listen_udp("::1", 7777)
  var relay = Relay {
    socket,
    clock_read_at: Clock.monotonic(),
    cookies: CookieJar.new(),
    lounge: Lounge.new(Limits { timeout: 10s, max_matches: 1, max_per_host: 2 }),
  }

  leave = concat(["SMT1", [0x03], [0; 48]])
  relay.handle(fake_sender([0; 16], 0), leave)
  expect Udp.reply never called

  relay.handle(fake_sender([0; 16], 1), leave)
  expect Udp.reply.calls.size == 1
}
