// Carries datagrams between the socket and the lounge. One task does it all, so nothing is shared.
import addr { Endpoint }
import net
import tasks
import ./cookies { CookieJar }
import ./lounge { Limits, Lounge }
import ./messages { Incoming, Outgoing, Token }
import ./outbox { Notice, Outbox }
import ./uptime { Uptime }
import ./wire

const sweep_interval = 100ms

type Relay {
  socket: read net.Socket,
  started: MonotonicTime,
  cookies: CookieJar,
  lounge: Lounge,
  addresses: Map<Token, net.Peer> = Map(),  // where each of the lounge's members is
}
  claim every token: Token {
    if @lounge.knows(token) { @addresses.has(token) }
  }

// Returns when it's canceled, or if the socket fails.
pub fn serve(socket: net.Socket, limits: Limits) {
  // What's left is a clock that goes back, a sender with no address, or a wrong size of signature.
  claim never panics except [Relay.now, endpoint_of, CookieJar.issue]

  var relay = Relay {
    socket,
    started: Clock.monotonic(),
    cookies: CookieJar.new(),
    lounge: Lounge.new(limits),
  }

  var datagram = List<u8>(), next_sweep = sweep_interval
  while not tasks.is_canceled() {
    time_left = next_sweep - relay.now()
    if time_left <= 0s {
      relay.sweep()
      next_sweep = relay.now() + sweep_interval
      continue
    }

    datagram.clear()
    match tasks.limit_waits(
      time_left,
      () => Udp.receive(socket, edit datagram, wire.max_datagram_size),
    ) {
      :ok(_, sender) => relay.handle(sender, datagram)
      :timed_out | :canceled | :refused => {}
      :closed | :malformed => return
    }
  }
}

fn Relay.now(self) -> Uptime {
  Uptime.of(Clock.monotonic() - @started) else panic("the clock never goes back")
}

fn Relay.handle(edit self, sender: net.Peer, datagram: [u8]) {
  incoming = wire.decode(datagram) else return
  is_genuine = @check_sender(sender, incoming) catch e {
    return Log.line("couldn't check a sender, and dropped its datagram: {e}")
  }

  if not is_genuine { return }
  var outbox = Outbox {}
  @lounge.handle(incoming.token, endpoint_of(sender).address, incoming.request, @now(), edit outbox)
  if @lounge.knows(incoming.token) {
    @addresses[incoming.token] = sender
    @deliver(outbox)
  } else {
    for refusal in outbox.replies { @send(sender, refusal) }
  }
}

// Returns whether the sender is known to be at that address, and challenges it if not. A challenge
// is no larger than any request.
fn Relay.check_sender(self, sender: net.Peer, incoming: Incoming) -> Bool {
  Incoming { token, cookie, .. } = incoming
  if @addresses.get(token) == sender { return true }
  address = endpoint_of(sender)
  if @cookies.accepts(cookie, address, token, @now()) { return true }
  @send(sender, Outgoing { token, reply: :challenge(@cookies.issue(address, token, @now())) })
  false
}

fn Relay.sweep(edit self) {
  var outbox = Outbox {}
  @lounge.sweep(@now(), edit outbox)
  @deliver(outbox)
  @addresses.retain((token, _) => @lounge.knows(token))
}

fn Relay.address_of(self, token: Token) -> net.Peer {
  proved require @lounge.knows(token)

  @addresses.get(token) else panic("every member has an address")
}

fn Relay.deliver(self, outbox: Outbox) {
  proved require every sent in outbox.replies { @lounge.knows(sent.token) }
  proved require every notice in outbox.notices {
    notice.player is not some(token) or @lounge.knows(token)
  }

  for outgoing in outbox.replies { @send(@address_of(outgoing.token), outgoing) }
  for notice in outbox.notices { @log(notice) }
}

fn Relay.log(self, notice: Notice) {
  proved require notice.player is not some(token) or @lounge.knows(token)

  var line: LogLine = "match {notice.name}: {notice.event}"
  if notice.player is some(token) { line.add(" ({endpoint_of(@address_of(token))})") }
  Log.line(line)
}

// A reply that can't be sent is like one that's lost, and the next one repeats it.
fn Relay.send(self, to: net.Peer, outgoing: Outgoing) {
  _ = Udp.reply(@socket, to, wire.encode(outgoing))
}

fn endpoint_of(peer: net.Peer) -> Endpoint {
  peer.endpoint() else panic("a UDP sender has an address")
}
