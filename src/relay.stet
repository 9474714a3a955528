// Carries datagrams between the socket and the lounge. One task does it all, so nothing is shared.
import addr { Endpoint }
import net
import tasks
import ./cookies { CookieJar }
import ./layout
import ./lounge { Limits, Lounge }
import ./messages { Incoming, Outgoing, Request, Token }
import ./outbox { Notice, Outbox }
import ./uptime { Uptime }
import ./wire

const sweep_interval = 100ms

// The relay reads the clock at least once for each sweep. A longer gap than this means that it was
// frozen, and couldn't hear anyone, so the rest of that gap doesn't count against the players.
const longest_step = 2 * sweep_interval

type Relay {
  socket: read net.Socket,
  clock_read_at: MonotonicTime,
  uptime: Uptime = 0s,
  cookies: CookieJar,
  lounge: Lounge,
  addresses: Map<Token, net.Peer> = Map(),  // where each of the lounge's members is
}
  claim every token: Token {
    if @lounge.knows(token) { @addresses.has(token) }
  }

  claim every _, address in @addresses { address.endpoint() is not none }

// Returns when it's canceled, or if the socket fails.
pub fn serve(socket: net.Socket, limits: Limits) {
  // What's left is a clock that goes back or a wrong size of signature, and no sender chooses
  // those.
  claim never panics except [Relay.now, CookieJar.issue]
  claim never uses network except [Udp.receive, Relay.send]

  var relay = Relay {
    socket,
    clock_read_at: Clock.monotonic(),
    cookies: CookieJar.new(),
    lounge: Lounge.new(limits),
  }

  var datagram = List<u8>(), next_sweep = sweep_interval
  while not tasks.is_canceled() {
    time_left = next_sweep - relay.now()
    if time_left <= 0s {
      relay.sweep()
      next_sweep = relay.now() + sweep_interval
      continue
    }

    datagram.clear()
    match tasks.limit_waits(
      time_left,
      () => Udp.receive(socket, edit datagram, wire.max_datagram_size),
    ) {
      :ok(_, sender) => relay.handle(sender, datagram)
      :timed_out | :canceled | :refused => {}
      :closed | :malformed => return
    }
  }
}

fn Relay.now(edit self) -> Uptime {
  claim result == @uptime and old @uptime <= result <= old @uptime + 200ms

  time = Clock.monotonic()
  step = Uptime.of(time - @clock_read_at) else panic("the clock never goes back")
  @clock_read_at = time
  @uptime += min(step, longest_step)
  @uptime
}

fn Relay.handle(edit self, sender: net.Peer, datagram: [u8]) {
  // The lounge is given just what arrived, and only once its sender's address has been checked.
  claim before Lounge.handle(_, token, host, request, _, _) {
    last Relay.check_sender(_, from, checked, _) returned true
      and from == sender
      and wire.decode(datagram) == checked
      and checked.token == token
      and checked.request == request
      and sender.endpoint()?.address == host
  }

  // Any datagram that passes those checks gets there.
  claim if sender.endpoint() is not none and wire.decode(datagram) is not none {
    Relay.check_sender called
  }

  claim not Relay.check_sender returned true or Lounge.handle called

  // Only a request that has a player's token can move their address, and only to where it came
  // from.
  claim every token, address in @addresses {
    (old @addresses).get(token) == address
      or (address == sender
        and wire.decode(datagram)?.token == token
        and Relay.check_sender returned true)
  }

  // A reply goes to its token's address, or else back to whoever has just sent that token.
  claim before Relay.send(relay, to, outgoing) {
    relay.addresses.get(outgoing.token) == to
      or (to == sender
        and wire.decode(datagram)?.token == outgoing.token
        and outgoing.reply is :challenge(_) | :refused(_))
  }

  // A sender can be forged as port 0 of the address ::, which is nowhere that a reply could go.
  endpoint = sender.endpoint() else return
  incoming = wire.decode(datagram) else return
  arrived_at = @now()
  is_genuine = @check_sender(sender, incoming, arrived_at) catch e {
    return Log.line("couldn't check a sender, and dropped its datagram: {e}")
  }

  if not is_genuine { return }
  var outbox = Outbox {}
  now = @now()
  @lounge.handle(incoming.token, endpoint.address, incoming.request, now, edit outbox)
  if @lounge.knows(incoming.token) {
    @addresses[incoming.token] = sender
    @deliver(outbox, proof_only(now))
  } else {
    for refusal in outbox.replies { @send(sender, refusal) }
  }
}

// Returns whether the sender is known to be at that address, and challenges it if not. A challenge
// is no larger than any request.
fn Relay.check_sender(self, sender: net.Peer, incoming: Incoming, now: Uptime) -> Bool {
  proved require sender.endpoint() is not none
  claim if succeeds and result {
    @addresses.get(incoming.token) == sender
      or any CookieJar.accepts(_, cookie, from, token, _) returned accepted {
        accepted
          and cookie == incoming.cookie
          and token == incoming.token
          and sender.endpoint() == from
      }
  }

  Incoming { token, cookie, .. } = incoming
  if @addresses.get(token) == sender { return true }
  address = endpoint_of(sender)
  if @cookies.accepts(cookie, address, token, now) { return true }
  @send(sender, Outgoing { token, reply: :challenge(@cookies.issue(address, token, now)) })
  false
}

fn Relay.sweep(edit self) {
  // The addresses of those who have been forgotten go too, and no other changes.
  claim every token, address in @addresses {
    @lounge.knows(token) and (old @addresses).get(token) == address
  }

  var outbox = Outbox {}
  now = @now()
  @lounge.sweep(now, edit outbox)
  @deliver(outbox, proof_only(now))
  @addresses.retain((token, _) => @lounge.knows(token))
}

fn Relay.address_of(self, token: Token) -> net.Peer {
  proved require @lounge.knows(token)

  @addresses.get(token) else panic("every member has an address")
}

fn Relay.deliver(self, outbox: Outbox, now: ProofOnly<Uptime>) {
  proved require every sent in outbox.replies {
    @lounge.owes(sent, now) or any request: Request { @lounge.answers(sent, request, now) }
  }

  proved require every notice in outbox.notices {
    notice.player is not some(token) or @lounge.knows(token)
  }

  // Each reply goes to its own player, and none is left out.
  claim before Relay.send(relay, to, outgoing) {
    outbox.replies.get(Relay.send.calls.size) == outgoing
      and @addresses.get(outgoing.token) == to
      and relay.addresses.get(outgoing.token) == to
  }

  claim Relay.send.calls.size == outbox.replies.size

  for outgoing in outbox.replies { @send(@address_of(outgoing.token), outgoing) }
  for notice in outbox.notices { @log(notice) }
}

fn Relay.log(self, notice: Notice) {
  proved require notice.player is not some(token) or @lounge.knows(token)

  var line: LogLine = "match {notice.name}: {notice.event}"
  if notice.player is some(token) { line.add(" ({endpoint_of(@address_of(token))})") }
  Log.line(line)
}

// A reply that can't be sent is like one that's lost, and the next one repeats it.
fn Relay.send(self, to: net.Peer, outgoing: Outgoing) {
  proved require layout.is_readable(outgoing.reply)
  claim before Udp.reply(_, peer, bytes) { peer == to and bytes == wire.encode(outgoing) }
  claim Udp.reply.calls.size == 1

  _ = Udp.reply(@socket, to, wire.encode(outgoing))
}

fn endpoint_of(peer: net.Peer) -> Endpoint {
  proved require peer.endpoint() is not none

  peer.endpoint() else panic("a datagram with no address is dropped")
}
