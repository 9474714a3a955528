// Carries datagrams between the socket and the lounge. One task does it all, so nothing is shared.
import net
import ./lounge { Lounge, Outbox }
import ./messages { Outgoing, Token }
import ./wire

type Relay { socket: read net.Socket, lounge: Lounge, addresses: Map<Token, net.Peer> = Map() }

// Returns when it's canceled, or if the socket fails.
pub fn serve(socket: net.Socket) {
  started = Clock.monotonic()
  var relay = Relay { socket, lounge: Lounge.new() }, datagram = List<u8>()
  loop {
    datagram.clear()
    :ok(_, sender) = Udp.receive(relay.socket, edit datagram, wire.max_datagram_size) else return
    relay.handle(sender, datagram, Clock.monotonic() - started)
  }
}

fn Relay.handle(edit self, sender: net.Peer, datagram: [u8], now: Duration) {
  incoming = wire.decode(datagram) else return
  var outbox = Outbox {}
  @lounge.handle(incoming.token, incoming.request, now, edit outbox)
  if @lounge.knows(incoming.token) { @addresses[incoming.token] = sender }
  for outgoing in outbox.replies {
    @send(
      if outgoing.token == incoming.token { sender } else { @addresses[outgoing.token] },
      outgoing,
    )
  }
}

// A reply that can't be sent is like one that's lost, and the next one repeats it.
fn Relay.send(self, to: net.Peer, outgoing: Outgoing) {
  _ = Udp.reply(@socket, to, wire.encode(outgoing))
}
