// Carries datagrams between the socket and the lounge. One task does it all, so nothing is shared.
import net
import ./lounge { Lounge, Outbox }
import ./wire

// Returns when it's canceled, or if the socket fails.
pub fn serve(socket: net.Socket) {
  var lounge = Lounge.new(), datagram = List<u8>()
  loop {
    datagram.clear()
    :ok(_, sender) = Udp.receive(socket, edit datagram, wire.max_datagram_size) else return
    incoming = wire.decode(datagram) else continue
    var outbox = Outbox {}
    lounge.handle(incoming.token, incoming.request, edit outbox)

    // A reply that can't be sent is like one that's lost, and the player will ask again.
    for outgoing in outbox.replies { _ = Udp.reply(socket, sender, wire.encode(outgoing)) }
  }
}
