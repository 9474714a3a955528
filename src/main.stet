// A UDP relay that gathers players' inputs into identical numbered turns.
must only panic explicitly

import cli
import io
import net
import serving
import tasks
import ./history { Depth }
import ./lounge { Limits, Quota, default_history, default_max_returns }
import ./relay
import ./returns { ReturnCount }

type Timeout = Duration where it >= 1s, "has to be at least 1s"

// Relays lockstep matches over UDP.
data Options is cli.Cli {
  listen: net.Address,  // where players dial in
  timeout: Timeout = 10s,  // how long a player may be silent, or hold the others up
  max_matches: Quota = 128,  // how many matches there may be at once
  max_per_host: Quota = 32,  // how many players from one IP address may wait or play at once
  history: Depth = default_history,  // how many of each match's latest turns are kept
  max_returns: ReturnCount = default_max_returns,  // how many times a player may come back
}

// The exit code is 0 after SIGTERM, 2 for a bad option, and 1 for any other failure.
fn main() -> u8 {
  options = cli.read<Options>("relay") catch e { return cli.report(e) }
  Options { listen: address, timeout, max_matches, max_per_host, history, max_returns } = options
  _serving = serving.begin()
  socket = net.listen_udp(address.host, address.port) catch e { return io.report(1, "relay: {e}") }
  Console.line("listening on {address}")
  was_told_to_stop = tasks.cancel_when(
    () => {
      relay.serve(socket, Limits { timeout, max_matches, max_per_host, history, max_returns })
      tasks.is_canceled()
    },
    () => { _ = Signal.wait_for_term() },
  )
  if was_told_to_stop { 0 } else { io.report(1, "relay: the socket failed") }
}
