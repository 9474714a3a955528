# Same Moves, Same Tick

A UDP relay for games in which every computer runs the whole game and only button presses travel.
It gathers 2 to 8 players' inputs into identical numbered turns, and repeats each turn until it's
acknowledged. It fits the shared input delay to the slowest link, retires a vanished player at an
agreed tick, and compares fingerprints of the players' games to find who diverged, and when.

## Running it

    stet build
    tmp/main --listen 127.0.0.1:7777

In another terminal, start three demo players, one of whose games has a bug:

    python3 demo/player.py 127.0.0.1:7777 final 3 &
    python3 demo/player.py 127.0.0.1:7777 final 3 &
    python3 demo/player.py 127.0.0.1:7777 final 3 --drift-at 40

Two seconds later, each prints a finding such as `seat 2 diverged at tick 40`. The relay logs it too,
with that player's address and both fingerprints. To connect your own game, read
[PROTOCOL.md](PROTOCOL.md).

| Option | Default | What it sets |
|-|-|-|
| `--listen HOST:PORT` | | Where players dial in. `:7777` means every IPv4 address |
| `--timeout TIME` | 10s | How long a player may be silent, or hold the others up (which also takes 60 ticks) |
| `--max-matches N` | 128 | How many matches there may be at once |
| `--max-per-host N` | 32 | How many players may join from one IP address |

Matches are kept in memory, so a restart ends them. Datagrams aren't encrypted, and anyone who can
read a player's could take their seat, so run it on a network that you trust.

## What's proved
These hold for a match whatever its players report, and whenever they're retired.
- **Same moves.** Every player's turns come from one history, in which a published turn never
  changes. Each update has all the turns that its player hasn't acknowledged.
- **Your own moves.** A turn has exactly the input that was first accepted from each seat for that
  tick. A report from one seat changes no other's inputs.
- **Same delay.** The delay is part of the turn, so a new one starts on the same tick for all.
- **Same retirement.** A retired player's input is missing from just the turns from the tick that
  they're told, and no turn waits for them.
- **Fair blame.** A player is named only if more than half of that tick's players sent one other
  fingerprint. Until the games split with no majority, no judged tick has a difference between players
  who haven't been named by then, so the tick that's given is the first. A split is a real difference.

No index, sum or conversion in the relay's own code can fail.

## What's only tested
- Reading and writing datagrams, which reports are accepted, and getting each report to its seat and
  each reply to its player.
- Joining, cookies, quotas, timeouts and the log.
- Measuring links, and whether the delay is a good one.
- That a player who is outvoted is named, where the proofs would also allow a split.
- Whole matches over links that lose, repeat and reorder datagrams.
- 128 matches of 8 players at 60 ticks a second, on real sockets. That took about a third of one core
  and 4 MB here, at full speed.

A few assumptions are checked at run time, such as that a seated player has an address. If one were
false, the relay would stop.

## The code
| In src/ | Its job |
|-|-|
| main, relay, cookies | The options, the socket, and checking a sender's address |
| wire, messages | The datagram format, and what it carries |
| lounge, room | All the matches and their quotas, and one match's seats |
| game | A running match, which joins the next three |
| lockstep | Assembling turns |
| delay | Measuring links and picking the delay |
| referee | Judging fingerprints |
| tape | The append-only record of inputs, turns or fingerprints |

test/support/ has the bot that plays in the tests.
