# Same Moves, Same Tick

A UDP relay for games in which every computer runs the whole game and only button presses travel.
It gathers 2 to 8 players' inputs into identical numbered turns, and repeats each turn until it's
acknowledged. It fits the shared input delay to the slowest link, retires a vanished player at an
agreed tick, and compares fingerprints of the players' games to find who diverged, and when. A player
who dropped out can fetch the turns that they missed, and come back while the others play on. Players
who can see that someone has gone can ask it to stop waiting, and needn't sit out the timeout.

## Running it

    stet build
    tmp/main --listen 127.0.0.1:7777

In another terminal, start three demo players, one of whose games has a bug:

    python3 demo/player.py 127.0.0.1:7777 final 3 &
    python3 demo/player.py 127.0.0.1:7777 final 3 &
    python3 demo/player.py 127.0.0.1:7777 final 3 --drift-at 40

Two seconds later, each prints a finding such as `seat 2 diverged at tick 40`. The relay logs it too,
with that player's address and both fingerprints. To connect your own game, read
[PROTOCOL.md](PROTOCOL.md).

| Option | Default | What it sets |
|-|-|-|
| `--listen HOST:PORT` | | Where players dial in. `:7777` means every IPv4 address |
| `--timeout TIME` | 10s | How long a player may be silent, or hold the others up (which also takes 60 ticks) |
| `--max-matches N` | 128 | How many matches there may be at once |
| `--max-per-host N` | 32 | How many players from one IP address may be waiting or playing at once |
| `--history N` | 36000 | How many of each running match's latest turns can be fetched, from 30 to 10000000 |
| `--max-returns N` | 3 | How many times a retired player may come back, from 0 to 255 |

### Choosing a timeout
When a link drops, everyone else freezes for the timeout, unless they ask to stop waiting. If your
games come back by themselves, try `--timeout 2s`, or `1s` on a wired LAN. A player who is retired by
mistake then only misses a moment of play, though it uses one of their returns, so raise
`--max-returns` on poor links. Keep the timeout longer than a game's usual hitches, such as loading a
level. If your games can't come back, keep the default.

To see a return, start the relay with `--timeout 1s` and the players with `--ticks 1200`. Stop one for a
few seconds with `kill -STOP`, and then `kill -CONT` it. One that has `--token-file FILE` also comes back
after a restart. If that file is empty, or its token has no seat to go back to, the player saves a new
token there and joins a new game. Unless the file was empty, it says so on standard error.

### Stopping a wait
A game that needs a long timeout can give its players a "stop waiting" button. Once more than half of
those who are waiting have asked, whoever they're waiting for is retired, and the log says `dropped`.
The wait has to have lasted both a second and 60 ticks, so that nobody is dropped for being a moment
behind.

To see it, start the relay with `--timeout 30s` and the players with `--ticks 600 --patience 2`, and kill
one. The others play on two seconds later. Without `--patience`, a demo player never asks.

### Memory for histories
The default history is ten minutes at 60 ticks a second. A game that restarts from tick 0 can come
back only while the history still has that tick. A history grows as its match is played, and goes when
it ends. These were measured with full ones:

| `--history` | Players in a match | One match | 128 matches |
|-|-|-|-|
| 36000 | 2 | 2.7 MB | about 350 MB |
| 36000 | 8 | 3.9 MB | 500 MB |
| 10000000 | 8 | 1 GB | |

So allow about 110 bytes for each turn, times `--max-matches`. Players set the pace, so they can fill a
history much sooner than its length suggests. With the largest, the whole relay paused for up to 0.25 s
a few times as it grew, and for 0.15 s when its match ended.

## Limits
- Matches are kept in memory, so a restart ends them.
- Run it on a network that you trust. Anyone who knows a match's name may join it. Datagrams aren't
  encrypted, and anyone who can read a player's could take their seat.
- For a lounge behind one address, set `--max-per-host` to at least its number of seats. A player's
  token is remembered until 30 s after their match ends, and an address with four times that many
  tokens is refused until some are forgotten.
- The relay remembers at most 32 tokens for each of `--max-matches`. With the defaults, four addresses
  can hold all 128 matches for as long as they keep sending, and 32 can use up all the tokens.
- A match doesn't start with anyone who has been silent for more than a second. A player who quits the
  lobby and joins with a new token more quickly than that can still meet their own ghost.
- One player can spoil their own match. A cheat who fakes a slow link holds everyone's delay at 30
  ticks, and one who answers just inside the timeout slows the match for as long as the others stay.
  One who keeps coming back and going silent freezes the others for the timeout each time, up to
  `--max-returns` more times.
- Only those who are waiting have a say in stopping a wait. So one player who is first through a loading
  screen can drop all who are slower by both a second and 60 ticks, and each drop costs one of their
  returns. In a slow match 60 ticks may be longer than the timeout, and asking then saves no time.
- Computers that crash at different ticks are dropped one after another, each after its own wait. Until
  its turn, one that got further counts as waiting. If those are half of the waiting, it takes the
  timeout.
- A player whose round trip is more than about 28 ticks can't come back, since their rejoin is always
  more than 30 turns behind. Nor can anyone once all of a match's players are retired, as they are if
  the relay's own link is down for the timeout.
- A player's game isn't checked while they're away. If it diverges then, the finding has the tick of
  their return. If it ends while they're away, its last ticks are judged without them.
- A round trip of more than about 28 ticks slows the match. At 60 ticks a second, that's 460 ms.
  A link whose latency is anywhere from 0 to 200 ms each way costs about 2% of the pace.
- A pause raises the delay by at most 2 ticks if its backlog, in either direction, is gone within a
  quarter of a second. One that drains more slowly may be taken for a slow link. So may pauses that are
  less than a second apart, or a backlog that stops again for more than two ticks. Backlogs in both
  directions at once share the quarter second, and up to a round trip of it can pass between them.
- A slower link isn't always covered within a second in a slow match. Telling it from a pause can take
  about two of its round trips, a quarter of a second and four ticks. From 20 ticks a second, with up
  to 200 ms each way, every turn that's published after that second is covered. At 10 ticks a second
  it can take 1.6 s.
- A jittery link's delay wanders by a tick or two with no pause at all, and its worst luck counts for
  more just after one. With 20 to 50 ms each way and 5% loss, one pause in thousands is followed by a
  rise of 3 ticks.
- Keep `--timeout` several ticks long. At 1 tick a second with `--timeout 1s`, one lost report retires
  a player.
- A match of two never names who diverged, and nor does any match after a split.

## What's proved
These hold for every match, whatever its players send and whenever they time out. They're about the
relay alone, and not the demo player. Those about time take the relay's clock as given.
- **Same moves.** All players get their turns from one history, in which a published turn never
  changes. A turn is published as soon as it's complete, and an update is then made for everyone who is
  playing. Each update has all the turns that its player hasn't acknowledged.
- **Fetching.** Any player of a running match who fetches one of its latest `--history` turns gets
  exactly the turns that were published from there, up to 30. Any other tick gives no turns.
- **Your own moves.** A report is ignored just when PROTOCOL.md says so. Otherwise its inputs and
  fingerprints are recorded for your seat, and the first for each tick stands. A turn has exactly the
  inputs that were recorded. Your requests record nothing for another seat, and change no other match.
- **Same delay.** The delay is part of the turn, so a new one starts on the same tick for all. Up to
  its limit of 30, it covers the *measured* link of everyone who is still playing, and it rises no
  further than that takes. A link's measure is the longest time that five of its recent samples reach,
  with two of them outside any one backlog (see NOTES.md).
- **Same retirement.** Your input is missing from the tick that you're told you were retired at until
  you come back, and from no other turn. None of those turns waits for you.
- **Who is retired.** You're retired just when you leave, are dropped, are silent for the timeout, or
  keep another player waiting for one input or fingerprint for both the timeout and 60 ticks. Coming
  back restarts your time.
- **Who is waited for.** Whenever a player waits for a turn or a verdict, someone who owes an input or a
  fingerprint is being timed. It's never you while another player owes a fingerprint that you've sent.
- **Stopping a wait.** Only your token can ask for you. Your ask counts just when you're still playing
  and have exactly the turns that are published. It counts once, and lapses at the next turn. A player
  is dropped just when they've held others up for both a second and 60 ticks, and more than half of those
  who are waiting have asked. At least one who asked isn't dropped, and a drop is a retirement like any
  other. That doesn't mean that a dropped player had gone: their link or their loading may just be slow.
  And those who are waiting may be one player, who may have gone since asking.
- **Coming back.** You come back just when PROTOCOL.md's four rules say so, only by your own token, and
  never after a leave. You're back from the first tick that isn't published, and nothing that you send
  for an earlier one counts. Your link is measured afresh. PROTOCOL.md's way of telling a late
  **retired** from a new one works.
- **Fair blame.** You're named only if more than half of that tick's players sent one other
  fingerprint. Anyone who was named earlier has no vote. Anyone who was away for the tick isn't counted
  at all, so two can outvote you in a match of five.
- **Nothing missed.** Whoever is outvoted is named once the tick is judged, and no earlier difference
  is missed among the fingerprints that arrived. (A retired player's last 30 may never arrive.) That
  lasts until a *split*, which is a real difference with no majority, and after which nobody is named.
  No finding is taken back.
- **Seats.** A newcomer gets the next seat whenever the match and the quotas have room, and the quotas
  always hold. One address never has more than `--max-per-host` players waiting or playing, or four
  times that many tokens remembered. A player counts at the address that they joined from, even if they
  move to another. A match that has started keeps its game and its seating until all are retired.
- **Starting.** A match never starts with someone who has been silent for more than a second. Just those
  players lose their seats when a newcomer would take the last, and they may join again. A join that's
  refused changes nothing.
- **Replies.** You get the replies for your own seat, at your own address. Only a datagram with your
  token, and a cookie that passes the check, can move that address. A challenge or a stranger's refusal
  goes back to the sender.
- **Tokens.** No reply is made from another player's token. A stranger's refusal depends only on the
  match's terms, whether it has started, and how full the quotas are.
- **Datagrams.** One is read as a request just when it has that request's bytes, and never with a
  number that's out of range. Each reply fits in 1,200 bytes, and the tests' bot reads back exactly
  what was sent. The bytes and ranges are those in src/layout.stet, and that it agrees with
  PROTOCOL.md is only tested.
- **No crashes.** No index, sum or conversion in the relay's own code can fail. Nor can a lookup of a
  seat, a room, a member or an address. This doesn't cover running out of memory, or a fault in
  the system's own sockets, clock or keys.

## What's only tested
- The loop around the socket: that it hands on each whole datagram and each batch of replies, with the
  right time, and checks the timeouts ten times a second. Also that the options reach it, and that
  freezing the relay gets nobody retired.
- That a cookie passes for just its own address, token and time.
- How a link's samples follow the real link. That is, that a pause and its backlog move the delay by at
  most 2 ticks, that a slower link is covered within a second and with no overshoot, that a jittery one
  keeps the match at full pace, and how soon the delay comes back down.
- That players who keep to the protocol on working links finish their game, whatever another keeps back
  and however often another asks to stop waiting.
- That a game which follows PROTOCOL.md's steps gets back after an outage or a restart, and that the
  others hardly wait for it. Also that a full history doesn't slow the relay.
- That a restart which comes before its player is retired hides no divergence, even at the last tick.
  That the demo player replaces just the tokens that are spent, and gives a verdict only on a game that
  it played and whose ticks were all judged.
- That the others are playing again within 0.2 s of the deciding ask, once the wait is long enough.
- That tokens' values don't affect a game's state or the quotas, and aren't logged.
- The log's wording and addresses, and that it has every event. That it blames only a named seat is
  proved.
- Whole matches over links that lose, repeat and reorder datagrams, and players who join or play at once.
- 128 matches of 8 players at 60 ticks a second, on real sockets. That took about a third of one core
  here, at full speed.

## What's checked at run time
Two things are assumed of the system: its clock never goes back, and a signature has 32 bytes. If
either were false, the relay would stop.

## The code
| In src/ | Its job |
|-|-|
| main, relay, cookies | The options, the socket, and checking a sender's address |
| wire, messages | The datagram format, and what it carries |
| layout | Each datagram's bytes, for proofs alone |
| lounge, room | All the matches and their quotas, and one match's seats |
| game | A running match, which joins the next three rows |
| lockstep, history | Assembling turns, and keeping the latest |
| delay | Measuring links and picking the delay |
| referee | Judging fingerprints |
| tape | The append-only record of a player's inputs or fingerprints |

test/support/ has the bot that plays in the tests, and what the scripts need to run demo players.
slow/history.stet fills the largest history, and is run by hand.
