# Same Moves, Same Tick

This is a UDP relay for a gaming lounge. It's for games in which every computer runs the whole game,
and only button presses travel. The relay collects the presses of 2 to 8 players and sends everyone the
same ones, so that their games stay in step. It keeps a match going when a player vanishes, and tells
you whose game went wrong, and when.

If you run a lounge, read as far as [Limits](#limits). To connect your own game, read
[PROTOCOL.md](PROTOCOL.md).

## Running a match
You need Stet to build the relay, and Python 3 for the demo players. In this folder, run:

    stet build
    tmp/main --listen 127.0.0.1:7777

In another terminal, in the same folder, start a match called `final` for three demo players. The last
one's game has a bug:

    python3 demo/player.py 127.0.0.1:7777 final 3 &
    python3 demo/player.py 127.0.0.1:7777 final 3 &
    python3 demo/player.py 127.0.0.1:7777 final 3 --drift-at 40

The match starts when all three have joined. Two seconds later, each prints a line like this one, though
the seats and the state vary from run to run:

    seat 0 ended in state 5c1f09e2: seat 2 diverged at tick 40

The relay logs the same finding on standard error, with that player's address. Stop it with Ctrl-C.

## How a match works
Players join a match by its name, and take its **seats** in the order that they join, from seat 0. Each
game picks a secret random number, its **token**, by which the relay knows that player.

A game moves in steps called **ticks**, often 60 a second. The buttons that a player holds for one tick
are their **input**. Once the relay has everyone's input for a tick, it **publishes** them together as
a **turn**, and repeats that turn to each player until they acknowledge it. The relay keeps a match's
latest turns as its **history**.

An input takes time to travel, so each is played a few ticks after it was pressed. That's the
**delay**. All of a match's players share one delay, which the relay fits to the slowest of their
network **links**.

If one player's input doesn't come, everyone's game freezes. After a timeout the relay **retires** that
player, which means that the others play on without them. A player who leaves is retired too. The others
can also ask to stop waiting, and a player who is retired that way is **dropped**. Unless they left, a
retired player can fetch the turns that they missed from the history, catch up and come back. A match
ends when all of its players are retired.

After each tick, a game sends a **fingerprint**, which is a hash of its whole state. The relay **judges**
the tick by comparing them. If more than half of the players agree, any player who differs has
**diverged**, and the relay **names** their seat. If the games differ and there's no such majority,
that's a **split**, and nobody is named. Either is a **finding**, which the relay logs and tells all the
players, with its tick. The match goes on, and it's up to the game what to do.

## Options
| Option | Default | What it sets |
|-|-|-|
| `--listen HOST:PORT` | | Where players connect. `:7777` means every IPv4 address |
| `--timeout TIME` | 10s | How long a player may be silent, or hold the others up (which also takes 60 ticks). It's at least 1s |
| `--max-matches N` | 128 | How many matches there may be at once |
| `--max-per-host N` | 32 | How many players from one IP address may be waiting or playing at once |
| `--history N` | 36000 | How many of each running match's latest turns can be fetched, from 30 to 10000000 |
| `--max-returns N` | 3 | How many times a retired player may come back, from 0 to 255 |

If your whole lounge is behind one address, set `--max-per-host` to at least its number of seats.

### Choosing a timeout
When a link fails, everyone else freezes for the timeout, unless they ask to stop waiting. If your
games come back by themselves, try `--timeout 2s`, or `1s` on a wired LAN. A player who is retired by
mistake then only misses a moment of play. It does use one of their returns, so raise `--max-returns` on
poor links. Keep the timeout longer than a game's usual hitches, such as loading a level. If your games
can't come back, keep the default.

To see a return, start the relay with `--timeout 1s` and the players with `--ticks 1200`. Stop one for a
few seconds with `kill -STOP`, and then `kill -CONT` it. A demo player that has `--token-file FILE` also
comes back after a restart. If that file is empty, or its token has no seat to go back to, the player
saves a new token there and joins a new game. Unless the file was empty, it says so on standard error.

### Stopping a wait
A game that needs a long timeout can give its players a "stop waiting" button. Once more than half of
those who are waiting have asked, whoever they're waiting for is dropped, and the log says so. The wait
has to have lasted both a second and 60 ticks, so that nobody is dropped for being a moment behind.

To see it, start the relay with `--timeout 30s` and the players with `--ticks 600 --patience 2`, and kill
one. The others play on two seconds later. Without `--patience`, a demo player never asks.

### Memory for histories
A history grows as its match is played, and goes when it ends. By default it holds ten minutes at 60
ticks a second. These sizes were measured with full ones:

| `--history` | Players in a match | One match | 128 matches |
|-|-|-|-|
| 36000 | 2 | 2.7 MB | about 350 MB |
| 36000 | 8 | 3.9 MB | 500 MB |
| 10000000 | 8 | 1 GB | |

So allow about 110 bytes for each turn, times `--max-matches`. The relay has no tick clock, and the games
set the pace, so they can fill a history much sooner than its length suggests. With the largest, the
whole relay paused for up to 0.25 s a few times as it grew, and for 0.15 s when its match ended.

## Limits

### Trust and capacity
- Matches are kept in memory, so restarting the relay ends them.
- Run it on a network that you trust. There are no accounts, and anyone who knows a match's name may
  join it. Datagrams aren't encrypted, and anyone who can read a player's could take their seat.
- A player's token is remembered until 30 s after their match ends. An address with four times
  `--max-per-host` tokens is refused until some are forgotten.
- The relay remembers at most 32 tokens for each of `--max-matches`. With the defaults, four addresses
  can hold all 128 matches for as long as they keep sending, and 32 can use up all the tokens.
- One player can spoil their own match. A cheat who fakes a slow link holds everyone's delay at 30
  ticks, and one who answers just inside the timeout slows the match for as long as the others stay.
  One who keeps coming back and going silent freezes the others for the timeout each time, up to
  `--max-returns` more times.

### Starting a match
- A rematch under the same name is refused with code 2, which means that the match has started, until all
  of the last match's players are retired.
- A match doesn't start with anyone who has been silent for more than a second. A player who quits before
  the start, and joins with a new token more quickly than that, can still be matched with their old self.
- A leave that overtakes its join is lost. The join still takes a seat, so the match may start with a
  player who has gone.

### Timeouts and stopping a wait
- Keep `--timeout` several ticks long, since silence is measured in seconds. At 1 tick a second with
  `--timeout 1s`, one lost datagram retires a player.
- Only those who are waiting have a say in stopping a wait. So one player who is first through a loading
  screen can drop all who are slower by both a second and 60 ticks, and each drop costs one of their
  returns.
- An outage that everyone shares can end in a drop, if they ask to stop waiting.
- In a slow match, 60 ticks may be longer than the timeout, and asking then saves no time.
- Computers that crash at different ticks are dropped one after another, each after its own wait. Until
  then, one that got further counts as waiting. If those are half of the players who are waiting, it
  takes the timeout.

### Coming back
- A game that restarts from tick 0 can come back only while the history still has that tick.
- A player whose round trip to the relay is more than about 28 ticks can't come back, since they're
  always more than 30 turns behind.
- Nobody can come back once all of a match's players are retired, as they are if the relay's own link is
  down for the timeout.

### Finding who diverged
- A match of two never names who diverged, and nor does any match after a split.
- A crash can turn a finding into a split, since a player whose fingerprint never came still counts. If
  one of four crashes just as another diverges, the two who agree aren't a majority.
- A player's game isn't checked while they're away. If it diverges then, the finding has the tick of
  their return. If it ends while they're away, its last ticks are judged without them.

### Slow and unsteady links
- The delay stops at 30 ticks, so a round trip of more than about 28 ticks slows the match. At 60 ticks
  a second, that's 460 ms. A link whose latency is anywhere from 0 to 200 ms each way costs about 2% of
  the pace.
- When a game or a link pauses, datagrams pile up in a *backlog*. A pause raises the delay by at most 2
  ticks if its backlog, in either direction, is gone within a quarter of a second. One that drains more
  slowly may be taken for a slow link. So may pauses that are less than a second apart, or a backlog that
  stops again for more than two ticks. Backlogs in both directions at once share the quarter second, and
  up to a round trip of it can pass between them.
- In a slow match, the delay doesn't always rise to cover a slower link within a second. Telling that
  from a pause can take about two of its round trips, a quarter of a second and four ticks. From 20 ticks
  a second, with up to 200 ms each way, every turn that's published after that second is covered. At 10
  ticks a second it can take 1.6 s.
- On a jittery link the delay wanders by a tick or two with no pause at all, and bad luck counts for more
  just after one. With 20 to 50 ms each way and 5% loss, one pause in thousands is followed by a rise of
  3 ticks.

## What's proved
Stet's prover has checked that these hold for every match, whatever its players send and whenever they
time out. They're about the relay alone, and not the demo player. Those about time take the relay's clock
as given. A player sends their inputs and fingerprints in *reports*, and gets their turns in *updates*.

### Turns
- **Everyone gets the same moves.** All players get their turns from one history, in which a published
  turn never changes. A turn is published as soon as it's complete, and an update is then made for
  everyone who is playing. Each update has all the turns that its player hasn't acknowledged.
- **A fetch gives what was published.** Any player of a running match who fetches one of its latest
  `--history` turns gets exactly the turns that were published from there, up to 30. Any other tick gives
  no turns.
- **Your moves are your own.** A report is ignored just when PROTOCOL.md says so. Otherwise its inputs and
  fingerprints are recorded for your seat, and the first for each tick stands. A turn has exactly the
  inputs that were recorded. Your requests record nothing for another seat, and change no other match.
- **Everyone has the same delay.** The delay is part of the turn, so a new one starts on the same tick for
  all. Up to its limit of 30, it covers the *measured* link of everyone who is still playing, and it rises
  no further than that takes. The relay keeps timing each link's round trip, and its measure is the
  longest time that five recent samples reach, with two of them outside any one backlog (see NOTES.md).

### Retiring and coming back
- **A retirement is the same for all.** Your input is missing from the tick that you're told you were
  retired at until you come back, and from no other turn. None of those turns waits for you.
- **Nobody is retired without cause.** You're retired just when you leave, are dropped, are silent for the
  timeout, or keep another player waiting for one input or fingerprint for both the timeout and 60 ticks.
  Coming back restarts your time.
- **Every wait is timed.** Whenever a player waits for a turn, or for a tick to be judged, someone who owes
  an input or a fingerprint is being timed. It's never you while another player owes a fingerprint that
  you've sent.
- **A drop takes a majority of those who are waiting.** Only your token can ask for you. Your ask counts
  just when you're still playing and have exactly the turns that are published. It counts once, and lapses
  at the next turn. A player is dropped just when they've held others up for both a second and 60 ticks,
  and more than half of those who are waiting have asked. At least one who asked isn't dropped, and a drop
  is a retirement like any other. That doesn't mean that a dropped player had gone: their link or their
  loading may just be slow. And those who are waiting may be one player, who may have gone since asking.
- **You come back by the rules.** You come back just when PROTOCOL.md's four rules for a rejoin say so,
  only by your own token, and never after a leave. You're back from the first tick that isn't published,
  and nothing that you send for an earlier one counts. Your link is measured afresh. PROTOCOL.md's way of
  telling late news of a retirement from a new one works.

### Findings
- **Only a majority can name you.** You're named only if more than half of that tick's players sent one
  other fingerprint. Anyone who was named earlier has no vote. Anyone who was away for the tick isn't
  counted at all, so two can outvote you in a match of five.
- **Nothing is missed before a split.** Whoever is outvoted is named once the tick is judged, and no
  earlier difference is missed among the fingerprints that arrived. (A retired player's last 30 may never
  arrive.) That lasts until a split, which is always a real difference with no majority, and after which
  nobody is named. No finding is taken back.

### Seats
- **The quotas hold.** A newcomer gets the next seat whenever the match and the quotas have room. There
  are never more than `--max-matches` matches, or 32 tokens for each. One address never has more than
  `--max-per-host` players waiting or playing, or four times that many tokens remembered. A player counts
  at the address that they joined from, even if they move to another. A match that has started keeps its
  game and its seating until all are retired.
- **A match never starts with someone who has been silent for more than a second.** Just those players
  lose their seats when a newcomer would take the last, and they may join again. A join that's refused
  changes nothing.

### Datagrams
- **Your replies go to you.** You get the replies for your own seat, at your own address. The relay
  *challenges* a new address to send back a *cookie*, and only a datagram with your token, and a cookie
  that passes the check, can move your address. A challenge, or the refusal of a stranger, goes back to
  the sender.
- **No reply is made from another player's token.** A stranger's refusal depends only on the match's name,
  size and tick rate, whether it has started, and how full the quotas are.
- **The bytes are exact.** A datagram is read as a request just when it has that request's bytes, and never
  with a number that's out of range. Each reply fits in 1,200 bytes, and the tests' own player reads back
  exactly what was sent. The bytes and ranges are those in src/layout.stet, and that it agrees with
  PROTOCOL.md is only tested.
- **The relay's own code doesn't crash.** No index, sum or conversion in it can fail. Nor can a lookup of a
  seat, a match, a player or an address. This doesn't cover running out of memory, or a fault in the
  system's own sockets, clock or keys.

Two things are assumed of the system, and checked as the relay runs: its clock never goes back, and a
signature has 32 bytes. If either were false, the relay would stop.

## What's only tested
Tests check each of these on some inputs, and none is proved.
- The loop around the socket hands on each whole datagram and each batch of replies, with the right time,
  and checks the timeouts ten times a second. The options reach it, and freezing the relay gets nobody
  retired.
- A cookie passes for just its own address, token and time.
- A link's measure follows the real link. That is, a pause and its backlog move the delay by at most 2
  ticks, a slower link is covered within a second and with no overshoot, a jittery one keeps the match at
  full pace, and the delay soon comes back down.
- Players who keep to the protocol on working links finish their game, whatever another keeps back and
  however often another asks to stop waiting.
- A game that follows PROTOCOL.md's steps gets back after an outage or a restart, and the others hardly
  wait for it. A full history doesn't slow the relay.
- A restart that comes before its player is retired hides no divergence, even at the last tick.
- The demo player replaces just the tokens that have no seat to go back to. It says how a game went only
  if it played that game, and all of its ticks were judged.
- Once a wait is long enough, the others are playing again within 0.2 s of the deciding ask.
- Tokens' values don't affect a game's state or the quotas, and aren't logged.
- The log has every event, with the right words and addresses. (It's proved that it blames only a seat
  that was named.)
- Whole matches work over links that lose, repeat and reorder datagrams, and when players join or play at
  once.
- The relay carries 128 matches of 8 players at 60 ticks a second, on real sockets. When it was measured,
  that took about a third of one core, at full speed.

## The code
To check a change, run `stet prove --thorough` and then `stet test --thorough --scripts`.
[NOTES.md](NOTES.md) has the rules that must always hold, and the finer ones that this page leaves out.

| In src/ | Its job |
|-|-|
| main, relay, cookies | The options, the socket, and checking a sender's address |
| wire, messages | The datagram format, and what it carries |
| lounge, room | All the matches and their quotas, and one match's seats |
| game | A running match, and what each request does to it. It joins the next four rows |
| waits, replies | Two parts of game: timing whoever is waited for, and what each player is told |
| lockstep, history | Assembling turns, and keeping the latest |
| delay | Measuring links and picking the delay |
| referee | Judging fingerprints |
| tape | The append-only record of a player's inputs or fingerprints |
| events, outbox | What is logged, and what the rules leave for the socket's loop to send |
| turn, terms, returns, uptime | Shared types. The limits on ticks are in turn |
| layout, record | Each datagram's bytes, and a model of one player, for proofs alone |

test/ has the scripts that run the built relay. test/support/ has what they share, and the bot that plays
in the tests. slow/history.stet fills the largest history, and is run by hand.
