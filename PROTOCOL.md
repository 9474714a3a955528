# The protocol
Each message is one UDP datagram of at most 1,200 bytes. Numbers are unsigned and big-endian. Any
datagram may be lost, repeated or late. The relay doesn't answer one that's malformed.
[demo/player.py](demo/player.py) is a whole player.

## What a player does
1. Once your game is ready to run, pick 16 random bytes as your *token*. Keep it secret, and use a
   new one for each match. Save it if your game should be able to come back after a restart.
2. Send **join** several times a second, until an **update** arrives. The match starts when all its
   seats are taken. If you've been silent for more than a second when a newcomer would take the last,
   you lose yours. Your token is then forgotten, so your next join takes a new seat.
3. Queue an input for tick 0.
4. Then, once each tick of your own clock:
   - If you have the next turn, say for tick `t`, run it and queue your game's fingerprint. Then
     queue the buttons that are down for every tick through `t + delay` that has no input yet, where
     `delay` is that turn's. That's usually one tick, but several when the delay has risen, and none
     for a while after it has fallen.
   - Send a **report**, whether or not you ran a turn. Keep running turns while the game is paused.
5. When the game is over, keep reporting until `checked` covers the ticks that you ran. Then send
   **leave** until a **retired** arrives that isn't late (see below).

A player who keeps the others waiting too long for an input or a fingerprint is retired. A **leave**
before the match starts gives up your seat, and is answered by **refused** with code 3.

Whenever a **challenge** arrives, put its cookie in every later request. That happens at your first
join, and again if your address changes.

## Stopping a wait
When your game has been frozen for a while, you can ask the relay not to sit out its timeout. That goes
for a game that's over, and is waiting for `checked`, too. Send **stop waiting** with the number of turns
that you have, and keep sending it beside your reports until the freeze ends, since it may be lost.

- It counts only if you're still playing, and that's exactly how many turns are published. It lapses
  when another is published. A repeat changes nothing, and it can't be taken back.
- The relay waits for one thing at a time: the next fingerprint to judge, if anyone who is playing has
  sent one that isn't judged, and otherwise the next input. Those who owe it are *waited for*. Any
  other player is *waiting* if they've sent an input that isn't published or a fingerprint that isn't
  judged.
- Once more than half of those who are waiting have asked, all who are waited for are retired with
  code 4, at the relay's next check. It checks ten times a second.
- Nobody is retired that way until they've been waited for, for that one thing, for both a second and
  60 ticks since the wait began or since they came back. An earlier ask stands until then.

It's a retirement like any other. Inputs that had arrived are still played, and the player can come back.

## Getting back
A **retired** may be a late copy of one that you've since come back from, and an **update** may be
from before you were retired. So keep the highest tick of any **retired**, and the highest count of
inputs of any **update**. You're *away* just when that tick is at least that count. A **retired** with
a lower tick is late, so ignore it.

While you're away, the others play on. Send no reports, and once each tick of your own clock:
1. Run as many of the turns that you have as you can. Queue fingerprints and inputs as usual, and keep
   those that you had queued.
2. Send a **fetch** for the first turn that you lack. On a slow link, you can ask for the next few
   runs of 30 at the same time.
3. If you've run as many turns as the newest **history** says are published, send a **rejoin** too.
   Don't send it sooner, since the others wait for you from the moment that you're back.

An **update** that counts inputs past the tick of your retirement means that you're back. You now
*have* all of its turns. Run them quickly, and go on from step 4 of the first list. Start each run at
the update's count, even if it's empty because you haven't got that far.

Keep trying after **retired**, or **refused** with code 5. Give up if:
- You're refused with code 3 or 6.
- The oldest tick that's kept is later than the first turn that you lack.
- For two seconds your fetches bring **retired** and never **history**. The match has ended.
- Your game ends, and you've had a **retired** that isn't late. Send **leave**. Your last ticks may not
  have been judged, so don't take the lack of a finding for agreement.

**After a restart,** use your saved token, and start from tick 0 or from a saved state of the game.
A game that saves its state has to save its unacknowledged fingerprints too. It can't work them out again
from that state, so its reports may otherwise leave a gap, and be ignored until it's retired.

Don't send **join**: if your token has been forgotten, that would seat you in a new match. Answer the
challenge, and send **rejoin** with 0 turns, which never brings you back but tells you where you stand:
- **waiting** means that the match hasn't started, so keep asking.
- **refused** with code 3 or 6, or **retired** with code 1, means that the token has no seat to go back
  to. Nor has it if the match has ended, as above. To play a new game, pick a new token.
- Any other **retired** means that you're away, so follow the steps above.
- An **update** means that you're still playing. If its turns start past those that you have, ignore it,
  fetch and run turns as in steps 1 and 2, and keep asking. Otherwise you're back.

The update's counts say which inputs and fingerprints the relay lacks, so queue fingerprints for all the
turns that you run. Don't leave just because your game ends as you catch up: the others may be waiting
for its last fingerprints, and a divergence there would go unseen. Keep fetching and asking until you're
back or retired. If you're back, finish by step 5 of the first list.

## Requests
Each begins with `SMT1`, a byte for its kind, the token (16 bytes) and the cookie (32 bytes, which
are zeros until you have one).

| Kind | Request | Then |
|-|-|-|
| 0x01 | join | players `u8` (2 to 8), ticks per second `u8` (1 to 240), the name's size `u8` (1 to 32), the match's name (ASCII letters, digits, `-` and `_`) |
| 0x02 | report | the highest stamp that you've seen `u64` (below 2^60), how many turns you have `u32`, a run of inputs (`u32` each), a run of fingerprints (`u64` each) |
| 0x03 | leave | nothing |
| 0x04 | fetch | the first tick that you want `u32` |
| 0x05 | rejoin | how many turns you have run `u32` |
| 0x06 | stop waiting | how many turns you have `u32` |

A *run* is its first tick `u32`, a count `u8` (0 to 30), and that many items for consecutive ticks.
Ticks go from 0 to 2^32 - 2. Start each run at the count that the relay has acknowledged, and
include all that you've queued since. For each tick, the first input or fingerprint to arrive stands.

The relay ignores the contents of a report that leaves a gap, claims a turn that wasn't published,
has a run of fingerprints that ends past the turns that you have, or has inputs more than 30 ticks past
its fingerprints.

## Replies
Each begins with `SMT1`, a byte for its kind, and your token. Ignore one with any other token. Every
request gets one reply. An update is also sent when the match starts, and whenever there are new turns.

| Kind | Reply | Then |
|-|-|-|
| 0x80 | challenge | a cookie (32 bytes), which is good for 10 to 20 seconds. The request was dropped |
| 0x81 | waiting | seats taken `u8`, players `u8` |
| 0x82 | refused | `u8`: 1 the match has other terms, 2 it has started, 3 you aren't in a match, 4 the relay is full, 5 your IP address has too many players, or has had too many lately, 6 you can't come back |
| 0x83 | update | your seat `u8` (from 0), players `u8`, stamp `u64`, your inputs received `u32`, your fingerprints received `u32`, verdicts, a run of every turn that you haven't acknowledged |
| 0x84 | retired | `u8`: 1 you left, 2 you went silent, 3 you held the others up, 4 they stopped waiting for you. Then the first tick without you `u32`, and verdicts |
| 0x85 | history | your seat `u8`, players `u8`, the oldest tick that's kept `u32`, how many turns are published `u32`, a run of up to 30 turns from the tick that you fetched |

Any player of a running match, retired or not, gets **history** for a **fetch**. If the tick is too
old or isn't published, the run starts there and is empty. A fetch counts as being heard from, but
acknowledges nothing. Anyone else gets their usual reply.

A **stop waiting** gets your usual reply, whether or not it counts as an ask. Like a fetch, it counts
as being heard from, but acknowledges nothing.

For a **rejoin** from a retired player of a running match, the first of these that applies decides.
Anyone else gets their usual reply.
1. You have ever sent **leave**, or have come back as often as the relay allows: **refused**, code 6.
2. You haven't run the tick of your latest retirement, or claim turns that aren't published, or are
   more than 30 turns behind: **retired**, as before.
3. The address that you joined from has too many players: **refused**, code 5. You may try again.
4. You're back in your seat, from the first tick that isn't published. You get an **update** with
   every turn that you haven't run, and both of its counts are the tick of your return. Nothing that
   you send for an earlier tick is played or judged.

An update's stamp and counts never go down, so keep the highest of each that you've seen.

A *turn* is the delay `u8` (1 to 30), a `u8` whose bit `1 << seat` is set for each player who is
present, and a `u32` input for each of those, from the lowest seat. A player is retired at the first
turn that lacks their bit, and is back at the next one that has it.

*Verdicts* are `checked`, a `u32` count of the ticks that have been judged, then a count `u8` of
findings, and for each a seat `u8` and a tick `u32`. That seat's game diverged from the majority at
that tick. Seat 255 means that the games diverged at that tick with no majority.
