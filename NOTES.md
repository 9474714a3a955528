# Notes

## Open questions about the spec
- **Should the demo player replace a saved token that has used up its returns?** For now it does. The
  relay refuses such a token with code 6, just as it does one that has left, and neither has a seat.
- **Does each direction's backlog get its own quarter of a second?** For now two at once share it. On a
  slow link the relay sees them one after the other, and they last as long as a slower link would. To
  wait them out, it would have to take more than a second to cover that link.

## Rules that must always hold
1. Every player gets exactly the same inputs for each tick.
2. A tick that has been published never changes.
3. What I pressed for a tick is what's played at that tick, and nobody presses for me.
4. A new delay takes effect on the same tick for all of us.
5. A player who vanishes is retired at the same tick for all of us, and the rest of us play on.
6. I'm named as diverging only when a majority agrees on another fingerprint.
7. I'm retired against my will only if I'm silent or holding the others up.
8. Nobody else is told my token.
9. A pause that's over doesn't raise our delay by more than 2 ticks, and a link that stays slow is
   still covered, within the limits that README.md gives.
10. One address never has more than `--max-per-host` players waiting or playing, or four times that
    many tokens remembered.
11. A fetched turn is exactly the turn that was published.
12. A player comes back at the same tick for all of us, and has no input in any turn that they were
    away for.
13. Only my own token brings me back, and never after I've left.
14. A player whom we stop waiting for is retired at the same tick for all of us.
15. Only my own token can ask on my behalf to stop waiting, and I count once.
16. A match never starts with someone who has been silent for more than a second.
17. The demo player says `all agreed` only of a game that it played, and whose ticks have all been judged.

## Other rules
- Anyone who can reach the relay and knows a match's name may join it. There are no accounts.
- A majority is more than half of the players who had an input in that tick, including any who left
  without sending its fingerprint. So a match of two never names anyone. And if one of four drops out
  just as another diverges, that's a split.
- A split is reported with its tick, and nobody is named, then or later in that match. Otherwise one
  side could get the blame just because its other players had left.
- A diverged player plays on. The relay tells everyone, and the game decides.
- A player is named once, at their first diverging tick. From then on their fingerprints have no vote,
  though they still count as one of the players.
- A tick is judged once each of its players has sent its fingerprint or been retired.
- A player isn't one of the players of a tick that they were away for, however late it's judged.
  Fingerprints that hadn't arrived when they were retired stay missing. From their return they vote
  again, unless they were named earlier.
- Each newer stamp that a player echoes gives a sample: the age that their previous echo's stamp has
  reached. That's the round trip, about a tick, and the wait for whatever was lost or late. An echo
  within half a tick of the last sample gives none.
- A link's round trip is the longest time that's reached by more of its recent samples than one pause
  accounts for. That takes five from the last 0.6 s and four ticks, with two of them outside any
  quarter of a second and two ticks. With too few samples for that it stays as it was, and until it's
  first measured the link needs a delay of just 1.
- The delay covers the worst link's round trip and half a tick more. It rises at once, and falls after
  2 s to the most that was needed in that time. At 30 ticks it stops rising, and the match slows down
  instead.
- When a link goes from one steady round trip to another, the delay is never more than 3 ticks above
  what the slower one settles at. A slower link is covered within a second, and a jittery one keeps
  the match at full pace.
- The relay believes a player's echoes, so a cheat who fakes a slow link can hold everyone's delay at 30.
- Silence is measured in seconds, and not in ticks. At 1 tick a second with `--timeout 1s`, one lost
  report retires a player.
- If the relay itself is frozen, at most 0.2 s of that counts toward any timeout or expiry.
- The relay has no tick clock. It publishes a turn as soon as it's complete, and the games set the pace.
- Inputs that arrived before a retirement are still played.
- Any player of a running match, retired or not, may fetch its latest `--history` turns.
- A retired player may come back `--max-returns` times, unless they have ever sent a leave. They have
  to have run the tick of their latest retirement, and be at most 30 turns behind. They're back from
  the first tick that isn't published, and nothing that they send for an earlier one counts.
- A return starts that player's timeouts and link's measure afresh. It doesn't restart the time of
  someone else who is holding the others up.
- A player is holding the others up only if someone who is still playing has sent the next fingerprint
  or input, and they haven't. While a fingerprint is awaited, nobody is blamed for a missing input.
  Coming back doesn't count as sending anything, but a fingerprint for any tick that isn't judged does.
- A slow player is retired only if the others wait at least 60 ticks for a single input or fingerprint
  of theirs, and either wait the whole timeout, or wait a second and ask to stop. One who keeps answering
  just inside that slows the match for as long as the others stay.
- An ask to stop waiting counts only if its player is still playing, and has exactly the turns that are
  published. It stands until another is published, even if someone is dropped in the meantime.
- The players who are waiting are those still playing who have sent an input that isn't published or a
  fingerprint that isn't judged, and aren't holding the others up. One who has crashed since still counts.
- Once more than half of them have asked, whoever has held them up for both a second and 60 ticks is
  dropped, at the next check of the timeouts. So one player may drop several. If a timeout runs out at
  the same check, the code is still 4.
- Seats go in the order of joining. Before the start, a player who leaves or is silent for the timeout
  gives up their seat. So does one who has been silent for more than a second, when a newcomer would take
  the last. Whoever loses a seat for silence is forgotten, and may join again.
- A join is judged before anyone is unseated, so a silent player still counts toward the quotas for it.
  One that's refused unseats nobody.
- A leave from an unknown token isn't remembered. If it overtakes that player's first join, the join
  still takes a seat, and the match may start with a player who has gone.
- A match ends when all its players are retired, and its name is then free. Its history goes, and
  nobody can come back.
- A token is remembered for 30 s after its match ends, or after it leaves one that hasn't started. Until
  then it gets its last reply again.
- A player counts toward `--max-per-host`, at the address that they joined from, until they give up
  their seat or are retired for any reason. They can come back only while that address has room, and
  then count again. A newcomer is also refused with code 5 while the relay remembers four times that
  many tokens from their address, those in play included.
- If the demo player replaces a spent token while its match is still running under the same name, the
  new one is refused with code 2.
- The relay knows at most 32 tokens for each match that it may host, and beyond that it's full.
