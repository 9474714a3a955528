# Notes

## Open questions about the spec
- **A majority of whom?** We take more than half of the players who had an input in that tick,
  including any who left without sending its fingerprint. So a match of two never names anyone.
  And if one of four drops out just as another diverges, that's a split, and nobody is named.
- **Does a diverged player keep playing?** Yes. The relay tells everyone, and the game decides.
- **What if there's no majority?** The tick is reported and nobody is named, then or later in that
  match. Otherwise one side could get the blame just because its other players had left.
- **Should a slow player be retired?** Only if the others wait the whole timeout, and at least 60
  ticks, for a single input or fingerprint of theirs. One who keeps answering just inside that slows
  the match for as long as the others stay.
- **Who may join?** Anyone who can reach the relay and knows the match's name. There are no accounts.
  By default, four addresses can hold all 128 matches for as long as they keep sending.
- **Should one player be able to set everyone's delay?** They can. The relay believes their echoes, so
  a cheat can hold it at 30. An honest link that drops out for a second also takes it to 30, for
  about four seconds. A cap that's agreed at joining would limit both, but slow the match on a bad link.
- **Should players who have finished count toward `--max-per-host`?** They do for 30 s, so that joining
  and leaving can't fill the relay. If 24 players share one address and all start a rematch at once,
  16 are refused until then. A lounge behind one address should allow twice its seats or more.
- **Should silence be measured in ticks too?** It isn't. At 1 tick a second with `--timeout 1s`, one
  lost report retires a player.
- **Should a leave from an unknown token be remembered?** It isn't. If it overtakes that player's first
  join, the join still takes a seat, and the match may start with a player who has gone.

## Rules that must always hold
1. Every player gets exactly the same inputs for each tick.
2. A tick that has been published never changes.
3. What I pressed for a tick is what's played at that tick, and nobody presses for me.
4. A new delay takes effect on the same tick for all of us.
5. A player who vanishes is retired at the same tick for all of us, and the rest of us play on.
6. I'm named as diverging only when a majority agrees on another fingerprint.
7. I'm retired against my will only if I'm silent or holding the others up.
8. Nobody else is told my token.

## Other rules
- A player is named once, at their first diverging tick. From then on their fingerprints have no vote,
  though they still count as one of the players.
- A tick is judged once each of its players has sent its fingerprint or been retired.
- The delay covers the worst link's smoothed round trip, four times its jitter, and one more tick. It
  rises at once, and falls after 2 s to the most that was needed in that time. At 30 ticks it stops
  rising, and the match slows down instead.
- If the relay itself is frozen, at most 0.2 s of that counts toward any timeout or expiry.
- The relay has no tick clock. It publishes a turn as soon as it's complete, and the games set the pace.
- Inputs that arrived before a retirement are still played. A retired player can't come back.
- A player is holding the others up only if someone who is still playing has sent the next fingerprint
  or input, and they haven't. While a fingerprint is awaited, nobody is blamed for a missing input.
- Seats go in the order of joining. Before the start, a player who leaves or is silent gives up their seat.
- A match ends when all its players are retired, and its name is then free.
- A token is remembered for 30 s after its match ends, or after it leaves one that hasn't started. Until
  then it gets its last reply again, and counts toward its host's quota.
- The relay knows at most 32 tokens for each match that it may host, and beyond that it's full.
