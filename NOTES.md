# Notes

## Rules that must always hold
1. Every player gets exactly the same inputs for each tick. Once it's published, a turn never changes,
   whether it's repeated or fetched.
2. What I pressed for a tick is what's played at that tick, and nobody presses for me.
3. A new delay, a retirement and a return each take effect on the same tick for all of us. Whether a
   player vanished or we stopped waiting for them, the rest of us play on, and they have no input in any
   turn that they were away for.
4. I'm named as diverging only when a majority agrees on another fingerprint.
5. I'm retired against my will only if I'm silent or holding the others up.
6. Nobody else is told my token, and no other token can bring me back or ask on my behalf to stop
   waiting. My ask counts once, and I never come back after I've left.
7. A pause that's over doesn't raise our delay by more than 2 ticks, and a link that stays slow is
   still covered, within the limits that README.md gives.
8. One address never has more than `--max-per-host` players waiting or playing, or four times that
   many tokens remembered.
9. A match never starts with someone who has been silent for more than a second.
10. The demo player says `all agreed` only of a game that it played, and whose ticks have all been judged.

## Other rules

### Seats
- Before the start, a player who leaves or is silent for the timeout gives up their seat. Whoever loses
  a seat for silence is forgotten, and may join again.
- A join is judged before anyone is unseated, so a silent player still counts toward the quotas for it.
- A token that leaves before the start is remembered for 30 s, like one whose match has ended. Either
  gets its last reply again until it's forgotten.
- A player stops counting toward `--max-per-host` when they give up their seat or are retired for any
  reason. The limit on an address's tokens counts those in play too. Both limits refuse with code 5.

### The delay
- Each newer stamp that a player echoes gives a sample: the age that their previous echo's stamp has
  reached. That's the round trip, about a tick, and the wait for whatever was lost or late. An echo
  within half a tick of the last sample gives none.
- A link's round trip is the longest time that's reached by more of its recent samples than one pause
  accounts for. That takes five from the last 0.6 s and four ticks, with two of them outside any
  quarter of a second and two ticks. With too few samples for that it stays as it was, and until it's
  first measured the link needs a delay of just 1.
- The delay covers the worst link's round trip and half a tick more. It rises at once, and falls after
  2 s to the most that was needed in that time.
- When a link goes from one steady round trip to another, the delay is never more than 3 ticks above
  what the slower one settles at.

### Waits
- A player is holding the others up only if someone who is still playing has sent the next fingerprint
  or input, and they haven't. While a fingerprint is awaited, nobody is blamed for a missing input.
  Coming back doesn't count as sending anything, but a fingerprint for any tick that isn't judged does.
- The players who are waiting are those still playing who have sent an input that isn't published or a
  fingerprint that isn't judged, and aren't holding the others up.
- An ask to stop waiting stands until another turn is published, even if someone is dropped in the
  meantime. A drop happens at the next check of the timeouts, and if a timeout runs out at the same
  check, the code is still 4.
- If the relay itself is frozen, at most 0.2 s of that counts toward any timeout or expiry.

### Retiring and coming back
- Inputs that arrived before a retirement are still played. Fingerprints that hadn't arrived stay
  missing, even after a return.
- To come back, a player has to have run the tick of their latest retirement, and the address that they
  joined from has to have room. They then count toward it again.
- A return doesn't restart the time of someone else who is holding the others up.
- The demo player replaces a saved token that has used up its returns, as it does any other with no
  seat. If its match is still running under the same name, the new one is refused with code 2.

### Findings
- A tick is judged once each of its players has sent its fingerprint or been retired.
- A player is named once, at their first diverging tick. From then on their fingerprints have no vote,
  though they still count as one of the players. Anyone else who comes back votes again from their return.
