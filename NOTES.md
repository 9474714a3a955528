# Notes

## Open questions about the spec
- **A majority of whom?** We take more than half of the players who had an input in that tick,
  including any who left without sending its fingerprint. So a match of two never names anyone.
- **Does a diverged player keep playing?** Yes. The relay tells everyone, and the game decides.
- **Who may join?** Anyone who can reach the relay and knows the match's name. There are no accounts.

## Rules that must always hold
1. Every player gets exactly the same inputs for each tick.
2. A tick that has been published never changes.
3. What I pressed for a tick is what's played at that tick, and nobody presses for me.
4. A new delay takes effect on the same tick for all of us.
5. A player who vanishes is retired at the same tick for all of us, and the rest of us play on.
6. I'm named as diverging only when a majority agrees on another fingerprint.
