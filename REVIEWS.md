# Reviews

## 2027-01-09, at b2561ef
Two bugs, both narrow. No players got different turns, no turn changed, and the relay never crashed.

**Tried,** on the built relay over loopback: 36 matches of 2 to 8 demo players at once, with loss,
repeats, up to 150 ms each way, outages, freezes, restarts and asks to stop waiting (all finished in
the same state, after 67 returns). Also junk, empty and oversized datagrams, the largest ticks and
stamps, odd names, a stranger, repeated joins, a change of address, IPv6, options at their edges, a
second relay on the same port, a restart, and freezing the relay at 60 to 240 ticks a second.
`--listen :PORT` on a machine with several addresses wasn't tried.

### Bugs
1. **In a fast match, an ask drops a player whose link works, and they can't come back.**
   - Input: default options, and two demo players with `TICK_RATE = 240` and `--ticks 1200`. B's link
     takes a steady 200 ms each way and loses nothing. A has `--patience 0.2`. It also happened with
     three players, 150 ms each way, and `--patience 0.1` for the other two.
   - Right: both finish, in a slowed match, as they do with `--patience 1`. README.md says that
     players who keep to the protocol on working links finish "however often another asks to stop
     waiting", and that a long round trip slows the match.
   - Seen: `seat 1 retired at tick 0: dropped`, before B could have answered the start of the match.
     B kept fetching and never got back, and A played the whole game alone.
2. **The demo player reports success for a game that it never played.**
   - Input: run two of `demo/player.py 127.0.0.1:7777 final 2 --token-file FILE` to the end, each with
     its own file. Within 30 s, run the same two commands again.
   - Right: a new game, or an error that says that the saved token's match is over.
   - Seen: no match starts. Each prints `seat None ended in state 00000000: all agreed`, and exits
     with 0. If the earlier match had a finding, they print that as their own.

### For the owner to decide
Each was seen, and follows the rules as they're written, but could hurt a player.
1. **One fast loader can put everyone else out for good.** Four demo players had `--patience 2`, and
   three took 3 s over each of four loading screens. The fourth dropped all three each time, and after
   the last they were refused with code 6. Should a drop need more than one player, or not use a return?
2. **A minority can get an honest player named.** Two of five dropped the other three, and then sent
   a false fingerprint. The first to come back was outvoted two to one, and named. The next tick, with
   all five back, was a split, so the two can never be named. Should a majority be of all the seats?
3. **The button can do nothing when two computers die together.** Two of three stopped 40 ms apart,
   with `--timeout 30s`. The survivor kept asking, and was still frozen 28 s later, since one of the
   dead counts as waiting. Should a silent player have a say?
4. **An outage that everyone shares can end in a drop.** Four players with `--patience 2` all lost
   their links for 3 s, and got them back within 0.5 s of each other. In 8 of 20 matches, someone was
   dropped. An outage that outlasts the timeout ends the match, and nobody can come back.
5. **An ask outlives its player.** In a duel with `--timeout 1s`, A asked and went silent. B, who was
   still reporting, was dropped as A timed out, and that ended the match.
6. **A few addresses can shut everyone out.** Four addresses opened 32 matches each, and the next
   join was refused with code 4. And `--max-per-host` counts only where a player joined from: with a
   limit of 1, four joined from four addresses and then all played from one.
7. **One player can spoil a match, and can't be dropped.** False echoes took the delay to 30. Sending
   each input 0.9 s late held a duel to about one tick a second, though the other player kept asking.
8. **Asking saves no time in a slow match.** At 10 ticks a second with `--timeout 5s`, it took the 5 s.
9. **A leave that overtakes its join is lost,** and the match started with the player who had gone.

Also noticed: joins slow down as the relay fills. With the quotas raised far past the defaults, the
first 10,000 from one address took 5 s, and 40,000 took 52 s.
