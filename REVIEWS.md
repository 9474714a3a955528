# Reviews

## 2027-01-09, at b2561ef
Two bugs, both narrow. No players got different turns, no turn changed, and the relay never crashed.

**Tried,** on the built relay over loopback: 36 matches of 2 to 8 demo players at once, with loss,
repeats, up to 150 ms each way, outages, freezes, restarts and asks to stop waiting (all finished in
the same state, after 67 returns). Also junk, empty and oversized datagrams, the largest ticks and
stamps, odd names, a stranger, repeated joins, a change of address, IPv6, options at their edges, a
second relay on the same port, a restart, and freezing the relay at 60 to 240 ticks a second.
`--listen :PORT` on a machine with several addresses wasn't tried.

### Bugs
1. **In a fast match, an ask drops a player whose link works, and they can't come back.**
   - Input: default options, and two demo players with `TICK_RATE = 240` and `--ticks 1200`. B's link
     takes a steady 200 ms each way and loses nothing. A has `--patience 0.2`. It also happened with
     three players, 150 ms each way, and `--patience 0.1` for the other two.
   - Right: both finish, in a slowed match, as they do with `--patience 1`. README.md says that
     players who keep to the protocol on working links finish "however often another asks to stop
     waiting", and that a long round trip slows the match.
   - Seen: `seat 1 retired at tick 0: dropped`, before B could have answered the start of the match.
     B kept fetching and never got back, and A played the whole game alone.
2. **The demo player reports success for a game that it never played.**
   - Input: run two of `demo/player.py 127.0.0.1:7777 final 2 --token-file FILE` to the end, each with
     its own file. Within 30 s, run the same two commands again.
   - Right: a new game, or an error that says that the saved token's match is over.
   - Seen: no match starts. Each prints `seat None ended in state 00000000: all agreed`, and exits
     with 0. If the earlier match had a finding, they print that as their own.

### For the owner to decide
Each was seen, and follows the rules as they're written, but could hurt a player.
1. **One fast loader can put everyone else out for good.** Four demo players had `--patience 2`, and
   three took 3 s over each of four loading screens. The fourth dropped all three each time, and after
   the last they were refused with code 6. Should a drop need more than one player, or not use a return?
2. **A minority can get an honest player named.** Two of five dropped the other three, and then sent
   a false fingerprint. The first to come back was outvoted two to one, and named. The next tick, with
   all five back, was a split, so the two can never be named. Should a majority be of all the seats?
3. **The button can do nothing when two computers die together.** Two of three stopped 40 ms apart,
   with `--timeout 30s`. The survivor kept asking, and was still frozen 28 s later, since one of the
   dead counts as waiting. Should a silent player have a say?
4. **An outage that everyone shares can end in a drop.** Four players with `--patience 2` all lost
   their links for 3 s, and got them back within 0.5 s of each other. In 8 of 20 matches, someone was
   dropped. An outage that outlasts the timeout ends the match, and nobody can come back.
5. **An ask outlives its player.** In a duel with `--timeout 1s`, A asked and went silent. B, who was
   still reporting, was dropped as A timed out, and that ended the match.
6. **A few addresses can shut everyone out.** Four addresses opened 32 matches each, and the next
   join was refused with code 4. And `--max-per-host` counts only where a player joined from: with a
   limit of 1, four joined from four addresses and then all played from one.
7. **One player can spoil a match, and can't be dropped.** False echoes took the delay to 30. Sending
   each input 0.9 s late held a duel to about one tick a second, though the other player kept asking.
8. **Asking saves no time in a slow match.** At 10 ticks a second with `--timeout 5s`, it took the 5 s.
9. **A leave that overtakes its join is lost,** and the match started with the player who had gone.

Also noticed: joins slow down as the relay fills. With the quotas raised far past the defaults, the
first 10,000 from one address took 5 s, and 40,000 took 52 s.

## 2027-01-09, a second review, at 737b9d7
Three new bugs: one in the relay's delay, and two in the demo player. The code hasn't changed since the
review above, so its two bugs still stand. No turn was seen to differ, and the relay never crashed.

**Tried,** on the built relay over loopback, where the review above didn't look:
- Pace at 5 to 60 ticks a second, with jitter, spikes and loss. It kept 89% at worst, with 30% loss.
- Pauses whose backlog drains gradually, in either direction, at 60 and 120 ticks a second.
- Returns after a 15 s outage, at 10 to 225 ms each way. All got back, though the slowest took a minute.
- Restarts from a saved state, at a game's last tick, in the lobby and past the history. Also rematches,
  and token files that are empty, shared or left by a failed join.
- A stranger's flood of about 860,000 requests a second. A match kept 94% of its pace, nobody was
  retired, and SIGTERM still worked.
- 3,000 short matches with the longest names and the largest fingerprint. The log had all 27,000 lines,
  and a log pipe that was unread or closed didn't slow them.

Not tried: `--listen :PORT`, since servers stay on loopback here, and a full relay at 240 ticks a second.

### Bugs
1. **One pause that's over takes everyone's delay from 3 ticks to 30.**
   - Input: default options, and two demo players with `--ticks 540`, on links with no latency. Three
     seconds in, the datagrams from the relay to B are held for 2 s. They then arrive in order, 1 ms
     apart, as from a queue. The backlog is gone in 0.13 s, and nothing is lost.
   - Right: a delay of at most 5. NOTES.md's rule 9 says that a pause that's over doesn't raise it by
     more than 2 ticks, and none of README.md's limits covers this. It does stay at 3 if the same
     datagrams are lost, or all arrive at once.
   - Seen: `delay is 30 from tick 183`, then 27 from tick 365, and 3 from tick 482. So both players had
     about half a second of input lag for 5 s. With 0.5 ms between datagrams it went to 19, and a 0.4 s
     pause with 5 ms between them took it to 17. Holding a player's reports can do it too: that pause
     took it from 9 to 28, on a link of 50 ms each way.
2. **A demo player that's restarted at the end of its game says "all agreed" when it diverged.**
   - Input: three demo players, one with `--drift-at 119 --token-file FILE`. Kill that one about 2 s in,
     just before it sends its last fingerprint. Run its command again a second later, well inside the
     timeout.
   - Right: all three print `seat 2 diverged at tick 119`, as they do if it's killed 50 ms sooner. It's
     still playing, the others are waiting for that fingerprint, and PROTOCOL.md says to keep reporting
     until `checked` covers the ticks that were run.
   - Seen: it leaves without sending the fingerprint, prints `seat None ended in state d5c9db1d: all
     agreed`, and exits with 0. The others print `ended in state d5c9db1c: all agreed`, and the log has
     no finding. Unlike bug 2 above, the match is still running.
3. **The demo player can't join if its token file exists but is empty.**
   - Input: `demo/player.py 127.0.0.1:7777 final 2 --token-file "$(mktemp)"`.
   - Right: it saves a token there and joins, since `--help` says that it goes back to a match only if
     the token is there already.
   - Seen: `refused, with code 3`, then and on the next run. A first run that never gets a seat, because
     the relay is down or the terms differ, also leaves a file with which the next run is refused.

### For the owner to decide
Each was seen, and follows the rules as they're written, but could hurt a player.
1. **A player who restarts in the lobby can start the match with their own ghost.** In a duel, A joined,
   pressed Ctrl-C and ran the same command. That took the second seat, and B was refused with code 2. A
   froze for 10 s, played alone, and printed `all agreed`. Should a start need everyone heard from lately?
2. **A rematch under the same name turns away whoever is quickest.** Two ran the demo twice in a row, one
   at 100 ms each way. Each time, one was refused with code 2 and gave up, and the other waited alone. If
   a leave never arrives, the name is taken for the whole timeout. Should a game retry after code 2?
3. **A restart from a saved state can freeze everyone for the whole timeout.** A game saved one tick past
   its last report, and restarted a second later. It couldn't supply that tick's fingerprint, so its
   reports were ignored until it was retired as stalled, 10 s in. That cost a return, and with
   `--max-returns 0` its seat. Should PROTOCOL.md say to save what isn't acknowledged with the state?
4. **A crash can hide who diverged, for the rest of the match.** One of four crashed after tick 99, and
   another diverged at 101. That was a split, though two of the three who were left agreed, and a
   divergence at tick 200 was then never reported. Should a fingerprint that can't come still count?
5. **A finding's tick can be far from the fault.** A game that diverged at tick 20 of its replay, after a
   restart, was named at tick 305, that of its return. Should the log say that it may have been earlier?
6. **A game that restarts from tick 0 can't get back once the history has moved on.** That was seen with
   `--history 120`. By default it's after ten minutes, or two and a half at 240 ticks a second.
7. **Whoever reads one datagram can put its player out for good.** A leave with their token, from another
   address, retired them, and their own rejoin was refused with code 6.
