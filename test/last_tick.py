#!/usr/bin/env python3
"""Restarting a demo player doesn't hide that its game diverged."""
import os
import struct
import time

from support.demos import REPORT, WAITING, Proxy, Relay, await_true, result_of, run_all, start_player


def has_fingerprint(request, tick):
    if request[4] != REPORT:
        return False
    first, count = struct.unpack_from(">IB", request, 70 + 4 * request[69])
    return first + count > tick


def start_pair(match, *options):
    """Starts two of a match's three players, and returns them once they have seats 0 and 1."""
    players = []
    for _ in range(2):
        proxy = Proxy(relay)
        players.append(start_player(proxy.port, match, 3, *options))
        await_true(lambda: WAITING in proxy.reply_kinds)
    return players


def crash(match, options, is_fatal):
    """Runs a player until its first fatal request, which is never delivered, and nor is any other."""
    proxy = Proxy(relay, closes_at=is_fatal)
    player = start_player(proxy.port, match, 3, *options)
    await_true(lambda: proxy.is_closed)
    player.kill()


def is_named_after_restart(tick):
    match = os.urandom(8).hex()
    options = ["--drift-at", tick, "--token-file", match]
    players = start_pair(match)
    crash(match, options, lambda request: has_fingerprint(request, tick))
    time.sleep(1)
    players.append(start_player(relay.port, match, 3, *options))

    for expected_seat, player in reversed(list(enumerate(players))):
        seat, _, verdicts, _ = result_of(player)
        assert (seat, verdicts) == (expected_seat, f"seat 2 diverged at tick {tick}"), (seat, verdicts)
    relay.await_log(f"match {match}: seat 2 diverged at tick {tick}")


relay = Relay()
run_all([(is_named_after_restart, 119)])
