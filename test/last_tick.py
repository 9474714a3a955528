#!/usr/bin/env python3
"""Restarting a demo player doesn't hide that its game diverged, and none gives a verdict on ticks
that weren't judged."""
import os
import pathlib
import struct
import time

from support.demos import (LEAVE, PATIENCE, REPORT, WAITING, Proxy, Relay, await_true, result_of, run_all,
                           start_player)


def has_fingerprint(request, tick):
    if request[4] != REPORT:
        return False
    first, count = struct.unpack_from(">IB", request, 70 + 4 * request[69])
    return first + count > tick


def start_pair(match, *options):
    """Starts two of a match's three players, and returns them once they have seats 0 and 1."""
    players = []
    for _ in range(2):
        proxy = Proxy(relay)
        players.append(start_player(proxy.port, match, 3, *options))
        await_true(lambda: WAITING in proxy.reply_kinds)
    return players


def crash(match, options, is_fatal, players=3):
    """Runs a player until its first fatal request, which is never delivered, and nor is any other."""
    proxy = Proxy(relay, closes_at=is_fatal)
    player = start_player(proxy.port, match, players, *options)
    await_true(lambda: proxy.is_closed)
    player.kill()


def is_named_after_restart(tick, crashes):
    match = os.urandom(8).hex()
    options = ["--drift-at", tick, "--token-file", match]
    players = start_pair(match)
    for moment in crashes:
        crash(match, options, lambda request: request[4] == LEAVE if moment == "leave"
              else has_fingerprint(request, moment))
    time.sleep(1)
    players.append(start_player(relay.port, match, 3, *options))

    for expected_seat, player in reversed(list(enumerate(players))):
        seat, _, verdicts, _ = result_of(player)
        assert (seat, verdicts) == (expected_seat, f"seat 2 diverged at tick {tick}"), (seat, verdicts)
    relay.await_log(f"match {match}: seat 2 diverged at tick {tick}")


def expect_no_verdict(player, error):
    line, errors = player.communicate(timeout=PATIENCE)
    assert (player.returncode, line) == (1, "") and error in errors, (line, errors)


def gives_no_verdict_if_its_game_ends_while_it_is_retired():
    match = os.urandom(8).hex()
    start_pair(match, "--ticks", 3600, "--patience", 2)
    crash(match, ["--token-file", match], lambda request: has_fingerprint(request, 119))
    relay.await_log(f"match {match}: seat 2 retired")
    expect_no_verdict(start_player(relay.port, match, 3, "--token-file", match), "with code 4")


def gives_no_verdict_if_it_is_made_to_leave(tick):
    """Its opponent never sends this tick's fingerprint, and then both tokens are used to leave."""
    match = os.urandom(8).hex()
    files = [pathlib.Path(f"{match}.{player}") for player in "ab"]
    player = start_player(relay.port, match, 2, "--token-file", files[0])
    crash(match, ["--token-file", files[1]], lambda request: has_fingerprint(request, tick), players=2)
    time.sleep(0.5)
    for file in files:
        relay.ask(file.read_bytes(), LEAVE)
    expect_no_verdict(player, "with code")


relay = Relay()
run_all([(is_named_after_restart, tick, [tick]) for tick in [0, 60, 116, 117, 118, 119]]
        + [(is_named_after_restart, 119, crashes) for crashes in [[60, 119], [119, 119], ["leave"]]]
        + [(gives_no_verdict_if_its_game_ends_while_it_is_retired,)]
        + [(gives_no_verdict_if_it_is_made_to_leave, tick) for tick in [60, 119]])
