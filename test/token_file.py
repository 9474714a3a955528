#!/usr/bin/env python3
"""A demo player joins a new game if its token file is spent, and otherwise goes back to its seat."""
import os
import pathlib
import time

from support.demos import (FETCH, LEAVE, PATIENCE, UPDATE, Relay, await_true, result_of, run_all,
                           start_player)

TICKS = 420


def play_duel(relay, match, files):
    """Returns what each of the two players wrote on standard error."""
    players = [start_player(relay.port, match, 2, "--token-file", file) for file in files]
    seats, states, verdicts, errors = zip(*map(result_of, players))
    assert sorted(seats) == [0, 1] and states[0] == states[1], (seats, states)
    assert verdicts == ("all agreed", "all agreed"), verdicts
    return errors


def plays_again(meanwhile):
    own_relay = Relay(port_offset=1) if meanwhile == "restart" else relay
    files = [pathlib.Path(f"{meanwhile}.{player}") for player in "ab"]
    assert play_duel(own_relay, meanwhile, files) == ("", "")
    tokens = {file.read_bytes() for file in files}
    time.sleep(1)
    if meanwhile == "restart":
        own_relay.restart()
    if meanwhile == "emptied":
        for file in files:
            file.write_bytes(b"")

    for errors in play_duel(own_relay, meanwhile, files):
        assert errors == "" if meanwhile == "emptied" else "new game" in errors, errors
    tokens |= {file.read_bytes() for file in files}
    assert [len(token) for token in tokens] == [16] * 4


# Each is all that has happened to a token, and whether that leaves it a seat. Its opponent is a demo
# player who plays on, or else a token that only joins.
STORIES = {
    "": False,
    "joins": True,
    "joins leaves": False,
    "joins loses-seat": False,
    "joins meets-player": True,
    "joins meets-player is-retired": True,
    "joins meets-player leaves": False,
    "joins meets-player is-retired leaves": False,
    "joins meets-token leaves": False,
    "joins meets-token leaves match-ends": False,
    "joins meets-token match-ends": False,
}


def plays_after(story, relay):
    match, token, opponent = os.urandom(8).hex(), os.urandom(16), None
    for event in story.split():
        if event == "joins":
            relay.join(token, match, 2)
        elif event == "leaves":
            relay.ask(token, LEAVE)
        elif event == "loses-seat":
            time.sleep(1.5)
            relay.join(os.urandom(16), match, 2)
        elif event == "meets-token":
            relay.join(os.urandom(16), match, 2)
        elif event == "meets-player":
            opponent = start_player(relay.port, match, 2, "--ticks", TICKS)
            await_true(lambda: relay.join(token, match, 2)[0] == UPDATE)
        elif event == "is-retired":
            relay.await_log(f"match {match}: seat . retired")
            time.sleep(1)
        elif event == "match-ends":
            relay.await_log(f"match {match}: ended")

    has_seat = STORIES[story]
    if not has_seat:
        match, opponent = f"new-{match}", None
    file = pathlib.Path(match)
    file.write_bytes(token)
    player = start_player(relay.port, match, 2, "--ticks", TICKS, "--token-file", file)
    if story == "joins":
        # Its seat is kept only while it's heard from, and it may be slow to start.
        for _ in range(10):
            relay.ask(token, FETCH, bytes(4))
            time.sleep(0.2)
    opponent = opponent or start_player(relay.port, match, 2, "--ticks", TICKS)

    (seat, state, verdicts, errors), theirs = result_of(player), result_of(opponent)
    assert (1 - seat, state, verdicts) == theirs[:3] and verdicts == "all agreed", theirs
    assert (file.read_bytes() == token) == has_seat
    assert errors == "" if has_seat else "new game" in errors, errors


def replaces_a_token_with_no_returns_left():
    """Its match is still running under the same name, so the new token is refused."""
    own_relay = Relay("--timeout", "1s", "--max-returns", 0, port_offset=3)
    file = pathlib.Path("no-returns")
    command = [own_relay.port, "duel", 2, "--ticks", 600]
    opponent, player = start_player(*command), start_player(*command, "--token-file", file)
    own_relay.await_log("match duel: delay is")
    time.sleep(0.5)
    player.kill()
    token = file.read_bytes()
    own_relay.await_log("match duel: seat . retired")

    player = start_player(*command, "--token-file", file)
    line, errors = player.communicate(timeout=PATIENCE)
    assert (player.returncode, line) == (1, ""), line
    assert errors.splitlines() == [
        "the saved token was refused, with code 6, so this player is joining a new game",
        "refused, with code 2",
    ], errors
    assert len(file.read_bytes()) == 16 and file.read_bytes() != token
    assert result_of(opponent)[2] == "all agreed"


relay = Relay("--timeout", "3s")
forgetful_relay = Relay("--timeout", "3s", "--history", 30, port_offset=2)
run_all([(plays_again, meanwhile) for meanwhile in ["nothing", "restart", "emptied"]]
        + [(plays_after, story, relay) for story in STORIES]
        + [(plays_after, "joins meets-player is-retired leaves", forgetful_relay)]
        + [(replaces_a_token_with_no_returns_left,)])
