#!/usr/bin/env python3
"""A demo player joins a new game if its token file is spent."""
import pathlib
import time

from support.demos import Relay, result_of, run_all, start_player


def play_duel(relay, match, files):
    """Returns what each of the two players wrote on standard error."""
    players = [start_player(relay.port, match, 2, "--token-file", file) for file in files]
    seats, states, verdicts, errors = zip(*map(result_of, players))
    assert sorted(seats) == [0, 1] and states[0] == states[1], (seats, states)
    assert verdicts == ("all agreed", "all agreed"), verdicts
    return errors


def plays_again(meanwhile):
    own_relay = Relay(port_offset=1) if meanwhile == "restart" else relay
    files = [pathlib.Path(f"{meanwhile}.{player}") for player in "ab"]
    assert play_duel(own_relay, meanwhile, files) == ("", "")
    tokens = {file.read_bytes() for file in files}
    time.sleep(1)
    if meanwhile == "restart":
        own_relay.restart()
    if meanwhile == "emptied":
        for file in files:
            file.write_bytes(b"")

    for errors in play_duel(own_relay, meanwhile, files):
        assert errors == "" if meanwhile == "emptied" else "new game" in errors, errors
    tokens |= {file.read_bytes() for file in files}
    assert [len(token) for token in tokens] == [16] * 4


relay = Relay("--timeout", "3s")
run_all([(plays_again, meanwhile) for meanwhile in ["nothing", "restart", "emptied"]])
