#!/usr/bin/env python3
"""A demo player hangs or crashes in each of three matches, and gets back by PROTOCOL.md's steps."""
import signal
import time

from support.demos import Relay, expect_all_agreed, run_all, start_player


def start_seat(match, name):
    return start_player(relay.port, match, 3, "--ticks", 480, "--token-file", f"{match}.{name}")


def start_match(match):
    """Returns its three players, once they've played for a second."""
    players = [start_seat(match, name) for name in "abc"]
    relay.await_log(f"match {match}: delay is")
    time.sleep(1)
    return players


def await_retirement(match):
    relay.await_log(f"match {match}: seat . retired")
    time.sleep(1)


def expect_return(match, players):
    """They all finish, and the last of them was retired and came back."""
    seats = expect_all_agreed(players)
    assert f"match {match}: seat {seats[-1]} came back" in relay.log.read_text()


def comes_back_after_hanging():
    a, b, c = start_match("hung")
    c.send_signal(signal.SIGSTOP)
    await_retirement("hung")
    c.send_signal(signal.SIGCONT)
    expect_return("hung", [a, b, c])


def comes_back_after_a_restart():
    a, b, c = start_match("restarted")
    c.terminate()
    await_retirement("restarted")
    expect_return("restarted", [a, b, start_seat("restarted", "c")])


def plays_on_if_it_is_restarted_at_once():
    a, b, c = start_match("quick")
    c.terminate()
    expect_all_agreed([a, b, start_seat("quick", "c")])


relay = Relay("--timeout", "2s")
run_all([(comes_back_after_hanging,), (comes_back_after_a_restart,), (plays_on_if_it_is_restarted_at_once,)])
