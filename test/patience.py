#!/usr/bin/env python3
"""A demo player is killed in each of two matches. The others stop waiting only if they have --patience."""
import re
import time

from support.demos import Relay, expect_all_agreed, run_all, start_player


def only_players_with_patience_stop_waiting():
    hasty = [start_player(relay.port, "hasty", 3, "--ticks", 600, "--patience", 2) for _ in range(3)]
    patient = [start_player(relay.port, "patient", 3, "--ticks", 600) for _ in range(3)]
    for match in ["hasty", "patient"]:
        relay.await_log(f"match {match}: delay is")
    time.sleep(1)

    killed_at = time.monotonic()
    hasty.pop().kill()
    patient.pop().kill()
    relay.await_log(r"match hasty: seat . retired at tick \d+: dropped")
    frozen_for = time.monotonic() - killed_at

    # On a busy machine the freeze may begin before the kill. With no patience, it would last a second.
    assert 1.5 <= frozen_for <= 3, f"they were playing again after {frozen_for:.2f} s"
    expect_all_agreed(hasty)
    log = relay.log.read_text()
    assert log.count("dropped") == 1 and not re.search("match patient: seat . retired", log), log


relay = Relay("--timeout", "30s")
run_all([(only_players_with_patience_stop_waiting,)])
