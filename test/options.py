#!/usr/bin/env python3
"""The relay doesn't start with an option that's out of range, or on a port that's in use."""
import os
import subprocess

from support.demos import PATIENCE, WAITING, Relay, run_all, spawn

OUT_OF_RANGE = ["--timeout 999ms", "--max-matches 0", "--history 29", "--history 10000001",
                "--max-returns -1", "--max-returns 256"]


def expect_failure(code, *options):
    """Starts a second relay on the first one's port."""
    process = spawn(os.environ["PROGRAM"], "--listen", f"127.0.0.1:{relay.port}", *options,
                    stdout=subprocess.PIPE, stderr=subprocess.PIPE)
    output, errors = process.communicate(timeout=PATIENCE)
    assert (process.returncode, output) == (code, "") and errors, (process.returncode, output, errors)


def refuses_option(option):
    expect_failure(2, *option.split())


def leaves_a_port_that_is_in_use():
    expect_failure(1)
    assert relay.join(os.urandom(16), "duel", 2) == (WAITING, bytes([1, 2]))


relay = Relay()
run_all([(refuses_option, option) for option in OUT_OF_RANGE] + [(leaves_a_port_that_is_in_use,)])
