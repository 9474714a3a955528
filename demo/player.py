#!/usr/bin/env python3
"""A player written from PROTOCOL.md. It presses random buttons in a toy game for two seconds,
and comes back by itself if it drops out."""
import argparse
import contextlib
import enum
import os
import pathlib
import random
import socket
import struct
import sys
import time
import typing
import zlib

TICK_RATE = 60
TOP_SPEED = 10  # how many turns it runs in one tick, when it's catching up
JOIN, REPORT, LEAVE, FETCH, REJOIN, STOP_WAITING = 0x01, 0x02, 0x03, 0x04, 0x05, 0x06
CHALLENGE, WAITING, REFUSED, UPDATE, RETIRED, HISTORY = 0x80, 0x81, 0x82, 0x83, 0x84, 0x85
NOT_JOINED, HOST_FULL, NO_RETURN = 3, 5, 6
LEFT = 1


class Phase(enum.Enum):
    """Where a player stands. Each names the steps of PROTOCOL.md that it follows."""

    # "What a player does"
    JOINING = enum.auto()  # steps 2 and 3, until an update arrives
    PLAYING = enum.auto()  # steps 4 and 5

    # "Getting back"
    AWAY = enum.auto()  # It's retired, and catches up until an update has it back.

    # "After a restart"
    RESTARTED = enum.auto()  # It asks where it stands.
    RESTARTED_BEHIND = enum.auto()  # Its match is running, but it lacks turns, so it fetches as it asks.
    RESTARTED_AWAY = enum.auto()  # It's retired, and its fetches will show whether the match has ended.


class Retirement(typing.NamedTuple):
    code: int
    tick: int  # the first without this player
    findings: list


class SpentToken(Exception):
    """The saved token has no seat to go back to."""


class Reader:
    def __init__(self, data):
        self.data = data

    def take(self, layout):
        values = struct.unpack_from(">" + layout, self.data)
        self.data = self.data[struct.calcsize(">" + layout):]
        return values

    def verdicts(self):
        checked, count = self.take("IB")
        return checked, [self.take("BI") for _ in range(count)]


def run_from(first, items, layout):
    rest = items[first:]
    return struct.pack(f">IB{len(rest)}{layout}", first, len(rest), *rest)


class Player:
    def __init__(self, name, players, length, drift_at, patience, saved_token):
        self.terms = bytes([players, TICK_RATE, len(name)]) + name
        self.length, self.drift_at, self.patience = length, drift_at, patience
        self.token, self.cookie = saved_token or os.urandom(16), bytes(32)
        self.phase = Phase.JOINING if saved_token is None else Phase.RESTARTED

        # What the relay has said.
        self.seat = None
        self.retirement = None  # the latest, while it's away
        self.published = None  # how many turns are, by the newest history since it was last back
        self.stamp = self.inputs_received = self.fingerprints_received = self.checked = 0

        # The game.
        self.turns, self.inputs, self.fingerprints = [], [0], []
        self.state = 0

        self.vain_ticks = 0  # those that have brought a retired since the last history or update
        self.frozen_ticks = 0  # those in a row in which it was playing, but had no turn to run

    def is_away(self):
        return self.phase in (Phase.AWAY, Phase.RESTARTED_AWAY)

    def may_be_spent(self):
        """Whether its token is a saved one that hasn't been seen to be in a running match."""
        return self.phase in (Phase.RESTARTED, Phase.RESTARTED_AWAY)

    def has_finished(self):
        return len(self.fingerprints) == self.length

    def is_judged(self):
        return self.has_finished() and self.checked >= self.length

    def is_catching_up(self):
        if self.phase in (Phase.JOINING, Phase.PLAYING):
            return len(self.fingerprints) < self.fingerprints_received
        return True

    def has_caught_up(self):
        return self.published is not None and len(self.fingerprints) >= self.published

    def is_out_of_patience(self):
        return self.patience is not None and self.frozen_ticks > self.patience * TICK_RATE

    def is_done(self):
        has_match_ended = self.vain_ticks >= 2 * TICK_RATE
        return self.is_away() and (self.has_finished() or has_match_ended)

    def run_ticks(self):
        """Runs the next turn if it has that, or several if it's catching up."""
        turns_run = len(self.fingerprints)
        self.run_next_tick()
        for _ in range(TOP_SPEED - 1):
            if self.is_catching_up():
                self.run_next_tick()
        is_frozen = self.phase is Phase.PLAYING and len(self.fingerprints) == turns_run
        self.frozen_ticks = self.frozen_ticks + 1 if is_frozen else 0

    def run_next_tick(self):
        tick = len(self.fingerprints)
        if tick in (self.length, len(self.turns)):
            return
        delay, buttons = self.turns[tick]
        self.state = zlib.crc32(repr(buttons).encode(), self.state) + (tick == self.drift_at)
        self.fingerprints.append(self.state)
        pressed = random.getrandbits(32)
        while len(self.inputs) <= tick + delay:
            self.inputs.append(pressed)

    def requests(self):
        """Returns the kind and body of each request to send in this tick."""
        fetch = FETCH, struct.pack(">I", len(self.turns))
        leave = LEAVE, b""
        if self.phase is Phase.JOINING:
            return [leave] if self.is_judged() else [(JOIN, self.terms)]

        if self.phase is Phase.PLAYING:
            if self.is_judged():
                return [leave]
            report = REPORT, (struct.pack(">QI", self.stamp, len(self.turns))
                              + run_from(self.inputs_received, self.inputs, "I")
                              + run_from(self.fingerprints_received, self.fingerprints, "Q"))
            stop_waiting = STOP_WAITING, struct.pack(">I", len(self.turns))
            return [report, stop_waiting] if self.is_out_of_patience() else [report]

        if self.is_away():
            if self.has_finished():
                return [leave]
            rejoin = REJOIN, struct.pack(">I", len(self.fingerprints))
            return [fetch, rejoin] if self.has_caught_up() else [fetch]

        # It has restarted. It mustn't leave yet, as the others may be waiting for its last fingerprints.
        ask_where_it_stands = REJOIN, struct.pack(">I", 0)
        return [ask_where_it_stands, fetch] if self.phase is Phase.RESTARTED_BEHIND else [ask_where_it_stands]

    def hear_all(self, datagrams):
        """Hears what has arrived in one tick, and returns whether any of it was for this player."""
        kinds = {self.hear(datagram) for datagram in datagrams} - {None}
        if kinds & {HISTORY, UPDATE}:
            self.vain_ticks = 0
        elif RETIRED in kinds:
            self.vain_ticks += 1
        return bool(kinds)

    def hear(self, datagram):
        """Returns the reply's kind, or None if it isn't for this player."""
        if datagram[:4] != b"SMT1" or datagram[5:21] != self.token:
            return None
        kind, body = datagram[4], Reader(datagram[21:])
        if kind == CHALLENGE:
            self.cookie = body.data
        elif kind == REFUSED:
            self.hear_refused(body)
        elif kind == UPDATE:
            self.hear_update(body)
        elif kind == RETIRED:
            self.hear_retired(body)
        elif kind == HISTORY:
            self.hear_history(body)
        return kind

    def hear_refused(self, body):
        code, = body.take("B")
        if self.may_be_spent() and code in (NOT_JOINED, NO_RETURN):
            raise SpentToken(f"was refused, with code {code}")
        if code != HOST_FULL or self.phase is Phase.JOINING:
            sys.exit(f"refused, with code {code}")

    def hear_update(self, body):
        self.note_match_is_running()
        seat, players, stamp, inputs, fingerprints = body.take("BBQII")
        checked, _ = body.verdicts()
        if not self.add_turns(body, players):
            return
        self.seat = seat
        self.stamp = max(self.stamp, stamp)
        self.inputs_received = max(self.inputs_received, inputs)
        self.fingerprints_received = max(self.fingerprints_received, fingerprints)
        self.checked = max(self.checked, checked)
        if self.is_away():
            if inputs <= self.retirement.tick:
                return  # This is from before it was retired.
            self.retirement = self.published = None
        self.phase = Phase.PLAYING

    def hear_retired(self, body):
        code, tick = body.take("BI")
        if self.may_be_spent() and code == LEFT:
            raise SpentToken("has left its match")
        if tick < (self.retirement.tick if self.is_away() else self.inputs_received):
            return  # This is a late copy of one that it has since come back from.
        _, findings = body.verdicts()
        self.retirement = Retirement(code, tick, findings)
        self.phase = Phase.RESTARTED_AWAY if self.may_be_spent() else Phase.AWAY

    def hear_history(self, body):
        self.note_match_is_running()
        _, players, oldest, published = body.take("BBII")
        if oldest > len(self.turns):
            sys.exit("the relay no longer has the turns that were missed")
        self.published = max(self.published or 0, published)
        self.add_turns(body, players)

    def note_match_is_running(self):
        if self.phase is Phase.RESTARTED:
            self.phase = Phase.RESTARTED_BEHIND
        elif self.phase is Phase.RESTARTED_AWAY:
            self.phase = Phase.AWAY

    def add_turns(self, body, players):
        """Returns whether the run followed on from the turns that this player has."""
        first, count = body.take("IB")
        for tick in range(first, first + count):
            delay, present = body.take("BB")
            buttons = [body.take("I")[0] if present >> at & 1 else None for at in range(players)]
            if tick == len(self.turns):
                self.turns.append((delay, buttons))
        return first <= len(self.turns)


def arrivals(link):
    with contextlib.suppress(OSError):  # The link is down, or nothing more has arrived.
        while True:
            yield link.recv(1200, socket.MSG_DONTWAIT)


def play(player, link):
    due = heard_at = time.monotonic()
    while not player.is_done():
        # Once it has a seat, it waits longer for its link to return.
        if due - heard_at > (10 if player.seat is None else 120):
            sys.exit("the relay isn't answering")
        player.run_ticks()
        with contextlib.suppress(OSError):  # The link is down, or the relay isn't up yet.
            for kind, body in player.requests():
                link.send(b"SMT1" + bytes([kind]) + player.token + player.cookie + body)
        due = max(due + 1 / TICK_RATE, time.monotonic())
        time.sleep(max(due - time.monotonic(), 0))
        if player.hear_all(arrivals(link)):
            heard_at = due
    if player.may_be_spent():
        raise SpentToken("belongs to a match that has ended")


def start_player(options, saved_token=None):
    player = Player(options.match.encode(), options.players, options.ticks, options.drift_at,
                    options.patience, saved_token)
    if options.token_file and saved_token is None:
        options.token_file.touch(mode=0o600)
        options.token_file.write_bytes(player.token)
    return player


def main():
    parser = argparse.ArgumentParser(description=__doc__)
    parser.add_argument("relay", help="HOST:PORT")
    parser.add_argument("match")
    parser.add_argument("players", type=int)
    parser.add_argument("--drift-at", type=int, help="have a bug at this tick")
    parser.add_argument("--ticks", type=int, default=2 * TICK_RATE, help="how long the game is")
    parser.add_argument("--patience", type=float, metavar="SECONDS",
                        help="ask to stop waiting once the game has been frozen for this long")
    parser.add_argument("--token-file", type=pathlib.Path,
                        help="save the token here, or go back to its seat if one is here already")
    options = parser.parse_args()
    host, port = options.relay.rsplit(":", 1)
    link = socket.socket(socket.AF_INET, socket.SOCK_DGRAM)
    link.connect((host, int(port)))
    file = options.token_file
    saved_token = file.read_bytes() if file and file.exists() else b""
    player = start_player(options, saved_token or None)
    try:
        play(player, link)
    except SpentToken as why:
        print(f"the saved token {why}, so this player is joining a new game", file=sys.stderr)
        player = start_player(options)
        play(player, link)

    retirement = player.retirement
    if retirement.code != LEFT or not player.is_judged():
        sys.exit(f"retired at tick {retirement.tick}, with code {retirement.code}")
    verdicts = [f"no majority at tick {tick}" if seat == 0xFF else f"seat {seat} diverged at tick {tick}"
                for seat, tick in retirement.findings]
    print(f"seat {player.seat} ended in state {player.state:08x}: {', '.join(verdicts) or 'all agreed'}")


if __name__ == "__main__":
    main()
