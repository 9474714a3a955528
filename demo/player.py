#!/usr/bin/env python3
"""A player written from PROTOCOL.md. It presses random buttons in a toy game for two seconds."""
import argparse
import os
import random
import socket
import struct
import sys
import time
import zlib

TICK_RATE, LENGTH = 60, 120
JOIN, REPORT, LEAVE = 0x01, 0x02, 0x03
CHALLENGE, WAITING, REFUSED, UPDATE, RETIRED = 0x80, 0x81, 0x82, 0x83, 0x84


class Reader:
    def __init__(self, data):
        self.data = data

    def take(self, layout):
        values = struct.unpack_from(">" + layout, self.data)
        self.data = self.data[struct.calcsize(">" + layout):]
        return values

    def verdicts(self):
        checked, count = self.take("IB")
        return checked, [self.take("BI") for _ in range(count)]


def run_from(first, items, layout):
    rest = items[first:]
    return struct.pack(f">IB{len(rest)}{layout}", first, len(rest), *rest)


class Player:
    def __init__(self, name, players, drift_at):
        self.terms = bytes([players, TICK_RATE, len(name)]) + name
        self.drift_at = drift_at
        self.token, self.cookie = os.urandom(16), bytes(32)
        self.seat = self.farewell = None
        self.stamp = self.inputs_received = self.fingerprints_received = self.checked = 0
        self.turns, self.inputs, self.fingerprints = [], [0], []
        self.state = 0

    def hear(self, datagram):
        """Returns whether the datagram was for this player."""
        if datagram[:4] != b"SMT1" or datagram[5:21] != self.token:
            return False
        kind, body = datagram[4], Reader(datagram[21:])
        if kind == CHALLENGE:
            self.cookie = body.data
        elif kind == REFUSED:
            sys.exit(f"refused, with code {body.take('B')[0]}")
        elif kind == UPDATE:
            self.hear_update(body)
        elif kind == RETIRED:
            self.farewell = (*body.take("BI"), body.verdicts()[1])
        return True

    def hear_update(self, body):
        self.seat, players, stamp, inputs, fingerprints = body.take("BBQII")
        self.stamp = max(self.stamp, stamp)
        self.inputs_received = max(self.inputs_received, inputs)
        self.fingerprints_received = max(self.fingerprints_received, fingerprints)
        self.checked = max(self.checked, body.verdicts()[0])
        first, count = body.take("IB")
        for tick in range(first, first + count):
            delay, present = body.take("BB")
            buttons = [body.take("I")[0] if present >> at & 1 else None for at in range(players)]
            if tick == len(self.turns):
                self.turns.append((delay, buttons))

    def run_next_tick(self):
        tick = len(self.fingerprints)
        if tick in (LENGTH, len(self.turns)):
            return
        delay, buttons = self.turns[tick]
        self.state = zlib.crc32(repr(buttons).encode(), self.state) + (tick == self.drift_at)
        self.fingerprints.append(self.state)
        pressed = random.getrandbits(32)
        while len(self.inputs) <= tick + delay:
            self.inputs.append(pressed)

    def request(self):
        if self.seat is None:
            kind, body = JOIN, self.terms
        elif self.checked >= LENGTH:
            kind, body = LEAVE, b""
        else:
            kind, body = REPORT, (struct.pack(">QI", self.stamp, len(self.turns))
                                  + run_from(self.inputs_received, self.inputs, "I")
                                  + run_from(self.fingerprints_received, self.fingerprints, "Q"))
        return b"SMT1" + bytes([kind]) + self.token + self.cookie + body


def play(player, link):
    due = heard_at = time.monotonic()
    while player.farewell is None:
        if due - heard_at > 10:
            sys.exit("the relay isn't answering")
        try:
            player.run_next_tick()
            link.send(player.request())
            due = max(due + 1 / TICK_RATE, time.monotonic())
            time.sleep(max(due - time.monotonic(), 0))
            while True:
                if player.hear(link.recv(1200, socket.MSG_DONTWAIT)):
                    heard_at = due
        except (BlockingIOError, ConnectionRefusedError):
            pass  # Nothing more has arrived, or the relay isn't up yet.


def main():
    parser = argparse.ArgumentParser(description=__doc__)
    parser.add_argument("relay", help="HOST:PORT")
    parser.add_argument("match")
    parser.add_argument("players", type=int)
    parser.add_argument("--drift-at", type=int, help="have a bug at this tick")
    options = parser.parse_args()
    host, port = options.relay.rsplit(":", 1)
    link = socket.socket(socket.AF_INET, socket.SOCK_DGRAM)
    link.connect((host, int(port)))
    player = Player(options.match.encode(), options.players, options.drift_at)
    play(player, link)

    reason, tick, findings = player.farewell
    if reason != 1:
        sys.exit(f"retired at tick {tick}, with code {reason}")
    verdicts = [f"no majority at tick {tick}" if seat == 0xFF else f"seat {seat} diverged at tick {tick}"
                for seat, tick in findings]
    print(f"seat {player.seat} ended in state {player.state:08x}: {', '.join(verdicts) or 'all agreed'}")


if __name__ == "__main__":
    main()
