"""For scripts that run the built relay, and demo players against it."""
import concurrent.futures
import contextlib
import os
import pathlib
import re
import select
import socket
import subprocess
import sys
import threading
import time

PLAYER = pathlib.Path(__file__).parent / "../../demo/player.py"
JOIN, REPORT, LEAVE, FETCH = 0x01, 0x02, 0x03, 0x04
CHALLENGE, WAITING, UPDATE = 0x80, 0x81, 0x83
PATIENCE = 40  # seconds, for anything that should happen
processes = []


def spawn(*command, **options):
    processes.append(subprocess.Popen([str(word) for word in command], text=True, **options))
    return processes[-1]


def await_true(is_true):
    deadline = time.monotonic() + PATIENCE
    while not is_true():
        assert time.monotonic() < deadline, "it never happened"
        time.sleep(0.05)


class Relay:
    def __init__(self, *options, port_offset=0):
        self.port, self.options = int(os.environ["PORT"]) + port_offset, options
        self.log = pathlib.Path(f"{self.port}.log")
        self.start()

    def __repr__(self):
        return f"Relay{self.options}"

    def start(self):
        self.process = spawn(os.environ["PROGRAM"], "--listen", f"127.0.0.1:{self.port}",
                             "--max-per-host", 100, *self.options,
                             stdout=subprocess.PIPE, stderr=self.log.open("a"))
        assert self.process.stdout.readline().startswith("listening")

    def restart(self):
        self.process.terminate()
        self.process.wait()
        self.start()

    def await_log(self, pattern):
        await_true(lambda: re.search(pattern, self.log.read_text()))

    def ask(self, token, kind, body=b""):
        """Sends one request, and returns its reply's kind and what follows the token."""
        with socket.socket(socket.AF_INET, socket.SOCK_DGRAM) as link:
            link.settimeout(PATIENCE)
            link.connect(("127.0.0.1", self.port))
            cookie = bytes(32)
            while True:
                link.send(b"SMT1" + bytes([kind]) + token + cookie + body)
                reply = link.recv(1200)
                if reply[4] != CHALLENGE:
                    return reply[4], reply[21:]
                cookie = reply[21:]

    def join(self, token, match, players):
        return self.ask(token, JOIN, bytes([players, 60, len(match)]) + match.encode())


class Proxy:
    """Carries one player's datagrams, up to the first request that it `closes_at`."""

    def __init__(self, relay, closes_at=lambda request: False):
        self.near, self.far = (socket.socket(socket.AF_INET, socket.SOCK_DGRAM) for _ in range(2))
        self.near.bind(("127.0.0.1", 0))
        self.far.connect(("127.0.0.1", relay.port))
        self.port = self.near.getsockname()[1]
        self.closes_at, self.is_closed, self.reply_kinds = closes_at, False, set()
        threading.Thread(target=self.carry, daemon=True).start()

    def carry(self):
        while not self.is_closed:
            ready = select.select([self.near, self.far], [], [])[0]
            with contextlib.suppress(ConnectionError):  # The relay has been stopped.
                if self.near in ready:
                    request, address = self.near.recvfrom(1200)
                    self.is_closed = self.closes_at(request)
                    if not self.is_closed:
                        self.far.send(request)
                if self.far in ready:
                    reply = self.far.recv(1200)
                    self.reply_kinds.add(reply[4])
                    self.near.sendto(reply, address)


def start_player(port, match, players, *options):
    return spawn(sys.executable, PLAYER, f"127.0.0.1:{port}", match, players, *options,
                 stdout=subprocess.PIPE, stderr=subprocess.PIPE)


def result_of(player):
    """Returns the seat, state and verdicts that a player prints, and its standard error."""
    line, errors = player.communicate(timeout=PATIENCE)
    match = re.fullmatch(r"seat (\d) ended in state (\w{8}): (.*)\n", line)
    assert player.returncode == 0 and match, (line, errors)
    return int(match[1]), match[2], match[3], errors


def expect_all_agreed(players):
    """Waits for these players to finish in one state, with no finding. Returns their seats."""
    seats, states, verdicts, _ = zip(*map(result_of, players))
    assert len(set(states)) == 1 and set(verdicts) == {"all agreed"}, (states, verdicts)
    return seats


def run_all(cases):
    """Runs each case, which is a function and its arguments, all at once. Then stops everything."""
    try:
        with concurrent.futures.ThreadPoolExecutor(len(cases)) as pool:
            runs = [pool.submit(*case) for case in cases]
    finally:
        for process in processes:
            with contextlib.suppress(OSError):
                process.kill()
            process.wait()
    failures = [f"{check.__name__}{tuple(arguments)}: {run.exception()!r}"
                for (check, *arguments), run in zip(cases, runs) if run.exception()]
    sys.exit("\n".join(failures) or None)
