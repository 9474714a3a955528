"""For scripts that run demo players against the built relay."""
import concurrent.futures
import contextlib
import os
import pathlib
import re
import socket
import subprocess
import sys
import time

PLAYER = pathlib.Path(__file__).parent / "../../demo/player.py"
JOIN, REPORT, LEAVE, FETCH = 0x01, 0x02, 0x03, 0x04
CHALLENGE, UPDATE = 0x80, 0x83
PATIENCE = 40  # seconds, for anything that should happen
processes = []


def spawn(*command, **options):
    processes.append(subprocess.Popen([str(word) for word in command], text=True, **options))
    return processes[-1]


def await_true(is_true):
    deadline = time.monotonic() + PATIENCE
    while not is_true():
        assert time.monotonic() < deadline, "it never happened"
        time.sleep(0.05)


class Relay:
    def __init__(self, *options, port_offset=0):
        self.port, self.options = int(os.environ["PORT"]) + port_offset, options
        self.log = pathlib.Path(f"{self.port}.log")
        self.start()

    def __repr__(self):
        return f"Relay{self.options}"

    def start(self):
        self.process = spawn(os.environ["PROGRAM"], "--listen", f"127.0.0.1:{self.port}",
                             "--max-per-host", 100, *self.options,
                             stdout=subprocess.PIPE, stderr=self.log.open("a"))
        assert self.process.stdout.readline().startswith("listening")

    def restart(self):
        self.process.terminate()
        self.process.wait()
        self.start()

    def await_log(self, pattern):
        await_true(lambda: re.search(pattern, self.log.read_text()))

    def ask(self, token, kind, body=b""):
        """Sends one request, and returns its reply's kind and what follows the token."""
        with socket.socket(socket.AF_INET, socket.SOCK_DGRAM) as link:
            link.settimeout(PATIENCE)
            link.connect(("127.0.0.1", self.port))
            cookie = bytes(32)
            while True:
                link.send(b"SMT1" + bytes([kind]) + token + cookie + body)
                reply = link.recv(1200)
                if reply[4] != CHALLENGE:
                    return reply[4], reply[21:]
                cookie = reply[21:]

    def join(self, token, match, players):
        return self.ask(token, JOIN, bytes([players, 60, len(match)]) + match.encode())


def start_player(port, match, players, *options):
    return spawn(sys.executable, PLAYER, f"127.0.0.1:{port}", match, players, *options,
                 stdout=subprocess.PIPE, stderr=subprocess.PIPE)


def result_of(player):
    """Returns the seat, state and verdicts that a player prints, and its standard error."""
    line, errors = player.communicate(timeout=PATIENCE)
    match = re.fullmatch(r"seat (\d) ended in state (\w{8}): (.*)\n", line)
    assert player.returncode == 0 and match, (line, errors)
    return int(match[1]), match[2], match[3], errors


def run_all(cases):
    """Runs each case, which is a function and its arguments, all at once. Then stops everything."""
    try:
        with concurrent.futures.ThreadPoolExecutor(len(cases)) as pool:
            runs = [pool.submit(*case) for case in cases]
    finally:
        for process in processes:
            with contextlib.suppress(OSError):
                process.kill()
            process.wait()
    failures = [f"{check.__name__}{tuple(arguments)}: {run.exception()!r}"
                for (check, *arguments), run in zip(cases, runs) if run.exception()]
    sys.exit("\n".join(failures) or None)
