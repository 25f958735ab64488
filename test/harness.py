"""Starts the built cell and plays its neighbors, for the scripts in this folder."""
import os
import secrets
import socket
import subprocess
from contextlib import contextmanager

CAPACITY = 100_000
HANDOVER_ROOM = 10_000
TOKENS = {f"n{i}": secrets.token_hex(16) for i in range(129)}
NAMES = list(TOKENS)[:20]
LONGEST_NAME = "n" * 64
TOKENS[LONGEST_NAME] = secrets.token_hex(16)
BATCH = 200  # Lines sent before reading their replies, few enough that neither side blocks.
PORT = int(os.environ["PORT"])


class Neighbor:
    def __init__(self, name):
        self.name = name
        self.socket = socket.create_connection(("127.0.0.1", PORT), timeout=60)
        self.replies = self.socket.makefile()
        assert self.ask(f"hello {TOKENS[name]}") == f"welcome {name}"

    def read(self):
        return self.replies.readline().rstrip("\n")

    def ask_all(self, lines):
        replies = []
        for start in range(0, len(lines), BATCH):
            batch = lines[start : start + BATCH]
            self.socket.sendall("".join(f"{line}\n" for line in batch).encode())
            replies += [self.read() for _ in batch]
        return replies

    def ask(self, line):
        return self.ask_all([line])[0]


@contextmanager
def running_cell(timeouts={}, names=NAMES, flags=[], room=HANDOVER_ROOM, **environment):
    command = [os.environ["PROGRAM"], "--listen", f"127.0.0.1:{PORT}", *flags]
    command += ["--capacity", str(CAPACITY), "--handover-room", str(room)]
    for flag in ["--reservation-timeout", "--move-timeout", "--settling-time", "--silence-timeout"]:
        command += [flag, timeouts.get(flag, "1h")]  # So that the machine's speed doesn't matter.
    tokens = ",".join(f"{name}:{TOKENS[name]}" for name in names)
    server = subprocess.Popen(command, env={"NEIGHBORS": tokens, **environment}, stdout=subprocess.PIPE)
    try:
        assert server.stdout.readline().startswith(b"listening on")
        yield [Neighbor(name) for name in names]
        server.terminate()
        assert server.wait(10) == 0
    finally:
        server.kill()


def ids(prefix, name, neighbors, total):
    """Returns one neighbor's share of `total` session ids, each of the largest size."""
    return [f"{prefix}-{name}-{i}-".ljust(64, "x") for i in range(total // len(neighbors))]


def levels_led_by(strongest, neighbors):
    return " ".join(f"{n.name}={-60 if n.name == strongest else -80}" for n in neighbors)


def decline_all(neighbors, sessions):
    """Has each neighbor in turn decline every phone. Returns a time for the phones' next reports."""
    ms = 0
    for turn, n in enumerate(neighbors):
        levels = levels_led_by(n.name, neighbors)
        for _ in range(3 if turn == 0 else 1):  # After the first turn, every other lead has lasted.
            replies = n.ask_all([f"report {s} {ms} -100 {levels}" for s in sessions])
            ms += 250
        assert replies == [f"move {s} {n.name}" for s in sessions]
        assert n.ask_all([f"decline {s}" for s in sessions]) == [f"serving {s}" for s in sessions]
    return ms + 3_000  # After a gap, every lead starts again.


def read_events(neighbor, after=0):
    """Returns every kept event that's numbered above `after`."""
    events = []
    while count := int(neighbor.ask(f"events {after}").split()[1]):
        assert count <= 1_000
        events += [neighbor.read() for _ in range(count)]
        after = int(events[-1].split()[1])
    return events
