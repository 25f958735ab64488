"""Starts the built cell and connects its neighbors, for the scripts in this folder."""
import os
import secrets
import socket
import subprocess
from collections import Counter
from concurrent.futures import ThreadPoolExecutor
from contextlib import contextmanager

CAPACITY = 100_000
HANDOVER_ROOM = 10_000
HOUR = 3_600_000  # Milliseconds.
BRIEF_TIMEOUT = 2  # Seconds. On a slow machine, the cell just gets less full before it runs out.
NAMES = [f"n{i}" for i in range(129)]
LONGEST_NAME = "n" * 64
TOKENS = {name: secrets.token_hex(16) for name in [*NAMES, LONGEST_NAME]}
BATCH = 200  # Lines sent before reading their replies, few enough that neither side blocks.
PORT = int(os.environ["PORT"])

DEFAULT_FLAGS = {
    "capacity": CAPACITY,
    "handover_room": HANDOVER_ROOM,
    # These are long, so that the machine's speed doesn't matter.
    "reservation_timeout": f"{HOUR}ms",
    "move_timeout": f"{HOUR}ms",
    "settling_time": f"{HOUR}ms",
    "silence_timeout": f"{HOUR}ms",
}


class Neighbor:
    def __init__(self, name):
        self.name = name
        self.socket = socket.create_connection(("127.0.0.1", PORT), timeout=60)
        self.replies = self.socket.makefile()
        assert self.ask(f"hello {TOKENS[name]}") == f"welcome {name}"

    def read(self):
        return self.replies.readline().rstrip("\n")

    def ask_all(self, lines):
        replies = []
        for start in range(0, len(lines), BATCH):
            batch = lines[start : start + BATCH]
            self.socket.sendall("".join(f"{line}\n" for line in batch).encode())
            replies += [self.read() for _ in batch]
        return replies

    def ask(self, line):
        return self.ask_all([line])[0]

    def ask_each(self, sessions, *lines):
        """Sends the lines for each session in turn, with {id} and this neighbor's {name} filled in."""
        return self.ask_all([line.format(id=s, name=self.name) for s in sessions for line in lines])

    def listing(self, line):
        """Asks for a listing, and returns its lines after the first."""
        title, count = self.ask(line).split()
        assert title == line.split()[0] and int(count) <= 1_000
        return [self.read() for _ in range(int(count))]

    def events(self, after=0):
        """Returns every kept event that's numbered above `after`."""
        events = []
        while page := self.listing(f"events {after}"):
            events += page
            after = int(page[-1].split()[1])
        return events


def start_cell(names, memory=None, stderr=None, **flags):
    """Returns the cell's process. Each other keyword is a flag, as in `clock="manual"`."""
    command = [os.environ["PROGRAM"], f"--listen=127.0.0.1:{PORT}"]
    command += [f"--{flag.replace('_', '-')}={value}" for flag, value in flags.items()]
    environment = {"NEIGHBORS": ",".join(f"{name}:{TOKENS[name]}" for name in names)}
    if memory:
        environment["STET_MEMORY"] = memory
    return subprocess.Popen(command, env=environment, stdout=subprocess.PIPE, stderr=stderr)


@contextmanager
def running_cell(names, memory=None, **flags):
    """Gives the cell's neighbors, signed in. The cell has to shut down cleanly afterwards."""
    server = start_cell(names, memory, **(DEFAULT_FLAGS | flags))
    try:
        assert server.stdout.readline().startswith(b"listening on")
        yield [Neighbor(name) for name in names]
        server.terminate()
        assert server.wait(10) == 0
    finally:
        server.kill()


def short_cell(names, memory, handover_room=0, **flags):
    """With no memory kept for a handover room, calls can take this cell right up to its limit."""
    return running_cell(names, memory, handover_room=handover_room, **flags)


def ids(prefix, count):
    """Returns session ids of the largest size."""
    return [f"{prefix}-{i}-".ljust(64, "x") for i in range(count)]


def share_out(prefix, count, neighbors):
    """Returns *shares*, which map each neighbor to its own part of `count` session ids."""
    return {n: ids(f"{prefix}-{n.name}", count // len(neighbors)) for n in neighbors}


def at_once(shares, act):
    """Runs `act(neighbor, sessions)` for all the shares at once, and returns each neighbor's result."""
    with ThreadPoolExecutor(len(shares)) as pool:
        return dict(zip(shares, pool.map(act, shares, shares.values())))


def ask_at_once(shares, *lines):
    """Has each neighbor send the lines for each of its sessions, and returns each one's replies."""
    return at_once(shares, lambda neighbor, sessions: neighbor.ask_each(sessions, *lines))


def all_of(by_neighbor):
    """Joins each neighbor's sessions, or each one's replies, into one list."""
    return [item for items in by_neighbor.values() for item in items]


def tally(replies):
    """Counts all the neighbors' replies by their first word."""
    return Counter(reply.split()[0] for reply in all_of(replies))
