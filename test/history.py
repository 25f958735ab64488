#!/usr/bin/env python3
"""Checks the built cell's history of events at its longest, and when no memory is left."""
import subprocess
from itertools import takewhile

from harness import CAPACITY, HOUR, LONGEST_NAME, NAMES, ids, running_cell, short_cell, start_cell
from phones import CALL_AND_MOVE_ON, call_until_short, lead_reports, levels_led_by, report_in_step


def is_refused_at_16_mb(history_size, name):
    with start_cell([name], "16M", stderr=subprocess.PIPE, history=history_size) as server:
        if server.stdout.readline():
            server.kill()
            return False
        assert b"--history" in server.stderr.read() and server.wait(10) == 2
        return True


def read_when_short(target):
    """The longest listing can be read, though completed moves have used up the memory since."""

    def move_until_short(prefix):
        assert "refused out_of_memory" in target.ask_each(ids(prefix, 12_000), *CALL_AND_MOVE_ON)

    returners = ids("return", 1_000)
    target.ask_each(returners, *CALL_AND_MOVE_ON, "offer {id}")
    move_until_short("early")
    target.ask_each(returners, "arrive {id}")
    target.ask_each(returners, "drop {id}")  # So that no memory is kept spare for their places.
    move_until_short("late")

    arrivals = [event.split(maxsplit=3)[3] for event in target.events() if " arrived " in event]
    assert arrivals == [f"{s} arrived {target.name} quick_return {target.name}" for s in returners]


def fill_longest_history(target):
    """The longest history keeps a million of the longest events, and forgets the ones before."""
    name, s = target.name, "x" * 64

    def round_trip(start):
        return [*lead_reports(start=start), "confirm {id}", "offer {id}", "arrive {id}"]

    target.ask_all([f"advance {10**14}", f"call {s}"])
    target.ask_each([s], *[line for trip in range(250_001) for line in round_trip(750 * trip)])
    whats = [f"move {name}", f"released {name}", f"reserved {name}", f"arrived {name} quick_return {name}"]
    assert target.events() == [f"event {n} {10**14} {s} {whats[(n - 2) % 4]}" for n in range(6, 1_000_006)]


def jump_when_short(neighbors):
    """With no memory left, the history can be read, and one jump records every timeout."""
    target = neighbors[0]
    sessions = sorted(call_until_short({target: ids("call", CAPACITY)})[target])
    report_in_step(target, sessions, lead_reports(levels_led_by(target, neighbors)))
    count = len(sessions)
    assert count > 1_000 and len(target.events()) == 2 * count

    assert target.ask(f"advance {HOUR}") == f"clock {HOUR}"
    timeouts = [f"{HOUR} {s} {what}" for s in sessions for what in [f"unanswered {target.name}", "silent"]]
    assert target.events(2 * count) == [f"event {2 * count + 1 + i} {t}" for i, t in enumerate(timeouts)]
    assert target.ask("call one-more") == "serving one-more"


assert is_refused_at_16_mb(1_000_000, NAMES[0])

# These go up to about the longest history that the cell starts with, which varies by a few events.
sizes = list(takewhile(lambda size: not is_refused_at_16_mb(size + 200, LONGEST_NAME), range(26_700, 10**6, 1_000)))
assert sizes
for size in sizes:
    with short_cell([LONGEST_NAME], "16M", clock="manual", history=size) as (only,):
        read_when_short(only)

with running_cell([LONGEST_NAME], "512M", clock="manual", history=1_000_000) as (only,):
    fill_longest_history(only)

for names, size, memory in [([LONGEST_NAME], 20_000, "16M"), (NAMES[:17], 30_000, "64M")]:
    with short_cell(names, memory, clock="manual", history=size) as everyone:
        jump_when_short(everyone)
