#!/usr/bin/env python3
"""Runs the built cell over real sockets, at its largest capacity, with many neighbors at once."""
import time

from harness import CAPACITY, HANDOVER_ROOM, HOUR, NAMES
from harness import ask_at_once, at_once, ids, running_cell, share_out, tally
from phones import lead_reports, levels_led_by


def fill(neighbors, calls):
    assert tally(ask_at_once(calls, "call {id}")) == {"serving": CAPACITY - HANDOVER_ROOM}
    assert neighbors[0].ask("call one-more") == "refused full"

    offers = share_out("offer", 2 * HANDOVER_ROOM, neighbors)  # Twice as many as there's room for.
    assert tally(ask_at_once(offers, "offer {id}")) == {"reserved": HANDOVER_ROOM, "refused": HANDOVER_ROOM}
    assert tally(ask_at_once(offers, "arrive {id}")) == {"serving": HANDOVER_ROOM, "refused": HANDOVER_ROOM}
    assert neighbors[0].ask("status").startswith(f"status active={CAPACITY} reserved=0 free=0")


def resize_when_full(neighbor):
    """A change of capacity is quick however much the cell holds, and all of that has to fit."""
    start = time.monotonic()
    replies = neighbor.ask_all([f"capacity {places}" for places in range(1, CAPACITY + 1)])
    assert replies == ["refused in_use"] * (CAPACITY - 1) + [f"capacity {CAPACITY}"]
    assert time.monotonic() - start < 10  # It takes well under 1 s.


def move_every_call(neighbors, calls):
    """Moves every call to one neighbor, with reports that are as long as a line may be."""
    count = CAPACITY - HANDOVER_ROOM
    target = neighbors[0]
    for report, reply in zip(lead_reports(levels_led_by(target, neighbors)), ["stay", "stay", "move"]):
        replies = at_once(calls, lambda n, sessions: n.ask_all([report.format(id=s).ljust(4096) for s in sessions]))
        assert tally(replies) == {reply: count}

    while moving := [line.split()[1] for line in target.listing("moves")]:
        assert target.ask_each(moving, "confirm {id}") == [f"released {s}" for s in moving]
    assert target.ask("status").endswith(f"free={count} admitted={CAPACITY} moved={count} lost=0")

    assert tally(ask_at_once(calls, "drop {id} here")) == {"lost": count}
    listing = target.listing("neighbors")
    assert len(listing) == len(neighbors)
    assert f"{target.name} threshold=10 too_late=0 too_early={count} " in listing[0]


def advance_in_largest_cell(neighbor):
    """An advance is quick, though each one passes a deadline that was only just put off."""
    sessions = ids("phone", CAPACITY)

    def advance_before_each(label, start, *lines):
        began = time.monotonic()
        steps = ["advance {ms}", *lines]
        neighbor.ask_all([step.format(ms=start + i, id=s) for i, s in enumerate(sessions) for step in steps])
        seconds = time.monotonic() - began
        print(f"{label}: {seconds:.1f}s")
        assert seconds < 10  # It takes well under 1 s, and would take minutes if each searched the cell.

    advance_before_each("offers", 0, "offer {id}")
    advance_before_each("renewals", HOUR - 1, "offer {id}")
    advance_before_each("arrivals", 2 * HOUR - 2, "arrive {id}")
    advance_before_each("reports", 3 * HOUR - 3, "report {id} 0 -100")
    assert neighbor.ask("status").startswith(f"status active={CAPACITY} ")

    advance_before_each("losses to silence", 4 * HOUR - 3)
    assert neighbor.events(3 * CAPACITY - 1) == [
        f"event {3 * CAPACITY} {4 * HOUR - 4 + CAPACITY} {sessions[-1]} silent"
    ]


with running_cell(NAMES[:20]) as everyone:
    every_call = share_out("call", CAPACITY - HANDOVER_ROOM, everyone)
    fill(everyone, every_call)
    resize_when_full(everyone[0])
    move_every_call(everyone, every_call)

with running_cell(NAMES[:1], clock="manual") as (only,):
    advance_in_largest_cell(only)
