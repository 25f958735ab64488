#!/usr/bin/env python3
"""Fills the built cell's memory with calls, and checks what's left for handovers."""
from harness import CAPACITY, NAMES, decline_all, running_cell


def manual_cell(names, room, memory):
    return running_cell({"--reservation-timeout": "5s"}, names, ["--clock=manual"], room, STET_MEMORY=memory)


def call_until_short(neighbor, sessions):
    """Returns the calls that got in. All the others have to be refused for lack of memory."""
    replies = neighbor.ask_all([f"call {s}" for s in sessions])
    admitted = [s for s, reply in zip(sessions, replies) if reply == f"serving {s}"]
    assert replies.count("refused out_of_memory") == len(sessions) - len(admitted) > 0
    return admitted


def take_offers(neighbor, sessions):
    assert neighbor.ask_all([f"offer {s}" for s in sessions]) == [f"reserved {s} 5000" for s in sessions]
    assert neighbor.ask_all([f"arrive {s}" for s in sessions]) == [f"serving {s}" for s in sessions]


def keep_room_at_64_mb(after_declines):
    with manual_cell(NAMES[:2], 10_000, "64M") as neighbors:
        admitted = call_until_short(neighbors[0], [f"c{i}" for i in range(CAPACITY)])
        assert len(admitted) >= 20_000
        if after_declines:
            decline_all(neighbors, admitted)
        take_offers(neighbors[0], [f"o{i}" for i in range(10_000)])


def refuse_calls_if_room_is_too_large():
    with manual_cell(NAMES[:2], 50_000, "16M") as neighbors:
        assert neighbors[0].ask_all(["call a", "offer b"]) == ["refused out_of_memory", "reserved b 5000"]


keep_room_at_64_mb(after_declines=False)
keep_room_at_64_mb(after_declines=True)
refuse_calls_if_room_is_too_large()
