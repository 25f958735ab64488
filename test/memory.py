#!/usr/bin/env python3
"""Fills the built cell's memory with calls, and checks what's left for handovers."""
from bisect import bisect
from concurrent.futures import ThreadPoolExecutor

from harness import CAPACITY, LONGEST_NAME, NAMES, decline_all, ids, read_events, running_cell


def manual_cell(names, room, memory):
    return running_cell({"--reservation-timeout": "5s"}, names, ["--clock=manual"], room, STET_MEMORY=memory)


def call_until_short(neighbor, sessions):
    """Returns the calls that got in. All the others have to be refused for lack of memory."""
    replies = neighbor.ask_all([f"call {s}" for s in sessions])
    admitted = [s for s, reply in zip(sessions, replies) if reply == f"serving {s}"]
    assert replies.count("refused out_of_memory") == len(sessions) - len(admitted) > 0
    return admitted


def take_offers(neighbor, sessions):
    assert neighbor.ask_all([f"offer {s}" for s in sessions]) == [f"reserved {s} 5000" for s in sessions]
    assert neighbor.ask_all([f"arrive {s}" for s in sessions]) == [f"serving {s}" for s in sessions]


def keep_room_at_64_mb(after_declines):
    with manual_cell(NAMES[:2], 10_000, "64M") as neighbors:
        admitted = call_until_short(neighbors[0], [f"c{i}" for i in range(CAPACITY)])
        assert len(admitted) >= 20_000
        if after_declines:
            decline_all(neighbors, admitted)
        take_offers(neighbors[0], [f"o{i}" for i in range(10_000)])


def refuse_calls_if_room_is_too_large():
    with manual_cell(NAMES[:2], 50_000, "16M") as neighbors:
        assert neighbors[0].ask_all(["call a", "offer b"]) == ["refused out_of_memory", "reserved b 5000"]


def hand_over(neighbor, sessions):
    for ms in [0, 250, 500]:
        neighbor.ask_all([f"report {s} {ms} -100 {neighbor.name}=-80" for s in sessions])
    assert neighbor.ask_all([f"confirm {s}" for s in sessions]) == [f"released {s}" for s in sessions]


def drop(neighbor, sessions):
    assert neighbor.ask_all([f"drop {s}" for s in sessions]) == [f"lost {s} coverage" for s in sessions]


def takes_a_call(names, room, memory):
    with manual_cell(names, room, memory) as neighbors:
        return neighbors[0].ask("call a") == "serving a"


def keep_room(names, room, memory, history):
    """Whatever the calls have done, a roomful of offers is seen through, and then another."""
    with manual_cell(names, room, memory) as neighbors:
        first = neighbors[0]
        calls = call_until_short(first, [f"c{i}" for i in range(15_000)])
        assert calls
        if history == "handed over":
            hand_over(first, calls[::2])
            calls = calls[1::2]
        decline_all(neighbors, calls)
        if history == "thinned out":
            drop(first, calls[::2])
        decline_all(neighbors, call_until_short(first, ids("late", "", [first], 15_000)))

        for prefix in ["offer", "again"]:
            offers = ids(prefix, "", [first], room)
            take_offers(first, offers)
            decline_all(neighbors, offers)
            assert read_events(first)
            drop(first, offers)


def keep_every_room():
    for names, memory in [([LONGEST_NAME], "16M"), (NAMES[:2], "16M"), (NAMES[:17], "16M")]:
        # With about the largest room that lets a call in, the calls' own spare memory hides nothing.
        largest = bisect(range(CAPACITY), False, key=lambda room: not takes_a_call(names, room, memory))
        for room in [1, 1_025, largest * 95 // 100]:
            for history in ["declined", "handed over", "thinned out"]:
                keep_room(names, room, memory, history)


def keep_room_during_rush():
    """The room is kept though other neighbors go on calling while it's being offered."""
    with manual_cell(NAMES[:4], 2_000, "16M") as (first, *others), ThreadPoolExecutor() as pool:
        assert call_until_short(first, ids("early", "", [first], 15_000))
        rushes = [pool.submit(call_until_short, n, ids("rush", n.name, others, 45_000)) for n in others]
        take_offers(first, ids("offer", "", [first], 2_000))
        for rush in rushes:
            rush.result()


def run_out_by_handovers():
    """The room is no way around the limit, though each phone that passes through frees its place."""
    with manual_cell([LONGEST_NAME], 1_000, "16M") as (neighbor,):
        assert neighbor.ask("call a") == "serving a"
        for batch in range(100):
            offers = ids(f"offer{batch}", "", [neighbor], 1_000)
            replies = neighbor.ask_all([line for s in offers for line in [f"offer {s}", f"arrive {s}"]])
            hand_over(neighbor, [s for s, reply in zip(offers, replies[1::2]) if reply == f"serving {s}"])
        assert "refused out_of_memory" in replies and read_events(neighbor)


keep_room_at_64_mb(after_declines=False)
keep_room_at_64_mb(after_declines=True)
refuse_calls_if_room_is_too_large()
keep_every_room()
keep_room_during_rush()
run_out_by_handovers()
