#!/usr/bin/env python3
"""Fills the built cell's memory with calls, and checks that the handover room's is still there."""
from bisect import bisect
from concurrent.futures import ThreadPoolExecutor

from harness import CAPACITY, HOUR, LONGEST_NAME, NAMES, ids, share_out, short_cell
from phones import call_until_short, decline_all, hand_over


def take_offers(neighbor, sessions):
    assert neighbor.ask_each(sessions, "offer {id}") == [f"reserved {s} {HOUR}" for s in sessions]
    assert neighbor.ask_each(sessions, "arrive {id}") == [f"serving {s}" for s in sessions]


def drop(neighbor, sessions):
    assert neighbor.ask_each(sessions, "drop {id}") == [f"lost {s} coverage" for s in sessions]


def keep_room_at_64_mb(are_calls_declined):
    with short_cell(NAMES[:2], "64M", handover_room=10_000, clock="manual") as neighbors:
        first = neighbors[0]
        admitted = call_until_short({first: [f"c{i}" for i in range(CAPACITY)]})[first]
        assert len(admitted) >= 20_000
        if are_calls_declined:
            decline_all(neighbors, admitted)
        take_offers(first, [f"o{i}" for i in range(10_000)])


def refuse_calls_if_room_is_too_large():
    with short_cell(NAMES[:2], "16M", handover_room=50_000, clock="manual") as (first, _):
        assert first.ask_all(["call a", "offer b"]) == ["refused out_of_memory", f"reserved b {HOUR}"]


def refuse_for_memory_first():
    """A lack of memory comes before a call's other refusals, here `full` and then `duplicate`."""
    flags = dict(handover_room=50_000, clock="manual", reservation_timeout="5s")
    with short_cell(NAMES[:2], "16M", **flags) as (first, _):
        assert first.ask_all(["capacity 1", "call a"]) == ["capacity 1", "refused out_of_memory"]
        assert first.ask_all(["offer b", "arrive b"]) == ["reserved b 5000", "serving b"]
        assert first.ask_all(["call b", "offer c"]) == ["refused out_of_memory", "refused full"]


def takes_a_call(names, room):
    with short_cell(names, "16M", handover_room=room, clock="manual") as neighbors:
        return neighbors[0].ask("call a") == "serving a"


def keep_room(names, room, half_of_calls):
    """Whatever the calls have done, a roomful of offers is seen through, and then another."""
    with short_cell(names, "16M", handover_room=room, clock="manual") as neighbors:
        first = neighbors[0]
        calls = call_until_short({first: [f"c{i}" for i in range(15_000)]})[first]
        assert calls
        if half_of_calls == "move on":
            hand_over(first, calls[::2])
            calls = calls[1::2]
        decline_all(neighbors, calls)
        if half_of_calls == "drop":
            drop(first, calls[::2])
        decline_all(neighbors, call_until_short({first: ids("late", 15_000)})[first])

        for prefix in ["offer", "again"]:
            offers = ids(prefix, room)
            take_offers(first, offers)
            decline_all(neighbors, offers)
            assert first.events()
            drop(first, offers)


def keep_every_room():
    for names in [[LONGEST_NAME], NAMES[:2], NAMES[:17]]:
        # With about the largest room that lets a call in, the calls' own spare memory hides nothing.
        largest = bisect(range(CAPACITY), False, key=lambda room: not takes_a_call(names, room))
        for room in [1, 1_025, largest * 95 // 100]:
            for half_of_calls in ["stay", "move on", "drop"]:
                keep_room(names, room, half_of_calls)


def keep_room_during_rush():
    """The room is kept though other neighbors go on calling while it's being offered."""
    with short_cell(NAMES[:4], "16M", handover_room=2_000, clock="manual") as (first, *others):
        assert call_until_short({first: ids("early", 15_000)})[first]
        calls = share_out("rush", 45_000, others)
        with ThreadPoolExecutor() as pool:
            rushes = [pool.submit(call_until_short, {n: calls[n]}) for n in others]
            take_offers(first, ids("offer", 2_000))
            for rush in rushes:
                rush.result()


def run_out_by_handovers():
    """The room is no way around the limit, though each phone that passes through frees its place."""
    with short_cell([LONGEST_NAME], "16M", handover_room=1_000, clock="manual") as (neighbor,):
        assert neighbor.ask("call a") == "serving a"
        for batch in range(100):
            offers = ids(f"offer{batch}", 1_000)
            replies = neighbor.ask_each(offers, "offer {id}", "arrive {id}")
            hand_over(neighbor, [s for s, reply in zip(offers, replies[1::2]) if reply == f"serving {s}"])
        assert "refused out_of_memory" in replies and neighbor.events()


keep_room_at_64_mb(are_calls_declined=False)
keep_room_at_64_mb(are_calls_declined=True)
refuse_calls_if_room_is_too_large()
refuse_for_memory_first()
keep_every_room()
keep_room_during_rush()
run_out_by_handovers()
