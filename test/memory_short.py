#!/usr/bin/env python3
"""Uses up the built cell's memory, and checks that every phone that has a place is seen through."""
import time

from harness import BRIEF_TIMEOUT, CAPACITY, NAMES
from harness import all_of, ask_at_once, at_once, ids, share_out, short_cell, tally
from phones import call_until_short, decline_all, lead_reports, levels_led_by
from phones import report_in_step, sessions_told, use_up_memory

FEWEST_PLACES = 290  # 16 MB holds about 300 with 129 neighbors.


def keep_sessions_when_short(neighbors):
    """A cell that's short of memory turns new work away, and keeps the sessions that it has."""
    served = use_up_memory(neighbors)
    assert served > 0 and neighbors[0].ask("status").startswith(f"status active={served} ")


def arrive_when_short(neighbors):
    """Every phone that was promised a place gets in, though memory has run out since."""
    reserved = sessions_told("reserved", ask_at_once(share_out("offer", 70_000, neighbors), "offer {id}"))
    promised = len(all_of(reserved))
    assert promised > 10_000
    use_up_memory(neighbors)
    assert tally(ask_at_once(reserved, "offer {id}"))["reserved"] == promised
    assert tally(ask_at_once(reserved, "arrive {id}"))["serving"] == promised
    assert " reserved=0 " in neighbors[0].ask("status")


def confirm_when_short(neighbors):
    """Every handover that's under way can be finished, though memory has run out since."""
    count = 20_000
    moving = share_out("move", count, neighbors)
    first_report, *later_reports = lead_reports()
    assert tally(ask_at_once(moving, "call {id}", first_report))["stay"] == count
    use_up_memory(neighbors)
    assert tally(ask_at_once(moving, *later_reports))["move"] == count
    assert tally(ask_at_once(moving, "confirm {id}")) == {"released": count}


def start_every_move(neighbors, shares, start=0):
    """Every neighbor leads for every phone, and the one that reports it is the strongest."""

    def lead(neighbor, sessions):
        return neighbor.ask_each(sessions, *lead_reports(levels_led_by(neighbor, neighbors), start))

    count = len(all_of(shares))
    assert tally(at_once(shares, lead))["move"] == count
    assert len(neighbors[0].events()) >= min(2 * count, 10_000)


def confirm_every_move(neighbors, asked):
    """`asked` has the phones that each neighbor should have been asked to take."""
    for n in neighbors:
        listing = n.listing("moves")
        assert len(listing) == min(len(asked.get(n, [])), 1_000)
        assert all(line.startswith("move ") for line in listing)
    assert tally(ask_at_once(asked, "confirm {id}")) == {"released": len(all_of(asked))}


def move_when_short(neighbors, at_least=10_000):
    """Every phone that was admitted can move on, even if all of its neighbors begin to lead."""
    admitted = call_until_short(share_out("call", CAPACITY, neighbors))
    assert len(all_of(admitted)) > at_least
    start_every_move(neighbors, admitted)
    confirm_every_move(neighbors, admitted)


def move_after_every_decline(neighbors):
    """Once every neighbor has declined every phone, each goes to the one that did so first."""
    admitted = call_until_short(share_out("call", CAPACITY, neighbors))
    sessions = all_of(admitted)
    assert len(sessions) > FEWEST_PLACES
    next_report_time = decline_all(neighbors, sessions)
    start_every_move(neighbors, admitted, next_report_time)
    confirm_every_move(neighbors, {neighbors[0]: sessions})


def raise_capacity_at_memory_limit(neighbor):
    """Places cost no memory until they're taken, and a cell that's short can still change them."""
    lines = ["capacity 2", "call a", "call b", f"capacity {CAPACITY}", "call b"]
    assert neighbor.ask_all(lines) == [lines[0], "serving a", "refused full", lines[3], "serving b"]

    held = 2 + use_up_memory([neighbor])
    lines = [f"capacity {places}" for places in [held - 1, held, CAPACITY]]
    assert neighbor.ask_all(lines) == ["refused in_use", *lines[1:]]


def lapse_when_short(neighbors):
    """A full cell remembers every move that ran out, though they all do so before one request."""
    target = neighbors[0]
    sessions = call_until_short({target: ids("call", CAPACITY)})[target]
    report_in_step(target, sessions, lead_reports(levels_led_by(target, neighbors)))
    time.sleep(BRIEF_TIMEOUT + 0.1)
    replies = target.ask_each(sessions, "drop {id} at {name}")
    assert sessions and replies == [f"lost {s} not_taken {target.name}" for s in sessions]


for scenario in [keep_sessions_when_short, arrive_when_short, confirm_when_short, move_when_short]:
    for neighbor_count, memory in [(1, "64M"), (4, "64M"), (20, "192M")]:
        with short_cell(NAMES[:neighbor_count], memory) as everyone:
            scenario(everyone)

# Leads take the most memory when there's one more of them than a power of two.
for neighbor_count in [17, 33, 65, 129]:
    with short_cell(NAMES[:neighbor_count], "16M") as everyone:
        move_when_short(everyone, at_least=FEWEST_PLACES)

for neighbor_count in [1, 4, 17, 129]:
    with short_cell(NAMES[:neighbor_count], "16M") as everyone:
        move_after_every_decline(everyone)

with short_cell(NAMES[:17], "64M", move_timeout=f"{BRIEF_TIMEOUT}s") as everyone:
    lapse_when_short(everyone)

with short_cell(NAMES[:1], "16M", handover_room=1) as (only,):
    raise_capacity_at_memory_limit(only)
