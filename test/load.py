#!/usr/bin/env python3
"""Runs the built cell over real sockets, at its largest capacity, with many neighbors at once."""
import subprocess
import time
from itertools import takewhile

from harness import BRIEF_TIMEOUT, CAPACITY, HANDOVER_ROOM, HOUR, LONGEST_NAME, NAMES
from harness import all_of, ask_at_once, at_once, ids, running_cell, share_out, short_cell, start_cell, tally
from phones import CALL_AND_MOVE_ON, call_until_short, decline_all, lead_reports, levels_led_by
from phones import report_in_step, sessions_told, use_up_memory

SHORT_SILENCE = 10  # Seconds, which is many times what it takes to use up the memory.
FEWEST_PLACES = 290  # 16 MB holds about 300 with 129 neighbors.


def fill(neighbors, calls):
    assert tally(ask_at_once(calls, "call {id}")) == {"serving": CAPACITY - HANDOVER_ROOM}
    assert neighbors[0].ask("call one-more") == "refused full"

    offers = share_out("offer", 2 * HANDOVER_ROOM, neighbors)  # Twice as many as there's room for.
    assert tally(ask_at_once(offers, "offer {id}")) == {"reserved": HANDOVER_ROOM, "refused": HANDOVER_ROOM}
    assert tally(ask_at_once(offers, "arrive {id}")) == {"serving": HANDOVER_ROOM, "refused": HANDOVER_ROOM}
    assert neighbors[0].ask("status").startswith(f"status active={CAPACITY} reserved=0 free=0")


def resize_when_full(neighbor):
    """A change of capacity is quick however much the cell holds, and all of that has to fit."""
    start = time.monotonic()
    replies = neighbor.ask_all([f"capacity {places}" for places in range(1, CAPACITY + 1)])
    assert replies == ["refused in_use"] * (CAPACITY - 1) + [f"capacity {CAPACITY}"]
    assert time.monotonic() - start < 10  # It takes well under 1 s.


def move_every_call(neighbors, calls):
    """Moves every call to one neighbor, with reports that are as long as a line may be."""
    count = CAPACITY - HANDOVER_ROOM
    target = neighbors[0]
    for report, reply in zip(lead_reports(levels_led_by(target, neighbors)), ["stay", "stay", "move"]):
        replies = at_once(calls, lambda n, sessions: n.ask_all([report.format(id=s).ljust(4096) for s in sessions]))
        assert tally(replies) == {reply: count}

    while moving := [line.split()[1] for line in target.listing("moves")]:
        assert target.ask_each(moving, "confirm {id}") == [f"released {s}" for s in moving]
    assert target.ask("status").endswith(f"free={count} admitted={CAPACITY} moved={count} lost=0")

    assert tally(ask_at_once(calls, "drop {id} here")) == {"lost": count}
    listing = target.listing("neighbors")
    assert len(listing) == len(neighbors)
    assert f"{target.name} threshold=10 too_late=0 too_early={count} " in listing[0]


def keep_sessions_when_short(neighbors):
    """A cell that's short of memory turns new work away, and keeps the sessions that it has."""
    served = use_up_memory(neighbors)
    assert served > 0 and neighbors[0].ask("status").startswith(f"status active={served} ")


def arrive_when_short(neighbors):
    """Every phone that was promised a place gets in, though memory has run out since."""
    reserved = sessions_told("reserved", ask_at_once(share_out("offer", 70_000, neighbors), "offer {id}"))
    promised = len(all_of(reserved))
    assert promised > 10_000
    use_up_memory(neighbors)
    assert tally(ask_at_once(reserved, "offer {id}"))["reserved"] == promised
    assert tally(ask_at_once(reserved, "arrive {id}"))["serving"] == promised
    assert " reserved=0 " in neighbors[0].ask("status")


def confirm_when_short(neighbors):
    """Every handover that's under way can be finished, though memory has run out since."""
    count = 20_000
    moving = share_out("move", count, neighbors)
    first_report, *later_reports = lead_reports()
    assert tally(ask_at_once(moving, "call {id}", first_report))["stay"] == count
    use_up_memory(neighbors)
    assert tally(ask_at_once(moving, *later_reports))["move"] == count
    assert tally(ask_at_once(moving, "confirm {id}")) == {"released": count}


def start_every_move(neighbors, shares, start=0):
    """Every neighbor leads for every phone, and the one that reports it is the strongest."""

    def lead(neighbor, sessions):
        return neighbor.ask_each(sessions, *lead_reports(levels_led_by(neighbor, neighbors), start))

    count = len(all_of(shares))
    assert tally(at_once(shares, lead))["move"] == count
    assert len(neighbors[0].events()) >= min(2 * count, 10_000)


def confirm_every_move(neighbors, asked):
    """`asked` has the phones that each neighbor should have been asked to take."""
    for n in neighbors:
        listing = n.listing("moves")
        assert len(listing) == min(len(asked.get(n, [])), 1_000)
        assert all(line.startswith("move ") for line in listing)
    assert tally(ask_at_once(asked, "confirm {id}")) == {"released": len(all_of(asked))}


def move_when_short(neighbors, at_least=10_000):
    """Every phone that was admitted can move on, even if all of its neighbors begin to lead."""
    admitted = call_until_short(share_out("call", CAPACITY, neighbors))
    assert len(all_of(admitted)) > at_least
    start_every_move(neighbors, admitted)
    confirm_every_move(neighbors, admitted)


def move_after_every_decline(neighbors):
    """Once every neighbor has declined every phone, each goes to the one that did so first."""
    admitted = call_until_short(share_out("call", CAPACITY, neighbors))
    sessions = all_of(admitted)
    assert len(sessions) > FEWEST_PLACES
    next_report_time = decline_all(neighbors, sessions)
    start_every_move(neighbors, admitted, next_report_time)
    confirm_every_move(neighbors, {neighbors[0]: sessions})


def raise_capacity_at_memory_limit(neighbor):
    """Places cost no memory until they're taken, and a cell that's short can still change them."""
    lines = ["capacity 2", "call a", "call b", f"capacity {CAPACITY}", "call b"]
    assert neighbor.ask_all(lines) == [lines[0], "serving a", "refused full", lines[3], "serving b"]

    held = 2 + use_up_memory([neighbor])
    lines = [f"capacity {places}" for places in [held - 1, held, CAPACITY]]
    assert neighbor.ask_all(lines) == ["refused in_use", *lines[1:]]


def lapse_when_short(neighbors):
    """A full cell remembers every move that ran out, though they all do so before one request."""
    target = neighbors[0]
    sessions = call_until_short({target: ids("call", CAPACITY)})[target]
    report_in_step(target, sessions, lead_reports(levels_led_by(target, neighbors)))
    time.sleep(BRIEF_TIMEOUT + 0.1)
    replies = target.ask_each(sessions, "drop {id} at {name}")
    assert sessions and replies == [f"lost {s} not_taken {target.name}" for s in sessions]


def recover_by_silence(neighbors):
    """Silent sessions give their memory back, even if the cell is sent nothing but new calls."""
    served = use_up_memory(neighbors)
    assert served > 0 and neighbors[0].ask("status").startswith(f"status active={served} ")
    time.sleep(SHORT_SILENCE + 0.1)
    assert neighbors[0].ask("call one-more") == "serving one-more"


def places_after(rounds, phone_count, timeout, verb):
    """Returns how many places `verb` gets, once the rounds of lines and any timeout have emptied a cell."""
    flags = {timeout: f"{BRIEF_TIMEOUT}s"} if timeout else {}
    with short_cell(NAMES[:1], "32M", **flags) as (neighbor,):
        for lines in rounds:
            neighbor.ask_each(ids("phone", phone_count), *lines)
        if timeout:
            time.sleep(BRIEF_TIMEOUT + 0.1)
        assert neighbor.ask("status").startswith("status active=0 reserved=0 ")
        replies = neighbor.ask_each(ids("next", CAPACITY), verb + " {id}")
        return sum(reply.split()[0] in ["serving", "reserved"] for reply in replies)


def refill_after_emptying():
    """However a cell filled and emptied, it has about as much room as a new one."""
    when_new = {verb: places_after([], 0, None, verb) for verb in ["call", "offer"]}
    missing = {
        label: when_new[verb] - places_after(rounds, phone_count, timeout, verb)
        for label, rounds, phone_count, timeout, verb in [
            ("dropped calls", [["call {id}"], ["drop {id}"]], CAPACITY, None, "offer"),
            ("silent calls", [["call {id}"]], CAPACITY, "silence_timeout", "offer"),
            ("canceled offers", [["offer {id}"], ["cancel {id}"]], CAPACITY, None, "call"),
            ("lapsed offers", [["offer {id}"]], CAPACITY, "reservation_timeout", "call"),
            ("judged moves", [CALL_AND_MOVE_ON, ["drop {id}"]], 2 * CAPACITY, None, "call"),
            ("settled moves", [CALL_AND_MOVE_ON], 2 * CAPACITY, "settling_time", "call"),
        ]
    }

    # A process that has been busy keeps about 1,000 places' worth, however large its tables were.
    assert max(missing.values()) < 2_000, missing


def is_refused_at_16_mb(history_size, name):
    with start_cell([name], "16M", stderr=subprocess.PIPE, history=history_size) as server:
        if server.stdout.readline():
            server.kill()
            return False
        assert b"--history" in server.stderr.read() and server.wait(10) == 2
        return True


def read_when_short(target):
    """The longest listing can be read, though completed moves have used up the memory since."""

    def move_until_short(prefix):
        assert "refused out_of_memory" in target.ask_each(ids(prefix, 12_000), *CALL_AND_MOVE_ON)

    returners = ids("return", 1_000)
    target.ask_each(returners, *CALL_AND_MOVE_ON, "offer {id}")
    move_until_short("early")
    target.ask_each(returners, "arrive {id}")
    target.ask_each(returners, "drop {id}")  # So that no memory is kept spare for their places.
    move_until_short("late")

    arrivals = [event.split(maxsplit=3)[3] for event in target.events() if " arrived " in event]
    assert arrivals == [f"{s} arrived {target.name} quick_return {target.name}" for s in returners]


def fill_longest_history(target):
    """The longest history keeps a million of the longest events, and forgets the ones before."""
    name, s = target.name, "x" * 64

    def round_trip(start):
        return [*lead_reports(start=start), "confirm {id}", "offer {id}", "arrive {id}"]

    target.ask_all([f"advance {10**14}", f"call {s}"])
    target.ask_each([s], *[line for trip in range(250_001) for line in round_trip(750 * trip)])
    whats = [f"move {name}", f"released {name}", f"reserved {name}", f"arrived {name} quick_return {name}"]
    assert target.events() == [f"event {n} {10**14} {s} {whats[(n - 2) % 4]}" for n in range(6, 1_000_006)]


def jump_when_short(neighbors):
    """With no memory left, the history can be read, and one jump records every timeout."""
    target = neighbors[0]
    sessions = sorted(call_until_short({target: ids("call", CAPACITY)})[target])
    report_in_step(target, sessions, lead_reports(levels_led_by(target, neighbors)))
    count = len(sessions)
    assert count > 1_000 and len(target.events()) == 2 * count

    assert target.ask(f"advance {HOUR}") == f"clock {HOUR}"
    timeouts = [f"{HOUR} {s} {what}" for s in sessions for what in [f"unanswered {target.name}", "silent"]]
    assert target.events(2 * count) == [f"event {2 * count + 1 + i} {t}" for i, t in enumerate(timeouts)]
    assert target.ask("call one-more") == "serving one-more"


def advance_in_largest_cell(neighbor):
    """An advance is quick, though each one passes a deadline that was only just put off."""
    sessions = ids("phone", CAPACITY)

    def advance_before_each(label, start, *lines):
        began = time.monotonic()
        steps = ["advance {ms}", *lines]
        neighbor.ask_all([step.format(ms=start + i, id=s) for i, s in enumerate(sessions) for step in steps])
        seconds = time.monotonic() - began
        print(f"{label}: {seconds:.1f}s")
        assert seconds < 10  # It takes well under 1 s, and would take minutes if each searched the cell.

    advance_before_each("offers", 0, "offer {id}")
    advance_before_each("renewals", HOUR - 1, "offer {id}")
    advance_before_each("arrivals", 2 * HOUR - 2, "arrive {id}")
    advance_before_each("reports", 3 * HOUR - 3, "report {id} 0 -100")
    assert neighbor.ask("status").startswith(f"status active={CAPACITY} ")

    advance_before_each("losses to silence", 4 * HOUR - 3)
    assert neighbor.events(3 * CAPACITY - 1) == [
        f"event {3 * CAPACITY} {4 * HOUR - 4 + CAPACITY} {sessions[-1]} silent"
    ]


with running_cell(NAMES[:20]) as everyone:
    every_call = share_out("call", CAPACITY - HANDOVER_ROOM, everyone)
    fill(everyone, every_call)
    resize_when_full(everyone[0])
    move_every_call(everyone, every_call)

for scenario in [keep_sessions_when_short, arrive_when_short, confirm_when_short, move_when_short]:
    for neighbor_count, memory in [(1, "64M"), (4, "64M"), (20, "192M")]:
        with short_cell(NAMES[:neighbor_count], memory) as everyone:
            scenario(everyone)

# Leads take the most memory when there's one more of them than a power of two.
for neighbor_count in [17, 33, 65, 129]:
    with short_cell(NAMES[:neighbor_count], "16M") as everyone:
        move_when_short(everyone, at_least=FEWEST_PLACES)

for neighbor_count in [1, 4, 17, 129]:
    with short_cell(NAMES[:neighbor_count], "16M") as everyone:
        move_after_every_decline(everyone)

with short_cell(NAMES[:17], "64M", move_timeout=f"{BRIEF_TIMEOUT}s") as everyone:
    lapse_when_short(everyone)

with short_cell(NAMES[:20], "64M", silence_timeout=f"{SHORT_SILENCE}s") as everyone:
    recover_by_silence(everyone)

refill_after_emptying()

with short_cell(NAMES[:1], "16M", handover_room=1) as (only,):
    raise_capacity_at_memory_limit(only)

assert is_refused_at_16_mb(1_000_000, NAMES[0])

# These go up to about the longest history that the cell starts with, which varies by a few events.
sizes = list(takewhile(lambda size: not is_refused_at_16_mb(size + 200, LONGEST_NAME), range(26_700, 10**6, 1_000)))
assert sizes
for size in sizes:
    with short_cell([LONGEST_NAME], "16M", clock="manual", history=size) as (only,):
        read_when_short(only)

with running_cell([LONGEST_NAME], "512M", clock="manual", history=1_000_000) as (only,):
    fill_longest_history(only)

for names, size, memory in [([LONGEST_NAME], 20_000, "16M"), (NAMES[:17], 30_000, "64M")]:
    with short_cell(names, memory, clock="manual", history=size) as everyone:
        jump_when_short(everyone)

with running_cell(NAMES[:1], clock="manual") as (only,):
    advance_in_largest_cell(only)
