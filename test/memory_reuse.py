#!/usr/bin/env python3
"""Fills the built cell's memory and empties it, and checks that new phones can use it again."""
import time

from harness import BRIEF_TIMEOUT, CAPACITY, NAMES, ids, short_cell
from phones import CALL_AND_MOVE_ON, use_up_memory

SHORT_SILENCE = 10  # Seconds, which is many times what it takes to use up the memory.


def recover_by_silence(neighbors):
    """Silent sessions give their memory back, even if the cell is sent nothing but new calls."""
    served = use_up_memory(neighbors)
    assert served > 0 and neighbors[0].ask("status").startswith(f"status active={served} ")
    time.sleep(SHORT_SILENCE + 0.1)
    assert neighbors[0].ask("call one-more") == "serving one-more"


def places_after(rounds, phone_count, timeout, verb):
    """Returns how many places `verb` gets, once the rounds of lines and any timeout have emptied a cell."""
    flags = {timeout: f"{BRIEF_TIMEOUT}s"} if timeout else {}
    with short_cell(NAMES[:1], "32M", **flags) as (neighbor,):
        for lines in rounds:
            neighbor.ask_each(ids("phone", phone_count), *lines)
        if timeout:
            time.sleep(BRIEF_TIMEOUT + 0.1)
        assert neighbor.ask("status").startswith("status active=0 reserved=0 ")
        replies = neighbor.ask_each(ids("next", CAPACITY), verb + " {id}")
        return sum(reply.split()[0] in ["serving", "reserved"] for reply in replies)


def refill_after_emptying():
    """However a cell filled and emptied, it has about as much room as a new one."""
    when_new = {verb: places_after([], 0, None, verb) for verb in ["call", "offer"]}
    missing = {
        label: when_new[verb] - places_after(rounds, phone_count, timeout, verb)
        for label, rounds, phone_count, timeout, verb in [
            ("dropped calls", [["call {id}"], ["drop {id}"]], CAPACITY, None, "offer"),
            ("silent calls", [["call {id}"]], CAPACITY, "silence_timeout", "offer"),
            ("canceled offers", [["offer {id}"], ["cancel {id}"]], CAPACITY, None, "call"),
            ("lapsed offers", [["offer {id}"]], CAPACITY, "reservation_timeout", "call"),
            ("judged moves", [CALL_AND_MOVE_ON, ["drop {id}"]], 2 * CAPACITY, None, "call"),
            ("settled moves", [CALL_AND_MOVE_ON], 2 * CAPACITY, "settling_time", "call"),
        ]
    }

    # A process that has been busy keeps about 1,000 places' worth, however large its tables were.
    assert max(missing.values()) < 2_000, missing


with short_cell(NAMES[:20], "64M", silence_timeout=f"{SHORT_SILENCE}s") as everyone:
    recover_by_silence(everyone)

refill_after_emptying()
