#!/usr/bin/env python3
"""Runs the built cell over real sockets, at its largest capacity, with many neighbors at once."""
import os
import subprocess
import time
from collections import Counter
from concurrent.futures import ThreadPoolExecutor
from itertools import takewhile

from harness import CAPACITY, HANDOVER_ROOM, LONGEST_NAME, NAMES, PORT, TOKENS
from harness import decline_all, ids, levels_led_by, read_events, running_cell

SHORT_SILENCE = 10  # Seconds, which is many times what it takes to use up the memory.
BRIEF_TIMEOUT = 2  # Seconds. On a slow machine, the cell just gets less full before it empties.
FEWEST_PLACES = 290  # 16 MB holds about 300 with 129 neighbors.
HOUR = 3_600_000  # Milliseconds, and the length of every timeout that isn't given.


def short_cell(memory, timeouts={}, names=NAMES, flags=[], room=0):
    """With no memory kept for a handover room, calls can take the cell right up to its limit."""
    return running_cell(timeouts, names, flags, room, STET_MEMORY=memory)


def replies_to(neighbors, lines_for):
    """Has all the neighbors send their lines at once, and returns each one's replies."""
    with ThreadPoolExecutor(len(neighbors)) as pool:
        return dict(pool.map(lambda n: (n.name, n.ask_all(lines_for(n.name))), neighbors))


def all_at_once(label, neighbors, lines_for):
    """Has each neighbor send its lines, and counts the replies by their first word."""
    start = time.monotonic()
    batches = replies_to(neighbors, lines_for).values()
    counts = Counter(reply.split()[0] for batch in batches for reply in batch)
    print(f"{label}: {dict(counts)} in {time.monotonic() - start:.1f}s")
    return counts


def ids_in(replies, word):
    """Returns the session ids that each neighbor got this reply for."""
    return {
        name: [reply.split()[1] for reply in batch if reply.startswith(word)]
        for name, batch in replies.items()
    }


def total_of(batches):
    return sum(len(batch) for batch in batches.values())


def ask_of_each(verb, neighbors, total):
    """Sends one request about each of `total` calls."""

    def lines(name):
        return [f"{verb} {s}" for s in ids("call", name, neighbors, total)]

    return all_at_once(verb, neighbors, lines)


def fill(neighbors):
    calls = CAPACITY - HANDOVER_ROOM
    counts = ask_of_each("call", neighbors, calls)
    assert counts == {"serving": calls}
    assert neighbors[0].ask("call one-more") == "refused full"

    # Twice as many offers as there's room for.
    def each_offer(verb):
        return lambda n: [f"{verb} {s}" for s in ids("offer", n, neighbors, 2 * HANDOVER_ROOM)]

    counts = all_at_once("offers", neighbors, each_offer("offer"))
    assert counts == {"reserved": HANDOVER_ROOM, "refused": HANDOVER_ROOM}
    counts = all_at_once("arrivals", neighbors, each_offer("arrive"))
    assert counts == {"serving": HANDOVER_ROOM, "refused": HANDOVER_ROOM}
    assert neighbors[0].ask("status").startswith(f"status active={CAPACITY} reserved=0 free=0")


def resize_when_full(neighbors):
    """A change of capacity is quick however much the cell holds, and all of that has to fit."""
    start = time.monotonic()
    replies = neighbors[0].ask_all([f"capacity {places}" for places in range(1, CAPACITY + 1)])
    assert replies == ["refused in_use"] * (CAPACITY - 1) + [f"capacity {CAPACITY}"]
    assert time.monotonic() - start < 10  # It takes well under 1 s.


def hand_over(neighbors):
    """Moves every call to one neighbor, with reports that are as long as a line may be."""
    calls = CAPACITY - HANDOVER_ROOM
    target = neighbors[0]
    levels = " ".join(f"{name}={-60 if name == target.name else -80}" for name in NAMES)
    for ms, reply in [(0, "stay"), (250, "stay"), (500, "move")]:

        def reports(name):
            return [f"report {s} {ms} -100 {levels}".ljust(4096) for s in ids("call", name, neighbors, calls)]

        assert all_at_once("reports", neighbors, reports) == {reply: calls}

    start = time.monotonic()
    while count := int(target.ask("moves").split()[1]):
        moving = [target.read().split()[1] for _ in range(count)]
        assert target.ask_all([f"confirm {s}" for s in moving]) == [f"released {s}" for s in moving]
    print(f"confirmations: {time.monotonic() - start:.1f}s")
    assert target.ask("status").endswith(f"free={calls} admitted={CAPACITY} moved={calls} lost=0")

    def drops(name):
        return [f"drop {s} here" for s in ids("call", name, neighbors, calls)]

    assert all_at_once("drops", neighbors, drops) == {"lost": calls}
    assert target.ask("neighbors") == f"neighbors {len(NAMES)}"
    listing = [target.read() for _ in NAMES]
    assert f"{target.name} threshold=10 too_late=0 too_early={calls} " in listing[0]


def admit_until_short(neighbors, lines_for):
    """Returns the calls that each neighbor got in."""
    replies = replies_to(neighbors, lines_for)

    # A later call can't show this. The cell is right at its limit, and its use of memory drifts.
    assert any("refused out_of_memory" in batch for batch in replies.values())
    return ids_in(replies, "serving")


def use_up_memory(neighbors):
    levels = " ".join(f"{neighbor.name}=-80" for neighbor in neighbors)

    def calls_and_reports(name):
        sessions = ids("call", name, neighbors, CAPACITY)
        return [line for s in sessions for line in [f"call {s}", f"report {s} 0 -100 {levels}"]]

    return total_of(admit_until_short(neighbors, calls_and_reports))


def run_out_of_memory(neighbors):
    """A cell that's short of memory turns new work away, and keeps the sessions that it has."""
    served = use_up_memory(neighbors)
    assert served > 0
    assert neighbors[0].ask("status").startswith(f"status active={served} ")


def arrive_when_short(neighbors):
    """Every phone that was promised a place gets in, though memory has run out since."""
    offers = replies_to(neighbors, lambda n: [f"offer {s}" for s in ids("offer", n, neighbors, 70_000)])
    reserved = ids_in(offers, "reserved")

    def each_offer(verb):
        return lambda n: [f"{verb} {s}" for s in reserved[n]]

    promised = total_of(reserved)
    assert promised > 10_000
    use_up_memory(neighbors)
    assert all_at_once("renewals", neighbors, each_offer("offer"))["reserved"] == promised
    assert all_at_once("arrivals", neighbors, each_offer("arrive"))["serving"] == promised
    assert " reserved=0 " in neighbors[0].ask("status")


def confirm_when_short(neighbors):
    """Every handover that's under way can be finished, though memory has run out since."""
    moves = 20_000

    def each_session(*lines):
        return lambda n: [line.format(s=s, n=n) for s in ids("move", n, neighbors, moves) for line in lines]

    reports = [f"report {{s}} {ms} -100 {{n}}=-80" for ms in [0, 250, 500]]
    assert all_at_once("leads", neighbors, each_session("call {s}", reports[0]))["stay"] == moves
    use_up_memory(neighbors)
    assert all_at_once("moves", neighbors, each_session(*reports[1:]))["move"] == moves
    assert all_at_once("confirmations", neighbors, each_session("confirm {s}")) == {"released": moves}


def move_when_short(neighbors, at_least=10_000, after_declines=False):
    """Every phone that was admitted can move on, even if all of its neighbors begin to lead."""

    def calls(name):
        return [f"call {s}" for s in ids("call", name, neighbors, CAPACITY)]

    admitted = admit_until_short(neighbors, calls)
    served = total_of(admitted)
    assert served > at_least
    start = decline_all(neighbors, sum(admitted.values(), [])) if after_declines else 0

    def reports(name):
        levels = levels_led_by(name, neighbors)
        return [f"report {s} {start + ms} -100 {levels}" for s in admitted[name] for ms in [0, 250, 500]]

    assert all_at_once("reports", neighbors, reports)["move"] == served
    assert len(read_events(neighbors[0])) >= min(2 * served, 10_000)

    # Once every neighbor has declined, each phone goes to the one that did so first.
    asked = {neighbors[0].name: sum(admitted.values(), [])} if after_declines else admitted
    for n in neighbors:
        listed = min(len(asked.get(n.name, [])), 1_000)
        assert n.ask("moves") == f"moves {listed}"
        assert all(n.read().startswith("move ") for _ in range(listed))
    counts = all_at_once("confirmations", neighbors, lambda n: [f"confirm {s}" for s in asked.get(n, [])])
    assert counts == {"released": served}


def raise_capacity_at_memory_limit(neighbors):
    """Places cost no memory until they're taken, and a cell that's short can still change them."""
    target = neighbors[0]
    lines = ["capacity 2", "call a", "call b", f"capacity {CAPACITY}", "call b"]
    assert target.ask_all(lines) == [lines[0], "serving a", "refused full", lines[3], "serving b"]

    held = 2 + use_up_memory(neighbors)
    lines = [f"capacity {places}" for places in [held - 1, held, CAPACITY]]
    assert target.ask_all(lines) == ["refused in_use", *lines[1:]]


def lapse_when_short(neighbors):
    """A full cell remembers every move that ran out, though one sweep has to record them all."""
    target = neighbors[0]
    calls = [f"call {s}" for s in ids("call", target.name, [target], CAPACITY)]
    sessions = admit_until_short([target], lambda _: calls)[target.name]
    levels = levels_led_by(target.name, neighbors)
    target.ask_all([f"report {s} {ms} -100 {levels}" for ms in [0, 250, 500] for s in sessions])
    time.sleep(BRIEF_TIMEOUT + 0.1)
    replies = target.ask_all([f"drop {s} at {target.name}" for s in sessions])
    assert sessions and replies == [f"lost {s} not_taken {target.name}" for s in sessions]


def recover_memory(neighbors):
    """Silent sessions give their memory back, even if the cell is sent nothing but new calls."""
    run_out_of_memory(neighbors)
    time.sleep(SHORT_SILENCE + 0.1)
    assert neighbors[0].ask("call one-more") == "serving one-more"


def sending(*verbs):
    def history(neighbors):
        for verb in verbs:
            ask_of_each(verb, neighbors, CAPACITY)

    return history


def handing_over(*then):
    """Hands phones to the first neighbor until the memory of those moves fills the cell."""

    def history(neighbors):
        target = neighbors[0]
        sessions = ids("move", target.name, neighbors, 2 * CAPACITY)
        reports = [f"report {{}} {ms} -100 {target.name}=-80" for ms in [0, 250, 500]]
        for lines in [["call {}", *reports, "confirm {}"], then]:
            target.ask_all([line.format(s) for s in sessions for line in lines])

    return history


def places_after(history, timeout, verb):
    """Returns how many places `verb` gets, once `history` and any `timeout` have emptied a cell."""
    timeouts = {timeout: f"{BRIEF_TIMEOUT}s"} if timeout else {}
    with short_cell("32M", timeouts, NAMES[:1]) as neighbors:
        history(neighbors)
        if timeout:
            time.sleep(BRIEF_TIMEOUT + 0.1)
        assert neighbors[0].ask("status").startswith("status active=0 reserved=0 ")
        counts = ask_of_each(verb, neighbors, CAPACITY)
        return counts["serving"] + counts["reserved"]


def refill_after_emptying():
    """However a cell filled and emptied, it has about as much room as a new one."""
    when_new = {verb: places_after(sending(), None, verb) for verb in ["call", "offer"]}
    missing = {
        label: when_new[verb] - places_after(history, timeout, verb)
        for label, history, timeout, verb in [
            ("dropped calls", sending("call", "drop"), None, "offer"),
            ("silent calls", sending("call"), "--silence-timeout", "offer"),
            ("canceled offers", sending("offer", "cancel"), None, "call"),
            ("lapsed offers", sending("offer"), "--reservation-timeout", "call"),
            ("judged moves", handing_over("drop {}"), None, "call"),
            ("settled moves", handing_over(), "--settling-time", "call"),
        ]
    }

    # A process that has been busy keeps about 1,000 places' worth, however large its tables were.
    assert max(missing.values()) < 2_000, missing


def is_refused_at_16_mb(history, name):
    command = [os.environ["PROGRAM"], "--listen", f"127.0.0.1:{PORT}", "--history", str(history)]
    environment = {"NEIGHBORS": f"{name}:{TOKENS[name]}", "STET_MEMORY": "16M"}
    with subprocess.Popen(command, env=environment, stdout=subprocess.PIPE, stderr=subprocess.PIPE) as server:
        if server.stdout.readline():
            server.kill()
            return False
        assert b"--history" in server.stderr.read() and server.wait(10) == 2
        return True


def read_when_short(neighbors):
    """The longest listing can be read, though completed moves have used up the memory since."""
    target = neighbors[0]
    reports = [f"report {{}} {ms} -100 {target.name}=-80" for ms in [0, 250, 500]]

    def each(sessions, *lines):
        return target.ask_all([line.format(s) for s in sessions for line in lines])

    def move_until_short(prefix):
        sessions = ids(prefix, "", [target], 12_000)
        assert "refused out_of_memory" in each(sessions, "call {}", *reports, "confirm {}")

    returners = ids("return", "", [target], 1_000)
    each(returners, "call {}", *reports, "confirm {}", "offer {}")
    move_until_short("early")
    each(returners, "arrive {}")
    each(returners, "drop {}")  # So that no memory is kept spare for their places.
    move_until_short("late")

    arrivals = [event.split(maxsplit=3)[3] for event in read_events(target) if " arrived " in event]
    assert arrivals == [f"{s} arrived {target.name} quick_return {target.name}" for s in returners]


def fill_longest_history(neighbors):
    """The longest history keeps a million of the longest events, and forgets the ones before."""
    target = neighbors[0]
    name, s = target.name, "x" * 64

    def round_trip(start):
        reports = [f"report {s} {start + ms} -100 {name}=-80" for ms in [0, 250, 500]]
        return [*reports, f"confirm {s}", f"offer {s}", f"arrive {s}"]

    target.ask_all([f"advance {10**14}", f"call {s}"])
    target.ask_all([line for trip in range(250_001) for line in round_trip(750 * trip)])
    whats = [f"move {name}", f"released {name}", f"reserved {name}", f"arrived {name} quick_return {name}"]
    assert read_events(target) == [f"event {n} {10**14} {s} {whats[(n - 2) % 4]}" for n in range(6, 1_000_006)]


def jump_when_short(neighbors):
    """With no memory left, the history can be read, and one jump records every timeout."""
    target = neighbors[0]
    calls = [f"call {s}" for s in ids("call", "", [target], CAPACITY)]
    sessions = sorted(admit_until_short([target], lambda _: calls)[target.name])
    levels = levels_led_by(target.name, neighbors)
    target.ask_all([f"report {s} {ms} -100 {levels}" for ms in [0, 250, 500] for s in sessions])
    count = len(sessions)
    assert count > 1_000 and len(read_events(target)) == 2 * count

    assert target.ask(f"advance {HOUR}") == f"clock {HOUR}"
    timeouts = [f"{HOUR} {s} {what}" for s in sessions for what in [f"unanswered {target.name}", "silent"]]
    assert read_events(target, 2 * count) == [f"event {2 * count + 1 + i} {t}" for i, t in enumerate(timeouts)]
    assert target.ask("call one-more") == "serving one-more"


def replay_largest_cell(neighbors):
    """An advance is quick, though each one passes a deadline that was only just put off."""
    target = neighbors[0]
    sessions = ids("phone", target.name, [target], CAPACITY)

    def replay(label, start, *lines):
        began = time.monotonic()
        steps = ["advance {ms}", *lines]
        target.ask_all([step.format(ms=start + i, s=s) for i, s in enumerate(sessions) for step in steps])
        seconds = time.monotonic() - began
        print(f"{label}: {seconds:.1f}s")
        assert seconds < 10  # It takes well under 1 s, and would take minutes if each searched the cell.

    replay("advances and offers", 0, "offer {s}")
    replay("advances and renewals", HOUR - 1, "offer {s}")
    replay("advances and arrivals", 2 * HOUR - 2, "arrive {s}")
    replay("advances and reports", 3 * HOUR - 3, "report {s} 0 -100")
    assert target.ask("status").startswith(f"status active={CAPACITY} ")

    replay("advances that each lose a session", 4 * HOUR - 3)
    assert read_events(target, 3 * CAPACITY - 1) == [
        f"event {3 * CAPACITY} {4 * HOUR - 4 + CAPACITY} {sessions[-1]} silent"
    ]


with running_cell() as everyone:
    fill(everyone)
    resize_when_full(everyone)
    hand_over(everyone)

for scenario in [run_out_of_memory, arrive_when_short, confirm_when_short, move_when_short]:
    for count, memory in [(1, "64M"), (4, "64M"), (20, "192M")]:
        with short_cell(memory, names=NAMES[:count]) as everyone:
            scenario(everyone)

# Leads take the most memory when there's one more of them than a power of two.
for count in [17, 33, 65, 129]:
    with short_cell("16M", names=list(TOKENS)[:count]) as everyone:
        move_when_short(everyone, at_least=FEWEST_PLACES)

for count in [1, 4, 17, 129]:
    with short_cell("16M", names=list(TOKENS)[:count]) as everyone:
        move_when_short(everyone, at_least=FEWEST_PLACES, after_declines=True)

with short_cell("64M", {"--move-timeout": f"{BRIEF_TIMEOUT}s"}, NAMES[:17]) as everyone:
    lapse_when_short(everyone)

with short_cell("64M", {"--silence-timeout": f"{SHORT_SILENCE}s"}) as everyone:
    recover_memory(everyone)

refill_after_emptying()

with short_cell("16M", names=NAMES[:1], room=1) as everyone:
    raise_capacity_at_memory_limit(everyone)

assert is_refused_at_16_mb(1_000_000, NAMES[0])

# These go up to about the longest history that the cell starts with, which varies by a few events.
histories = list(takewhile(lambda size: not is_refused_at_16_mb(size + 200, LONGEST_NAME), range(26_700, 10**6, 1_000)))
assert histories
for history in histories:
    with short_cell("16M", names=[LONGEST_NAME], flags=["--clock=manual", f"--history={history}"]) as everyone:
        read_when_short(everyone)

with running_cell(names=[LONGEST_NAME], flags=["--clock=manual", "--history=1000000"], STET_MEMORY="512M") as everyone:
    fill_longest_history(everyone)

for names, history, memory in [([LONGEST_NAME], 20_000, "16M"), (NAMES[:17], 30_000, "64M")]:
    with short_cell(memory, names=names, flags=["--clock=manual", f"--history={history}"]) as everyone:
        jump_when_short(everyone)

with running_cell(names=NAMES[:1], flags=["--clock=manual"]) as everyone:
    replay_largest_cell(everyone)
