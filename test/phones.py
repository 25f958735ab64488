"""What the scripts in this folder put phones through. Lines are as `Neighbor.ask_each` takes them."""
from harness import CAPACITY, all_of, ask_at_once, share_out


def lead_reports(levels="{name}=-80", start=0):
    """Returns the three reports that start a move, by default to the neighbor that sends them."""
    return [f"report {{id}} {start + ms} -100 {levels}" for ms in [0, 250, 500]]


CALL_AND_MOVE_ON = ["call {id}", *lead_reports(), "confirm {id}"]


def levels_led_by(strongest, neighbors):
    """Returns levels at which every neighbor leads, and `strongest` by the most."""
    return " ".join(f"{n.name}={-60 if n is strongest else -80}" for n in neighbors)


def report_in_step(neighbor, sessions, reports):
    """Sends each report for every phone before the next. Returns the replies to the last one."""
    for report in reports:
        replies = neighbor.ask_each(sessions, report)
    return replies


def hand_over(neighbor, sessions):
    report_in_step(neighbor, sessions, lead_reports())
    assert neighbor.ask_each(sessions, "confirm {id}") == [f"released {s}" for s in sessions]


def decline_all(neighbors, sessions):
    """Has each neighbor in turn decline every phone. Returns a time for the phones' next reports."""
    ms = 0
    for n in neighbors:
        reports = lead_reports(levels_led_by(n, neighbors), start=ms)
        if n is not neighbors[0]:
            reports = reports[:1]  # After the first turn, every other lead has lasted.
        assert report_in_step(n, sessions, reports) == [f"move {s} {n.name}" for s in sessions]
        assert n.ask_each(sessions, "decline {id}") == [f"serving {s}" for s in sessions]
        ms += 250 * len(reports)
    return ms + 3_000  # After a gap, every lead starts again.


def sessions_told(word, replies):
    """Returns the shares of sessions whose reply began with this word."""
    return {n: [r.split()[1] for r in batch if r.startswith(word)] for n, batch in replies.items()}


def call_until_short(shares, *after_each_call):
    """Returns the shares of calls that got in. The rest have to be refused for lack of memory."""
    lines = ["call {id}", *after_each_call]
    admitted, refused = {}, 0
    for n, replies in ask_at_once(shares, *lines).items():
        answers = replies[:: len(lines)]
        admitted[n] = [s for s, answer in zip(shares[n], answers) if answer == f"serving {s}"]
        refused += answers.count("refused out_of_memory")

    # A later call can't show this. The cell is right at its limit, and its use of memory drifts.
    assert refused == len(all_of(shares)) - len(all_of(admitted)) > 0
    return admitted


def use_up_memory(neighbors):
    """Fills the cell with calls in which every neighbor leads. Returns how many got in."""
    levels = " ".join(f"{n.name}=-80" for n in neighbors)
    first_report = lead_reports(levels)[0]
    return len(all_of(call_until_short(share_out("call", CAPACITY, neighbors), first_report)))
