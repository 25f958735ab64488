#!/usr/bin/env python3
"""Checks what README.md says of replays on the built cell, by the very commands that it shows."""
import os
import re
import signal
import subprocess
import textwrap
import time
from contextlib import contextmanager
from pathlib import Path

from harness import NAMES, PORT, TOKENS, running_cell, short_cell

README = (Path(__file__).parent.parent / "README.md").read_text()
SECTION = README.split("## Replaying a drive\n")[1].split("\n#")[0]
_, WRITE_SAMPLE, REPLAY, SAMPLE_ENDING = map(textwrap.dedent, re.findall(r"(?:^    .*\n)+", SECTION, re.M))
TOKENS.update(bole="demo-token-for-bole", piassa="demo-token-for-piassa")
PHONES = [f"+2519000000{i}" for i in range(10, 100)]
PATIENCE = 45  # Seconds. A replay takes about one, and a stuck one is only cut off after 60.


def run(commands):
    shell = subprocess.Popen(["bash", "-c", commands.replace("9000", str(PORT))], start_new_session=True)
    try:
        shell.wait(PATIENCE)
    except subprocess.TimeoutExpired:
        os.killpg(shell.pid, signal.SIGKILL)
        raise


@contextmanager
def replayed():
    """Replays drive.txt on a new cell. Gives the replies, and a neighbor to ask how it ended."""
    flags = dict(clock="manual", report_gap="2048ms", settling_time="5s", silence_timeout="60s")
    with running_cell(["bole", "piassa"], **flags) as neighbors:
        run(REPLAY)
        yield Path("replies.txt").read_text().splitlines(), neighbors[0]


def drive_until(end_ms):
    """Returns each line of a drive of 90 phones, paired with its reply."""
    steps = [(f"hello {TOKENS['bole']}", "welcome bole")]
    steps += [(f"call {phone}", f"serving {phone}") for phone in PHONES]
    for ms in range(0, end_ms + 1, 250):
        steps.append((f"advance {ms}", f"clock {ms}"))
        steps += [(f"report {phone} {ms} -80 bole=-90", f"stay {phone}") for phone in PHONES]
    return steps


def replay_sample():
    run(WRITE_SAMPLE)
    with replayed() as (replies, _):
        assert replies[12:] == SAMPLE_ENDING.splitlines()


def replay_ten_minutes():
    Path("drive.txt").write_text("".join(f"{line}\n" for line, _ in drive_until(600_000)))
    with replayed() as (replies, bole):
        assert len(replies) == 218_582 and replies[-1] == "stay +251900000099"
        assert bole.ask("clock") == "clock 600000"


def replay_every_kind():
    """However long a drive or its replies are, each line is answered in order, up to a bad one."""
    listing = "\n".join(["events 90"] + [f"event {n} 0 {phone} called" for n, phone in enumerate(PHONES, 1)])
    for end_ms in [0, 60_000, 1_800_000]:
        steps = drive_until(end_ms)
        half = len(steps) // 2
        for sent, answered, line_end, file_end in [
            (steps, None, "\r\n", "\r\n"),
            (steps, None, "\n", ""),
            (steps + [("events 0", listing)] * 5_000, None, "\n", "\n"),
            (steps[:half] + [("dial", "error bad_request")] + steps[half:], half + 1, "\n", "\n"),
        ]:
            Path("drive.txt").write_bytes((line_end.join(line for line, _ in sent) + file_end).encode())
            with replayed() as (replies, _):
                assert replies == "\n".join(reply for _, reply in sent[:answered]).splitlines()


def thin_out_and_refill(calls, pause):
    """Returns every reply, with a real pause before the last round of calls."""
    levels = " ".join(f"{name}=-90" for name in NAMES[:20])
    with short_cell(NAMES[:20], "192M", clock="manual") as (first, *_):

        def call(prefix):
            return first.ask_all([f"call {prefix}{i}" for i in range(calls)])

        replies = call("a")
        phones = [reply.split()[1] for reply in replies if reply.startswith("serving")]
        replies += first.ask_all([f"report {phone} 0 -100 {levels}" for phone in phones])
        replies += first.ask_all([f"drop {phone}" for i, phone in enumerate(phones) if i % 10])
        replies += call("b")
        time.sleep(pause)
        return replies + call("c") + [first.ask("status")]


def pause_below_memory_limit():
    """The same drive repeats exactly, if it's small enough that nothing is refused."""
    runs = [thin_out_and_refill(6_000, pause) for pause in [0, 5]]
    assert runs[0] == runs[1] and "refused out_of_memory" not in runs[0]


def pause_at_memory_limit():
    runs = [thin_out_and_refill(40_000, pause) for pause in [0, 5]]
    assert all("refused out_of_memory" in replies for replies in runs)
    limit = "replay in which a request gets `refused out_of_memory` may not repeat exactly"
    assert runs[0][-1] == runs[1][-1] or limit in README, [replies[-1] for replies in runs]


replay_sample()
replay_every_kind()
replay_ten_minutes()
pause_below_memory_limit()
pause_at_memory_limit()
