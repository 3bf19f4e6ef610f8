#!/usr/bin/env python3
"""Sends the largest rack again and again on a full site, while other engineers keep releasing and
claiming. It takes about a minute. README.md says how to run it."""
import pathlib
import sys
import time

sys.path.append(str(pathlib.Path(__file__).parent.parent / "test"))
from harness import (
    TIME_LIMIT, add_desk, busy_site, claim_in_racks, clean_frequencies, release_all, servers,
    set_limits, timed, widest_mic,
)

CLEAN = clean_frequencies(49_000_000, 500)
STEPS = [1181 if k in (4, 6, 12, 21, 28, 31) else 1201 for k in range(32)]
MICS = [widest_mic(top, step) for top, step in zip(CLEAN, STEPS)]


def send_racks(desk):
    replaces = []
    for _ in range(14):
        with timed("the largest rack", TIME_LIMIT):
            status, reply = desk.ask_for_rack({"mics": MICS, "replaces": replaces})
        assert status == 201, (status, reply)
        replaces = [each["id"] for each in reply["claims"]]


def run(desks, busy):
    filler, *holders, sender = desks
    release_all()
    claim_in_racks(filler, CLEAN[32:468])
    for desk, khz in zip(holders, CLEAN[468:]):
        desk.claim(khz)

    with busy_site(holders[-busy:]):
        time.sleep(2)
        send_racks(sender)


with servers():
    set_limits(300, 99)
    desks = [add_desk(f"stage {n}") for n in range(34)]
    run(desks, 16)
    run(desks, 4)
