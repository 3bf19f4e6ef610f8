#!/usr/bin/env python3
"""Sends the largest rack again and again on a full site, while other engineers keep releasing and
claiming. It takes about a minute. README.md says how to run it."""
import pathlib
import sys
import threading
import time
from concurrent.futures import ThreadPoolExecutor

sys.path.append(str(pathlib.Path(__file__).parent.parent / "test"))
from festival import add_desk, admin, call, mic, rack, release_all, servers, timed

CLEAN = [49_000_000 + 100 * (1006 * k + k * k % 503) for k in range(500)]
STEPS = [1181 if k in (4, 6, 12, 21, 28, 31) else 1201 for k in range(32)]
MICS = [mic(top - 19_999 * step, top, step) for top, step in zip(CLEAN, STEPS)]


def claim(desk, khz):
    status, reply = call(desk[1], "POST", f"/stages/{desk[0]}/claims", {"frequency_khz": khz})
    assert status == 201, (status, reply)
    return reply


def keep_claiming(desk, held, done):
    rounds = 0
    while not done.is_set():
        reply = call(desk[1], "DELETE", f"/claims/{held['id']}")
        assert reply[0] == 204, reply
        held = claim(desk, held["frequency_khz"])
        rounds += 1
    return rounds


def send_racks(desk):
    replaces = []
    for _ in range(14):
        start, body = time.monotonic(), {"mics": MICS, "replaces": replaces}
        with timed("the largest rack"):
            status, reply = call(desk[1], "POST", f"/stages/{desk[0]}/racks", body)
        assert status == 201 and time.monotonic() - start < 10, (status, reply)
        replaces = [each["id"] for each in reply["claims"]]


def run(desks, busy):
    release_all()
    for at in range(32, 468, 32):
        share = CLEAN[at : min(at + 32, 468)]
        assert rack(desks, 0, {"mics": [mic(khz, khz, 1) for khz in share]}) == share
    holders = [(desk, claim(desk, khz)) for desk, khz in zip(desks[1:33], CLEAN[468:])]

    done = threading.Event()
    with ThreadPoolExecutor(busy) as pool:
        workers = [pool.submit(keep_claiming, *holder, done) for holder in holders[-busy:]]
        try:
            time.sleep(2)
            send_racks(desks[33])
        finally:
            done.set()
    print(f"{busy} engineers claimed {sum(each.result() for each in workers)} times", flush=True)


with servers():
    admin("PUT", "/limits", {"spacing_khz": 300, "margin_khz": 99})
    desks = [add_desk(f"stage {n}") for n in range(34)]
    run(desks, 16)
    run(desks, 4)
