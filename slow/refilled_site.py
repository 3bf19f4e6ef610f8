#!/usr/bin/env python3
"""Sets new limits on a site that was refilled just after Postgres found it nearly empty. It takes
over a minute, since it waits for the database to vacuum by itself. README.md says how to run it."""
import pathlib
import sys
import time
from concurrent.futures import ThreadPoolExecutor

sys.path.append(str(pathlib.Path(__file__).parent.parent / "test"))
from festival import ADMIN, add_desk, admin, call, mic, rack, servers, timed

CLEAN = [470_000 + 100 * (1006 * k + k * k % 503) for k in range(499)]


def claim_in_racks(desk, frequencies):
    for at in range(0, len(frequencies), 32):
        share = frequencies[at : at + 32]
        assert rack([desk], 0, {"mics": [mic(khz, khz, 1) for khz in share]}) == share


def status_in_time(what, *request):
    start = time.monotonic()
    with timed(what):
        status, reply = call(*request)
    assert time.monotonic() - start < 10, (what, status, reply)
    return status


with servers():
    desk = stage, token = add_desk("Main")
    admin("PUT", "/limits", {"spacing_khz": 1, "margin_khz": 40})
    claim_in_racks(desk, CLEAN)
    for each in admin("GET", "/claims")["items"][:-1]:
        admin("DELETE", f"/claims/{each['id']}")
    time.sleep(65)
    claim_in_racks(desk, CLEAN[:-1] + [50_571_303])

    first, second = admin("GET", "/claims")["items"][:2]
    limits = {"spacing_khz": 2, "margin_khz": 45}
    exchange = {"mics": [mic(570_700, 570_700, 1)], "replaces": [second["id"]]}
    with ThreadPoolExecutor(3) as pool:
        sent = [pool.submit(status_in_time, "the limits", ADMIN, "PUT", "/limits", limits)]
        time.sleep(1)
        sent += [
            pool.submit(status_in_time, "the release", ADMIN, "DELETE", f"/claims/{first['id']}"),
            pool.submit(status_in_time, "the rack", token, "POST", f"/stages/{stage}/racks", exchange),
        ]
    assert [each.result() for each in sent] == [200, 204, 201]
    assert admin("GET", "/limits") == limits
