#!/usr/bin/env python3
"""Sets new limits on a site that was refilled just after Postgres found it nearly empty. It takes
over a minute, since it waits for the database to vacuum by itself. README.md says how to run it."""
import pathlib
import sys
import time
from concurrent.futures import ThreadPoolExecutor

sys.path.append(str(pathlib.Path(__file__).parent.parent / "test"))
from harness import (
    ADMIN, TIME_LIMIT, active_claims, add_desk, claim_in_racks, clean_frequencies, rack_for,
    servers, set_limits, timed,
)

CLEAN = clean_frequencies(470_000, 499)

with servers():
    desk = add_desk("Main")
    set_limits(1, 40)
    claim_in_racks(desk, CLEAN)
    for each in active_claims()[:-1]:
        ADMIN.release(each)
    time.sleep(65)
    claim_in_racks(desk, CLEAN[:-1] + [CLEAN[-1] + 3])

    first, second = active_claims()[:2]
    exchange = {**rack_for([CLEAN[1]]), "replaces": [second["id"]]}
    with ThreadPoolExecutor(3) as pool:
        limits = pool.submit(timed("the limits", TIME_LIMIT)(set_limits), 2, 45)
        time.sleep(1)
        release = pool.submit(timed("the release", TIME_LIMIT)(ADMIN.release), first)
        rack = pool.submit(timed("the rack", TIME_LIMIT)(desk.rack), exchange)
    release.result()
    assert rack.result() == [CLEAN[1]]
    assert limits.result() == ADMIN.expect(200, "GET", "/limits")
    assert limits.result() == {"spacing_khz": 2, "margin_khz": 45}
