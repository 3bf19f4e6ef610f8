#!/usr/bin/env python3
"""Runs two copies of the built server on one database. Engineers race for frequencies and racks
through both, and against handovers and their own removal, and a coordinator races their revocation.
The engineers then fill the site to its quota, where each route does the most work that it can."""
import contextlib
import http.client
import itertools
import json
import os
import random
import subprocess
import threading
import time
from concurrent.futures import ThreadPoolExecutor

ADMIN = "the-admin-token-for-this-script"
PORTS = [int(os.environ["PORT"]), int(os.environ["PORT"]) + 1]


def call(token, method, path, body=None, copy=0):
    with contextlib.closing(http.client.HTTPConnection("127.0.0.1", PORTS[copy], timeout=60)) as c:
        headers = {"authorization": f"Bearer {token}", "content-type": "application/json"}
        c.request(method, path, body and json.dumps(body), headers)
        reply = c.getresponse()
        return reply.status, json.loads(reply.read() or "null")


def admin(method, path, body=None):
    status, reply = call(ADMIN, method, path, body)
    assert status in (200, 201, 204), (method, path, status, reply)
    return reply


def wait_until_up(copy):
    for _ in range(600):
        with contextlib.suppress(OSError):
            if call(ADMIN, "GET", "/me", copy=copy)[0] == 200:
                return
        time.sleep(0.1)
    raise TimeoutError("the server didn't start")


def add_desk(name):
    stage = admin("POST", "/stages", {"name": name})["id"]
    engineer = admin("POST", "/accounts", {"name": name, "role": "engineer"})["id"]
    admin("PUT", f"/stages/{stage}/engineers/{engineer}")
    admin("POST", f"/stages/{stage}/bands", {"low_khz": 1, "high_khz": 100_000_000})
    return stage, admin("POST", f"/accounts/{engineer}/token")["token"]


def claim(desks, turn, khz):
    stage, token = desks[turn % len(desks)]
    status, reply = call(token, "POST", f"/stages/{stage}/claims", {"frequency_khz": khz}, turn % 2)
    assert status in (201, 409), (status, reply)
    return "granted" if status == 201 else reply["code"]


def claim_at_once(desks, wanted):
    with ThreadPoolExecutor(len(desks)) as pool:
        return list(pool.map(lambda turn: claim(desks, turn, wanted[turn]), range(len(wanted))))


def is_clean(carriers, spacing, margin):
    def choose(n):
        return itertools.permutations(carriers, n)

    return (
        all(abs(a - b) >= spacing for a, b in choose(2))
        and all(abs(2 * a - b - victim) > margin for a, b, victim in choose(3))
        and all(abs(a + b - c - victim) > margin for a, b, c, victim in choose(4))
    )


def race(desks):
    admin("PUT", "/limits", {"spacing_khz": 300, "margin_khz": 100})
    for seed in range(10):
        wanted = random.Random(seed).choices(range(500_000, 520_000, 25), k=len(desks))
        outcomes = claim_at_once(desks, wanted)
        claims = admin("GET", "/claims")["items"]
        active = [each["frequency_khz"] for each in claims]
        assert active == sorted(f for f, o in zip(wanted, outcomes) if o == "granted")
        assert is_clean(active, 300, 100), active
        for khz, outcome in zip(wanted, outcomes):
            assert outcome == "granted" or not is_clean(active + [khz], 300, 100), (khz, active)
        for each in claims:
            admin("DELETE", f"/claims/{each['id']}")


def mic(low_khz, high_khz, step_khz):
    return {"low_khz": low_khz, "high_khz": high_khz, "step_khz": step_khz}


def rack(desks, turn, body, route="racks"):
    """Returns the rack's frequencies, or the code of its refusal."""
    stage, token = desks[turn]
    status, reply = call(token, "POST", f"/stages/{stage}/{route}", body, turn % 2)
    if status == 200:
        return reply["frequencies_khz"]
    assert status in (201, 409), (status, reply)
    return [each["frequency_khz"] for each in reply["claims"]] if status == 201 else reply["code"]


def racks_at_once(desks, bodies):
    with ThreadPoolExecutor(len(bodies)) as pool:
        return list(pool.map(lambda turn: rack(desks, turn, bodies[turn]), range(len(bodies))))


def on_air():
    return [each["frequency_khz"] for each in admin("GET", "/claims")["items"]]


def release_all():
    for each in admin("GET", "/claims")["items"]:
        admin("DELETE", f"/claims/{each['id']}")


def race_racks(desks):
    """The band has room for 26 of these microphones, so six racks of four fit, in any order."""
    wide = mic(470_000, 608_000, 25)
    in_turn = rack(desks, 0, {"mics": [wide] * 24}, "racks/preview")
    for _ in range(5):
        outcomes = racks_at_once(desks, [{"mics": [wide] * 4}] * len(desks))
        granted = sorted(each for each in outcomes if each != "no_room")
        assert granted == [in_turn[at : at + 4] for at in range(0, 24, 4)], outcomes
        assert on_air() == in_turn and is_clean(in_turn, 300, 100)
        release_all()


def successor(desk):
    stage, token = desk
    return {"stage_id": stage, "engineer_id": call(token, "GET", "/me")[1]["id"]}


def race_handover(desks, replaces):
    """A claim is handed over while its engineer releases or replaces it, and others ask for it."""
    stage, token = desks[0]
    held = call(token, "POST", f"/stages/{stage}/claims", {"frequency_khz": 500_000})[1]
    path, to = f"/claims/{held['id']}", successor(desks[1])

    def end():
        if not replaces:
            return call(token, "DELETE", path, copy=1)[0]
        body = {"mics": [mic(510_000, 510_000, 1)], "replaces": [held["id"]]}
        return call(token, "POST", f"/stages/{stage}/racks", body, copy=1)[0]

    with ThreadPoolExecutor(6) as pool:
        ending = pool.submit(end)
        handover = pool.submit(call, ADMIN, "POST", f"{path}/handover", to)
        rivals = list(pool.map(lambda turn: claim(desks, turn, 500_000), range(2, 6)))
    statuses = (ending.result(), handover.result()[0])
    claims = admin("GET", "/claims")["items"]
    if statuses == (404, 200):
        assert claims == [{**held, **to}] and rivals == ["too_close"] * 4, (claims, rivals)
    else:
        assert statuses == (201 if replaces else 204, 404), statuses
        assert all(each["id"] != held["id"] for each in claims), claims
    release_all()
    return statuses[1] == 200


def remove_while_busy(name):
    """An engineer claims and releases from eight threads, until they're removed from their stage."""
    stage, token = add_desk(name)
    engineer = call(token, "GET", "/me")[1]["id"]

    def work(turn):
        wanted = {"frequency_khz": 500_000 + 1000 * 3**turn}
        deadline = time.monotonic() + 60
        while time.monotonic() < deadline:
            status, reply = call(token, "POST", f"/stages/{stage}/claims", wanted, turn % 2)
            if status == 403:
                return
            assert status == 201, (status, reply)
            status, reply = call(token, "DELETE", f"/claims/{reply['id']}", copy=turn % 2)
            assert status in (204, 404), (status, reply)
        raise TimeoutError("the engineer was never removed")

    with ThreadPoolExecutor(8) as pool:
        workers = pool.map(work, range(8))
        time.sleep(0.1)
        admin("DELETE", f"/stages/{stage}/engineers/{engineer}")
        seen = admin("GET", "/claims")["items"]
        list(workers)
    assert admin("GET", "/claims")["items"] == seen
    for each in seen:
        admin("DELETE", f"/claims/{each['id']}")


def revoke_while_renewing():
    """A coordinator keeps replacing their own token, until the admin revokes it."""
    account = admin("POST", "/accounts", {"name": "cy", "role": "coordinator"})["id"]
    path = f"/accounts/{account}/token"

    def renew(token):
        deadline = time.monotonic() + 60
        while time.monotonic() < deadline:
            status, reply = call(token, "POST", path, copy=1)
            if status == 401:
                return
            assert status == 201, (status, reply)
            token = reply["token"]
        raise TimeoutError("the coordinator outlasted the revocation")

    with ThreadPoolExecutor(1) as pool:
        renewing = pool.submit(renew, admin("POST", path)["token"])
        time.sleep(0.03)
        admin("DELETE", path)
        renewing.result()


@contextlib.contextmanager
def timed(what):
    start = time.monotonic()
    yield
    print(f"{what}: {time.monotonic() - start:.3f} s", flush=True)


def fill(desks):
    # No two pairs of these have the same sum (Erdős and Turán's construction, for the prime 503).
    # They're 100 kHz apart or more, so they stay clean up to a margin of 99.
    clean = [470_000 + 100 * (2 * 503 * k + k * k % 503) for k in range(503)]
    admin("PUT", "/limits", {"spacing_khz": 300, "margin_khz": 0})
    with timed("490 claims, many at once"):
        assert claim_at_once(desks, clean[:490]) == ["granted"] * 490
    assert sorted(claim_at_once(desks, clean[490:])) == ["granted"] * 10 + ["site_full"] * 3
    assert len(admin("GET", "/claims")["items"]) == 500

    with timed("tightening the limits of a full site"):
        admin("PUT", "/limits", {"spacing_khz": 300, "margin_khz": 99})
    for margin in (100, 100_000_000):
        status, reply = call(ADMIN, "PUT", "/limits", {"spacing_khz": 1, "margin_khz": margin})
        assert (status, reply["code"]) == (409, "claims_conflict"), reply

    middle = clean[250] + 10_050
    with timed("a refusal on a full site"):
        assert claim(desks, 0, middle) == "intermodulation"
    with timed("the blockers on a full site"):
        assert len(admin("GET", f"/blockers?frequency_khz={middle}")["blockers"]) > 400

    held, to = admin("GET", f"/claims?stage_id={desks[0][0]}")["items"][0], successor(desks[1])
    with timed("a handover on a full site"):
        assert admin("POST", f"/claims/{held['id']}/handover", to) == {**held, **to}

    # Two carriers within the margin of each other give the database's rules the most to rule out.
    admin("PUT", "/limits", {"spacing_khz": 1, "margin_khz": 50})
    admin("DELETE", f"/claims/{admin('GET', '/claims')['items'][-1]['id']}")
    with timed("a grant that's within the margin of a neighbor, on a full site"):
        assert claim(desks, 0, clean[250] + 3) == "granted"
    with timed("tightening the limits of that site"):
        admin("PUT", "/limits", {"spacing_khz": 3, "margin_khz": 90})


def largest_rack(desk, step_khz):
    """Exchanges a stage's 32 claims for microphones whose last of 20,000 tunings is one of those."""
    held = admin("GET", f"/claims?stage_id={desk[0]}")["items"]
    tops = [each["frequency_khz"] for each in held]
    return {
        "mics": [
            {**mic(top - 19_999 * step_khz, top, step_khz), "label": "🎤" * 100} for top in tops
        ],
        "avoid": [{"low_khz": khz, "high_khz": khz} for khz in range(99_999_950, 100_000_000)],
        "replaces": [each["id"] for each in held],
    }


def rack_in_time(what, desks, body, route="racks"):
    start = time.monotonic()
    with timed(what):
        frequencies = rack(desks, 0, body, route)
    assert time.monotonic() - start < 10 and len(frequencies) == 32, frequencies
    return frequencies


@contextlib.contextmanager
def busy_site(desks):
    """These engineers each keep releasing one of the highest claims, and claiming it again."""
    done = threading.Event()

    def work(turn, held):
        path, wanted = f"/stages/{desks[turn][0]}/claims", {"frequency_khz": held["frequency_khz"]}
        while not done.is_set():
            admin("DELETE", f"/claims/{held['id']}")
            status, held = call(desks[turn][1], "POST", path, wanted, turn % 2)
            assert status == 201, (status, held)

    highest = admin("GET", "/claims")["items"][-len(desks) :]
    with ThreadPoolExecutor(len(desks)) as pool:
        workers = pool.map(work, range(len(desks)), highest)
        try:
            yield
        finally:
            done.set()
        list(workers)


@contextlib.contextmanager
def wandering_guests(desks):
    """Four of the highest claims keep being handed from one of these stages to the next."""
    done = threading.Event()
    successors = [successor(desk) for desk in desks]

    def work(turn, held):
        for to in itertools.cycle(successors):
            reply = call(ADMIN, "POST", f"/claims/{held['id']}/handover", to, turn % 2)
            assert reply == (200, {**held, **to}), reply
            if done.is_set():
                return

    with ThreadPoolExecutor(4) as pool:
        workers = pool.map(work, range(4), admin("GET", "/claims")["items"][-4:])
        try:
            yield
        finally:
            done.set()
        list(workers)


def fill_with_racks(desks):
    # These are as in `fill`, but higher, so that there are phantoms far below them too.
    clean = [49_000_000 + 100 * (2 * 503 * k + k * k % 503) for k in range(500)]
    shares = [clean[at : at + 32] for at in range(0, 500, 32)]
    release_all()
    admin("PUT", "/limits", {"spacing_khz": 300, "margin_khz": 99})
    with timed("16 racks at once, which fill the site"):
        bodies = [{"mics": [mic(khz, khz, 1) for khz in share]} for share in shares]
        assert racks_at_once(desks, bodies) == shares

    # The count comes before placing, and leaves out what's replaced.
    largest = largest_rack(desks[0], 1)
    for route in ("racks", "racks/preview"):
        assert rack(desks, 0, {"mics": [mic(clean[0], clean[0], 1)]}, route) == "site_full"
        assert rack(desks, 0, {**largest, "replaces": largest["replaces"][1:]}, route) == "site_full"

    # Each microphone has to try all of its tunings, since only the last is free.
    assert rack_in_time("the largest rack", desks, largest) == shares[0]
    with busy_site(desks[-16:]):
        what = "the largest rack, while 16 others claim and release"
        assert rack_in_time(what, desks, largest_rack(desks[0], 1)) == shares[0]
    with wandering_guests(desks[-4:]):
        what = "the largest rack, while claims are handed over"
        assert rack_in_time(what, desks, largest_rack(desks[0], 1)) == shares[0]
    with timed("four of the largest racks at once"):
        assert racks_at_once(desks, [largest_rack(desk, 1) for desk in desks[:4]]) == shares[:4]
    assert on_air() == clean

    # Tunings that are far apart, and far below the carriers, are the slowest to rule out.
    largest = largest_rack(desks[0], 1201)
    previewed = rack_in_time("the slowest preview", desks, largest, "racks/preview")
    assert rack_in_time("the slowest rack", desks, largest) == previewed
    assert on_air() == sorted(previewed + clean[32:])


@contextlib.contextmanager
def servers():
    with contextlib.ExitStack() as stack:
        for port in PORTS:
            settings = {**os.environ, "PORT": str(port), "ADMIN_TOKEN": ADMIN}
            server = stack.enter_context(subprocess.Popen([os.environ["PROGRAM"]], env=settings))
            stack.callback(server.terminate)
        for copy in range(len(PORTS)):
            wait_until_up(copy)
        yield


def main():
    with servers():
        desks = [add_desk(f"stage {n}") for n in range(32)]
        with timed("ten races of 32 engineers"):
            race(desks)
        with timed("five races of 32 racks"):
            race_racks(desks)
        with timed("forty races of a handover"):
            handed = sum(race_handover(desks, replaces) for replaces in [False, True] * 20)
        print(f"the handover came first in {handed}", flush=True)
        with timed("ten removals of a busy engineer"):
            for n in range(10):
                remove_while_busy(f"busy stage {n}")
        with timed("twenty revocations of a coordinator who keeps renewing"):
            for _ in range(20):
                revoke_while_renewing()
        fill(desks)
        fill_with_racks(desks)


if __name__ == "__main__":
    main()
