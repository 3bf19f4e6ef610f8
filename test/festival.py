#!/usr/bin/env python3
"""Runs two copies of the built server on one database. Engineers race for frequencies and racks
through both, and against handovers and their own removal, and a coordinator races their revocation.
The engineers then fill the site to its quota, where each route does the most work that it can."""
import itertools
import random
import time
from concurrent.futures import ThreadPoolExecutor

from harness import (
    ADMIN, TIME_LIMIT, Client, Desk, active_claims, add_account, add_desk, busy_site,
    clean_frequencies, frequencies_of, in_background, mic, rack_for, release_all, servers,
    set_limits, split_into_racks, timed, widest_mic,
)


def on_air():
    return frequencies_of(active_claims())


def claim_at_once(desks, wanted):
    with ThreadPoolExecutor(len(desks)) as pool:
        return list(pool.map(Desk.outcome, itertools.cycle(desks), wanted))


def is_clean(carriers, spacing, margin):
    def choose(n):
        return itertools.permutations(carriers, n)

    return (
        all(abs(a - b) >= spacing for a, b in choose(2))
        and all(abs(2 * a - b - victim) > margin for a, b, victim in choose(3))
        and all(abs(a + b - c - victim) > margin for a, b, c, victim in choose(4))
    )


def race(desks):
    set_limits(300, 100)
    for seed in range(10):
        wanted = random.Random(seed).choices(range(500_000, 520_000, 25), k=len(desks))
        outcomes = claim_at_once(desks, wanted)
        active = on_air()
        assert active == sorted(f for f, o in zip(wanted, outcomes) if o == "granted")
        assert is_clean(active, 300, 100), active
        for khz, outcome in zip(wanted, outcomes):
            assert outcome == "granted" or not is_clean(active + [khz], 300, 100), (khz, active)
        release_all()


def racks_at_once(desks, bodies):
    with ThreadPoolExecutor(len(bodies)) as pool:
        return list(pool.map(Desk.rack, desks, bodies))


def race_racks(desks):
    """The band has room for 26 of these microphones, so six racks of four fit, in any order."""
    wide = mic(470_000, 608_000, 25)
    in_turn = desks[0].preview({"mics": [wide] * 24})
    for _ in range(5):
        outcomes = racks_at_once(desks, [{"mics": [wide] * 4}] * len(desks))
        granted = sorted(each for each in outcomes if each != "no_room")
        assert granted == [in_turn[at : at + 4] for at in range(0, 24, 4)], outcomes
        assert on_air() == in_turn and is_clean(in_turn, 300, 100)
        release_all()


def race_handover(desks, replaces):
    """A claim is handed over while its engineer releases or replaces it, and others ask for it."""
    held = desks[0].claim(500_000)
    path, to = f"/claims/{held['id']}", desks[1].as_successor()

    def end():
        holder = desks[0].via(1)  # The handover goes to the other server.
        if not replaces:
            return holder.call("DELETE", path)[0]
        return holder.ask_for_rack({**rack_for([510_000]), "replaces": [held["id"]]})[0]

    with ThreadPoolExecutor(6) as pool:
        ending = pool.submit(end)
        handover = pool.submit(ADMIN.call, "POST", f"{path}/handover", to)
        rivals = list(pool.map(lambda desk: desk.outcome(500_000), desks[2:6]))
    statuses = (ending.result(), handover.result()[0])
    claims = active_claims()
    if statuses == (404, 200):
        assert claims == [{**held, **to}] and rivals == ["too_close"] * 4, (claims, rivals)
    else:
        assert statuses == (201 if replaces else 204, 404), statuses
        assert all(each["id"] != held["id"] for each in claims), claims
    release_all()
    return statuses[1] == 200


def remove_while_busy(name):
    """An engineer claims and releases from eight threads, until they're removed from their stage."""
    desk = add_desk(name)

    def work(thread):
        engineer, khz = desk.via(thread % 2), 500_000 + 1000 * 3**thread
        deadline = time.monotonic() + 60
        while time.monotonic() < deadline:
            status, reply = engineer.ask(khz)
            if status == 403:
                return
            assert status == 201, (status, reply)
            status, reply = engineer.call("DELETE", f"/claims/{reply['id']}")
            assert status in (204, 404), (status, reply)
        raise TimeoutError("the engineer was never removed")

    with ThreadPoolExecutor(8) as pool:
        workers = pool.map(work, range(8))
        time.sleep(0.1)
        ADMIN.expect(204, "DELETE", f"/stages/{desk.stage_id}/engineers/{desk.engineer_id}")
        seen = active_claims()
        list(workers)
    assert active_claims() == seen
    release_all()


def revoke_while_renewing():
    """A coordinator keeps replacing their own token, until the admin revokes it."""
    account_id, first_token = add_account("cy", "coordinator")
    path = f"/accounts/{account_id}/token"

    def renew(token):
        deadline = time.monotonic() + 60
        while time.monotonic() < deadline:
            status, reply = Client(token, server=1).call("POST", path)
            if status == 401:
                return
            assert status == 201, (status, reply)
            token = reply["token"]
        raise TimeoutError("the coordinator outlasted the revocation")

    with ThreadPoolExecutor(1) as pool:
        renewing = pool.submit(renew, first_token)
        time.sleep(0.03)
        ADMIN.expect(204, "DELETE", path)
        renewing.result()


def fill(desks):
    clean = clean_frequencies(470_000, 503)
    set_limits(300, 0)
    with timed("490 claims, many at once"):
        assert claim_at_once(desks, clean[:490]) == ["granted"] * 490
    assert sorted(claim_at_once(desks, clean[490:])) == ["granted"] * 10 + ["site_full"] * 3
    assert len(active_claims()) == 500

    with timed("tightening the limits of a full site"):
        set_limits(300, 99)
    for margin in (100, 100_000_000):
        assert set_limits(1, margin, status=409)["code"] == "claims_conflict"

    middle = clean[250] + 10_050
    with timed("a refusal on a full site"):
        assert desks[0].outcome(middle) == "intermodulation"
    with timed("the blockers on a full site"):
        assert len(ADMIN.expect(200, "GET", f"/blockers?frequency_khz={middle}")["blockers"]) > 400

    held, to = active_claims(desks[0])[0], desks[1].as_successor()
    with timed("a handover on a full site"):
        assert ADMIN.expect(200, "POST", f"/claims/{held['id']}/handover", to) == {**held, **to}

    # Two carriers within the margin of each other give the database's rules the most to rule out.
    set_limits(1, 50)
    ADMIN.release(active_claims()[-1])
    with timed("a grant that's within the margin of a neighbor, on a full site"):
        desks[0].claim(clean[250] + 3)
    with timed("tightening the limits of that site"):
        set_limits(3, 90)


def largest_rack(desk, step_khz):
    """Exchanges a stage's 32 claims for microphones whose last of 20,000 tunings is one of those."""
    held = active_claims(desk)
    return {
        "mics": [{**widest_mic(top, step_khz), "label": "🎤" * 100} for top in frequencies_of(held)],
        "avoid": [{"low_khz": khz, "high_khz": khz} for khz in range(99_999_950, 100_000_000)],
        "replaces": [each["id"] for each in held],
    }


def wandering_guests(desks):
    """Four of the highest claims keep being handed from one of these stages to the next."""

    def work(done, coordinator, held):
        for to in itertools.cycle(desk.as_successor() for desk in desks):
            reply = coordinator.expect(200, "POST", f"/claims/{held['id']}/handover", to)
            assert reply == {**held, **to}, reply
            if done.is_set():
                return

    return in_background(work, [ADMIN, ADMIN.via(1)] * 2, active_claims()[-4:])


def fill_with_racks(desks):
    # These are higher than in `fill`, so that there are phantoms far below them too.
    clean = clean_frequencies(49_000_000, 500)
    first, shares = desks[0], split_into_racks(clean)
    release_all()
    set_limits(300, 99)
    with timed("16 racks at once, which fill the site"):
        assert racks_at_once(desks, [rack_for(share) for share in shares]) == shares

    # The count comes before placing, and leaves out what's replaced.
    largest = largest_rack(first, 1)
    for send in (first.rack, first.preview):
        assert send(rack_for(clean[:1])) == "site_full"
        assert send({**largest, "replaces": largest["replaces"][1:]}) == "site_full"

    # Each microphone has to try all of its tunings, since only the last is free.
    def send_largest(what):
        body = largest_rack(first, 1)
        with timed(what, TIME_LIMIT):
            assert first.rack(body) == shares[0]

    send_largest("the largest rack")
    with busy_site(desks[-16:], released_by=ADMIN):
        send_largest("the largest rack, while 16 others claim and release")
    with wandering_guests(desks[-4:]):
        send_largest("the largest rack, while claims are handed over")
    with timed("four of the largest racks at once"):
        assert racks_at_once(desks, [largest_rack(desk, 1) for desk in desks[:4]]) == shares[:4]
    assert on_air() == clean

    # Tunings that are far apart, and far below the carriers, are the slowest to rule out.
    slowest = largest_rack(first, 1201)
    with timed("the slowest preview", TIME_LIMIT):
        previewed = first.preview(slowest)
    assert len(previewed) == 32, previewed
    with timed("the slowest rack", TIME_LIMIT):
        assert first.rack(slowest) == previewed
    assert on_air() == sorted(previewed + clean[32:])


with servers():
    desks = [add_desk(f"stage {n}", server=n % 2) for n in range(32)]
    with timed("ten races of 32 engineers"):
        race(desks)
    with timed("five races of 32 racks"):
        race_racks(desks)
    with timed("forty races of a handover"):
        handed = sum(race_handover(desks, replaces) for replaces in [False, True] * 20)
    print(f"the handover came first in {handed}", flush=True)
    with timed("ten removals of a busy engineer"):
        for n in range(10):
            remove_while_busy(f"busy stage {n}")
    with timed("twenty revocations of a coordinator who keeps renewing"):
        for _ in range(20):
            revoke_while_renewing()
    fill(desks)
    fill_with_racks(desks)
