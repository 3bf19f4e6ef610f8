"""What test/festival.py and the scripts in slow/ share: two copies of the built server on one
database, their callers, and ways to fill the site and keep it busy. It tests nothing by itself."""
import contextlib
import dataclasses
import http.client
import json
import os
import subprocess
import threading
import time
from concurrent.futures import ThreadPoolExecutor

PORTS = [int(os.environ["PORT"]), int(os.environ["PORT"]) + 1]

# NOTES.md gives the largest rack this many seconds.
TIME_LIMIT = 10

# ## Callers


@dataclasses.dataclass(frozen=True)
class Client:
    """Someone who has a token, and calls one of the two servers."""

    token: str
    server: int

    def via(self, server):
        return dataclasses.replace(self, server=server)

    def call(self, method, path, body=None):
        """Returns the reply's status and its JSON."""
        connection = http.client.HTTPConnection("127.0.0.1", PORTS[self.server], timeout=60)
        with contextlib.closing(connection):
            headers = {"authorization": f"Bearer {self.token}", "content-type": "application/json"}
            connection.request(method, path, body and json.dumps(body), headers)
            reply = connection.getresponse()
            return reply.status, json.loads(reply.read() or "null")

    def expect(self, status, method, path, body=None):
        """Returns the JSON of a reply that has to have this status."""
        found, reply = self.call(method, path, body)
        assert found == status, (method, path, found, reply)
        return reply

    def release(self, claim):
        self.expect(204, "DELETE", f"/claims/{claim['id']}")


ADMIN = Client("the-admin-token-for-this-script", server=0)


@dataclasses.dataclass(frozen=True)
class Desk(Client):
    """An engineer at work on a stage."""

    stage_id: int
    engineer_id: int

    def as_successor(self):
        """The body of a handover to this desk."""
        return {"stage_id": self.stage_id, "engineer_id": self.engineer_id}

    def ask(self, khz):
        return self.call("POST", f"/stages/{self.stage_id}/claims", {"frequency_khz": khz})

    def claim(self, khz):
        """Returns the claim, which has to be granted."""
        status, reply = self.ask(khz)
        assert status == 201, (status, reply)
        return reply

    def outcome(self, khz):
        """Returns "granted", or the code of the refusal."""
        status, reply = self.ask(khz)
        assert status in (201, 409), (status, reply)
        return "granted" if status == 201 else reply["code"]

    def ask_for_rack(self, body):
        return self.call("POST", f"/stages/{self.stage_id}/racks", body)

    def rack(self, body):
        """Returns the rack's frequencies, or the code of its refusal."""
        status, reply = self.ask_for_rack(body)
        assert status in (201, 409), (status, reply)
        return frequencies_of(reply["claims"]) if status == 201 else reply["code"]

    def preview(self, body):
        """Returns the frequencies that the rack would get, or the code of its refusal."""
        status, reply = self.call("POST", f"/stages/{self.stage_id}/racks/preview", body)
        assert status in (200, 409), (status, reply)
        return reply["frequencies_khz"] if status == 200 else reply["code"]


# ## Setting up


def wait_until_up(server):
    for _ in range(600):
        with contextlib.suppress(OSError):
            if ADMIN.via(server).call("GET", "/me")[0] == 200:
                return
        time.sleep(0.1)
    raise TimeoutError("the server didn't start")


@contextlib.contextmanager
def servers():
    with contextlib.ExitStack() as stack:
        for port in PORTS:
            settings = {**os.environ, "PORT": str(port), "ADMIN_TOKEN": ADMIN.token}
            process = stack.enter_context(subprocess.Popen([os.environ["PROGRAM"]], env=settings))
            stack.callback(process.terminate)
        for server in range(len(PORTS)):
            wait_until_up(server)
        yield


def add_account(name, role):
    """Returns the account's id and its token."""
    account_id = ADMIN.expect(201, "POST", "/accounts", {"name": name, "role": role})["id"]
    return account_id, ADMIN.expect(201, "POST", f"/accounts/{account_id}/token")["token"]


def add_desk(name, server=0):
    """Adds a stage that may use any frequency, and an engineer for it."""
    stage_id = ADMIN.expect(201, "POST", "/stages", {"name": name})["id"]
    engineer_id, token = add_account(name, "engineer")
    ADMIN.expect(204, "PUT", f"/stages/{stage_id}/engineers/{engineer_id}")
    ADMIN.expect(201, "POST", f"/stages/{stage_id}/bands", {"low_khz": 1, "high_khz": 100_000_000})
    return Desk(token, server, stage_id, engineer_id)


def set_limits(spacing_khz, margin_khz, status=200):
    body = {"spacing_khz": spacing_khz, "margin_khz": margin_khz}
    return ADMIN.expect(status, "PUT", "/limits", body)


# ## Claims and racks


def active_claims(desk=None):
    """Returns the claims of the whole site, or of one desk's stage, from the lowest up."""
    query = f"?stage_id={desk.stage_id}" if desk else ""
    return ADMIN.expect(200, "GET", f"/claims{query}")["items"]


def frequencies_of(claims):
    return [each["frequency_khz"] for each in claims]


def release_all():
    for each in active_claims():
        ADMIN.release(each)


def clean_frequencies(lowest_khz, count):
    """Returns up to 503 rising frequencies that leave a site clean, up to a margin of 99.

    No two pairs of them have the same sum (Erdős and Turán's construction, for the prime 503), and
    their sums are 100 kHz apart or more."""
    return [lowest_khz + 100 * (2 * 503 * k + k * k % 503) for k in range(count)]


def mic(low_khz, high_khz, step_khz):
    return {"low_khz": low_khz, "high_khz": high_khz, "step_khz": step_khz}


def widest_mic(high_khz, step_khz):
    """A microphone with 20,000 tunings, which is the most that one may have."""
    return mic(high_khz - 19_999 * step_khz, high_khz, step_khz)


def rack_for(frequencies):
    """A rack whose microphones each tune to just one of these."""
    return {"mics": [mic(khz, khz, 1) for khz in frequencies]}


def split_into_racks(frequencies):
    return [frequencies[at : at + 32] for at in range(0, len(frequencies), 32)]


def claim_in_racks(desk, frequencies):
    for share in split_into_racks(frequencies):
        assert desk.rack(rack_for(share)) == share


# ## Timing and load


@contextlib.contextmanager
def timed(what, limit=None):
    """Prints how many seconds a block took, which have to be fewer than any limit. It can also wrap
    a function, as in `timed(what)(function)`."""
    start = time.monotonic()
    yield
    seconds = time.monotonic() - start
    print(f"{what}: {seconds:.3f} s", flush=True)
    assert limit is None or seconds < limit, (what, seconds)


@contextlib.contextmanager
def in_background(work, *lists):
    """Runs `work(done, …)` in a thread for each item of the lists, and sets `done` once the block
    has ended. It then waits for the threads, and fills the list that it gave with their results."""
    done, results = threading.Event(), []
    with ThreadPoolExecutor(len(lists[0])) as pool:
        workers = [pool.submit(work, done, *items) for items in zip(*lists)]
        try:
            yield results
        finally:
            done.set()
    results.extend(each.result() for each in workers)


@contextlib.contextmanager
def busy_site(desks, released_by=None):
    """Each of these engineers keeps releasing one of the highest claims, and claiming it again. If
    they don't hold those claims to begin with, a coordinator has to do the releasing."""

    def work(done, desk, held):
        rounds = 0
        while not done.is_set():
            (released_by or desk).release(held)
            held = desk.claim(held["frequency_khz"])
            rounds += 1
        return rounds

    with in_background(work, desks, active_claims()[-len(desks) :]) as rounds:
        yield
    print(f"{len(desks)} engineers claimed {sum(rounds)} times", flush=True)
