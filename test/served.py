"""Starts the built server, stocks a museum on it and calls it, for the scripts beside this file."""
import http.client
import json
import os
import subprocess
import time
from concurrent.futures import ThreadPoolExecutor

ADMIN = "the-admin-token-for-this-script"
OBJECTS, CASES, MATERIALS = 200, 2000, 50
DAYS = ["monday", "tuesday", "wednesday", "thursday", "friday", "saturday", "sunday"]
SETTINGS = {"humidity": {"min": 40, "max": 60}, "lux": 50}

# Lists that have nothing in common take the longest to compare.
INERT, HARMFUL = ([f"{kind}{n}".ljust(60, "x") for n in range(MATERIALS)] for kind in "ih")


def send(token, method, path, body=None):
    connection = http.client.HTTPConnection("127.0.0.1", int(os.environ["PORT"]), timeout=60)
    headers = {"authorization": f"Bearer {token}", "content-type": "application/json"}
    connection.request(method, path, None if body is None else json.dumps(body), headers)
    reply = connection.getresponse()
    text = reply.read()
    connection.close()
    return reply.status, text


def call(token, method, path, body=None, expected=(200, 201, 204)):
    status, text = send(token, method, path, body)
    assert status in expected, (method, path, status, text[:500])
    return json.loads(text) if text else None


def timed(name, *args):
    began = time.monotonic()
    reply = call(*args)
    print(f"{name}: {time.monotonic() - began:.2f} s", flush=True)
    return reply


def every_page(token, path):
    page = timed(f"a full page of {path}", token, "GET", path)
    items = page["items"]
    while "next" in page:
        page = call(token, "GET", f"{path}?after={page['next']}")
        items += page["items"]
    return items


def twelve_at_once(action, items):
    with ThreadPoolExecutor(12) as pool:
        return list(pool.map(action, items))


def expect_winners(count, status, token, method, requests):
    """Races twelve (path, body) pairs. That many get the status, and the others get 409."""
    statuses = sorted(twelve_at_once(lambda request: send(token, method, *request)[0], requests))
    assert statuses == [status] * count + [409] * (12 - count), statuses


def wait_for_server():
    for _ in range(600):
        try:
            if send(ADMIN, "GET", "/healthz")[0] == 200:
                return
        except OSError:
            pass
        time.sleep(0.1)
    raise SystemExit("the server didn't start")


def hire(role):
    account = call(ADMIN, "POST", "/accounts", {"name": role, "role": role})["id"]
    return call(ADMIN, "POST", f"/accounts/{account}/token")["token"]


def dates(first_day, last_day):
    return {"first_day": first_day, "last_day": last_day, "open_hours": dict.fromkeys(DAYS, 10)}


def case(n):
    return {
        "name": f"Case {n}",
        "humidity": {"min": 0, "max": 100},
        "narrowest_humidity_span": 0,
        "lux": {"min": 1, "max": 300},
        "made_of": INERT,
        "is_in_service": True,
    }


class Museum:
    """Has a curator, a conservator, the longest lists of materials, and cases that are all alike."""

    def __init__(self, case_count):
        self.curator, self.conservator = hire("curator"), hire("conservator")
        for name in INERT + HARMFUL:
            call(self.conservator, "POST", "/materials", {"name": name})
        self.cases = [call(self.conservator, "POST", "/cases", case(n))["id"] for n in range(case_count)]
        self.objects = []

    def add_objects(self, count, **assessment):
        numbers = [f"A.{len(self.objects) + n}" for n in range(count)]
        added = [call(self.curator, "POST", "/objects", {"accession_number": n, "title": "Coin"})["id"] for n in numbers]
        self.assess(added, **assessment)
        self.objects += added
        return added

    def assess(self, ids, made_of=INERT, keep_away_from=HARMFUL, yearly_lux_hours=1_000_000):
        for object_id in ids:
            call(self.conservator, "PUT", f"/objects/{object_id}/assessment", {
                "humidity": {"min": 40, "max": 60},
                "yearly_lux_hours": yearly_lux_hours,
                "made_of": made_of,
                "keep_away_from": keep_away_from,
            })

    def light(self, object_id, year):
        return call(self.curator, "GET", f"/objects/{object_id}/light/{year}")


def booking(case_id, object_ids, first_day, last_day):
    return {"title": "Hoard", "case_id": case_id, "object_ids": object_ids, **dates(first_day, last_day), **SETTINGS}


def with_server(run):
    with open("server.log", "w") as log:
        server = subprocess.Popen([os.environ["PROGRAM"]], env={**os.environ, "ADMIN_TOKEN": ADMIN}, stderr=log)
        try:
            wait_for_server()
            run()
        except BaseException:
            print(*open("server.log").readlines()[-20:], sep="")
            raise
        finally:
            server.terminate()
            server.wait()
