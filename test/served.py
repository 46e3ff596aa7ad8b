"""Starts the built server and calls it, for the scripts beside this file."""
import http.client
import json
import os
import subprocess
import time

ADMIN = "the-admin-token-for-this-script"
OBJECTS, CASES, MATERIALS = 200, 2000, 50
DAYS = ["monday", "tuesday", "wednesday", "thursday", "friday", "saturday", "sunday"]


def send(token, method, path, body=None):
    connection = http.client.HTTPConnection("127.0.0.1", int(os.environ["PORT"]), timeout=60)
    headers = {"authorization": f"Bearer {token}", "content-type": "application/json"}
    connection.request(method, path, None if body is None else json.dumps(body), headers)
    reply = connection.getresponse()
    text = reply.read()
    connection.close()
    return reply.status, text


def call(token, method, path, body=None, expected=(200, 201, 204)):
    status, text = send(token, method, path, body)
    assert status in expected, (method, path, status, text[:500])
    return json.loads(text) if text else None


def timed(name, *args):
    began = time.monotonic()
    reply = call(*args)
    print(f"{name}: {time.monotonic() - began:.2f} s", flush=True)
    return reply


def every_page(token, path):
    page = timed(f"a full page of {path}", token, "GET", path)
    items = page["items"]
    while "next" in page:
        page = call(token, "GET", f"{path}?after={page['next']}")
        items += page["items"]
    return items


def wait_for_server():
    for _ in range(600):
        try:
            if send(ADMIN, "GET", "/healthz")[0] == 200:
                return
        except OSError:
            pass
        time.sleep(0.1)
    raise SystemExit("the server didn't start")


def hire(role):
    account = call(ADMIN, "POST", "/accounts", {"name": role, "role": role})["id"]
    return call(ADMIN, "POST", f"/accounts/{account}/token")["token"]


def dates(first_day, last_day):
    return {"first_day": first_day, "last_day": last_day, "open_hours": dict.fromkeys(DAYS, 10)}


def with_server(run):
    with open("server.log", "w") as log:
        server = subprocess.Popen([os.environ["PROGRAM"]], env={**os.environ, "ADMIN_TOKEN": ADMIN}, stderr=log)
        try:
            wait_for_server()
            run()
        except BaseException:
            print(*open("server.log").readlines()[-20:], sep="")
            raise
        finally:
            server.terminate()
            server.wait()
