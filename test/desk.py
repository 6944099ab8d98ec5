"""Helpers for the scripts, which run two copies of the built server on one database."""
import contextlib
import http.client
import json
import math
import os
import secrets
import subprocess
import time

PORTS = [int(os.environ["PORT"]), int(os.environ["PORT"]) + 1]
TOKEN = secrets.token_hex(16)
FAR_OFF = 10_000_000_000  # In seconds since 1970.
WIDE = "\N{NEWSPAPER}"  # Four bytes, and twelve once JSON has escaped it.


def call(method, path, body=None, copy=0, refusal=None):
    connection = http.client.HTTPConnection("127.0.0.1", PORTS[copy], timeout=60)
    try:
        headers = {"authorization": f"Bearer {TOKEN}", "content-type": "application/json"}
        connection.request(method, path, None if body is None else json.dumps(body), headers)
        reply = connection.getresponse()
        text = reply.read()
        is_expected = reply.status == refusal if refusal else reply.status < 300
        assert is_expected, f"{method} {path}: {reply.status} {text[:300]}"
        return json.loads(text) if text else None
    finally:
        connection.close()


def timed(method, path, body=None, refusal=None, within_seconds=math.inf):
    began = time.monotonic()
    reply = call(method, path, body, refusal=refusal)
    seconds = time.monotonic() - began
    print(f"{method} {path}: {seconds:.2f} s")
    assert seconds < within_seconds
    return reply


def wait_until_up(copy):
    for _ in range(600):
        try:
            return call("GET", "/public/pages", copy=copy)
        except ConnectionError:
            time.sleep(0.1)
    raise SystemExit("the server didn't start")


def utc(seconds):
    return time.strftime("%Y-%m-%dT%H:%M:%SZ", time.gmtime(seconds))


def file_picture():
    """It has the longest address, caption and credit that are allowed."""
    url = f"https://img.example/{secrets.token_hex(8)}/".ljust(2000, "a")
    return call("POST", "/pictures", {"url": url, "caption": WIDE * 2000, "credit": WIDE * 200})["id"]


def file_story(headline, picture=None, body="", held_until=None):
    story = {"headline": headline, "body": body, "picture_id": picture, "held_until": held_until}
    return call("POST", "/stories", story)["id"]


def new_page(kind, title="Today"):
    return call("POST", "/pages", {"kind": kind, "title": title})["id"]


def place(page, position, kind, choice, backups, copy=0):
    slot = {"kind": kind, "choice": choice, "backups": backups}
    call("PUT", f"/pages/{page}/slots/{position}", slot, copy)


def published(page):
    return [card["story_id"] for card in call("GET", f"/public/pages/{page}", copy=1)["cards"]]


@contextlib.contextmanager
def running_servers(database_url=os.environ["DATABASE_URL"]):
    servers = [
        subprocess.Popen(
            [os.environ["PROGRAM"]],
            env={**os.environ, "PORT": str(port), "ADMIN_TOKEN": TOKEN, "DATABASE_URL": database_url},
            stderr=open(f"server-{port}.log", "w"),
        )
        for port in PORTS
    ]
    try:
        for copy in range(len(PORTS)):
            wait_until_up(copy)
        yield
    finally:
        for server in servers:
            server.terminate()
        for server in servers:
            server.wait()
