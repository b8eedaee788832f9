#!/usr/bin/env python3
"""Checks that attempts count on the built server when stalled uploads try to fill it at closing.

It waits for two real closings, of up to 80 seconds each, so the gate doesn't run it:

    stet build && PROGRAM=tmp/main slow/busy_closing.py
"""
import datetime
import hashlib
import http.client
import json
import os
import resource
import socket
import subprocess
import tempfile
import time

PORT = int(os.environ.get("PORT", 8091))
RIYADH = datetime.timezone(datetime.timedelta(hours=3))
WEEK = ["sunday", "monday", "tuesday", "wednesday", "thursday", "friday", "saturday"]
BLOCK = b"a" * 400

# With this much memory the server runs 1,536 uploads at once, and the rest wait for a slot.
MEMORY, STALLED_UPLOADS = "512M", 1600

# One account can't take them all, but this many can.
CROWD = 200


def call(token, method, path, body=None):
    headers = {"content-type": "application/json"}
    if token:
        headers["authorization"] = f"Bearer {token}"
    connection = http.client.HTTPConnection("127.0.0.1", PORT, timeout=60)
    try:
        connection.request(method, path, body and json.dumps(body), headers)
        response = connection.getresponse()
        reply = response.read()
    finally:
        connection.close()
    assert response.status in (200, 201), (method, path, response.status, reply[:200])
    return json.loads(reply)


def join(name):
    return call("", "POST", "/join", {"name": name, "password": "a long password"})["token"]


def declare(token, window):
    file = {"name": "a", "size": len(BLOCK), "blocks": [hashlib.sha256(BLOCK).hexdigest()]}
    declaration = {"block_size": 65536, "files": [file]}
    return token, "/filings/" + call(token, "POST", f"/windows/{window}/filings", declaration)["id"]


def attempt(token, path):
    """Sends the request's head and the block's first byte, and returns the open connection."""
    connection = socket.create_connection(("127.0.0.1", PORT), timeout=10)
    head = (
        f"PUT {path}/files/0/blocks/0 HTTP/1.1\r\nhost: 127.0.0.1\r\n"
        f"authorization: Bearer {token}\r\ncontent-length: {len(BLOCK)}\r\n\r\n"
    )
    connection.sendall(head.encode() + BLOCK[:1])
    return connection


def open_window(admin):
    """Opens a window that closes on the first whole minute that's at least 15 seconds away."""
    closing = (int(time.time()) + 75) // 60 * 60
    if datetime.datetime.fromtimestamp(closing, RIYADH).strftime("%H:%M") == "00:00":
        closing += 60
    local = datetime.datetime.fromtimestamp(closing, RIYADH)
    hours = {"opens": "00:00", "closes": local.strftime("%H:%M")}
    call(admin, "PUT", "/calendar", {"working_days": WEEK, "hours": hours, "seasons": [], "holidays": []})
    policy = {"cap_seconds": 7200, "margin_percent": 25, "slowest_pace": 100}
    window = call(admin, "POST", "/windows", {"title": "Licences", "due_on": str(local.date()), "policy": policy})
    return window["id"], closing


def sleep_until(moment):
    assert time.time() < moment, "this machine was too slow to keep to the script's times"
    time.sleep(moment - time.time())


def check(stalls_through_closing):
    admin = call("", "POST", "/login", {"name": "admin", "password": "admin password"})["token"]
    applicants = [join(f"applicant-{number}") for number in range(30)]
    dawdlers = [join(f"dawdler-{number}") for number in range(1 if stalls_through_closing else CROWD)]
    window, closing = open_window(admin)
    unsent = [declare(token, window) for token in dawdlers]
    filings = [declare(token, window) for token in applicants for _ in range(20)]

    sleep_until(closing - 6)
    stalled = [attempt(*unsent[number % len(unsent)]) for number in range(STALLED_UPLOADS)]
    sleep_until(closing - 4)
    if stalls_through_closing:
        stalled += [attempt(*filing) for filing in filings]
        sleep_until(closing + 2)
    else:
        for filing in filings:
            attempt(*filing).close()
        sleep_until(closing - 2)
    for connection in stalled:
        connection.close()

    sleep_until(closing + 5)
    shown = [call(token, "GET", path) for token, path in filings]
    missed = [each for each in shown if each["status"] != "extra_time"]
    assert not missed, f"{len(missed)} of {len(shown)} attempts didn't count"
    assert all(each["calculation"]["extra_seconds"] == 5 for each in shown)


def run(stalls_through_closing):
    """Returns the server's log."""
    with tempfile.TemporaryDirectory() as folder, tempfile.TemporaryFile() as log:
        settings = dict(
            os.environ, PORT=str(PORT), DATA=folder, STET_MEMORY=MEMORY,
            ADMIN_NAME="admin", ADMIN_PASSWORD="admin password",
        )
        server = subprocess.Popen([os.environ["PROGRAM"]], env=settings, stdout=subprocess.PIPE, stderr=log)
        try:
            assert server.stdout.readline(), "the server didn't start"
            check(stalls_through_closing)
        finally:
            server.kill()
            server.wait()
        log.seek(0)
        return log.read()


_, most_files = resource.getrlimit(resource.RLIMIT_NOFILE)
resource.setrlimit(resource.RLIMIT_NOFILE, (most_files, most_files))
assert b"max_long_running" in run(False), "the server was never full, so this showed nothing"
run(True)
