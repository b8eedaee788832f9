#!/usr/bin/env python3
"""Checks that attempts count on the built server when others try to fill it at closing.

It waits for seven real closings, of up to two minutes each, so the gate doesn't run it:

    stet build && PROGRAM=tmp/main slow/busy_closing.py
"""
import datetime
import hashlib
import http.client
import json
import os
import pathlib
import resource
import socket
import subprocess
import sys
import tempfile
import time

sys.path.append(str(pathlib.Path(__file__).parent.parent / "test"))
from helpers import rushes
from helpers.floods import flood, request, stranger

PORT = int(os.environ.setdefault("PORT", "8091"))
RIYADH = datetime.timezone(datetime.timedelta(hours=3))
WEEK = ["sunday", "monday", "tuesday", "wednesday", "thursday", "friday", "saturday"]
BLOCK = b"a" * 400

# With this much memory the server runs 1,536 uploads at once, and the rest wait for a slot.
MEMORY, STALLED_UPLOADS = "512M", 1600

# One account can't take them all, but this many can.
CROWD = 200

# README.md says that this memory serves this many accounts, counting the admin's.
CAPACITY = 32


def call(token, method, path, body=None):
    headers = {"content-type": "application/json"}
    if token:
        headers["authorization"] = f"Bearer {token}"
    connection = http.client.HTTPConnection("127.0.0.1", PORT, timeout=60)
    try:
        connection.request(method, path, body and json.dumps(body), headers)
        response = connection.getresponse()
        reply = response.read()
    finally:
        connection.close()
    assert response.status in (200, 201), (method, path, response.status, reply[:200])
    return json.loads(reply)


def join(name, **more):
    return call("", "POST", "/join", {"name": name, "password": "a long password", **more})["token"]


def log_in_admin():
    return call("", "POST", "/login", {"name": "admin", "password": "admin password"})["token"]


def declare(token, window):
    file = {"name": "a", "size": len(BLOCK), "blocks": [hashlib.sha256(BLOCK).hexdigest()]}
    declaration = {"block_size": 65536, "files": [file]}
    return token, "/filings/" + call(token, "POST", f"/windows/{window}/filings", declaration)["id"]


def declare_largest(token, window):
    files = [
        {"name": f"{number:0255}", "size": blocks * 65536, "blocks": [os.urandom(32).hex() for _ in range(blocks)]}
        for number, blocks in enumerate([3997] + [1] * 99)
    ]
    declaration = {"block_size": 65536, "files": files}
    return token, "/filings/" + call(token, "POST", f"/windows/{window}/filings", declaration)["id"]


def attempt(token, path):
    """Sends the request's head and the block's first byte, and returns the open connection."""
    connection = socket.create_connection(("127.0.0.1", PORT), timeout=10)
    head = (
        f"PUT {path}/files/0/blocks/0 HTTP/1.1\r\nhost: 127.0.0.1\r\n"
        f"authorization: Bearer {token}\r\ncontent-length: {len(BLOCK)}\r\n\r\n"
    )
    connection.sendall(head.encode() + BLOCK[:1])
    return connection


def open_window(admin, seconds=15):
    """Opens a window that closes on the first whole minute that's at least that far away."""
    closing = (int(time.time()) + seconds + 60) // 60 * 60
    if datetime.datetime.fromtimestamp(closing, RIYADH).strftime("%H:%M") == "00:00":
        closing += 60
    local = datetime.datetime.fromtimestamp(closing, RIYADH)
    hours = {"opens": "00:00", "closes": local.strftime("%H:%M")}
    call(admin, "PUT", "/calendar", {"working_days": WEEK, "hours": hours, "seasons": [], "holidays": []})
    policy = {"cap_seconds": 7200, "margin_percent": 25, "slowest_pace": 100}
    window = call(admin, "POST", "/windows", {"title": "Licences", "due_on": str(local.date()), "policy": policy})
    return window["id"], closing


def sleep_until(moment):
    assert time.time() < moment, "this machine was too slow to keep to the script's times"
    time.sleep(moment - time.time())


def check(stalls_through_closing):
    admin = log_in_admin()
    applicants = [join(f"applicant-{number}") for number in range(30)]
    dawdlers = [join(f"dawdler-{number}") for number in range(1 if stalls_through_closing else CROWD)]
    window, closing = open_window(admin)
    unsent = [declare(token, window) for token in dawdlers]
    filings = [declare(token, window) for token in applicants for _ in range(20)]

    sleep_until(closing - 6)
    stalled = [attempt(*unsent[number % len(unsent)]) for number in range(STALLED_UPLOADS)]
    sleep_until(closing - 4)
    if stalls_through_closing:
        stalled += [attempt(*filing) for filing in filings]
        sleep_until(closing + 2)
    else:
        for filing in filings:
            attempt(*filing).close()
        sleep_until(closing - 2)
    for connection in stalled:
        connection.close()

    sleep_until(closing + 5)
    shown = [call(token, "GET", path) for token, path in filings]
    missed = [each for each in shown if each["status"] != "extra_time"]
    assert not missed, f"{len(missed)} of {len(shown)} attempts didn't count"
    assert all(each["calculation"]["extra_seconds"] == 5 for each in shown)


def check_capacity(is_by_strangers):
    """Every account has the most that it may declare, and begins it all a second before closing."""
    admin = log_in_admin()
    codes = [call(admin, "POST", "/invitations")["code"] for _ in range(CAPACITY - 1)]
    hog, *applicants = [join(f"applicant-{number}", invitation=code) for number, code in enumerate(codes)]
    window, closing = open_window(admin, 30)
    unsent, (_, resent) = declare(hog, window), declare(hog, window)
    filings = [declare_largest(token, window) for token in applicants for _ in range(20)]

    def make_request(number):
        return stranger("/login", number) if is_by_strangers else request("PUT", f"{resent}/files/0/blocks/0", BLOCK, hog)

    sleep_until(closing - 6)
    with flood(3000, make_request):
        stalled = [attempt(*unsent) for _ in range(STALLED_UPLOADS)]
        sleep_until(closing - 1)
        stalled += [attempt(*filing) for filing in filings]
        sleep_until(closing + 2)
    for connection in stalled:
        connection.close()

    check_extra_time(filings, closing)


def check_extra_time(filings, closing):
    sleep_until(closing + 5)
    missed = [path for token, path in filings if call(token, "GET", path)["status"] != "extra_time"]
    assert not missed, f"{len(missed)} of {len(filings)} attempts didn't count"


def check_rush(memory_mib, each):
    """Every account sends the first block of all its filings at once, five seconds before closing."""
    with rushes.server(memory_mib):
        admin = log_in_admin()
        applicants = rushes.invite_all(admin, memory_mib)
        window, closing = open_window(admin, 30)
        filings = rushes.declare_largest(applicants, window, each)
        sleep_until(closing - 5)
        rushes.send_together(filings)
        check_extra_time(filings, closing)


def check_downloads(memory_mib):
    """One account leaves its downloads unread while the others send their first blocks."""
    with rushes.server(memory_mib):
        admin = log_in_admin()
        hog, *others = rushes.invite_all(admin, memory_mib)
        window, closing = open_window(admin, 45)
        file, filings = rushes.accepted_file(hog, window, 4096), rushes.declare_largest(others, window, 20)
        sleep_until(closing - 15)
        with rushes.stall(200, hog, "GET", file):
            sleep_until(closing - 5)
            rushes.send_in_turns(filings, 48)
            check_extra_time(filings, closing)


def run(scene, **more):
    """Returns the server's log."""
    with tempfile.TemporaryDirectory() as folder, tempfile.TemporaryFile() as log:
        settings = dict(
            os.environ, PORT=str(PORT), DATA=folder, STET_MEMORY=MEMORY,
            ADMIN_NAME="admin", ADMIN_PASSWORD="admin password", **more,
        )
        server = subprocess.Popen([os.environ["PROGRAM"]], env=settings, stdout=subprocess.PIPE, stderr=log)
        try:
            assert server.stdout.readline(), "the server didn't start"
            scene()
        finally:
            server.kill()
            server.wait()
        log.seek(0)
        return log.read()


_, most_files = resource.getrlimit(resource.RLIMIT_NOFILE)
resource.setrlimit(resource.RLIMIT_NOFILE, (most_files, most_files))
assert b"max_long_running" in run(lambda: check(False)), "the server was never full, so this showed nothing"
run(lambda: check(True))
for is_by_strangers in [True, False]:
    run(lambda: check_capacity(is_by_strangers), SIGN_UP="invited", STET_BEHIND_PROXY="http", HOSTS="127.0.0.1")
check_rush(1024, 8)
check_rush(512, 20)
check_downloads(128)
