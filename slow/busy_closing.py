#!/usr/bin/env python3
"""Checks that attempts count on the built server when others try to fill it at closing.

It waits for seven real closings, of up to two minutes each, so the gate doesn't run it:

    stet build && PROGRAM=tmp/main slow/busy_closing.py
"""
import datetime
import os
import pathlib
import sys
import tempfile
import time

sys.path.append(str(pathlib.Path(__file__).parent.parent / "test"))
from helpers.client import KIB, call, declare, invite_all, join, log_in_admin, open_window
from helpers.floods import flood, stranger
from helpers.rushes import accepted_file, declare_largest, send_in_turns, send_together, stall
from helpers.server import BEHIND_PROXY, server_for_load
from helpers.sockets import connect, request

os.environ.setdefault("PORT", "8091")
RIYADH = datetime.timezone(datetime.timedelta(hours=3))
WEEK = ["sunday", "monday", "tuesday", "wednesday", "thursday", "friday", "saturday"]

# At this policy's slowest pace, a filing of just this block earns five seconds.
BLOCK = b"a" * 400
POLICY = {"cap_seconds": 7200, "margin_percent": 25, "slowest_pace": 100}

# With this much memory the server runs 1,536 uploads at once, and the rest wait for a slot.
MEMORY_MIB, STALLED_UPLOADS = 512, 1600

# One account can't take them all, but this many can.
CROWD = 200


def declare_small(token, window):
    return token, "/filings/" + declare(token, window, [BLOCK], 64 * KIB)["id"]


def attempt(token, path):
    """Sends the request's head and the block's first byte, and returns the open connection."""
    connection = connect(timeout=10)
    whole = request("PUT", f"{path}/files/0/blocks/0", BLOCK, token, address=None)
    connection.sendall(whole.removesuffix(BLOCK[1:]))
    return connection


def close_all(connections):
    for connection in connections:
        connection.close()


def window_closing_soon(admin, seconds=15):
    """Opens a window that closes on the first whole minute that's at least that far away."""
    closing = (int(time.time()) + seconds + 60) // 60 * 60
    if datetime.datetime.fromtimestamp(closing, RIYADH).strftime("%H:%M") == "00:00":
        closing += 60
    local = datetime.datetime.fromtimestamp(closing, RIYADH)
    hours = {"opens": "00:00", "closes": local.strftime("%H:%M")}
    call(admin, "PUT", "/calendar", {"working_days": WEEK, "hours": hours, "seasons": [], "holidays": []})
    return open_window(admin, due_on=str(local.date()), policy=POLICY), closing


def sleep_until(moment):
    assert time.time() < moment, "this machine was too slow to keep to the script's times"
    time.sleep(moment - time.time())


def expect_extra_time(filings, closing):
    """Returns each filing's calculation."""
    sleep_until(closing + 5)
    shown = [call(token, "GET", path) for token, path in filings]
    missed = [each for each in shown if each["status"] != "extra_time"]
    assert not missed, f"{len(missed)} of {len(shown)} attempts didn't count"
    return [each["calculation"] for each in shown]


def stall_before_closing(dawdler_count):
    """Has that many accounts stall more uploads than there are slots, six seconds before closing.

    Returns those uploads, and the other applicants' 600 filings, two seconds later.
    """
    admin = log_in_admin()
    applicants = [join(f"applicant-{number}") for number in range(30)]
    dawdlers = [join(f"dawdler-{number}") for number in range(dawdler_count)]
    window, closing = window_closing_soon(admin)
    unsent = [declare_small(token, window) for token in dawdlers]
    filings = [declare_small(token, window) for token in applicants for _ in range(20)]

    sleep_until(closing - 6)
    stalled = [attempt(*unsent[number % len(unsent)]) for number in range(STALLED_UPLOADS)]
    sleep_until(closing - 4)
    return stalled, filings, closing


def check_broken_attempts_on_full_server():
    """Each attempt breaks off at once, while a crowd has every slot until just before closing."""
    with tempfile.TemporaryFile() as log:
        with server_for_load(MEMORY_MIB, log, SIGN_UP="open"):
            stalled, filings, closing = stall_before_closing(CROWD)
            for filing in filings:
                attempt(*filing).close()
            sleep_until(closing - 2)
            close_all(stalled)
            assert all(each["extra_seconds"] == 5 for each in expect_extra_time(filings, closing))

        log.seek(0)
        assert b"max_long_running" in log.read(), "the server was never full, so this showed nothing"


def check_attempts_beside_stalled_uploads():
    """One account's uploads, and the others' attempts, all stay open until after closing."""
    with server_for_load(MEMORY_MIB, SIGN_UP="open"):
        stalled, filings, closing = stall_before_closing(1)
        stalled += [attempt(*filing) for filing in filings]
        sleep_until(closing + 2)
        close_all(stalled)
        assert all(each["extra_seconds"] == 5 for each in expect_extra_time(filings, closing))


def check_flood(is_by_strangers):
    """Every account has the most that it may declare, and begins it all a second before closing."""
    with server_for_load(MEMORY_MIB, **BEHIND_PROXY):
        admin = log_in_admin()
        hog, *applicants = invite_all(admin, MEMORY_MIB)
        window, closing = window_closing_soon(admin, 30)
        unsent, (_, resent) = declare_small(hog, window), declare_small(hog, window)
        filings = declare_largest(applicants, window, 20)

        def make_request(number):
            if is_by_strangers:
                return stranger("/login", number)
            return request("PUT", f"{resent}/files/0/blocks/0", BLOCK, hog)

        sleep_until(closing - 6)
        with flood(3000, make_request):
            stalled = [attempt(*unsent) for _ in range(STALLED_UPLOADS)]
            sleep_until(closing - 1)
            stalled += [attempt(*filing) for filing in filings]
            sleep_until(closing + 2)
        close_all(stalled)
        expect_extra_time(filings, closing)


def check_rush(memory_mib, filings_each):
    """Every account sends the first block of all its filings at once, five seconds before closing."""
    with server_for_load(memory_mib):
        admin = log_in_admin()
        applicants = invite_all(admin, memory_mib)
        window, closing = window_closing_soon(admin, 30)
        filings = declare_largest(applicants, window, filings_each)
        sleep_until(closing - 5)
        send_together(filings)
        expect_extra_time(filings, closing)


def check_unread_downloads(memory_mib):
    """One account leaves its downloads unread while the others send their first blocks."""
    with server_for_load(memory_mib):
        admin = log_in_admin()
        hog, *others = invite_all(admin, memory_mib)
        window, closing = window_closing_soon(admin, 45)
        file, filings = accepted_file(hog, window, 4096), declare_largest(others, window, 20)
        sleep_until(closing - 15)
        with stall(200, hog, "GET", file):
            sleep_until(closing - 5)
            send_in_turns(filings, 48)
            expect_extra_time(filings, closing)


check_broken_attempts_on_full_server()
check_attempts_beside_stalled_uploads()
check_flood(is_by_strangers=True)
check_flood(is_by_strangers=False)
check_rush(memory_mib=1024, filings_each=8)
check_rush(memory_mib=512, filings_each=20)
check_unread_downloads(memory_mib=128)
