#!/usr/bin/env python3
"""Checks that a server which has all the accounts that README.md allows takes up every first block.

A block that's taken, or refused as busy, counts as an attempt. slow/busy_closing.py does the same at
real closings.
"""
import pathlib
import time

from helpers.client import MIB, call, invite_all, log_in_admin, open_window
from helpers.rushes import BLOCK, accepted_file, declare_largest, send_in_turns, send_together, stall
from helpers.server import server_for_load


def check_rush(memory_mib):
    with server_for_load(memory_mib, open("log", "wb")):
        admin = log_in_admin()
        filings = declare_largest(invite_all(admin, memory_mib), open_window(admin), 20)

        # From then on, the server would turn away part of any rush.
        assert b"half of memory is used" not in pathlib.Path("log").read_bytes(), "declarations took half of the memory"
        replies = send_together(filings)
        assert set(replies) <= {200, 429}, f"in a rush, first blocks got {replies}"


def check_hog(memory_mib):
    """One account stalls as many transfers as it's given, of each kind that's costly."""
    with server_for_load(memory_mib):
        admin = log_in_admin()
        window, (hog, *others) = open_window(admin), invite_all(admin, memory_mib)
        most, largest = accepted_file(hog, window, 4096), accepted_file(hog, window, 2, bytes(8 * MIB))
        (_, unsent), *_ = declare_largest([hog], window, 18)
        for what, *transfer in [
            ("downloads of the most blocks", "GET", most),
            ("downloads of the largest blocks", "GET", largest),
            ("uploads to the largest declaration", "PUT", f"{unsent}/files/0/blocks/0", BLOCK),
        ]:
            filings = declare_largest(others, window, 20)
            with stall(200, hog, *transfer):
                time.sleep(2)
                replies = send_in_turns(filings, 48)
            assert set(replies) <= {200, 429}, f"beside stalled {what}, first blocks got {replies}"
            for token, path in filings:
                call(token, "DELETE", path, status=204)


check_rush(512)
check_hog(128)
