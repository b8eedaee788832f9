#!/usr/bin/env python3
"""Checks that a server which has all the accounts that README.md allows takes up every first block.

A block that's taken, or refused as busy, counts as an attempt. slow/busy_closing.py does the same at
real closings.
"""
import time

from rushing import accepted_file, declare_largest, invite_all, leave_unread, send_in_turns, send_together, server
from steps import log_in_admin, open_window


def check_rush(memory_mib):
    with server(memory_mib):
        admin = log_in_admin()
        filings = declare_largest(invite_all(admin, memory_mib), open_window(admin), 20)
        replies = send_together(filings)
        assert set(replies) <= {200, 429}, f"in a rush, first blocks got {replies}"


def check_downloads(memory_mib):
    with server(memory_mib):
        admin = log_in_admin()
        window, (hog, *others) = open_window(admin), invite_all(admin, memory_mib)
        file, filings = accepted_file(hog, window, 4096), declare_largest(others, window, 20)
        with leave_unread(hog, file, 200):
            time.sleep(2)
            replies = send_in_turns(filings, 48)
        assert set(replies) <= {200, 429}, f"beside unread downloads, first blocks got {replies}"


check_rush(512)
check_downloads(128)
