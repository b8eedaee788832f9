#!/usr/bin/env python3
"""Tries the built server, with little memory, while many slow transfers are open at once."""
import random
import time

from helpers.client import MIB, begin, call, finish, join, log_in_admin, new_file, open_window
from helpers.server import start

SMALL, LARGE = b"a" * 400, random.Random(1).randbytes(8 * MIB)

# The server then runs 384 transfers at once, and 32 of the largest blocks are twice its memory.
MEMORY, SLOTS, APPLICANTS = "128M", 384, 32


def check_large_blocks(admin, applicants, window):
    """The largest blocks can all be on their way at once, in either direction."""
    files = [(token, new_file(token, window, LARGE)) for token in applicants]
    uploads = [begin(token, "PUT", f"{path}/blocks/0", LARGE, held_back=1) for token, path in files]
    for upload in reversed(uploads):
        assert b'"accepted"' in finish(upload, LARGE[-1:])

    downloads = [begin(admin, "GET", path) for _, path in files]
    time.sleep(1)
    for download in reversed(downloads):
        assert finish(download) == LARGE


def check_small_blocks(applicants, window, count):
    """Each of these applicants can have that many blocks on their way at once."""
    blocks = [(token, new_file(token, window, SMALL) + "/blocks/0") for token in applicants]
    uploads = [begin(token, "PUT", path, SMALL, held_back=1) for token, path in blocks * count]
    time.sleep(0.5)
    for upload in reversed(uploads):
        assert b'"accepted"' in finish(upload, SMALL[-1:])


def check_hog(applicants, window):
    """Whatever one account keeps open, the others' uploads are taken up at once."""
    hog = join("hog")
    unsent, accepted = new_file(hog, window, SMALL), new_file(hog, window, LARGE)
    call(hog, "PUT", f"{accepted}/blocks/0", LARGE)
    for method, path, body in [
        ("PUT", f"{unsent}/blocks/0", SMALL),
        ("GET", accepted, b""),
        ("POST", f"/windows/{window}/filings", SMALL),
        ("POST", "/login", SMALL),
    ]:
        stalled = [begin(hog, method, path, body, held_back=1) for _ in range(SLOTS + 16)]
        time.sleep(1)
        check_small_blocks(applicants[:16], window, 8)
        if method != "POST":
            assert call(hog, method, path, body, status=429)["error"] == "busy"
        for connection in stalled:
            connection.close()
        time.sleep(0.5)


server = start(STET_MEMORY=MEMORY)
try:
    admin = log_in_admin()
    applicants = [join(f"applicant-{number}") for number in range(APPLICANTS)]
    window = open_window(admin)
    check_large_blocks(admin, applicants, window)
    check_hog(applicants, window)

    # The most that an applicant has a use for is eight at once for each of twenty filings.
    check_small_blocks(applicants[:1], window, 160)
finally:
    server.kill()
