#!/usr/bin/env python3
"""Checks that neither strangers nor the accounts that README.md allows can take every upload slot."""
import pathlib
import resource
import time

from helpers.floods import flood, request, stranger
from helpers.client import begin, call, finish, join, log_in_admin, new_file, open_window, start

BLOCK = b"a" * 400

# That's enough memory for eight accounts, counting the admin's, and it gives 384 slots.
MEMORY, APPLICANTS, SLOTS = "128M", 7, 384


def check(what, make_request, meanwhile=lambda: None):
    """Ann's uploads are taken during this flood, while the others stall all that they may."""
    stalled = [begin(token, "PUT", path, BLOCK, held_back=1) for token, path in others[:1] * (SLOTS // 2)]
    time.sleep(0.3)
    stalled += [begin(token, "PUT", path, BLOCK, held_back=1) for token, path in others * 8]
    with flood(SLOTS, make_request):
        time.sleep(1.5)
        path = new_file(ann, window, BLOCK) + "/blocks/0"
        for upload in [begin(ann, "PUT", path, BLOCK, held_back=1) for _ in range(8)]:
            assert b'"accepted"' in finish(upload, BLOCK[-1:])
        meanwhile()
    for connection in stalled:
        connection.close()
    time.sleep(0.5)
    assert b"of Config.max_long_running" not in pathlib.Path("log").read_bytes(), f"{what} took every slot"


_, most_files = resource.getrlimit(resource.RLIMIT_NOFILE)
resource.setrlimit(resource.RLIMIT_NOFILE, (most_files, most_files))
server = start(open("log", "wb"), STET_MEMORY=MEMORY, SIGN_UP="invited", STET_BEHIND_PROXY="http", HOSTS="127.0.0.1")
try:
    admin = log_in_admin()
    window = open_window(admin)
    codes = [call(admin, "POST", "/invitations", status=201)["code"] for _ in range(APPLICANTS)]
    ann, bo, *rest = [join(f"applicant-{number}", invitation=code) for number, code in enumerate(codes)]
    others = [(token, new_file(token, window, BLOCK) + "/blocks/0") for token in rest]
    file = new_file(bo, window, BLOCK)

    check("logins from many addresses", lambda number: stranger("/login", number))
    check("logins from one address", lambda number: stranger("/login", number, addresses=1), meanwhile=log_in_admin)
    check("joins", lambda number: stranger("/join", number))
    check("uploads with no account", lambda _: request("PUT", f"{file}/blocks/0", BLOCK))
    check("a block that doesn't match", lambda _: request("PUT", f"{file}/blocks/0", BLOCK.upper(), bo))
    check("a block that's sent again", lambda _: request("PUT", f"{file}/blocks/0", BLOCK, bo))
    check("downloads", lambda _: request("GET", file, token=bo))
finally:
    server.kill()
