#!/usr/bin/env python3
"""Checks that neither strangers nor the accounts that README.md allows can take every upload slot."""
import pathlib
import time

from helpers.client import begin, finish, invite_all, log_in_admin, new_file, open_window
from helpers.floods import flood, stranger
from helpers.server import BEHIND_PROXY, server_for_load
from helpers.sockets import request

BLOCK = b"a" * 400

# That's enough memory for eight accounts, counting the admin's, and it gives 384 slots.
MEMORY_MIB, SLOTS = 128, 384


def check(what, make_request, meanwhile=lambda: None):
    """Ann's uploads are taken during this flood, while the others stall all that they may."""
    stalled = [begin(token, "PUT", path, BLOCK, held_back=1) for token, path in others[:1] * (SLOTS // 2)]
    time.sleep(0.3)
    stalled += [begin(token, "PUT", path, BLOCK, held_back=1) for token, path in others * 8]
    with flood(SLOTS, make_request):
        time.sleep(1.5)
        path = new_file(ann, window, BLOCK) + "/blocks/0"
        for upload in [begin(ann, "PUT", path, BLOCK, held_back=1) for _ in range(8)]:
            assert b'"accepted"' in finish(upload, BLOCK[-1:])
        meanwhile()
    for connection in stalled:
        connection.close()
    time.sleep(0.5)
    assert b"of Config.max_long_running" not in pathlib.Path("log").read_bytes(), f"{what} took every slot"


with server_for_load(MEMORY_MIB, open("log", "wb"), **BEHIND_PROXY):
    admin = log_in_admin()
    window = open_window(admin)
    ann, bo, *rest = invite_all(admin, MEMORY_MIB)
    others = [(token, new_file(token, window, BLOCK) + "/blocks/0") for token in rest]
    file = new_file(bo, window, BLOCK)

    check("logins from many addresses", lambda number: stranger("/login", number))
    check("logins from one address", lambda number: stranger("/login", number, addresses=1), meanwhile=log_in_admin)
    check("joins", lambda number: stranger("/join", number))
    check("uploads with no account", lambda _: request("PUT", f"{file}/blocks/0", BLOCK))
    check("a block that doesn't match", lambda _: request("PUT", f"{file}/blocks/0", BLOCK.upper(), bo))
    check("a block that's sent again", lambda _: request("PUT", f"{file}/blocks/0", BLOCK, bo))
    check("downloads", lambda _: request("GET", file, token=bo))
