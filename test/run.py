#!/usr/bin/env python3
"""Tries the built server with real sockets and files, at the largest sizes that it allows."""
import os
import pathlib
import random
import subprocess
from concurrent.futures import ThreadPoolExecutor

from helpers.client import KIB, MIB, call, declaration, declare, join, log_in_admin, open_window, split
from helpers.server import start


def upload(token, window, files, block_size):
    path = "/filings/" + declare(token, window, files, block_size)["id"]
    blocks = [
        (f"{path}/files/{number}/blocks/{index}", block)
        for number, contents in enumerate(files)
        for index, block in enumerate(split(contents, block_size))
    ]
    with ThreadPoolExecutor(8) as pool:
        list(pool.map(lambda block: call(token, "PUT", *block), blocks))
    return path


# An empty SIGN_UP is a mistake, and mustn't let anyone in.
refused = subprocess.run([os.environ["PROGRAM"]], env=dict(os.environ, DATA="data", SIGN_UP=""), capture_output=True, timeout=30)
assert refused.returncode == 2 and b"open or invited" in refused.stderr and not os.path.exists("data")

server = start()
try:
    admin, ann = log_in_admin(), join("ann")
    window = open_window(admin, due_on="2200-11-01")

    # One filing has the largest blocks, and the other has the most files and blocks.
    source = random.Random(1)
    large = [source.randbytes(3 * 8 * MIB + 1)]
    many = [source.randbytes(blocks * 64 * KIB) for blocks in [3997] + [1] * 99]
    filings = [(upload(ann, window, large, 8 * MIB), large), (upload(ann, window, many, 64 * KIB), many)]
    declare(ann, window, many[:-1] + [many[-1] + b"one block too many"], 64 * KIB, 400)

    # A bid with the largest blocks is superseded by one with the most.
    tender = open_window(admin, due_on="2200-11-01", sealed=True)
    bid = upload(ann, tender, large, 8 * MIB)
    call(ann, "POST", f"{bid}/replacement", declaration(many, 64 * KIB), 201)

    # Both windows get the longest title and the latest due date.
    title = "\U0001f4c4" * 200
    for corrected in [window, tender]:
        closing = call(admin, "PATCH", f"/windows/{corrected}", {"title": title, "due_on": "2200-12-31"})["closing"]

    server.kill()
    server.wait()
    server = start()
    assert len(call(admin, "GET", f"/windows/{window}/accepted")["items"]) == 2
    for path, files in filings:
        receipt = call(ann, "GET", f"{path}/receipt")
        assert len(receipt["declaration"]["files"]) == len(files) and receipt["window_title"] == "Licences"
        for number, contents in enumerate(files):
            assert call(admin, "GET", f"{path}/files/{number}") == contents

    register = call(admin, "GET", f"/windows/{tender}/filings")["items"]
    assert [entry["status"] for entry in register] == ["superseded", "uploading"]
    assert register[1]["closing"] == closing and call(ann, "GET", f"/windows/{tender}")["title"] == title
    assert call(ann, "GET", f"{bid}/files/0") == large[0]
    assert call(admin, "GET", f"{bid}/files/0", status=403)["error"] == "sealed"
    assert declare(ann, tender, many, 64 * KIB, 409)["error"] == "already_filed"

    # A block that the disk has damaged isn't sent, and sending it again repairs it.
    path = filings[0][0]
    pathlib.Path("data/blocks", path.split("/")[-1], "0").write_bytes(bytes(8 * MIB))
    call(admin, "GET", f"{path}/files/0", status=500)
    call(ann, "PUT", f"{path}/files/0/blocks/0", large[0][:8 * MIB])
    assert call(admin, "GET", f"{path}/files/0") == large[0]

    server.terminate()
    assert server.wait(30) == 0, "the server didn't stop cleanly"
finally:
    server.kill()
