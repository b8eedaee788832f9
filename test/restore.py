#!/usr/bin/env python3
"""Restores a backup that was made as README.md says, while a filing was replaced."""
import os
import shutil
import time

from helpers.client import KIB, call, declaration, declare, join, log_in_admin, open_window, split
from helpers.server import start

BLOCK_SIZE = 64 * KIB
FILE = b"a" * BLOCK_SIZE + b"b" * BLOCK_SIZE
BLOCKS = split(FILE, BLOCK_SIZE)

server = start()
try:
    admin, ann = log_in_admin(), join("ann")
    declared = declare(ann, open_window(admin), [FILE], BLOCK_SIZE)
    path = f"/filings/{declared['id']}"
    call(ann, "PUT", f"{path}/files/0/blocks/0", BLOCKS[0])

    shutil.copytree("data", "backup", ignore=shutil.ignore_patterns("blocks"))
    call(ann, "POST", f"{path}/replacement", declaration([b"c"], BLOCK_SIZE), 201)
    while os.path.exists(f"data/blocks/{declared['id']}"):
        time.sleep(0.1)
    shutil.copytree("data/blocks", "backup/blocks")

    server.kill()
    server.wait()
    server = start(DATA="backup")
    assert call(ann, "GET", path) == declared, "she isn't asked for the block that the backup lacks"
    assert call(ann, "PUT", f"{path}/files/0/blocks/1", BLOCKS[1])["status"] == "uploading"
    assert call(ann, "PUT", f"{path}/files/0/blocks/0", BLOCKS[0])["status"] == "accepted"
    assert call(admin, "GET", f"{path}/files/0") == FILE
finally:
    server.kill()
