#!/usr/bin/env python3
"""Tries the built server with real sockets and files, at the largest sizes that it allows."""
import datetime
import hashlib
import http.client
import json
import os
import pathlib
import random
import subprocess
from concurrent.futures import ThreadPoolExecutor

KIB, MIB = 1 << 10, 1 << 20


def start():
    settings = dict(os.environ, DATA="data", ADMIN_NAME="admin", ADMIN_PASSWORD="admin password")
    process = subprocess.Popen([os.environ["PROGRAM"]], env=settings, stdout=subprocess.PIPE)
    assert process.stdout.readline(), "the server didn't start"
    return process


def call(token, method, path, body=None, status=200):
    headers = {"authorization": f"Bearer {token}"} if token else {}
    if isinstance(body, dict):
        body, headers["content-type"] = json.dumps(body), "application/json"
    connection = http.client.HTTPConnection("127.0.0.1", int(os.environ["PORT"]), timeout=60)
    try:
        connection.request(method, path, body, headers)
        response = connection.getresponse()
        reply = response.read()
    finally:
        connection.close()
    assert response.status == status, (method, path, response.status, reply[:200])
    return json.loads(reply) if "json" in response.getheader("content-type", "") else reply


def split(contents, block_size):
    return [contents[at:at + block_size] for at in range(0, len(contents), block_size)]


def declare(token, window, files, block_size, status=201):
    declared = [
        {
            "name": f"{number:03}" + "م" * 126,
            "size": len(contents),
            "blocks": [hashlib.sha256(block).hexdigest() for block in split(contents, block_size)],
        }
        for number, contents in enumerate(files)
    ]
    declaration = {"block_size": block_size, "files": declared}
    return call(token, "POST", f"/windows/{window}/filings", declaration, status)


def upload(token, window, files, block_size):
    path = "/filings/" + declare(token, window, files, block_size)["id"]
    blocks = [
        (f"{path}/files/{number}/blocks/{index}", block)
        for number, contents in enumerate(files)
        for index, block in enumerate(split(contents, block_size))
    ]
    with ThreadPoolExecutor(8) as pool:
        list(pool.map(lambda block: call(token, "PUT", *block), blocks))
    return path


server = start()
try:
    admin = call("", "POST", "/login", {"name": "admin", "password": "admin password"})["token"]
    ann = call("", "POST", "/join", {"name": "ann", "password": "a long password"})["token"]
    window = call(admin, "POST", "/windows", {
        "title": "Licences",
        "due_on": str(datetime.date.today() + datetime.timedelta(days=7)),
        "policy": {"cap_seconds": 7200, "margin_percent": 25, "slowest_pace": 1000},
    }, 201)["id"]

    # One filing has the largest blocks, and the other has the most files and blocks.
    source = random.Random(1)
    large = [source.randbytes(3 * 8 * MIB + 1)]
    many = [source.randbytes(blocks * 64 * KIB) for blocks in [3997] + [1] * 99]
    filings = [(upload(ann, window, large, 8 * MIB), large), (upload(ann, window, many, 64 * KIB), many)]
    declare(ann, window, many[:-1] + [many[-1] + b"one block too many"], 64 * KIB, 400)

    server.kill()
    server.wait()
    server = start()
    assert len(call(admin, "GET", f"/windows/{window}/accepted")["items"]) == 2
    for path, files in filings:
        assert len(call(ann, "GET", f"{path}/receipt")["declaration"]["files"]) == len(files)
        for number, contents in enumerate(files):
            assert call(admin, "GET", f"{path}/files/{number}") == contents

    # A block that the disk has damaged isn't sent, and sending it again repairs it.
    path = filings[0][0]
    pathlib.Path("data/blocks", path.split("/")[-1], "0").write_bytes(bytes(8 * MIB))
    call(admin, "GET", f"{path}/files/0", status=500)
    call(ann, "PUT", f"{path}/files/0/blocks/0", large[0][:8 * MIB])
    assert call(admin, "GET", f"{path}/files/0") == large[0]

    server.terminate()
    assert server.wait(30) == 0, "the server didn't stop cleanly"
finally:
    server.kill()
