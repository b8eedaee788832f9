"""Steps for a rush of first blocks, on a server with all the accounts that README.md allows."""
import collections
import contextlib
import hashlib
import http.client
import os
import resource
import socket
import subprocess
import tempfile
from concurrent.futures import ThreadPoolExecutor

from .floods import request
from .client import KIB, begin, call, join, start

BLOCK = b"a" * 64 * KIB


@contextlib.contextmanager
def server(memory_mib, log=subprocess.DEVNULL):
    _, most_files = resource.getrlimit(resource.RLIMIT_NOFILE)
    resource.setrlimit(resource.RLIMIT_NOFILE, (most_files, most_files))
    with tempfile.TemporaryDirectory() as folder:
        process = start(log, DATA=folder, STET_MEMORY=f"{memory_mib}M", SIGN_UP="invited")
        try:
            yield
        finally:
            process.kill()
            process.wait()


def invite_all(admin, memory_mib):
    """There's one account for each 16 MiB, and the admin has one of them."""
    codes = [call(admin, "POST", "/invitations", status=201)["code"] for _ in range(memory_mib // 16 - 1)]
    return [join(f"applicant-{number}", invitation=code) for number, code in enumerate(codes)]


def declare_copies(token, window, counts, block=BLOCK):
    """Declares a file for each count, with that many copies of the block."""
    checksum = hashlib.sha256(block).hexdigest()
    files = [
        {"name": f"{number:0255}", "size": count * len(block), "blocks": [checksum] * count}
        for number, count in enumerate(counts)
    ]
    declaration = {"block_size": len(block), "files": files}
    return token, "/filings/" + call(token, "POST", f"/windows/{window}/filings", declaration, 201)["id"]


def declare_largest(applicants, window, each):
    return [declare_copies(token, window, [3997] + [1] * 99) for token in applicants for _ in range(each)]


def accepted_file(token, window, count, block=BLOCK):
    _, path = declare_copies(token, window, [count], block)
    with ThreadPoolExecutor(8) as pool:
        list(pool.map(lambda index: call(token, "PUT", f"{path}/files/0/blocks/{index}", block), range(count)))
    return f"{path}/files/0"


@contextlib.contextmanager
def stall(count, token, method, path, body=b""):
    """Until the block ends, each request waits for its last byte to be sent, or its reply to be read."""
    stalled = [begin(token, method, path, body, held_back=1) for _ in range(count)]
    yield
    for connection in stalled:
        connection.close()


def connect():
    return socket.create_connection(("127.0.0.1", int(os.environ["PORT"])), timeout=60)


def send_first_block(connection, filing):
    token, path = filing
    with contextlib.suppress(ConnectionError):
        connection.sendall(request("PUT", f"{path}/files/0/blocks/0", BLOCK, token))
    return connection


def status_on(connection):
    with connection, contextlib.suppress(ConnectionError):
        response = http.client.HTTPResponse(connection)
        response.begin()
        return response.status
    return "no reply"


def send_together(filings):
    """Sends each filing's first block once, all at the same time, and counts the replies."""
    connections = [connect() for _ in filings]
    return collections.Counter(map(status_on, list(map(send_first_block, connections, filings))))


def send_in_turns(filings, at_once):
    with ThreadPoolExecutor(at_once) as pool:
        return collections.Counter(pool.map(lambda filing: status_on(send_first_block(connect(), filing)), filings))
