"""Steps for a rush of first blocks, on a server with all the accounts that README.md allows."""
import collections
import contextlib
import hashlib
import http.client
import os
from concurrent.futures import ThreadPoolExecutor

from .client import KIB, begin, call
from .sockets import connect, request

BLOCK = b"a" * 64 * KIB


def declare_checksums(token, window, block_size, files):
    """Declares a file of whole blocks for each list of checksums. Returns the token and the path."""
    declared = [
        {"name": f"{number:0255}", "size": len(checksums) * block_size, "blocks": checksums}
        for number, checksums in enumerate(files)
    ]
    declaration = {"block_size": block_size, "files": declared}
    return token, "/filings/" + call(token, "POST", f"/windows/{window}/filings", declaration, 201)["id"]


def declare_largest(applicants, window, each):
    """Gives each applicant that many filings, with the most files and blocks and the longest names.

    The first block is BLOCK. The others are never sent, and no two of them have the same checksum.
    """
    def files():
        checksums = [hashlib.sha256(BLOCK).hexdigest()] + os.urandom(32 * 4095).hex(" ", 32).split()
        return [checksums[:3997]] + [[checksum] for checksum in checksums[3997:]]

    return [declare_checksums(token, window, len(BLOCK), files()) for token in applicants for _ in range(each)]


def accepted_file(token, window, count, block=BLOCK):
    _, path = declare_checksums(token, window, len(block), [[hashlib.sha256(block).hexdigest()] * count])
    with ThreadPoolExecutor(8) as pool:
        list(pool.map(lambda index: call(token, "PUT", f"{path}/files/0/blocks/{index}", block), range(count)))
    return f"{path}/files/0"


@contextlib.contextmanager
def stall(count, token, method, path, body=b""):
    """Until the block ends, each request waits for its last byte to be sent, or its reply to be read."""
    stalled = [begin(token, method, path, body, held_back=1) for _ in range(count)]
    yield
    for connection in stalled:
        connection.close()


def send_first_block(connection, filing):
    token, path = filing
    with contextlib.suppress(ConnectionError):
        connection.sendall(request("PUT", f"{path}/files/0/blocks/0", BLOCK, token))
    return connection


def status_on(connection):
    with connection, contextlib.suppress(ConnectionError):
        response = http.client.HTTPResponse(connection)
        response.begin()
        return response.status
    return "no reply"


def send_together(filings):
    """Sends each filing's first block once, all at the same time, and counts the replies."""
    connections = [connect(timeout=60) for _ in filings]
    return collections.Counter(map(status_on, list(map(send_first_block, connections, filings))))


def send_in_turns(filings, at_once):
    with ThreadPoolExecutor(at_once) as pool:
        return collections.Counter(pool.map(lambda filing: status_on(send_first_block(connect(timeout=60), filing)), filings))
