"""What applicants and staff ask of the built server."""
import datetime
import hashlib
import http.client
import json
import os
import socket

KIB, MIB = 1 << 10, 1 << 20


def call(token, method, path, body=None, status=200):
    headers = {"authorization": f"Bearer {token}"} if token else {}
    if isinstance(body, dict):
        body, headers["content-type"] = json.dumps(body), "application/json"
    connection = http.client.HTTPConnection("127.0.0.1", int(os.environ["PORT"]), timeout=60)
    try:
        connection.request(method, path, body, headers)
        response = connection.getresponse()
        reply = response.read()
    finally:
        connection.close()
    assert response.status == status, (method, path, response.status, reply[:200])
    return json.loads(reply) if "json" in response.getheader("content-type", "") else reply


def join(name, **more):
    return call("", "POST", "/join", {"name": name, "password": "a long password", **more})["token"]


def log_in_admin():
    return call("", "POST", "/login", {"name": "admin", "password": "admin password"})["token"]


def invite_all(admin, memory_mib):
    """Signs up every applicant that README.md allows: one for each 16 MiB, less the admin's."""
    codes = [call(admin, "POST", "/invitations", status=201)["code"] for _ in range(memory_mib // 16 - 1)]
    return [join(f"applicant-{number}", invitation=code) for number, code in enumerate(codes)]


def open_window(admin, **more):
    return call(admin, "POST", "/windows", {
        "title": "Licences",
        "due_on": str(datetime.date.today() + datetime.timedelta(days=7)),
        "policy": {"cap_seconds": 7200, "margin_percent": 25, "slowest_pace": 1000},
        **more,
    }, 201)["id"]


def split(contents, block_size):
    return [contents[at:at + block_size] for at in range(0, len(contents), block_size)]


def declaration(files, block_size):
    declared = [
        {
            "name": f"{number:03}" + "م" * 126,
            "size": len(contents),
            "blocks": [hashlib.sha256(block).hexdigest() for block in split(contents, block_size)],
        }
        for number, contents in enumerate(files)
    ]
    return {"block_size": block_size, "files": declared}


def declare(token, window, files, block_size, status=201):
    return call(token, "POST", f"/windows/{window}/filings", declaration(files, block_size), status)


def begin(token, method, path, body=b"", held_back=0):
    """Sends a request but for its last bytes, and returns the connection."""
    connection = http.client.HTTPConnection("127.0.0.1", int(os.environ["PORT"]), timeout=30)
    connection.connect()

    # Otherwise the system would take most of a download off the server's hands.
    connection.sock.setsockopt(socket.SOL_SOCKET, socket.SO_RCVBUF, 64 << 10)
    headers = {"authorization": f"Bearer {token}", "content-length": str(len(body))}
    connection.request(method, path, body[:len(body) - held_back], headers)
    return connection


def finish(connection, rest=b""):
    """Sends the rest of a request, and returns the reply, which has to be a success."""
    connection.send(rest)
    response = connection.getresponse()
    assert response.status == 200, (response.status, response.read(200))
    reply = response.read()
    connection.close()
    return reply


def new_file(token, window, contents):
    return "/filings/" + declare(token, window, [contents], 8 * MIB)["id"] + "/files/0"
