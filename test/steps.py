"""Steps for the scripts that try the built server."""
import datetime
import hashlib
import http.client
import json
import os
import subprocess

KIB, MIB = 1 << 10, 1 << 20


def start(**more):
    settings = dict(os.environ, DATA="data", ADMIN_NAME="admin", ADMIN_PASSWORD="admin password", **more)
    process = subprocess.Popen([os.environ["PROGRAM"]], env=settings, stdout=subprocess.PIPE)
    assert process.stdout.readline(), "the server didn't start"
    return process


def call(token, method, path, body=None, status=200):
    headers = {"authorization": f"Bearer {token}"} if token else {}
    if isinstance(body, dict):
        body, headers["content-type"] = json.dumps(body), "application/json"
    connection = http.client.HTTPConnection("127.0.0.1", int(os.environ["PORT"]), timeout=60)
    try:
        connection.request(method, path, body, headers)
        response = connection.getresponse()
        reply = response.read()
    finally:
        connection.close()
    assert response.status == status, (method, path, response.status, reply[:200])
    return json.loads(reply) if "json" in response.getheader("content-type", "") else reply


def join(name):
    return call("", "POST", "/join", {"name": name, "password": "a long password"})["token"]


def log_in_admin():
    return call("", "POST", "/login", {"name": "admin", "password": "admin password"})["token"]


def open_window(admin):
    return call(admin, "POST", "/windows", {
        "title": "Licences",
        "due_on": str(datetime.date.today() + datetime.timedelta(days=7)),
        "policy": {"cap_seconds": 7200, "margin_percent": 25, "slowest_pace": 1000},
    }, 201)["id"]


def split(contents, block_size):
    return [contents[at:at + block_size] for at in range(0, len(contents), block_size)]


def declare(token, window, files, block_size, status=201):
    declared = [
        {
            "name": f"{number:03}" + "م" * 126,
            "size": len(contents),
            "blocks": [hashlib.sha256(block).hexdigest() for block in split(contents, block_size)],
        }
        for number, contents in enumerate(files)
    ]
    declaration = {"block_size": block_size, "files": declared}
    return call(token, "POST", f"/windows/{window}/filings", declaration, status)
