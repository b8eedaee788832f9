"""Requests on bare sockets, for a load that has to be sent faster than http.client can."""
import json
import os
import socket


def connect(timeout):
    return socket.create_connection(("127.0.0.1", int(os.environ["PORT"])), timeout=timeout)


def request(method, path, body=b"", token="", address="10.0.0.1"):
    """The address only counts on a server that has STET_BEHIND_PROXY."""
    head = f"{method} {path} HTTP/1.1\r\nhost: 127.0.0.1\r\n"
    if address:
        head += f"x-forwarded-for: {address}\r\n"
    if token:
        head += f"authorization: Bearer {token}\r\n"
    if isinstance(body, dict):
        head, body = head + "content-type: application/json\r\n", json.dumps(body).encode()
    return f"{head}content-length: {len(body)}\r\n\r\n".encode() + body
