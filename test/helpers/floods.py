"""Keeps requests coming at the built server, as fast as it answers them."""
import contextlib
import itertools
import multiprocessing
import selectors

from .sockets import connect, request


def stranger(path, number, addresses=20_000):
    """A request with a made-up name, from one of that many addresses."""
    source = number % addresses
    body = {"name": f"stranger-{number}", "password": "a long password", "invitation": "made up"}
    return request("POST", path, body, address=f"{11 + source % 100}.{source // 100}.0.1")


def keep_sending(connections, make_request):
    numbers, waiting = itertools.count(), selectors.DefaultSelector()

    def add_connection():
        connection = connect(timeout=30)
        waiting.register(connection, selectors.EVENT_READ)
        with contextlib.suppress(ConnectionError):
            connection.sendall(make_request(next(numbers)))

    for _ in range(connections):
        add_connection()
    while True:
        for key, _ in waiting.select():
            with contextlib.suppress(ConnectionError):
                if key.fileobj.recv(1 << 16):
                    key.fileobj.sendall(make_request(next(numbers)))
                    continue
            waiting.unregister(key.fileobj)
            key.fileobj.close()
            add_connection()


@contextlib.contextmanager
def flood(connections, make_request):
    """Until the block ends, each connection sends `make_request(number)` whenever it's answered."""
    process = multiprocessing.get_context("fork").Process(target=keep_sending, args=(connections, make_request))
    process.start()
    try:
        yield
        assert process.is_alive(), "the flood stopped early"
    finally:
        process.kill()
        process.join()
