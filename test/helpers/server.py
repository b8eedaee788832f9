"""Starts the built server."""
import contextlib
import os
import resource
import subprocess
import tempfile

# With these settings, the server takes a request's address from its x-forwarded-for header.
BEHIND_PROXY = {"STET_BEHIND_PROXY": "http", "HOSTS": "127.0.0.1"}


def start(log=None, **more):
    settings = dict(os.environ, DATA="data", ADMIN_NAME="admin", ADMIN_PASSWORD="admin password") | more
    process = subprocess.Popen([os.environ["PROGRAM"]], env=settings, stdout=subprocess.PIPE, stderr=log)
    assert process.stdout.readline(), "the server didn't start"
    return process


@contextlib.contextmanager
def server_for_load(memory_mib, log=subprocess.DEVNULL, **more):
    """Runs a server on empty data, by invitation unless `more` says otherwise.

    Both it and this script may then open as many files as the machine allows.
    """
    _, most_files = resource.getrlimit(resource.RLIMIT_NOFILE)
    resource.setrlimit(resource.RLIMIT_NOFILE, (most_files, most_files))
    with tempfile.TemporaryDirectory() as folder:
        process = start(log, **{"DATA": folder, "STET_MEMORY": f"{memory_mib}M", "SIGN_UP": "invited"} | more)
        try:
            yield
        finally:
            process.kill()
            process.wait()
