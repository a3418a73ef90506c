"""Starts the built program for a script, and calls it."""
import contextlib
import json
import os
import subprocess
import time
import urllib.error
import urllib.request
from decimal import Decimal

TOKEN = "the-admin-token-for-scripts"


def port(replica):
    """A script that runs several servers numbers them from 0."""
    return int(os.environ["PORT"]) + replica


def url(replica):
    return f"http://127.0.0.1:{port(replica)}"


def call(method, path, body=None, replica=0, token=TOKEN):
    """Calls as the admin or the token's account, and returns the reply's JSON. Any refusal is an error."""
    request = urllib.request.Request(
        url(replica) + path,
        method=method,
        data=None if body is None else json.dumps(body).encode(),
        headers={"authorization": f"Bearer {token}", "content-type": "application/json"},
    )
    try:
        with urllib.request.urlopen(request, timeout=330) as reply:
            return json.loads(reply.read() or "null", parse_float=Decimal)
    except urllib.error.HTTPError as refusal:
        raise AssertionError(f"{method} {path}: {refusal.code} {refusal.read()}") from None


def pages(path):
    """Yields the items of all of a list's pages. The path has to have a query."""
    page = call("GET", path)
    yield from page["items"]
    while page.get("next") is not None:
        page = call("GET", f"{path}&after={page['next']}")
        yield from page["items"]


def timed(what, action):
    start = time.monotonic()
    result = action()
    print(f"{what}: {time.monotonic() - start:.2f} s", flush=True)
    return result


def run_sql(statements):
    psql = ["psql", "-q", "-v", "ON_ERROR_STOP=1", os.environ["DATABASE_URL"]]
    subprocess.run(psql, input=statements, text=True, check=True)


@contextlib.contextmanager
def running(replica=0):
    settings = {**os.environ, "ADMIN_TOKEN": TOKEN, "PORT": str(port(replica))}
    program = subprocess.Popen([os.environ["PROGRAM"]], env=settings)
    try:
        deadline = time.monotonic() + 60
        while not is_up(replica):
            assert program.poll() is None and time.monotonic() < deadline, "it didn't start"
            time.sleep(0.1)
        yield program
    finally:
        program.terminate()
        program.wait()


def is_up(replica):
    try:
        urllib.request.urlopen(url(replica) + "/healthz", timeout=5).close()
        return True
    except OSError:
        return False
