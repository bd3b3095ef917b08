"""Starts the built program, calls it, and reaches its database."""
import contextlib
import http.client
import json
import os
import secrets
import subprocess
import time

ADMIN_TOKEN = secrets.token_hex(16)
PORT = int(os.environ.get("PORT", 8080))


def call(method, path, body=None, expect=(200, 201, 202), port=PORT, token=ADMIN_TOKEN):
    with contextlib.closing(http.client.HTTPConnection("127.0.0.1", port, timeout=60)) as server:
        headers = {"Authorization": f"Bearer {token}", "Content-Type": "application/json"}
        server.request(method, path, None if body is None else json.dumps(body), headers)
        reply = server.getresponse()
        text = reply.read()
    assert reply.status in expect, (method, path, reply.status, text)
    return json.loads(text, parse_float=str) if text else None


def psql(statements):
    subprocess.run(["psql", os.environ["DATABASE_URL"], "-qc", f"set client_min_messages = error; {statements}"], check=True)


def wait_until(is_done, seconds, pause=0.1):
    deadline = time.monotonic() + seconds
    while not is_done():
        assert time.monotonic() < deadline, "it took too long"
        time.sleep(pause)


@contextlib.contextmanager
def running(port=PORT):
    def is_up():
        assert process.poll() is None, "the server stopped"
        with contextlib.suppress(ConnectionError):
            return call("GET", "/months", port=port)

    settings = {**os.environ, "ADMIN_TOKEN": ADMIN_TOKEN, "PORT": str(port)}
    process = subprocess.Popen([os.environ["PROGRAM"]], env=settings)
    try:
        wait_until(is_up, 60)
        yield process
    finally:
        process.kill()
        process.wait()


@contextlib.contextmanager
def locked(table, mode="access exclusive"):
    """Yields a function that says whether a request is waiting for the table."""
    command = ["psql", os.environ["DATABASE_URL"], "-qAt"]
    with subprocess.Popen(command, stdin=subprocess.PIPE, stdout=subprocess.PIPE, text=True) as session:
        def is_true(statements):
            print(statements, file=session.stdin, flush=True)
            return session.stdout.readline() == "t\n"

        assert is_true(f"begin; lock table {table} in {mode} mode; select true;")
        yield lambda: is_true(f"select count(*) > 0 from pg_locks where relation = '{table}'::regclass and not granted;")
