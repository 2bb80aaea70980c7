"""Runs the built server that PROGRAM names, and calls it. The scripts in test/ and slow/ share this."""
import http.client
import json
import os
import subprocess
import threading
import time
from concurrent.futures import ThreadPoolExecutor

PASSWORD = "a long password"
local = threading.local()  # Each thread has a connection of its own.


class Server:
    """Runs for the length of a `with` block. `boss` is the admin's token."""

    process = None

    def __enter__(self):
        try:
            self.start()
            self.boss = call(None, "POST", "/login", {"name": "boss", "password": PASSWORD})["token"]
        except BaseException:
            self.kill()
            raise
        return self

    def __exit__(self, *_):
        self.kill()

    def start(self):
        settings = {"ADMIN_NAME": "boss", "ADMIN_PASSWORD": PASSWORD}
        self.process = subprocess.Popen(
            [os.environ["PROGRAM"]],
            env=os.environ | settings,
            stdout=subprocess.PIPE,
            stderr=open("server.log", "a"),
        )
        assert self.process.stdout.readline(), "the server didn't start"
        connect()

    def kill(self):
        if self.process:
            self.process.kill()
            self.process.wait()

    def restart(self):
        """Kills the server, and starts it again on the same data."""
        self.kill()
        self.start()

    def stop_cleanly(self):
        self.process.terminate()
        assert self.process.wait(30) == 0, "the server didn't stop cleanly"


def connect(source=None):
    """Gives this thread a new connection, from that address if there's one."""
    port, address = int(os.environ["PORT"]), source and (source, 0)
    local.connection = http.client.HTTPConnection("127.0.0.1", port, source_address=address)


def send(token, method, path, body=None):
    """Returns as soon as the reply's headers have come."""
    if not hasattr(local, "connection"):
        connect()
    headers = {"content-type": "application/json"}
    if token:
        headers["authorization"] = f"Bearer {token}"
    local.connection.request(method, path, body and json.dumps(body), headers)
    return local.connection.getresponse()


def call(token, method, path, body=None, status=200):
    reply = send(token, method, path, body)
    text = reply.read()
    assert reply.status == status, (method, path, reply.status, text[:300])
    return json.loads(text) if text else None


def timed(token, method, path, body=None, status=200):
    began = time.monotonic()
    reply = call(token, method, path, body, status)
    print(f"{time.monotonic() - began:6.2f} s  {method} {path[:70]}")
    return reply


def join(name):
    """Returns the new member, with their `id` and `token`."""
    return call(None, "POST", "/join", {"name": name, "password": PASSWORD})


def in_parallel(count, act):
    with ThreadPoolExecutor(32) as pool:
        return list(pool.map(act, range(count)))
