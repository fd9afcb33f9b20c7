"""Starts the built program on the script's empty database, and calls it."""
import collections
import contextlib
import json
import os
import secrets
import subprocess
import threading
import time
import urllib.error
import urllib.request
from concurrent.futures import ThreadPoolExecutor

DIRECTOR = secrets.token_hex(16)

Timed = collections.namedtuple("Timed", "reply seconds")


class Server:
    def __init__(self, port):
        self.url = f"http://127.0.0.1:{port}"

    def call(self, method, path, body=None, token=DIRECTOR):
        """Returns the reply's status and its JSON."""
        request = urllib.request.Request(
            self.url + path,
            method=method,
            data=None if body is None else json.dumps(body).encode(),
            headers={"authorization": f"Bearer {token}", "content-type": "application/json"},
        )
        try:
            reply = urllib.request.urlopen(request, timeout=150)
        except urllib.error.HTTPError as refusal:
            reply = refusal
        with reply:
            return reply.status, json.loads(reply.read() or "null")

    def expect(self, status, method, path, body=None):
        got, reply = self.call(method, path, body)
        assert got == status, (method, path, got, str(reply)[:300])
        return reply

    def timed(self, status, method, path, body=None):
        """Like `expect`, but it also prints and returns how long the call took."""
        began = time.time()
        reply = self.expect(status, method, path, body)
        seconds = time.time() - began
        print(f"{seconds:5.2f}s {status} {method} {path[:60]} {str(body)[:40]}")
        return Timed(reply, seconds)

    def new_context(self, **fields):
        """Returns its number."""
        sheet = {"trench": 1, "description": "Silt", **fields}
        return self.expect(201, "POST", "/contexts", sheet)["number"]

    def all_items(self, path):
        """Reads a list to its end. The path has to have a query already."""
        page = self.expect(200, "GET", path)
        items = page["items"]
        while page.get("next"):
            page = self.expect(200, "GET", f"{path}&after={page['next']}")
            items += page["items"]
        return items

    def wait_until_ready(self):
        for _ in range(300):
            with contextlib.suppress(OSError):
                return urllib.request.urlopen(self.url + "/healthz", timeout=5).close()
            time.sleep(0.1)
        raise SystemExit("the server didn't start")


@contextlib.contextmanager
def serving(copy=0, admin_token=DIRECTOR):
    port = int(os.environ["PORT"]) + copy
    settings = dict(os.environ, PORT=str(port), ADMIN_TOKEN=admin_token)
    with open(f"server{copy}.log", "w+") as log:
        process = subprocess.Popen([os.environ["PROGRAM"]], env=settings, stdout=log, stderr=log)
        try:
            server = Server(port)
            server.wait_until_ready()
            yield server
        except BaseException:
            log.seek(0)
            print(*[line for line in log if "audit:" not in line][-20:], sep="")
            raise
        finally:
            process.terminate()
            process.wait()


@contextlib.contextmanager
def meanwhile(diggers, pause):
    """Each digger is a generator that yields after each save. They work until the block ends."""
    stop = threading.Event()

    def work(digger):
        for _ in digger:
            if stop.wait(pause):
                return

    with ThreadPoolExecutor(len(diggers) + 1) as pool:
        working = [pool.submit(work, digger) for digger in diggers]
        try:
            yield
        finally:
            stop.set()
    for digger in working:
        digger.result()


def sql(statements):
    """Returns the rows of the last statement, as tuples of integers."""
    command = ["psql", os.environ["DATABASE_URL"], "-XAtq", "-v", "ON_ERROR_STOP=1", "-c", statements]
    lines = subprocess.run(command, check=True, stdout=subprocess.PIPE, text=True).stdout.split()
    return [tuple(map(int, line.split("|"))) for line in lines]
