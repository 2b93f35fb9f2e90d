"""Starts the built server that PROGRAM names on PORT, and calls it."""
import json
import os
import subprocess
import tempfile
import urllib.error
import urllib.request
from concurrent.futures import ThreadPoolExecutor

from .archives import tar
from .timing import timed

MAX_UPLOAD = 40 << 20


class Service:
    token = ""

    def __init__(self, memory=None):
        self.settings = {"STET_MEMORY": memory} if memory else {}

    def __enter__(self):
        self.data = tempfile.TemporaryDirectory()
        self.start()
        self.token = self.call("POST", "/join", {"name": "ann", "password": "a long password"})["token"]
        return self

    def __exit__(self, *_):
        self.kill()
        self.data.cleanup()

    def start(self):
        settings = {**os.environ, **self.settings, "DATA": self.data.name}
        self.process = subprocess.Popen([os.environ["PROGRAM"]], env=settings, stdout=subprocess.PIPE)
        assert self.process.stdout.readline().startswith(b"ready")

    def kill(self):
        self.process.kill()
        self.process.wait()

    def restart(self):
        self.kill()
        self.start()

    def send(self, method, path, body):
        headers = {"Authorization": f"Bearer {self.token}"} if self.token else {}
        if isinstance(body, dict):
            body, headers["Content-Type"] = json.dumps(body).encode(), "application/json"
        url = f"http://127.0.0.1:{os.environ['PORT']}{path}"
        return urllib.request.urlopen(urllib.request.Request(url, body, headers, method=method), timeout=120)

    def has_room_for(self, method, path, body):
        """Makes a write, and returns whether it was accepted. It may only be refused for lack of memory."""
        try:
            self.send(method, path, body).close()
            return True
        except urllib.error.HTTPError as error:
            # The server library says "unsure" if a write runs out of memory once it has begun.
            said = json.load(error)
            is_unsure = said["error"] == "unsure" and "memory" in said["message"]
            assert error.code in (503, 507) or is_unsure, (method, path, error.code, said)
            return False

    def call(self, method, path, body=None, refusal=None):
        try:
            reply = self.send(method, path, body)
        except urllib.error.HTTPError as error:
            said = json.load(error)
            assert said["error"] == refusal, (method, path, error.code, said)
            return said
        assert refusal is None, (method, path, "wasn't refused")
        return json.load(reply) if "json" in reply.headers.get("Content-Type", "") else reply.read()

    def open_incident(self):
        return "/incidents/" + self.call("POST", "/incidents", {"title": "Outage"})["id"]

    def upload_all(self, incident, count, server):
        """`server(i)` returns whether that server is failing, and its archive's entries."""
        def upload(i):
            is_failing, entries = server(i)
            label = "failing" if is_failing else "healthy"
            self.call("POST", f"{incident}/servers/web{i}/files?label={label}&finish=true", tar(entries))

        with timed(f"upload {count} servers"), ThreadPoolExecutor(16) as pool:
            list(pool.map(upload, range(count)))

    def explain(self, incident, query="limit=100"):
        with timed(f"explanations?{query}"):
            return self.call("GET", f"{incident}/explanations?{query}")

    def rank_lines(self, incident, query="limit=100", refusal=None):
        with timed(f"lines?{query}"):
            return self.call("GET", f"{incident}/lines?{query}", refusal=refusal)
