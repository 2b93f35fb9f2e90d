"""Starts the built server that PROGRAM names on PORT, and calls it."""
import contextlib
import json
import os
import random
import subprocess
import tarfile
import tempfile
import time
import urllib.error
import urllib.request
from concurrent.futures import ThreadPoolExecutor

MAX_UPLOAD = 40 << 20


class Service:
    token = ""

    def __init__(self, memory=None):
        self.settings = {"STET_MEMORY": memory} if memory else {}

    def __enter__(self):
        self.data = tempfile.TemporaryDirectory()
        self.start()
        self.token = self.call("POST", "/join", {"name": "ann", "password": "a long password"})["token"]
        return self

    def __exit__(self, *_):
        self.kill()
        self.data.cleanup()

    def start(self):
        settings = {**os.environ, **self.settings, "DATA": self.data.name}
        self.process = subprocess.Popen([os.environ["PROGRAM"]], env=settings, stdout=subprocess.PIPE)
        assert self.process.stdout.readline().startswith(b"ready")

    def kill(self):
        self.process.kill()
        self.process.wait()

    def restart(self):
        self.kill()
        self.start()

    def send(self, method, path, body):
        headers = {"Authorization": f"Bearer {self.token}"} if self.token else {}
        if isinstance(body, dict):
            body, headers["Content-Type"] = json.dumps(body).encode(), "application/json"
        url = f"http://127.0.0.1:{os.environ['PORT']}{path}"
        return urllib.request.urlopen(urllib.request.Request(url, body, headers, method=method), timeout=120)

    def has_room_for(self, method, path, body):
        """Makes a write, and returns whether it was accepted. It may only be refused for lack of memory."""
        try:
            self.send(method, path, body).close()
            return True
        except urllib.error.HTTPError as error:
            # The server library says "unsure" if a write runs out of memory once it has begun.
            said = json.load(error)
            is_unsure = said["error"] == "unsure" and "memory" in said["message"]
            assert error.code in (503, 507) or is_unsure, (method, path, error.code, said)
            return False

    def call(self, method, path, body=None, refusal=None):
        try:
            reply = self.send(method, path, body)
        except urllib.error.HTTPError as error:
            said = json.load(error)
            assert said["error"] == refusal, (method, path, error.code, said)
            return said
        assert refusal is None, (method, path, "wasn't refused")
        return json.load(reply) if "json" in reply.headers.get("Content-Type", "") else reply.read()

    def open_incident(self):
        return "/incidents/" + self.call("POST", "/incidents", {"title": "Outage"})["id"]

    def upload_all(self, incident, count, server):
        """`server(i)` returns whether that server is failing, and its archive's entries."""
        def upload(i):
            is_failing, entries = server(i)
            label = "failing" if is_failing else "healthy"
            self.call("POST", f"{incident}/servers/web{i}/files?label={label}&finish=true", tar(entries))

        with timed(f"upload {count} servers"), ThreadPoolExecutor(16) as pool:
            list(pool.map(upload, range(count)))

    def explain(self, incident):
        with timed("rank"):
            return self.call("GET", f"{incident}/explanations?limit=100")

    def rank_lines(self, incident):
        with timed("rank lines"):
            return self.call("GET", f"{incident}/lines?limit=100")

    def rank_lines_in_context(self, incident):
        with timed("rank lines in context"):
            return self.call("GET", f"{incident}/lines?limit=100&context=10")


@contextlib.contextmanager
def timed(what):
    start = time.monotonic()
    yield
    print(f"{what}: {time.monotonic() - start:.1f} s", flush=True)


def entry(path, text):
    header, content = tarfile.TarInfo(path), text.encode()
    header.size = len(content)
    return header.tobuf() + content + bytes(-len(content) % 512)


def copies(paths, text):
    """One text at many paths. Hard links keep the upload small."""
    entries = [entry(paths[0], text)]
    for path in paths[1:]:
        link = tarfile.TarInfo(path)
        link.type, link.linkname = tarfile.LNKTYPE, paths[0]
        entries.append(link.tobuf())
    return entries


def tar(entries):
    return b"".join(entries) + bytes(1024)


def planted_outage(service, servers, files):
    """Servers fail if they have a new TLS setting and no CA bundle, except for web0. Twenty more of
    their files name the host, and a hundred vary at random. Returns the incident's address."""
    settings = "setting = value\n" * 40
    common = [entry(f"packages/{n % 50}/conf.d/{n}.conf", f"# {n}\n") for n in range(files - 122)]
    noise = [[entry(f"noise/{n}", value) for value in "ab"] for n in range(100)]

    def server(i):
        rng = random.Random(i)
        entries = common + [rng.choice(pair) for pair in noise]
        entries += [entry(f"host/{n}.conf", f"host = {i} {n}\n{settings}") for n in range(20)]
        entries += [entry("tls.conf", "old" if i % 2 else "new"), entry("ca.pem", "ca")][: 2 if i % 5 else 1]
        return i % 10 == 0 and i > 0, entries

    incident = service.open_incident()
    service.upload_all(incident, servers, server)
    service.call("POST", f"{incident}/ignores", {"path": "*", "line": "host = *"})
    report = service.explain(incident)
    best = report["pairs"]["explanations"][0]
    assert report["searched_all_pairs"]
    assert [variant["path"] for variant in best["variants"]] == ["ca.pem", "tls.conf"], best
    assert best["failing"]["supporting"] == servers // 10 - 1
    assert best["healthy"]["contradicting_servers"] == ["web0"]

    service.kill()
    with timed("restart"):
        service.start()
    assert service.explain(incident) == report
    return incident


def scattered_files(service, servers, files, holders, path_size=0):
    """Every fourth server fails, because of app.conf. Each other file is on a few that are chosen at random."""
    rng = random.Random(0)
    folders = [[entry("app.conf", "pool = 50\n" if i % 4 else "pool = 5\n")] for i in range(servers)]
    for n in range(files):
        file = entry(f"sites/{n}.conf".ljust(path_size, "x"), f"site = {n}\n")
        for folder in rng.sample(folders, holders):
            folder.append(file)

    incident = service.open_incident()
    service.upload_all(incident, servers, lambda i: (i % 4 == 0, folders[i]))
    for query in ["", "?limit=1"]:
        with timed("rank"):
            best = service.call("GET", f"{incident}/explanations{query}")["singles"]["explanations"][0]
        assert (best["variants"][0]["path"], best["points_to"], best["score"]) == ("app.conf", "failing", 1), best
        counts = [(best[side]["supporting"], best[side]["contradicting"]) for side in ["failing", "healthy"]]
        assert counts == [(servers // 4, 0), (servers - servers // 4, 0)]
    return incident
