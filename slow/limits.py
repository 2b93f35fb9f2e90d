#!/usr/bin/env python3
"""Fills each of an incident's quotas, and ranks large incidents under ignore rules. It takes some
minutes, and needs PROGRAM and PORT to be set. Its arguments, if any, name the cases to run."""
import hashlib
import pathlib
import random
import sys

sys.path.insert(0, str(pathlib.Path(__file__).resolve().parent.parent / "test"))
from support.archives import copies, entry, tar
from support.outages import planted_outage, scattered_files
from support.service import Service
from support.timing import timed


def most_files(service):
    incident = planted_outage(service, servers=2_000, files=1_000)
    service.call("PUT", f"{incident}/servers/extra", {"label": "unknown"}, refusal="over_quota")
    for route in ["servers", "differences", "variants?path=ca.pem"]:
        with timed(route):
            service.call("GET", f"{incident}/{route}")
    service.rank_lines(incident, "")

    # The planted outage is a few hundred files short of the quota, so one server is sent again.
    web1 = f"{incident}/servers/web1"
    service.call("DELETE", web1)
    room = 2_000_000 - service.call("GET", incident)["usage"]["files"]
    files = [entry(f"more/{n}", "") for n in range(room + 1)]
    said = service.call("POST", f"{web1}/files", tar(files), refusal="over_quota")
    assert "2000000 files" in said["message"]
    service.call("GET", f"{web1}/files", refusal="not_found")
    service.call("POST", f"{web1}/files", tar(files[:room]))
    service.call("PUT", f"{web1}/file?path=a", b"1", refusal="over_quota")
    service.call("PUT", f"{web1}/file?path=more/0", b"1")
    assert service.call("GET", incident)["usage"]["files"] == 2_000_000
    service.call("DELETE", incident)


def most_paths(service):
    incident = service.open_incident()
    service.upload_all(incident, 2_000, lambda i: (i % 2, [entry(f"{i}/{n}", f"{i} {n}") for n in range(100)]))
    service.call("POST", f"{incident}/ignores", {"path": "*", "line": "host = *"})
    assert service.explain(incident)["searched_all_pairs"]
    assert service.rank_lines(incident)["has_more"]

    web0 = f"{incident}/servers/web0"
    service.call("DELETE", web0)
    service.call("POST", f"{web0}/files", tar(entry(f"new/{n}", "") for n in range(100)))
    said = service.call("PUT", f"{web0}/file?path=a", b"1", refusal="over_quota")
    assert "200000 files" in said["message"]
    assert service.call("PUT", f"{web0}/file?path=1/0", b"1 0")["files"] == 101


def most_pairs(service):
    noise = [[entry(f"{n}", value) for value in "ab"] for n in range(10_000)]
    incident = service.open_incident()
    service.upload_all(incident, 200, lambda i: (i % 2, [random.choice(pair) for pair in noise]))
    assert not service.explain(incident)["searched_all_pairs"]


def most_scattered(service):
    """Nearly all the files and distinct files that an incident may have, at the longest paths."""
    incident = scattered_files(service, servers=2_000, files=199_800, sharing=10, path_size=1_024)
    service.explain(incident, "limit=100&offset=100000")
    service.rank_lines(incident, "limit=100&offset=1000")
    with timed("differences"):
        service.call("GET", f"{incident}/differences")


def most_bytes(service):
    incident = service.open_incident()
    with timed("upload 1 GiB"):
        for n in range(32):
            service.call("PUT", f"{incident}/servers/web{n % 8}/file?path={n}", b"%031d\n" % n * (1 << 20))
    for server, limit in [("web0", "128 MiB"), ("extra", "1024 MiB")]:
        said = service.call("PUT", f"{incident}/servers/{server}/file?path=a", b"1", refusal="over_quota")
        assert limit in said["message"]
    for n in range(199):
        service.call("POST", f"{incident}/ignores", {"path": "*", "line": f"*host{n} = *"})

    # This matches all of the file named 7.
    service.call("POST", f"{incident}/ignores", {"path": "*", "line": "*07"})
    service.explain(incident)
    [ignored] = service.call("GET", f"{incident}/variants?path=7")["variants"]
    assert ignored["variant"] == hashlib.sha256(b"").hexdigest()
    with timed("delete 1 GiB"):
        for n in range(8):
            service.call("DELETE", f"{incident}/servers/web{n}")
    assert service.call("GET", incident)["usage"]["stored_bytes"] == 0


def a_bundle_in_every_pod(service):
    bundle = "".join(f"{n:064}\n" for n in range(3_400))
    incident = service.open_incident()
    service.upload_all(incident, 300, lambda i: (i % 2, copies([f"pods/{i}-{n}/ca.crt" for n in range(500)], bundle)))
    for line in ["#*", "*hostname*"]:
        service.call("POST", f"{incident}/ignores", {"path": "*", "line": line})
    assert service.call("GET", incident)["usage"]["stored_bytes"] == len(bundle)
    service.explain(incident)
    assert service.rank_lines(incident)["has_more"]


def fifty_rules_that_start_with_a_star(service):
    texts = [f"some_setting_{n} = a value\n" * 2_000 for n in range(10)]
    incident = service.open_incident()
    service.upload_all(incident, 500, lambda i: (i % 2, [entry(f"{n}", f"host = {i}\n{texts[n]}") for n in range(10)]))
    for n in range(50):
        service.call("POST", f"{incident}/ignores", {"path": "*", "line": f"*key{n} =*"})
    service.explain(incident)


def most_lines(service):
    """Nearly 1 GiB, in 35 million lines that are all different."""
    def server(i):
        texts = ["".join(f"some_setting_{k:06} = {i:03} {n:03}\n" for k in range(7_000)) for n in range(10)]
        return i % 2, [entry(f"{n}", text) for n, text in enumerate(texts)]

    incident = service.open_incident()
    service.upload_all(incident, 500, server)
    assert [found["line_count"] for found in service.rank_lines(incident)["explanations"]] == [7_000] * 100
    in_context = service.rank_lines(incident, "limit=100&context=10")
    assert [len(found["lines"][-1]["after"]) for found in in_context["explanations"]] == [10] * 100


def too_many_lines(service):
    """150 million short lines take over 30 s on four cores."""
    text = "".join(f"{n:x}\n" for n in range(3_000_000))
    incident = service.open_incident()
    service.call("PUT", f"{incident}/servers/good", {"label": "healthy"})
    service.call("POST", f"{incident}/servers/good/finish", b"")
    for n in range(50):
        service.call("POST", f"{incident}/servers/web{n}/files?label=failing", tar([entry(f"{n}", f"-{n}\n{text}")]))
    said = service.rank_lines(incident, refusal="unavailable")
    assert "too long" in said["message"]
    assert service.rank_lines(incident, "path=3")["explanations"][0]["line_count"] == 3_000_001


for case in [
    most_files,
    most_paths,
    most_pairs,
    most_scattered,
    most_bytes,
    a_bundle_in_every_pod,
    fifty_rules_that_start_with_a_star,
    most_lines,
    too_many_lines,
]:
    if len(sys.argv) == 1 or case.__name__ in sys.argv:
        print(f"# {case.__name__}")
        with Service() as running:
            case(running)
