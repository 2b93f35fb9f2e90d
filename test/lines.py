#!/usr/bin/env python3
"""Ranks the lines of an ordinary incident, of one that repeats a file, of one that gives the largest
reply, and of one that's too large."""
import random
from concurrent.futures import ThreadPoolExecutor

from support.archives import copies, entry
from support.service import Service
from support.timing import timed


def ordinary(service):
    """500 servers of 1,000 files, where 20 files of 200 lines differ a little on every server."""
    common = [entry(f"packages/{n}.conf", f"# {n}\n" * 50) for n in range(980)]

    def server(i):
        rng, entries = random.Random(i), []
        for n in range(20):
            lines = [f"setting_{k} = {rng.getrandbits(30) if k < 3 or rng.random() < 0.01 else 1}" for k in range(200)]
            if n == 7:
                lines[150] = "pool = 50" if i % 10 else "pool = 5"
            entries.append(entry(f"app/{n}.conf", "\n".join(lines)))
        return i % 10 == 0, common + entries

    incident = service.open_incident()
    service.upload_all(incident, 500, server)
    with timed() as took:
        report = service.rank_lines(incident)
    assert took.seconds < 5
    best = report["explanations"][0]
    assert (best["path"], best["points_to"], best["score"]) == ("app/7.conf", "failing", 1), best
    assert best["lines"] == [{"text": "pool = 5", "is_cut": False, "number": 151}]
    assert service.call("GET", best["representatives"]["failing"]["download"]).split(b"\n")[150] == b"pool = 5"
    assert len(report["explanations"]) == 100 and report["has_more"]
    with ThreadPoolExecutor(4) as pool:
        assert list(pool.map(service.rank_lines, [incident] * 4)) == [report] * 4

    with timed() as took:
        in_context = service.rank_lines(incident, "limit=100&context=10")
    assert took.seconds < 5
    for found in in_context["explanations"]:
        download = service.call("GET", found["representatives"][found["points_to"]]["download"])
        file = [{"text": text, "is_cut": False, "number": at + 1} for at, text in enumerate(download.decode().split("\n"))]
        for line in found["lines"]:
            assert line.pop("before") == file[: line["number"] - 1][-10:]
            assert line.pop("after") == file[line["number"] :][:10]
    assert in_context == report


def repeated(service):
    """One text is repeated to 4 GB. Reading it for each path would take far longer than this allows."""
    text = "".join(f"{n:019}\n" for n in range(30_000))
    incident = service.open_incident()
    service.upload_all(incident, 34, lambda i: (i % 2, copies([f"{i}/{n}" for n in range(200)], text)))
    with timed() as took:
        report = service.rank_lines(incident)
    assert took.seconds < 5
    assert [found["line_count"] for found in report["explanations"]] == [30_000] * 100


def largest_reply(service):
    """100 entries of 20 lines, each with 20 neighbors that are cut, and take six bytes a character in JSON."""
    text = "".join("\x01" * 2_100 + f"{n}\n" for n in range(40))
    lines = text.splitlines(keepends=True)
    paths = [f"{n}" for n in range(100)]
    incident = service.open_incident()
    service.upload_all(incident, 2, lambda i: (i, copies(paths, text if i else "".join(lines[:10] + lines[30:]))))
    report = service.rank_lines(incident, "limit=100&context=10")
    shown = [line for found in report["explanations"] for line in found["lines"]]
    assert [near["text"] for line in shown for near in line["before"] + line["after"]] == ["\x01" * 500] * 40_000

    # Writing such a reply takes about as long as a request may hold its core.
    with ThreadPoolExecutor(8) as pool:
        assert all(pool.map(lambda _: service.rank_lines(incident, "limit=100&context=10") == report, range(8)))


def too_large(service):
    """Ten million different lines at one path need more than a request's memory."""
    incident = service.open_incident()

    def server(i):
        numbers = "".join(f"{n}\n" for n in range(i, 10_000_000, 4))
        return i % 2, [entry("huge.log", numbers), entry("app.conf", "pool = 5" if i % 2 else "")]

    service.upload_all(incident, 4, server)
    service.rank_lines(incident, "", refusal="over_memory")

    # The service is still up, and both of README.md's ways around the limit work.
    narrowed = service.rank_lines(incident, "path=app.conf")
    assert narrowed["explanations"][0]["lines"][0]["text"] == "pool = 5"
    service.call("POST", f"{incident}/ignores", {"path": "huge.log", "line": "*"})
    assert service.rank_lines(incident) == narrowed


with Service() as running:
    for case in [ordinary, repeated, largest_reply, too_large]:
        case(running)
