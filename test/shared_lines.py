#!/usr/bin/env python3
"""Ranks lines that many different contents of one path share."""
import itertools
import random

from support.archives import entry
from support.outages import expect_perfect
from support.service import Service


def expect_bad_first(report, servers, number):
    best = report["explanations"][0]
    expect_perfect(best, failing=servers // 10, healthy=servers - servers // 10)
    assert (best["line_count"], best["lines"]) == (1, [{"text": "bad", "is_cut": False, "number": number}]), best


def a_long_blocklist(service):
    addresses = "".join(f"10.{n >> 16}.{n >> 8 & 255}.{n & 255}\n" for n in range(130_000))

    def server(i):
        return i % 10 == 0, [entry("blocklist.txt", f"# web{i}\n{addresses}" + ("" if i % 10 else "bad\n"))]

    incident = service.open_incident()
    service.upload_all(incident, 520, server)
    for query in ["", "path=blocklist.txt&limit=1"]:
        expect_bad_first(service.rank_lines(incident, query), servers=520, number=130_002)


def shared_in_any_way(service, seed):
    """The memory follows the number of different lines, whichever servers have each."""
    rng = random.Random(seed)
    servers, lines = 10 * rng.randint(110, 200), [f"{n}\n" for n in range(15_000)]
    share = rng.choice([50, 90, 100])
    is_kept = bytes(byte < 256 * share // 100 for byte in range(256))

    def server(i):
        own = itertools.compress(lines, random.Random(i).randbytes(len(lines)).translate(is_kept))
        return i % 10 == 0, [entry("list", ("" if i % 10 else "bad\n") + f"# web{i}\n" + "".join(own))]

    incident = service.open_incident()
    service.upload_all(incident, servers, server)
    expect_bad_first(service.rank_lines(incident, ""), servers, number=1)


with Service() as running:
    a_long_blocklist(running)

for drawn in range(3):
    with Service(memory="256M") as running:
        shared_in_any_way(running, drawn)
