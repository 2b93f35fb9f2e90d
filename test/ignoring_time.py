#!/usr/bin/env python3
"""Ignore rules mustn't keep an ordinary incident from being ranked."""
import random
import string
import tarfile
import time

from support.harness import Service, entry


def copies(paths, text):
    """One text at many paths. Hard links keep the upload small."""
    entries = [entry(paths[0], text)]
    for path in paths[1:]:
        link = tarfile.TarInfo(path)
        link.type, link.linkname = tarfile.LNKTYPE, paths[0]
        entries.append(link.tobuf())
    return entries


def a_bundle_in_every_pod(service):
    bundle = "".join(f"{n:064}\n" for n in range(3_400))
    incident = service.open_incident()
    service.upload_all(incident, 300, lambda i: (i % 2, copies([f"pods/{i}-{n}/ca.crt" for n in range(500)], bundle)))
    for line in ["#*", "*hostname*"]:
        service.call("POST", f"{incident}/ignores", {"path": "*", "line": line})
    assert service.call("GET", incident)["usage"]["stored_bytes"] == len(bundle)
    service.explain(incident)


def fifty_rules_that_start_with_a_star(service):
    texts = [f"some_setting_{n} = a value\n" * 2_000 for n in range(10)]
    incident = service.open_incident()
    service.upload_all(incident, 500, lambda i: (i % 2, [entry(f"{n}", f"host = {i}\n{texts[n]}") for n in range(10)]))
    for n in range(50):
        service.call("POST", f"{incident}/ignores", {"path": "*", "line": f"*key{n} =*"})
    service.explain(incident)


def expect_quick_under(service, incident, rules):
    """These rules should add well under a second, so the limit leaves room for a busy machine."""
    def seconds():
        start = time.monotonic()
        service.explain(incident)
        return time.monotonic() - start

    without_rules = seconds()
    for path, line in rules:
        service.call("POST", f"{incident}/ignores", {"path": path, "line": line})
    with_rules = seconds()
    assert with_rules < 3 * without_rules + 5, (without_rules, with_rules)


def repeats_cost_nothing(service, rng, sharing):
    """A few texts are repeated to 12 GB, and each path is on `sharing` of the servers."""
    texts = ["".join(f"{rng.getrandbits(64)}\n" for _ in range(30_000)) for _ in range(4)]

    def server(i):
        paths = [f"{rng.choice('ab')}/{i // sharing}/{n}.{rng.choice('xy')}" for n in range(200)]
        return i % 2, copies(paths, rng.choice(texts))

    incident = service.open_incident()
    service.upload_all(incident, 100, server)
    expect_quick_under(service, incident, [("*", "#*"), ("a/*", "1*"), ("*.x", "*2")])


def more_rules_cost_little(service, rng, shape):
    """The most rules that an incident may have, all of one shape, and each for a word that's in use."""
    words = ["".join(rng.choices(string.ascii_lowercase, k=rng.randint(3, 10))) for _ in range(5_000)]
    text = "".join(f"{rng.choice(words)} {rng.choice(words)} = {rng.choice(words)}\n" for _ in range(50_000))
    incident = service.open_incident()
    service.upload_all(incident, 40, lambda i: (i % 2, [entry("app.conf", f"{i}\n{text}")]))
    expect_quick_under(service, incident, [("*", shape.format(word)) for word in words[:200]])


with Service() as running:
    for seed, line in enumerate(["{} *", "* = {}", "*{}*", "?{}*", "* {} = ??*", "*a*{}*", r"\*{}*"]):
        more_rules_cost_little(running, random.Random(seed), line)
    for servers_per_path in [100, 10, 1]:
        repeats_cost_nothing(running, random.Random(servers_per_path), servers_per_path)
    a_bundle_in_every_pod(running)
    fifty_rules_that_start_with_a_star(running)
