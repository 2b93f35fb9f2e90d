#!/usr/bin/env python3
"""Ignore rules mustn't keep an ordinary incident from being ranked. Each case compares two times, and
leaves room for a slow or busy machine."""
import random
import string

from support.archives import copies, entry
from support.service import Service
from support.timing import timed


def add_rules(service, incident, rules):
    for path, line in rules:
        service.call("POST", f"{incident}/ignores", {"path": path, "line": line})


def repeats_cost_nothing(service, rng, sharing):
    """A few texts are repeated to 4 GB, and each path is on `sharing` of the servers."""
    texts = ["".join(f"{rng.getrandbits(64)}\n" for _ in range(30_000)) for _ in range(4)]

    def server(i):
        paths = [f"{rng.choice('ab')}/{i // sharing}/{n}.{rng.choice('xy')}" for n in range(200)]
        return i % 2, copies(paths, rng.choice(texts))

    incident = service.open_incident()
    service.upload_all(incident, 30, server)
    with timed() as without_rules:
        service.explain(incident)
    add_rules(service, incident, [("*", "#*"), ("a/*", "1*"), ("*.x", "*2")])
    with timed() as with_rules:
        service.explain(incident)
    assert with_rules.seconds < 3 * without_rules.seconds + 5, (sharing, without_rules, with_rules)


def more_rules_cost_little(service, rng, shape):
    """The most rules that an incident may have, all of one shape, and each for a word that's in use."""
    words = ["".join(rng.choices(string.ascii_lowercase, k=rng.randint(3, 10))) for _ in range(5_000)]
    text = "".join(f"{rng.choice(words)} {rng.choice(words)} = {rng.choice(words)}\n" for _ in range(50_000))
    rules = [("*", shape.format(word)) for word in words[:200]]
    incident = service.open_incident()
    service.upload_all(incident, 10, lambda i: (i % 2, [entry("app.conf", f"{i}\n{text}")]))
    add_rules(service, incident, rules[:1])
    with timed() as with_one:
        service.explain(incident)
    add_rules(service, incident, rules[1:])
    with timed() as with_all:
        service.explain(incident)
    assert with_all.seconds < 10 * with_one.seconds + 2, (shape, with_one, with_all)


with Service() as running:
    for seed, line in enumerate(["{} *", "* = {}", "*{}*", "?{}*", "* {} = ??*", "*a*{}*", r"\*{}*"]):
        more_rules_cost_little(running, random.Random(seed), line)
    for servers_per_path in [30, 5, 1]:
        repeats_cost_nothing(running, random.Random(servers_per_path), servers_per_path)
