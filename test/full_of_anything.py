#!/usr/bin/env python3
"""Deletes each kind of server from a service whose memory is full."""
import random

from support.archives import copies, entry, tar
from support.filling import fill, wait_for_room
from support.service import MAX_UPLOAD, Service


def deleting_always_makes_room(service, seed):
    """Whatever kinds of server a full service of 512 MB holds, they can be deleted in any order."""
    rng = random.Random(seed)
    full, other = service.open_incident(), service.open_incident()
    kept = rng.randbytes(1_000)
    service.call("PUT", f"{other}/servers/small/file?path=a", kept)

    def path():
        return f"{rng.getrandbits(64)}".ljust(rng.choice([20, 1_024]), "x")

    kinds = {
        "one-large": lambda: [entry("a", rng.randbytes(MAX_UPLOAD // 2 - 1_024).hex())],
        "some-medium": lambda: [entry(path(), rng.randbytes(500_000).hex()) for _ in range(20)],
        "many-small": lambda: [entry(path(), rng.randbytes(500).hex()) for _ in range(10_000)],
        "many-links": lambda: copies([path() for _ in range(10_000)], rng.randbytes(5_000).hex()),
    }

    names = rng.sample(list(kinds), len(kinds))
    for name in names:
        service.call("POST", f"{full}/servers/{name}/files", tar(kinds[name]()))
    fill(service, full)
    if rng.random() < 0.5:
        service.restart()

    # Someone who comes to help has to log in first.
    service.token = service.call("POST", "/login", {"name": "ann", "password": "a long password"})["token"]

    # With less memory it's fuller than uploads could make it, as other writes or an older build could.
    if seed % 2 == 0:
        service.settings["STET_MEMORY"] = "420M"
        service.restart()

    for name in rng.sample(names + ["web0"], len(names) + 1):
        service.call("DELETE", f"{full}/servers/{name}")
        service.call("GET", f"{full}/servers/{name}/files", refusal="not_found")
    service.call("DELETE", full)
    if rng.random() < 0.5:
        service.restart()

    wait_for_room(service, other)
    assert service.call("GET", f"{other}/servers/small/file?path=a") == kept


for drawn in range(2):
    with Service(memory="512M") as running:
        deleting_always_makes_room(running, drawn)
