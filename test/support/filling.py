"""Fills the memory of a service that was started with little, and checks that deleting makes room."""
import itertools
import random
import time

from .harness import MAX_UPLOAD, copies, entry, tar, timed


def long_paths(count):
    """The paths differ from the start, since the store keeps a shared start just once."""
    return tar(entry(f"{n}".ljust(1_024, "x"), "") for n in range(count))


def fill(service, incident, sizes=(10_000, 100, 1)):
    """Sends servers of each size until one is refused. They're named web0, web1 and so on."""
    numbers = itertools.count()
    with timed("fill"):
        for folder in map(long_paths, sizes):
            while service.has_room_for("POST", f"{incident}/servers/web{next(numbers)}/files", folder):
                pass


def wait_for_room(service, incident):
    deadline, folder = time.monotonic() + 300, long_paths(10_000)
    with timed("get the room back"):
        while not service.has_room_for("POST", f"{incident}/servers/large/files", folder):
            assert time.monotonic() < deadline, "the room isn't back after five minutes"
            time.sleep(1)


def deleting_makes_room(service, restarts):
    full, other = service.open_incident(), service.open_incident()
    service.call("PUT", f"{other}/servers/small/file?path=a", b"kept")
    fill(service, full)
    if restarts:
        service.restart()

    service.call("DELETE", f"{full}/servers/web0")
    service.call("DELETE", full)
    wait_for_room(service, other)

    service.restart()
    service.call("PUT", f"{other}/servers/small/file?path=b", b"1")
    service.open_incident()
    assert service.call("GET", f"{other}/servers/small/file?path=a") == b"kept"


def deleting_always_makes_room(service, seed):
    """Whatever kinds of server a full service of 512 MB holds, they can be deleted in any order."""
    rng = random.Random(seed)
    full, other = service.open_incident(), service.open_incident()
    kept = rng.randbytes(1_000)
    service.call("PUT", f"{other}/servers/small/file?path=a", kept)

    def path():
        return f"{rng.getrandbits(64)}".ljust(rng.choice([20, 1_024]), "x")

    kinds = {
        "one-large": lambda: [entry("a", rng.randbytes(MAX_UPLOAD // 2 - 1_024).hex())],
        "some-medium": lambda: [entry(path(), rng.randbytes(500_000).hex()) for _ in range(20)],
        "many-small": lambda: [entry(path(), rng.randbytes(500).hex()) for _ in range(10_000)],
        "many-links": lambda: copies([path() for _ in range(10_000)], rng.randbytes(5_000).hex()),
    }

    names = rng.sample(list(kinds), len(kinds))
    for name in names:
        service.call("POST", f"{full}/servers/{name}/files", tar(kinds[name]()))
    fill(service, full)
    if rng.random() < 0.5:
        service.restart()

    # Someone who comes to help has to log in first.
    service.token = service.call("POST", "/login", {"name": "ann", "password": "a long password"})["token"]

    # With less memory it's fuller than uploads could make it, as other writes or an older build could.
    if seed % 2 == 0:
        service.settings["STET_MEMORY"] = "420M"
        service.restart()

    for name in rng.sample(names + ["web0"], len(names) + 1):
        service.call("DELETE", f"{full}/servers/{name}")
        service.call("GET", f"{full}/servers/{name}/files", refusal="not_found")
    service.call("DELETE", full)
    if rng.random() < 0.5:
        service.restart()

    wait_for_room(service, other)
    assert service.call("GET", f"{other}/servers/small/file?path=a") == kept
