"""Fills the memory of a service that was started with little, and checks that deleting makes room."""
import itertools
import time

from .harness import entry, tar, timed


def long_paths(count):
    """The paths differ from the start, since the store keeps a shared start just once."""
    return tar(entry(f"{n}".ljust(1_024, "x"), "") for n in range(count))


def fill(service, incident, sizes=(10_000, 100, 1)):
    """Sends servers of each size until one is refused. They're named web0, web1 and so on."""
    numbers = itertools.count()
    with timed("fill"):
        for folder in map(long_paths, sizes):
            while service.has_room_for("POST", f"{incident}/servers/web{next(numbers)}/files", folder):
                pass


def wait_for_room(service, incident):
    deadline, folder = time.monotonic() + 300, long_paths(10_000)
    with timed("get the room back"):
        while not service.has_room_for("POST", f"{incident}/servers/large/files", folder):
            assert time.monotonic() < deadline, "the room isn't back after five minutes"
            time.sleep(1)


def deleting_makes_room(service, restarts):
    full, other = service.open_incident(), service.open_incident()
    service.call("PUT", f"{other}/servers/small/file?path=a", b"kept")
    fill(service, full)
    if restarts:
        service.restart()

    service.call("DELETE", f"{full}/servers/web0")
    service.call("DELETE", full)
    wait_for_room(service, other)

    service.restart()
    service.call("PUT", f"{other}/servers/small/file?path=b", b"1")
    service.open_incident()
    assert service.call("GET", f"{other}/servers/small/file?path=a") == b"kept"
