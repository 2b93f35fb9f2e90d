"""Fills the memory of a service that was started with little, and waits for the room to come back."""
import itertools
import time

from .archives import entry, tar
from .timing import timed


def long_paths(count):
    """The paths differ from the start, since the store keeps a shared start just once."""
    return tar(entry(f"{n}".ljust(1_024, "x"), "") for n in range(count))


def fill(service, incident, sizes=(10_000, 100, 1)):
    """Sends servers of each size until one is refused. They're named web0, web1 and so on."""
    numbers = itertools.count()
    with timed("fill"):
        for folder in map(long_paths, sizes):
            while service.has_room_for("POST", f"{incident}/servers/web{next(numbers)}/files", folder):
                pass


def wait_for_room(service, incident):
    deadline, folder = time.monotonic() + 300, long_paths(10_000)
    with timed("get the room back"):
        while not service.has_room_for("POST", f"{incident}/servers/large/files", folder):
            assert time.monotonic() < deadline, "the room isn't back after five minutes"
            time.sleep(1)
