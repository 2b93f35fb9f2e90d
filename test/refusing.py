#!/usr/bin/env python3
"""Other writers wait while an upload is saved or refused, so hard links mustn't make that slow."""
import random
import statistics
from concurrent.futures import ThreadPoolExecutor

from support.archives import copies, tar
from support.service import Service
from support.timing import timed


def links_to_a_stored_file(service):
    eves, anns = service.open_incident(), service.open_incident()
    paths = [f"{n}" for n in range(10_000)]

    large = random.randbytes(15 << 20).hex()
    service.call("PUT", f"{eves}/servers/a/file?path=x", large.encode())
    folder = tar(copies(paths, large))

    def refuse():
        with timed() as took:
            service.call("POST", f"{eves}/servers/b/files", folder, refusal="over_quota")
        return took.seconds

    def upload_a_byte():
        with timed() as took:
            service.call("PUT", f"{anns}/servers/a/file?path=x", b"1")
        return took.seconds

    # The medians leave out a stall that another script causes.
    with ThreadPoolExecutor(1) as pool:
        refusals, waits = pool.submit(lambda: [refuse() for _ in range(9)]), []
        while not refusals.done():
            waits.append(upload_a_byte())
    assert statistics.median(refusals.result()) < 1 and statistics.median(waits) < 0.5
    service.call("GET", f"{eves}/servers/b/files", refusal="not_found")

    small = random.randbytes(6 << 10).hex()
    service.call("PUT", f"{eves}/servers/a/file?path=x", small.encode())
    assert service.call("POST", f"{eves}/servers/b/files", tar(copies(paths, small)))["files"] == 10_000
    for path in paths:
        assert service.call("GET", f"{eves}/servers/b/file?path={path}") == small.encode()


def links_of_any_size(service, seed):
    """Links to a stored file are soon accepted or refused, whatever its size."""
    rng = random.Random(seed)
    text = rng.randbytes(rng.choice([4, 6 << 10, 2 << 20, 8 << 20])).hex()
    count = rng.choice([3_000, 10_000])
    folder = tar(copies([f"{n}" for n in range(count)], text))
    incident = service.open_incident()
    service.call("PUT", f"{incident}/servers/a/file?path=x", text.encode())

    def send(server):
        is_too_large = count * len(text) > 128 << 20
        with timed() as took:
            service.call("POST", f"{incident}/servers/{server}/files", folder, "over_quota" if is_too_large else None)
        return took.seconds

    assert min(send(server) for server in "bcd") < 1, seed


with Service() as running:
    links_to_a_stored_file(running)
    for drawn in range(8):
        links_of_any_size(running, drawn)
