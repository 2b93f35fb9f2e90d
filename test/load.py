#!/usr/bin/env python3
"""An outage of the size that SPEC.md speaks of, and the largest request to each upload route."""
import random
from concurrent.futures import ThreadPoolExecutor

from support.archives import entry, tar
from support.outages import planted_outage
from support.service import MAX_UPLOAD, Service
from support.timing import timed

with Service() as service:
    incident = planted_outage(service, servers=500, files=1_000)
    with ThreadPoolExecutor(4) as pool:
        list(pool.map(service.explain, [incident] * 4))

    with timed("the largest file"):
        content = random.randbytes(MAX_UPLOAD)
        service.call("PUT", f"{incident}/servers/large/file?path=a", content)
        assert service.call("GET", f"{incident}/servers/large/file?path=a") == content

    with timed("the largest folder"):
        folder = tar(entry(f"{n:01024}", f"{n:01024}") for n in range(10_000))
        assert service.call("POST", f"{incident}/servers/full/files", folder)["files"] == 10_000
        service.call("PUT", f"{incident}/servers/full/file?path=a", b"1", refusal="over_quota")
        assert len(service.call("GET", f"{incident}/servers/full/files")["files"]) == 10_000
        service.call("DELETE", f"{incident}/servers/full")
