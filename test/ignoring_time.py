#!/usr/bin/env python3
"""Ignore rules mustn't keep an ordinary incident from being ranked."""
import tarfile

from support.harness import Service, entry


def copies(paths, text):
    """One text at many paths. Hard links keep the upload small."""
    entries = [entry(paths[0], text)]
    for path in paths[1:]:
        link = tarfile.TarInfo(path)
        link.type, link.linkname = tarfile.LNKTYPE, paths[0]
        entries.append(link.tobuf())
    return entries


def a_bundle_in_every_pod(service):
    bundle = "".join(f"{n:064}\n" for n in range(3_400))
    incident = service.open_incident()
    service.upload_all(incident, 300, lambda i: (i % 2, copies([f"pods/{i}-{n}/ca.crt" for n in range(500)], bundle)))
    for line in ["#*", "*hostname*"]:
        service.call("POST", f"{incident}/ignores", {"path": "*", "line": line})
    assert service.call("GET", incident)["usage"]["stored_bytes"] == len(bundle)
    service.explain(incident)


with Service() as running:
    a_bundle_in_every_pod(running)
