#!/usr/bin/env python3
"""Fills 1 GB of memory, and makes room by deleting, with and without a restart first."""
from support.filling import fill, wait_for_room
from support.service import Service


def deleting_makes_room(service, restarts):
    full, other = service.open_incident(), service.open_incident()
    service.call("PUT", f"{other}/servers/small/file?path=a", b"kept")
    fill(service, full)
    if restarts:
        service.restart()

    service.call("DELETE", f"{full}/servers/web0")
    service.call("DELETE", full)
    wait_for_room(service, other)

    service.restart()
    service.call("PUT", f"{other}/servers/small/file?path=b", b"1")
    service.open_incident()
    assert service.call("GET", f"{other}/servers/small/file?path=a") == b"kept"


for with_restart in [False, True]:
    with Service(memory="1G") as running:
        deleting_makes_room(running, with_restart)
