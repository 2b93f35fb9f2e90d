#!/usr/bin/env python3
"""Fills 1 GB of memory, and makes room by deleting, with and without a restart first."""
from support.filling import deleting_makes_room
from support.harness import Service

for restarts in [False, True]:
    with Service(memory="1G") as running:
        deleting_makes_room(running, restarts)
