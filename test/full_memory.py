#!/usr/bin/env python3
"""Fills the service's memory, and makes room by deleting. slow/limits.py does so with more memory."""
from support.filling import deleting_always_makes_room, deleting_makes_room
from support.harness import Service

for restarts in [False, True]:
    with Service(memory="256M") as running:
        deleting_makes_room(running, restarts)

for seed in range(2):
    with Service(memory="512M") as running:
        deleting_always_makes_room(running, seed)
