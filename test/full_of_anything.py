#!/usr/bin/env python3
"""Deletes each kind of server from a service whose memory is full."""
from support.filling import deleting_always_makes_room
from support.harness import Service

for seed in range(2):
    with Service(memory="512M") as running:
        deleting_always_makes_room(running, seed)
