#!/usr/bin/env python3
"""Ranks an incident whose files are each on just a few servers."""
from support.harness import Service, scattered_files

with Service() as running:
    scattered_files(running, servers=2_000, files=190_000, holders=5)
