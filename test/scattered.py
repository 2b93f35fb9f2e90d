#!/usr/bin/env python3
"""Ranks incidents whose files are each on just a few servers."""
import random

from support.outages import scattered_files
from support.service import Service

with Service() as running:
    scattered_files(running, servers=2_000, files=190_000, sharing=5)

# However they're spread, a fifth of the distinct files that an incident may have fit in a fifth of
# a request's memory, which is 192 MB here. slow/limits.py ranks the largest.
for seed in range(2):
    rng = random.Random(seed)
    with Service(memory="256M") as running:
        scattered_files(running, servers=4 * rng.randint(300, 500), files=40_000, sharing=rng.randint(2, 8))
