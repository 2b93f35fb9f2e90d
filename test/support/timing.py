"""Times requests."""
import contextlib
import time
import types


@contextlib.contextmanager
def timed(what=None):
    """What it yields has the block's `seconds` afterward. They're also printed, if it's given a name."""
    took, start = types.SimpleNamespace(), time.monotonic()
    yield took
    took.seconds = time.monotonic() - start
    if what:
        print(f"{what}: {took.seconds:.1f} s", flush=True)
