"""Times the steps of a script."""
import contextlib
import math
import time
import types

too_slow = []


@contextlib.contextmanager
def timed(name=None, limit=math.inf):
    """Prints how long its block took, if that has a name. What it yields then has the `seconds`.

    A block that reaches its limit doesn't stop the script, so that the later times are seen too. A
    script that gives limits has to end with `expect_none_too_slow`.
    """
    step = types.SimpleNamespace()
    start = time.monotonic()
    yield step
    step.seconds = time.monotonic() - start
    if name:
        print(f"{step.seconds:6.2f} s  {name}", flush=True)
    if step.seconds >= limit:
        too_slow.append(name)


def expect_none_too_slow():
    assert not too_slow, too_slow
