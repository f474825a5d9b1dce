#!/usr/bin/env python3
"""A clip's 20,000 runs can each meet 200 withdrawals. No request may work through all those pairs.

Each time is compared with how long the clip took to publish, so it suits a machine of any speed.
"""
import time

from service import excerpt, original, running


def seconds_for(action):
    start = time.monotonic()
    action()
    return time.monotonic() - start


def expect_within(budget, name, measure):
    """Other scripts run beside this one, so it's the best of several tries that counts."""
    tries = []
    while len(tries) < 5:
        tries.append(measure())
        if tries[-1] < budget:
            print(f"{tries[-1]:6.2f} s of {budget:.2f}  {name}")
            return
    raise AssertionError(f"{name} took {min(tries):.2f} s, and publishing took {budget:.2f} s")


def check_costs(server, name, passages):
    ann, bo = server.add_creator("ann"), server.add_creator("bo")
    song = server.publish(ann, [original(1000)])
    bar = server.publish(bo, [excerpt(song, 600, 800)] * 1000)
    timeline = [excerpt(bar, 0, 199_800)] * 10 + [excerpt(song, 800, 1000)]
    start = time.monotonic()
    loop = server.publish(bo, timeline)
    budget = time.monotonic() - start

    for track in ("sound", "picture"):
        for at in passages:
            server.withdraw(ann, song, track, at, at + 1)

    path = f"/clips/{loop}/affected"
    expect_within(budget, f"{name}: {path}", lambda: seconds_for(lambda: server.get(path)))


with running() as server:
    check_costs(server, "every run is withdrawn", range(600, 800))
