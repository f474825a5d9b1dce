#!/usr/bin/env python3
"""A clip's 20,000 runs can each meet 200 withdrawals. That mustn't let it hold up other callers.

Each time is compared with how long the clip took to publish, so it suits a machine of any speed.
"""
import time
from concurrent.futures import ThreadPoolExecutor

from service import excerpt, original, running
from timing import timed


def expect_best_try_within(budget, name, measure):
    """Other scripts run beside this one, so it's the best of several tries that counts."""
    tries = []
    while len(tries) < 5:
        tries.append(measure())
        if tries[-1] < budget:
            print(f"{tries[-1]:6.2f} s of {budget:.2f}  {name}")
            return
    raise AssertionError(f"{name} took {min(tries):.2f} s, and publishing took {budget:.2f} s")


def time_to_read(server, path):
    with timed() as reading:
        server.get(path)
    return reading.seconds


def longest_withdrawal_during(server, action):
    """A clip's check holds a lock that every withdrawal needs, whoever's it is."""
    cy = server.add_creator("cy")
    longest = 0
    with ThreadPoolExecutor(1) as pool:
        acting = pool.submit(action)
        while not acting.done():
            song = server.publish(cy, [original(1)])
            with timed() as withdrawing:
                server.withdraw(cy, song, "sound", 0, 1)
            longest = max(longest, withdrawing.seconds)
            time.sleep(0.05)
        acting.result()
    return longest


def check_costs(server, name, passages, repost_status):
    ann, bo = server.add_creator("ann"), server.add_creator("bo")
    song = server.publish(ann, [original(1000)])
    bar = server.publish(bo, [excerpt(song, 600, 800)] * 1000)
    timeline = [excerpt(bar, 0, 199_800)] * 10 + [excerpt(song, 800, 1000)]
    with timed() as publishing:
        loop = server.publish(bo, timeline)
    budget = publishing.seconds

    for track in ("sound", "picture"):
        for at in passages:
            server.withdraw(ann, song, track, at, at + 1)

    lists = ["affected?limit=1", "affected?limit=1000", "origins?track=sound"]
    pages = {path: server.get(f"/clips/{loop}/{path}") for path in lists}
    later = [f"{path}&after={page['next']}" for path, page in pages.items() if "next" in page]
    for path in lists + later + ["credits", "trail?track=sound&at_ms=1998000"]:
        url = f"/clips/{loop}/{path}"
        expect_best_try_within(budget, f"{name}: {url}", lambda: time_to_read(server, url))

    def repost():
        assert server.try_publishing(bo, timeline)[0] == repost_status

    expect_best_try_within(
        budget,
        f"{name}: another's withdrawal during a repost",
        lambda: longest_withdrawal_during(server, repost),
    )


with running() as server:
    check_costs(server, "every run is withdrawn", range(600, 800), 409)
    check_costs(server, "only the last run is", range(800, 1000), 409)
    check_costs(server, "no run is", range(0, 200), 201)
