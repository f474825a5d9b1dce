#!/usr/bin/env python3
"""A clip is never erased, so one account mustn't be able to save rows without end."""
from concurrent.futures import ThreadPoolExecutor

from service import excerpt, original, running

ALLOWANCE = 500_000
AT_ONCE = 4


def flood(copies, timeline, rows_each):
    server = copies[0]
    bo = server.add_creator("bo")
    fitting = ALLOWANCE // rows_each

    def send(turn):
        return copies[turn % len(copies)].try_publishing(bo, timeline)

    with ThreadPoolExecutor(AT_ONCE) as pool:
        replies = list(pool.map(send, range(fitting + 2 * AT_ONCE)))

    # Clips that are on their way together don't see each other.
    refusals = [(status, reply["code"]) for status, reply in replies if status != 201]
    saved = len(replies) - len(refusals)
    assert fitting <= saved < fitting + AT_ONCE, f"{saved} clips were saved, and {fitting} fit"
    assert set(refusals) == {(429, "too_many_large_clips")}

    # It stops nobody else, and Bo can still publish an ordinary clip, and withdraw.
    server.publish(server.add_creator("cy"), timeline)
    server.withdraw(bo, server.publish(bo, [original(10)]), "sound", 0, 10)


with running(0) as first, running(1) as second:
    ann = first.add_creator("ann")
    beat = first.publish(ann, [original(1)])
    bar = first.publish(ann, [excerpt(beat, 0, 1)] * 1000)
    loop = first.publish(ann, [excerpt(bar, 0, 1000)] * 10)

    # One has few segments and many runs, and the other has many segments and few runs.
    flood([first, second], [excerpt(loop, 0, 10_000)], rows_each=2 + 20_000)
    flood([first, second], [original(1)] * 1000, rows_each=2000 + 2)
