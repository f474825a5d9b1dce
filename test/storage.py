#!/usr/bin/env python3
"""A clip is never erased, so one account mustn't be able to save rows without end."""
from service import excerpt, original, running

with running() as server:
    ann = server.add_creator("ann")
    beat = server.publish(ann, [original(1)])
    bar = server.publish(ann, [excerpt(beat, 0, 1)] * 1000)
    loop = server.publish(ann, [excerpt(bar, 0, 1000)] * 10)

    bo = server.add_creator("bo")
    statuses = [server.try_publishing(bo, [excerpt(loop, 0, 10_000)])[0] for _ in range(30)]
    assert set(statuses) == {201, 429}, statuses
