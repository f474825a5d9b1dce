#!/usr/bin/env python3
"""Remixes pour into one copy of the server, while their source is withdrawn through another."""
import threading
from concurrent.futures import ThreadPoolExecutor

from service import excerpt, original, running


def remix_until_refused(server, token, song, has_begun):
    published = []
    for _ in range(1000):
        status, reply = server.try_publishing(token, [excerpt(song, 0, 100)])
        has_begun.set()
        if status != 201:
            assert (status, reply["code"]) == (409, "withdrawn")
            return published
        published.append(reply["id"])
    raise AssertionError("the withdrawal never took effect")


with running(0) as first, running(1) as second, ThreadPoolExecutor(6) as pool:
    for turn in range(30):
        ann = first.add_creator("ann")
        remixers = [first.add_creator("remixer") for _ in range(6)]
        song = first.publish(ann, [original(100)])
        has_begun = threading.Event()
        remixing = [
            pool.submit(remix_until_refused, first, token, song, has_begun) for token in remixers
        ]

        has_begun.wait(60)
        withdrawal = second.withdraw(ann, song, "sound", 99, 100)
        first_list = second.items(f"/withdrawals/{withdrawal['id']}/affected?limit=1000")

        published = [clip_id for remixer in remixing for clip_id in remixer.result()]
        assert [span["clip_id"] for span in first_list] == [song] + sorted(published)
