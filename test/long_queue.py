#!/usr/bin/env python3
"""A long queue is in order from end to end, and its first page doesn't read what's far behind."""
import random

from histories import add_clips
from meter import start_afresh, work_of
from service import excerpt, for_each, original, running

rng = random.Random(0)


def add_backlog(server):
    """Returns each clip's place. Its 7,000 matches are more than the server first tries."""
    songs = add_clips(server, 50, lambda: [original(1000)])
    ids = [id for _, id in songs]

    # Every withdrawal reaches clips that an older one has, and clips that are its own.
    sources = [rng.sample(ids, 30) for _ in range(220)] + [[id] for id in ids] * 7
    rng.shuffle(sources)
    bo = server.add_creator("bo")
    clips = for_each(lambda used: server.publish(bo, [excerpt(id, 0, 10) for id in used]), sources)
    withdrawals = {id: server.withdraw(token, id, "sound", 5, 20)["id"] for token, id in songs}
    return sorted(
        (min(withdrawals[id] for id in used), clip)
        for clip, used in zip(ids + clips, [[id] for id in ids] + sources)
    )


def first_page(server):
    server.get("/queue?limit=10")


start_afresh()
with running() as server:
    places = add_backlog(server)
usual = work_of(first_page)

with running() as server:
    for _ in range(2):
        places += add_backlog(server)
longer = work_of(first_page)
print(usual, longer)
assert longer < 1.5 * usual

with running() as server:
    for limit in (37, 1000):
        queue = server.items(f"/queue?limit={limit}")
        assert [(item["withdrawal_id"], item["clip_id"]) for item in queue] == places
