#!/usr/bin/env python3
"""Clips that have nothing outstanding add next to nothing to the cost of the queue.

The same 20 songs are waiting each time, with 400 to 600 of their sound withdrawn.
"""
import random
import time

from histories import add_clips, add_ordinary_pairs
from meter import sql, start_afresh, work_of
from service import excerpt, for_each, original, running

COUNT = 150
rng = random.Random(0)


def before():
    return rng.randrange(400), 400


def after():
    return 600, rng.randint(601, 1000)


def anywhere():
    return rng.randrange(500), rng.randint(500, 1000)


def queue_cost(passages, has_pairs=False):
    """Each medley plays these passages of every song. Whatever is withdrawn in it is removed."""
    start_afresh()
    with running() as server:
        if has_pairs:
            add_ordinary_pairs(server, 3 * COUNT)
        songs = add_clips(server, 20, lambda: [original(1000)])
        medleys = add_clips(
            server,
            COUNT if passages else 0,
            lambda: [excerpt(song, *draw()) for _, song in songs for draw in passages],
        )
        for token, song in songs:
            server.withdraw(token, song, "sound", 400, 600)
        for_each(
            lambda clip: server.remove(clip[1], server.items(f"/clips/{clip[1]}/outstanding?")),
            medleys,
        )
        assert [item["clip_id"] for item in server.get("/queue")["items"]] == [id for _, id in songs]

        # The server may take this long to notice that a withdrawal has been dealt with.
        time.sleep(15 if has_pairs else 0)

    # Rows that were replaced cost something until autovacuum, which is off here, has cleared them.
    sql("vacuum")
    return work_of(lambda server: server.get("/queue")) - work_of(lambda server: None)


usual = queue_cost([])
costs = {
    "before the passage": queue_cost([before]),
    "after it": queue_cost([after]),
    "cut around it": queue_cost([before, after]),
    "dealt with": queue_cost([anywhere, anywhere]),
    "under withdrawals that are dealt with": queue_cost([], has_pairs=True),
}
print(usual, costs)
assert max(costs.values()) < usual + 600
