#!/usr/bin/env python3
"""Postgres's cache of subqueries doesn't slow the queue, affected spans or progress.

What the cache costs isn't in rows or blocks, so plans.py can't see it. Here each read is timed
beside a copy of the server that has the cache turned off.

Outstanding spans are left out. Each of their pieces is cached, which pays on a loop, but costs
nearly a tenth if few pieces repeat.
"""
import random

from compare import is_as_fast
from histories import add_clips
from meter import ADDRESS, sql, start_afresh
from service import TRACKS, excerpt, original, running

rng = random.Random(0)


def without_cache():
    option = "options=-c%20enable_memoize%3Doff"
    return running(1, DATABASE_URL=ADDRESS + ("&" if "?" in ADDRESS else "?") + option)


def add_history(server, song_count, most_withdrawals, pattern_count):
    """Each song's track is withdrawn in one of the patterns. Returns the paths to read."""
    patterns = [
        rng.sample(range(990), rng.randint(1, most_withdrawals)) for _ in range(pattern_count)
    ]
    songs = add_clips(server, song_count, lambda: [original(1000)])
    passages = [(rng.choice(songs)[1], rng.randrange(900)) for _ in range(1000)]
    [(_, mix)] = add_clips(server, 1, lambda: [excerpt(id, at, at + 100) for id, at in passages])
    add_clips(server, 20, lambda: [excerpt(mix, 0, 100_000)])
    for token, song in songs:
        for track in TRACKS:
            for at in rng.choice(patterns):
                last = server.withdraw(token, song, track, at, at + 10)["id"]
    return ["/queue", f"/clips/{mix}/affected", f"/withdrawals/{last}"]


slower = []
for shape in [(2, 100, 4), (20, 20, 40), (50, 3, 2), (200, 1, 10)]:
    start_afresh()
    with running() as server:
        paths = add_history(server, *shape)
    sql("analyze")
    for path in paths:
        name = f"{shape}: {path}"
        if not is_as_fast(name, path, running, without_cache):
            slower.append(name)
assert not slower, slower
