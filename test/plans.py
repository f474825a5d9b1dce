#!/usr/bin/env python3
"""A job costs the database about the same, whatever it held when it last gathered its statistics.

Postgres plans by those, and they're always of the past. So each job is run after each of several
lopsided pasts, and also on statistics that were gathered just before it.
"""
import collections

from histories import EVEN_MILLISECONDS, add_clips, add_loops, add_ordinary_pairs, send_back_pages
from meter import sql, start_afresh, work_of
from service import TRACKS, excerpt, for_each, original, running, span


def one_song(server):
    [(_, song)] = add_clips(server, 1, lambda: [original(1000)])
    add_clips(server, 600, lambda: [excerpt(song, 0, 500)])


def one_busy_clip(server):
    [(ann, song)] = add_clips(server, 1, lambda: [original(1000)])
    for at in range(200):
        server.withdraw(ann, song, "picture", at, at + 1)
    server.remove(song, [span("picture", at, at + 1) for at in range(200)])


PASTS = {
    "nothing stale": lambda server: None,
    "ordinary pairs": lambda server: add_ordinary_pairs(server, 100),
    "remixes of one song": one_song,
    "one busy clip": one_busy_clip,
}


def jobs():
    """Yields each job's name and the job, and adds what the next one needs."""
    with running() as server:
        songs = add_clips(server, 300, lambda: [original(1000)])
        for_each(lambda song: server.withdraw(*song, "sound", 900, 1000), songs)
        bo = server.add_creator("bo")
        bar = last = server.publish(bo, [excerpt(song, 500, 600) for _, song in songs])
        mix = server.publish(bo, [excerpt(bar, 0, 30_000)] * 10)
        for _ in range(100):
            last = server.publish(bo, [excerpt(last, 0, 1)])
    repost = [excerpt(mix, at, at + 300) for at in range(0, 300_000, 300)]
    yield "repost a clip of many origins", lambda server: server.publish(bo, repost)
    yield "credit it", lambda server: server.get(f"/clips/{mix}/credits")
    yield "follow a trail", lambda server: server.get(f"/clips/{last}/trail?track=sound&at_ms=0")

    with running() as server:
        first = for_each(lambda song: server.withdraw(*song, "sound", 520, 560), songs)[0]["id"]
        [loop] = add_loops(server, EVEN_MILLISECONDS[:101]).ids
    yield "list its affected spans", lambda server: server.get(f"/clips/{mix}/affected")
    yield "list a withdrawal's", lambda server: server.get(f"/withdrawals/{first}/affected")

    # After five runs of a statement, Postgres may settle on a plan for every later one.
    yield "remove eight pages from it", lambda server: send_back_pages(server, mix, 8, size=300)

    def cut(server):
        spans = [span(track, at, at + 201) for track in TRACKS for at in range(0, 18_000, 360)]
        assert server.try_removing(loop, spans, slack_ms=100)[0] == 201

    yield "cut a loop", cut
    yield "list its removals", lambda server: server.get(f"/clips/{loop}/removals")
    yield "read the queue", lambda server: server.get("/queue")
    yield "read a withdrawal's progress", lambda server: server.get(f"/withdrawals/{first}")


costs = collections.defaultdict(dict)
for past, add_past in PASTS.items():
    start_afresh()
    with running() as server:
        add_past(server)
    sql("analyze")
    for name, job in jobs():
        if past == "nothing stale":
            sql("analyze")
        costs[name][past] = work_of(job)

for name, by_past in costs.items():
    print(f"{name}: {by_past}")
uneven = [
    name
    for name, by_past in costs.items()
    if max(by_past.values()) > 2 * min(by_past.values()) + 10_000
]
assert not uneven, uneven
