#!/usr/bin/env python3
"""With 20,000 ordinary clips waiting, or dealt with, the queue and progress take under a second.

Each kind of backlog takes minutes, and needs an empty database:

    DATA=$(mktemp -d) PROGRAM=$PWD/tmp/main PORT=8080 kit/bin/with-database slow/backlog.py KIND
"""
import pathlib
import random
import sys

sys.path.append(str(pathlib.Path(__file__).parent.parent / "test"))
from histories import add_clips
from service import excerpt, for_each, original, running
from timing import expect_none_too_slow, timed

CLIPS = 20_000
SONG_MS = 200_000


def remixes_of_a_song(timeline_from, passages):
    ann = server.add_creator("ann")
    song = server.publish(ann, [original(SONG_MS)])
    add_clips(server, CLIPS, timeline_from(ann, song))
    for passage in passages[:-1]:
        server.withdraw(ann, song, *passage)
    with timed("withdraw", limit=1):
        return server.withdraw(ann, song, *passages[-1])


def excerpts(count, length):
    def timeline_from(_, song):
        starts = range(SONG_MS - length)
        return lambda: [excerpt(song, at, at + length) for at in random.sample(starts, count)]

    return timeline_from


def loops(ann, song):
    """With its two segments, each of these has the 200 rows that an ordinary clip may."""
    bar = server.publish(ann, [excerpt(song, 197 * i, 197 * i + 100) for i in range(1000)])

    def timeline():
        at = 100 * random.randrange(900)
        return [excerpt(bar, at, at + 9900)]

    return timeline


def each_its_own():
    clips = add_clips(server, CLIPS, lambda: [original(1000)])
    return for_each(lambda clip: server.withdraw(*clip, "sound", 0, 500), clips)[-1]


STEPS = [("picture", 0, SONG_MS)] + [("sound", at, at + 100_000) for at in (0, 100_000, 50_000)]
SLIVERS = [("sound", at, at + 100) for at in range(0, SONG_MS, 1000)]
KINDS = {
    "remixes": lambda: remixes_of_a_song(excerpts(3, 5000), STEPS),
    "slivers": lambda: remixes_of_a_song(excerpts(3, 5000), SLIVERS),
    "loops": lambda: remixes_of_a_song(loops, STEPS),
    "originals": each_its_own,
}


def check(stage, withdrawal):
    """Returns the clips in the queue."""
    with timed(f"{stage}: the first page", limit=1):
        page = server.get("/queue")
    if "next" in page:
        with timed(f"{stage}: the next", limit=1):
            server.get(f"/queue?after={page['next']}")
    with timed(f"{stage}: progress", limit=1):
        server.get(f"/withdrawals/{withdrawal['id']}")
    return [item["clip_id"] for item in server.items("/queue?limit=1000")]


def remove(clip_id, choose):
    server.remove(clip_id, choose(server.items(f"/clips/{clip_id}/outstanding?limit=1000")))


def all_but_a_millisecond(spans):
    *earlier, last = spans
    if last["end_ms"] - last["start_ms"] == 1:
        return earlier
    return earlier + [{**last, "end_ms": last["end_ms"] - 1}]


with running() as server:
    withdrawal = KINDS[sys.argv[1]]()
    waiting = check("waiting", withdrawal)
    assert len(set(waiting)) == len(waiting) >= CLIPS

    for_each(lambda clip_id: remove(clip_id, all_but_a_millisecond), waiting)
    assert sorted(check("nearly dealt with", withdrawal)) == sorted(waiting)

    for_each(lambda clip_id: remove(clip_id, list), waiting)
    assert check("dealt with", withdrawal) == []
    expect_none_too_slow()
