#!/usr/bin/env python3
"""A full page of the queue is right, and is no slower than on the earlier build in OLD_PROGRAM.

Each case takes minutes, and needs an empty database:

    export OLD_PROGRAM=...
    DATA=$(mktemp -d) PROGRAM=$PWD/tmp/main PORT=8080 kit/bin/with-database slow/full_pages.py CASE

A case returns the whole queue, as each clip's id, `sound_ms` and `picture_ms`.
"""
import os
import pathlib
import sys
import time

sys.path.append(str(pathlib.Path(__file__).parent.parent / "test"))
from compare import is_as_fast
from histories import add_clips
from service import TRACKS, excerpt, original, running, span


def add_medley(server, token, song_count):
    songs = [server.publish(token, [original(1000)]) for _ in range(song_count)]
    return songs, server.publish(token, [excerpt(song, 0, 100) for song in songs])


def add_reposts(server, count, clip_id, duration_ms):
    """Returns their ids, oldest first. These may be large clips, so an account adds only 100."""
    reposts = []
    for _ in range(0, count, 100):
        reposts += add_clips(server, 100, lambda: [excerpt(clip_id, 0, duration_ms)])
    return sorted(id for _, id in reposts)


def medley(server, ann, has_endings_removed=False):
    songs, mix = add_medley(server, ann, 99)
    if has_endings_removed:
        for song in songs:
            for track in TRACKS:
                server.withdraw(ann, song, track, 900, 1000)
            server.remove(song, [span(track, 900, 1000) for track in TRACKS])
    reposts = add_reposts(server, 2000, mix, 9900)
    server.withdraw(ann, songs[0], "sound", 0, 10)
    return [(id, 10, 0) for id in [songs[0], mix, *reposts]]


def endings_removed(server, ann):
    return medley(server, ann, has_endings_removed=True)


def long_medley(server, ann):
    songs, mix = add_medley(server, ann, 1000)
    reposts = add_reposts(server, 500, mix, 100_000)
    for track, end_ms in [("sound", 10), ("picture", 20)]:
        for song in songs:
            server.withdraw(ann, song, track, 0, end_ms)
    first, *later = [(song, 10, 20) for song in songs]
    return [first] + [(id, 10_000, 20_000) for id in [mix, *reposts]] + later


def one_song(server, ann):
    song = server.publish(ann, [original(200_000)])
    mix = server.publish(ann, [excerpt(song, at, at + 500) for at in range(0, 95_000, 1000)])
    reposts = add_reposts(server, 2000, mix, 47_500)
    for track in TRACKS:
        for at in range(100, 100_000, 500):
            server.withdraw(ann, song, track, at, at + 200)
    return [(song, 40_000, 40_000)] + [(id, 19_000, 19_000) for id in [mix, *reposts]]


def withdrawn_alike(server, _):
    songs = [song for _ in range(20) for song in add_clips(server, 50, lambda: [original(1000)])]
    for token, song in songs:
        for at in range(0, 100, 10):
            server.withdraw(token, song, "sound", at, at + 5)
    return [(song, 50, 0) for _, song in songs]


CASES = [medley, endings_removed, long_medley, one_song, withdrawn_alike]

name, old_program = sys.argv[1], os.environ["OLD_PROGRAM"]
with running() as server:
    queue = {case.__name__: case for case in CASES}[name](server, server.add_creator("ann"))
    time.sleep(70)  # Postgres gathers its statistics meanwhile.
    page = server.get("/queue")

listed = [(item["clip_id"], item["sound_ms"], item["picture_ms"]) for item in page["items"]]
assert listed == queue[:1000] and ("next" in page) == (len(queue) > 1000)
assert is_as_fast(name, "/queue", running, lambda: running(1, old_program), least_tries=4)
