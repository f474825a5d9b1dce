#!/usr/bin/env python3
"""The queue and removals keep their speed on a database that has been in use.

Each case takes minutes, and needs an empty database:

    DATA=$(mktemp -d) PROGRAM=$PWD/tmp/main PORT=8080 kit/bin/with-database slow/in_use.py CASE

The waits give Postgres time to gather its statistics, which what follows then makes wrong.
"""
import os
import pathlib
import random
import sys
import time
from concurrent.futures import ThreadPoolExecutor

sys.path.append(str(pathlib.Path(__file__).parent.parent / "test"))
from histories import (
    EVEN_MILLISECONDS,
    LARGEST_CUT,
    add_clips,
    add_loops,
    add_ordinary_pairs,
    send_back_pages,
)
from service import TRACKS, excerpt, for_each, original, running, span
from timing import expect_none_too_slow, timed


def outstanding(server, clip_id):
    return server.get(f"/clips/{clip_id}/outstanding")["items"]


def medley():
    """To try an upgrade, name an earlier build in OLD_PROGRAM, which then makes the database."""
    with running(program=os.environ.get("OLD_PROGRAM")) as server:
        ann = server.add_creator("ann")
        songs = [server.publish(ann, [original(1000)]) for _ in range(99)]
        mix = server.publish(ann, [excerpt(song, 0, 100) for song in songs])
        for song in songs:
            for track in TRACKS:
                server.withdraw(ann, song, track, 900, 1000)
            server.remove(song, [span(track, 900, 1000) for track in TRACKS])
        reposts = sorted(id for _, id in add_clips(server, 40_000, lambda: [excerpt(mix, 0, 9900)]))

    with running() as server:
        with timed("the empty queue", limit=1):
            assert server.get("/queue") == {"items": []}
        with timed("withdraw", limit=1):
            server.withdraw(ann, songs[0], "sound", 0, 10)
        with timed("the first page", limit=1):
            server.get("/queue")
        queue = server.items("/queue?limit=1000")
        assert [item["clip_id"] for item in queue] == [songs[0], mix, *reposts]
        assert {(item["sound_ms"], item["picture_ms"]) for item in queue} == {(10, 0)}


def unrelated():
    with running() as server:
        ann, bo = server.add_creator("ann"), server.add_creator("bo")
        song = server.publish(ann, [original(200_000)])
        starts = range(195_000)
        add_clips(
            server, 20_000, lambda: [excerpt(song, at, at + 5000) for at in random.sample(starts, 3)]
        )
        server.withdraw(ann, song, "sound", 0, 100_000)
        time.sleep(70)

        def check(stage):
            with timed(f"the first page, {stage}", limit=1):
                page = server.get("/queue")
            assert page["items"][0]["clip_id"] == song

        originals = []
        while len(originals) < 1000:
            originals.append(server.publish(bo, [original(1000)]))
            for track in TRACKS:
                server.withdraw(bo, originals[-1], track, 0, 1000)
            if len(originals) % 250 == 0:
                check(f"after {len(originals)} originals")
        time.sleep(120)
        check("two minutes later")
        assert [item["clip_id"] for item in server.items("/queue?limit=1000")[-1000:]] == originals


def eight_cuts():
    with running() as server, ThreadPoolExecutor(8) as pool:
        loops = add_loops(server, EVEN_MILLISECONDS, count=8).ids
        max_token = server.add_account("max", "moderator")
        cut = {"spans": LARGEST_CUT, "slack_ms": 100}
        cutting = [
            pool.submit(server.call, "POST", f"/clips/{loop}/removals", cut, max_token)
            for loop in loops
        ]
        time.sleep(3)
        with timed("the queue", limit=5):
            server.get("/queue?limit=1")
        with timed("outstanding spans", limit=5):
            outstanding(server, loops[0])

        statuses = [reply.result()[0] for reply in cutting]
        print(statuses)
        left = {item["clip_id"]: item["sound_ms"] for item in server.get("/queue")["items"]}
        for loop, status in zip(loops, statuses):
            saved = len(server.items(f"/clips/{loop}/removals?limit=1000"))
            assert (status, saved, left[loop]) in [(201, 101_000, 1_749_500), (503, 0, 1_800_000)]


def many_origins():
    with running() as server:
        songs = add_ordinary_pairs(server, 10_000)
        time.sleep(65)
        [loop] = add_loops(server, [(100, 200)]).ids
        send_back_pages(server, loop, 20, limit=2)
        time.sleep(70)

        bo = server.add_creator("bo")
        bars = [
            server.publish(bo, [excerpt(song, 500, 600) for _, song in songs[at : at + 1000]])
            for at in range(0, 10_000, 1000)
        ]
        mix = server.publish(bo, [excerpt(bar, 0, 100_000) for bar in bars])
        for_each(lambda song: server.withdraw(*song, "sound", 520, 560), songs)
        send_back_pages(server, mix, 9, limit=2)
        first = outstanding(server, mix)[0]
        assert first == span("sound", 900_020, 900_060)
        with timed("one span", limit=2):
            server.remove(mix, [first])


def pages():
    with running() as server:
        add_ordinary_pairs(server, 100)
        time.sleep(70)
        [loop] = add_loops(server, [(100, 200)]).ids
        send_back_pages(server, loop, 20, limit=2)
        assert outstanding(server, loop) == []


def largest_cut():
    with running() as server:
        add_ordinary_pairs(server, 100)
        time.sleep(70)
        [loop] = add_loops(server, EVEN_MILLISECONDS).ids
        with timed("the largest cut", limit=20):
            status, reply = server.try_removing(loop, LARGEST_CUT, slack_ms=100)
        assert status == 201, (status, reply)
        assert outstanding(server, loop)[0] == span("sound", 101_000, 101_001)


CASES = [medley, unrelated, eight_cuts, many_origins, pages, largest_cut]

{case.__name__: case for case in CASES}[sys.argv[1]]()
expect_none_too_slow()
