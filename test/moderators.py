#!/usr/bin/env python3
"""Moderators work on one clip through two copies of the server, while more of it is withdrawn."""
import random
from concurrent.futures import ThreadPoolExecutor

from service import excerpt, original, running, span

SLACK = 4


def milliseconds(spans):
    return sorted(at for item in spans for at in range(item["start_ms"], item["end_ms"]))


def moderate(server, clip_id, seed):
    """Tries to remove the ends of what's outstanding, and returns the spans that were accepted."""
    rng = random.Random(seed)
    accepted = []
    for _ in range(8):
        listed = server.items(f"/clips/{clip_id}/outstanding?limit=1000")
        spans = [
            span("sound", max(item["start_ms"], item["end_ms"] - rng.randint(1, 9)), item["end_ms"])
            for item in rng.sample(listed, min(2, len(listed)))
        ]
        if not spans:
            continue
        status, reply = server.try_removing(clip_id, spans)
        if status == 201:
            accepted += spans
        else:
            assert (status, reply["code"]) == (409, "already_removed")
    return accepted


def cut_loosely(server, clip_id, seed):
    """Sends cuts with slack, and returns each that was accepted under its removal's id."""
    rng = random.Random(seed)
    accepted = {}
    for _ in range(8):
        start_ms = rng.randrange(185)
        cut = span("sound", start_ms, start_ms + rng.randint(1, 15))
        status, reply = server.try_removing(clip_id, [cut], slack_ms=SLACK)
        if status == 201:
            accepted[reply["id"]] = cut
        else:
            assert (status, reply["code"]) in [(409, "already_removed"), (422, "not_withdrawn")]
    return accepted


def add_song_and_loop():
    song = first.publish(ann, [original(100)])
    return song, first.publish(ann, [excerpt(song, 0, 100)] * 2)


def race_exact_removals(turn):
    """Each withdrawn millisecond ends up outstanding or in one removal, and the queue agrees."""
    song, loop = add_song_and_loop()
    first.withdraw(ann, song, "sound", 0, 20)
    working = [pool.submit(moderate, [first, second][i % 2], loop, turn + i) for i in range(6)]
    for end_ms in (40, 60, 80):
        withdrawal = second.withdraw(ann, song, "sound", 0, end_ms)

    accepted = milliseconds(item for moderator in working for item in moderator.result())
    outstanding = milliseconds(first.items(f"/clips/{loop}/outstanding?limit=1000"))
    assert milliseconds(second.items(f"/clips/{loop}/removals?limit=1000")) == accepted
    assert sorted(accepted + outstanding) == [*range(0, 80), *range(100, 180)]

    waiting = {item["clip_id"]: item["sound_ms"] for item in first.items("/queue?limit=1000")}
    assert waiting.get(loop) == (len(outstanding) or None)
    progress = second.get(f"/withdrawals/{withdrawal['id']}")
    assert progress["outstanding_ms"] == 80 + len(outstanding)


def race_cuts_with_slack(turn):
    """Each withdrawn millisecond ends up outstanding or in one removal, which had a right to it."""
    song, loop = add_song_and_loop()
    first.withdraw(ann, song, "sound", 0, 60)
    servers = [first, second] * 3
    working = [pool.submit(cut_loosely, servers[i], loop, 6 * turn + i) for i in range(6)]
    for end_ms in (70, 80):
        second.withdraw(ann, song, "sound", 0, end_ms)

    cuts = {id: cut for moderator in working for id, cut in moderator.result().items()}
    removed = second.items(f"/clips/{loop}/removals?limit=1000")
    outstanding = first.items(f"/clips/{loop}/outstanding?limit=1000")
    assert milliseconds(removed + outstanding) == [*range(0, 80), *range(100, 180)]
    assert cuts and set(cuts) == {item["removal_id"] for item in removed}

    # Each removal has all of its cut's middle, and nothing from outside the cut.
    for id, cut in cuts.items():
        own = set(milliseconds(item for item in removed if item["removal_id"] == id))
        middle = range(cut["start_ms"] + SLACK, cut["end_ms"] - SLACK)
        assert set(middle) <= own <= set(milliseconds([cut]))


with running(0) as first, running(1) as second, ThreadPoolExecutor(6) as pool:
    ann = first.add_creator("ann")
    for race in (race_exact_removals, race_cuts_with_slack):
        for turn in range(15):
            race(turn)
