#!/usr/bin/env python3
"""Sends each route the most that the limits allow, and prints how long it took."""
from histories import EVEN_MILLISECONDS, add_loops
from service import excerpt, original, running, span
from timing import timed

HOUR = 3_600_000


def most_fragmented(server):
    ann, bo = server.add_creator("ann"), server.add_creator("bo")
    song = server.publish(ann, [original(HOUR)])
    bar = server.publish(bo, [excerpt(song, 1000 * i, 1000 * i + 360) for i in range(10)])
    with timed("publish an hour of 1,000 segments and 10,000 runs a track"):
        loop = server.publish(bo, [excerpt(bar, 0, 3600)] * 1000)

    # These fall between the pieces that were used, so each is compared and none matches.
    for track in ("sound", "picture"):
        for i in range(200):
            server.withdraw(ann, song, track, 360 + i, 1000)
    whole_loop = [excerpt(loop, 3600 * i, 3600 * (i + 1)) for i in range(1000)]
    with timed("excerpt all of it, past 200 withdrawals a track"):
        echo = server.publish(bo, whole_loop)
    with timed("refuse 3,600,000 borrowed runs"):
        beat = server.publish(bo, [excerpt(song, 0, 1)] * 1000)
        buzz = server.publish(bo, [excerpt(beat, 0, 1000)] * 10)
        status, reply = server.try_publishing(bo, [excerpt(buzz, 0, 10_000)] * 360)
        assert (status, reply["code"]) == (422, "too_fragmented")

    with timed("read its timelines, origins, credits and last moment"):
        assert server.get(f"/clips/{echo}")["sound"] == whole_loop
        assert len(server.items(f"/clips/{echo}/origins?track=sound")) == 10_000
        [credit] = server.get(f"/clips/{echo}/credits")["credits"]
        assert (credit["creator_name"], credit["picture_ms"]) == ("ann", HOUR)
        trail = server.get(f"/clips/{echo}/trail?track=picture&at_ms={HOUR - 1}")
        assert trail["origin"]["at_ms"] == 9359
        assert server.items(f"/clips/{echo}/affected?limit=1000") == []

    with timed("withdraw the song, and list what it affects"):
        withdrawal = server.withdraw(ann, song, "sound", 0, HOUR)
        spans = server.items(f"/withdrawals/{withdrawal['id']}/affected?limit=1000")
        assert len(spans) == 1 + 10 + 10_000 + 10_000 + 1000 + 10_000
    with timed("refuse it now"):
        status, reply = server.try_publishing(bo, whole_loop)
        assert (status, reply["code"]) == (409, "withdrawn")


def mostly_borrowed(server):
    cy = server.add_creator("cy")
    beat = server.publish(cy, [original(1)])
    bar = server.publish(cy, [excerpt(beat, 0, 1)] * 1000)
    loop = server.publish(cy, [excerpt(bar, 0, 1000)] * 10 + [original(1)])
    with timed("withdraw a passage that borrows 10,000 runs"):
        assert len(server.withdraw(cy, loop, "sound", 0, 10_001)["borrowed"]) == 10_000


def longest_receipt(server):
    """Each time in this receipt has seven digits."""
    ed = server.add_creator("ed")
    song = server.publish(ed, [original(HOUR)])
    bar = server.publish(ed, [excerpt(song, HOUR - 1, HOUR)] * 1000)
    loop = server.publish(ed, [original(HOUR - 10_000)] + [excerpt(bar, 0, 1000)] * 10)
    with timed("retry the withdrawal that has the longest receipt"):
        receipt = server.withdraw(ed, loop, "picture", 0, HOUR, key="k")
        assert len(receipt["borrowed"]) == 10_000
        assert server.withdraw(ed, loop, "picture", 0, HOUR, key="k") == receipt


def deepest(server):
    di = server.add_creator("di")
    first = last = server.publish(di, [original(2000)])
    with timed("publish 1,500 generations, each a millisecond shorter"):
        for length in range(2000, 500, -1):
            last = server.publish(di, [excerpt(last, 1, length)])

    with timed("follow a moment through them"):
        trail = server.get(f"/clips/{last}/trail?track=sound&at_ms=0")
        assert len(trail["steps"]) == 1000 and not trail["is_complete"]
        assert (trail["origin"]["clip_id"], trail["origin"]["at_ms"]) == (first, 1500)
        step = trail["steps"][-1]
        rest = server.get(f"/clips/{step['clip_id']}/trail?track=sound&at_ms={step['at_ms']}")
        assert len(rest["steps"]) == 502 and rest["is_complete"]

    with timed("withdraw a millisecond that 1,000 of them kept"):
        withdrawal = server.withdraw(di, first, "sound", 1000, 1001)
        spans = server.items(f"/withdrawals/{withdrawal['id']}/affected?limit=1000")
        assert [span["start_ms"] for span in spans] == list(range(1000, -1, -1))


def most_outstanding(server):
    """Every other millisecond of an hour is withdrawn, on both tracks."""
    [loop], token, beat, withdrawals = add_loops(server, EVEN_MILLISECONDS)

    def waiting():
        [item] = [item for item in server.items("/queue?limit=1000") if item["clip_id"] == loop]
        return item["sound_ms"], item["picture_ms"]

    with timed("find a clip in the queue that has 3,600,000 spans outstanding"):
        assert waiting() == (HOUR // 2, HOUR // 2)
    with timed("read a page of them"):
        spans = server.get(f"/clips/{loop}/outstanding")["items"]
        assert spans == [span("sound", at, at + 1) for at in range(0, 2000, 2)]
    with timed("refuse to remove the whole hour"):
        status, reply = server.try_removing(loop, [span("sound", 0, HOUR), span("picture", 0, HOUR)])
        assert (status, reply["code"]) == (422, "not_withdrawn")
    with timed("remove 1,000 from all over it, and list those"):
        times = range(358, HOUR, 7200)
        spans = [span(track, at, at + 1) for track in ("sound", "picture") for at in times]
        server.remove(loop, spans)
        removed = server.items(f"/clips/{loop}/removals?limit=1000")
        assert [span(x["track"], x["start_ms"], x["end_ms"]) for x in removed] == spans
    with timed("read the queue again, and a withdrawal's progress"):
        assert waiting() == (HOUR // 2 - 500, HOUR // 2 - 500)
        progress = server.get(f"/withdrawals/{withdrawals[-1]['id']}")
        assert (progress["affected_ms"], progress["outstanding_ms"]) == (11_001, 10_501)

    # Each has a middle of one withdrawn millisecond, and 50 more in each edge.
    cuts = [span("picture", at, at + 201) for at in range(0, HOUR, 3600)]
    with timed("remove 101,000 more, by 1,000 cuts with the most slack"):
        status, reply = server.try_removing(loop, cuts, slack_ms=100)
        assert status == 201, (status, reply)
    with timed("refuse those cuts again, and read what's left"):
        status, reply = server.try_removing(loop, cuts, slack_ms=100)
        assert (status, reply["code"]) == (409, "already_removed")
        picture_ms = HOUR // 2 - 500 - 101_000
        assert waiting() == (HOUR // 2 - 500, picture_ms)

    server.withdraw(token, beat, "sound", 0, 360)
    with timed("list the sound's spans once they're long, and remove them"):
        spans = server.get(f"/clips/{loop}/outstanding?limit=501")["items"]
        assert spans[-1] == span("sound", times[-1] + 1, HOUR)
        server.remove(loop, spans)
        assert waiting() == (0, picture_ms)


with running() as server:
    most_fragmented(server)
    mostly_borrowed(server)
    longest_receipt(server)
    deepest(server)
    most_outstanding(server)
