#!/usr/bin/env python3
"""An account's clips and its withdrawals each have an hourly limit. These cases run in order."""
from service import excerpt, original, running

SONG = [original(10_000)]


def outcome(status, body, headers):
    if status == 201:
        return "201"
    if body["code"] == "too_many":
        assert 0 < int(headers["retry-after"]) <= 3600
    return f"{status} {body['code']}"


def try_clip(token, sound=SONG, picture=SONG):
    clip = {"title": "t", "sound": sound, "picture": picture}
    return outcome(*server.exchange("POST", "/clips", clip, token))


def try_reusing(token, clip_id, start_ms, end_ms):
    return try_clip(token, [excerpt(clip_id, start_ms, end_ms)], [original(end_ms - start_ms)])


def try_withdrawing(token, clip_id, start_ms, end_ms):
    passage = {"track": "sound", "start_ms": start_ms, "end_ms": end_ms}
    return outcome(*server.exchange("POST", f"/clips/{clip_id}/withdrawals", passage, token))


def back_catalog(ann, bo):
    songs = [server.publish(ann, SONG) for _ in range(2000)]
    assert try_clip(ann) == "429 too_many"
    assert server.call("GET", f"/clips/{songs[-1] + 1}")[0] == 404
    assert server.withdraw(ann, songs[0], "sound", 0, 5000)["borrowed"] == []
    assert try_reusing(bo, songs[0], 0, 5000) == "409 withdrawn"
    assert try_clip(ann) == "429 too_many"
    return songs[0]


def refused_clips(cy):
    song = server.publish(cy, SONG)
    tries = [try_clip(cy, picture=[original(9999)]) for _ in range(2000)]
    assert tries == ["422 tracks_differ"] * 1999 + ["429 too_many"]
    server.withdraw(cy, song, "picture", 0, 10_000)


def repeated_withdrawals(di, bo):
    song = server.publish(di, SONG)
    tries = [try_withdrawing(di, song, 0, 1000) for _ in range(2000)]
    assert tries == ["201"] + ["409 already_withdrawn"] * 1999
    assert try_withdrawing(di, song, 2000, 3000) == "429 too_many"
    assert try_reusing(bo, song, 2000, 3000) == "201"
    assert try_clip(di) == "201"


def withdrawals_from_anothers_clip(ann, bo, anns_song):
    tries = [try_withdrawing(bo, anns_song, 5000, 6000) for _ in range(2001)]
    assert tries == ["403 not_your_clip"] * 2000 + ["429 too_many"]
    assert try_withdrawing(ann, anns_song, 5000, 6000) == "201"


def large_clips(ed):
    song = server.publish(ed, SONG)
    bar = server.publish(ed, [excerpt(song, 0, 1)] * 1000)
    loop = [excerpt(bar, 0, 1000)] * 10
    tries = [try_clip(ed, loop, loop) for _ in range(25)]
    assert tries == ["201"] * 24 + ["429 too_many_large_clips"]
    assert try_withdrawing(ed, song, 0, 1000) == "201"


def own_earlier_material(flo, bo):
    song = server.publish(flo, SONG)
    sound = [original(1000), excerpt(song, 6000, 8000)]
    clip = {"title": "t", "sound": sound, "picture": [original(3000)]}
    remix = server.post("/clips", clip, flo)["id"]
    assert server.withdraw(flo, remix, "sound", 0, 3000)["borrowed"] == [
        {"start_ms": 1000, "end_ms": 3000, "origin_clip_id": song, "origin_start_ms": 6000}
    ]
    assert try_reusing(bo, remix, 1000, 3000) == "201"
    assert try_reusing(bo, remix, 999, 3000) == "409 withdrawn"


with running() as server:
    ann, bo, cy, di, ed, flo = map(server.add_creator, ["ann", "bo", "cy", "di", "ed", "flo"])
    anns_song = back_catalog(ann, bo)
    refused_clips(cy)
    repeated_withdrawals(di, bo)
    withdrawals_from_anothers_clip(ann, bo, anns_song)
    large_clips(ed)
    own_earlier_material(flo, bo)
