"""Puts a database to use, for the scripts that ask what that does to the service's speed."""
import collections
import math

from service import TRACKS, excerpt, for_each, original, span
from timing import timed


def spread(server, count):
    """Returns a token for each of `count` jobs, so that no account is given over 1,000."""
    tokens = [server.add_creator("creator") for _ in range(0, count, 1000)]
    return [tokens[job // 1000] for job in range(count)]


def add_clips(server, count, timeline):
    """Returns each clip's creator and id."""
    return for_each(lambda token: (token, server.publish(token, timeline())), spread(server, count))


def add_ordinary_pairs(server, count):
    """Each is an original and its remix, with a withdrawal that's been dealt with in both.

    Returns each original's creator and id.
    """

    def add_pair(job):
        token, track = tokens[job], TRACKS[job % 2]
        song = server.publish(token, [original(1000)])
        remix = server.publish(token, [original(10), excerpt(song, 0, 500)])
        server.withdraw(token, song, track, 100, 300)
        server.remove(song, [span(track, 100, 300)])
        server.remove(remix, [span(track, 110, 310)])
        return token, song

    tokens = spread(server, count)
    return for_each(add_pair, range(count))


Loops = collections.namedtuple("Loops", "ids token beat withdrawals")


def add_loops(server, passages, count=1):
    """Each plays a beat of 360 ms for an hour. These passages of the beat are then withdrawn."""
    token = server.add_creator("looper")
    beat = server.publish(token, [original(360)])
    bar = server.publish(token, [excerpt(beat, 0, 360)] * 1000)
    ids = [server.publish(token, [excerpt(bar, 0, 360_000)] * 10) for _ in range(count)]
    withdrawals = [
        server.withdraw(token, beat, track, *passage) for track in TRACKS for passage in passages
    ]
    return Loops(ids, token, beat, withdrawals)


def send_back_pages(server, clip_id, count, size=1000, limit=math.inf):
    """Removes `count` full pages of what's outstanding. `limit` is the seconds that each may take."""
    for page in range(count):
        spans = server.get(f"/clips/{clip_id}/outstanding?limit={size}")["items"]
        assert len(spans) == size
        with timed(f"clip {clip_id}: page {page + 1}", limit):
            server.remove(clip_id, spans)


# With these withdrawn from a loop, and the most slack, each span of the cut has 101 parts.
EVEN_MILLISECONDS = [(at, at + 1) for at in range(0, 360, 2)]
LARGEST_CUT = [span(track, 202 * i, 202 * i + 201) for track in TRACKS for i in range(500)]
