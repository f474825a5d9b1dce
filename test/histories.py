"""Puts a database to use, for the scripts that ask what that does to the service's speed."""
from service import TRACKS, excerpt, for_each, original, span


def spread(server, count):
    """Returns a token for each of `count` jobs, so that no account is given over 1,000."""
    tokens = [server.add_creator("creator") for _ in range(0, count, 1000)]
    return [tokens[job // 1000] for job in range(count)]


def add_clips(server, count, timeline):
    """Returns each clip's creator and id."""
    return for_each(lambda token: (token, server.publish(token, timeline())), spread(server, count))


def add_ordinary_pairs(server, count):
    """Each is an original and its remix, with a withdrawal that's been dealt with in both.

    Returns each original's creator and id.
    """

    def add_pair(job):
        token, track = tokens[job], TRACKS[job % 2]
        song = server.publish(token, [original(1000)])
        remix = server.publish(token, [original(10), excerpt(song, 0, 500)])
        server.withdraw(token, song, track, 100, 300)
        server.remove(song, [span(track, 100, 300)])
        server.remove(remix, [span(track, 110, 310)])
        return token, song

    tokens = spread(server, count)
    return for_each(add_pair, range(count))


def add_loops(server, passages, count=1):
    """Each plays 360 ms of one original for an hour. These passages of it are then withdrawn."""
    token = server.add_creator("looper")
    beat = server.publish(token, [original(360)])
    bar = server.publish(token, [excerpt(beat, 0, 360)] * 1000)
    loops = [server.publish(token, [excerpt(bar, 0, 360_000)] * 10) for _ in range(count)]
    for track in TRACKS:
        for passage in passages:
            server.withdraw(token, beat, track, *passage)
    return loops


# With these withdrawn from a loop, and the most slack, each span of the cut has 101 parts.
EVEN_MILLISECONDS = [(at, at + 1) for at in range(0, 360, 2)]
LARGEST_CUT = [span(track, 202 * i, 202 * i + 201) for track in TRACKS for i in range(500)]
