# Remix Credit Trail

An HTTP service on Postgres that traces each moment of a remixed short video to its original creator, and finds exactly what must go when permission is withdrawn. It never sees the video, so it takes a creator's word that material is original, and a moderator's that a span was muted or blanked.

## Running it
It needs Postgres 14 or later. Any number of copies can share one database, and they create its tables themselves.

    stet build
    export ADMIN_TOKEN=$(openssl rand -hex 16)
    kit/bin/with-database tmp/main &

That serves http://127.0.0.1:8080 on a development database. To use your own, set `DATABASE_URL` and run the program by itself. `HOST`, `PORT` and `HOSTS` say where it listens, and which names it answers to.

The first start on a database from an earlier build checks every saved clip against the rules below, and stops if one breaks them. That takes about a second for 500,000 runs. On a much larger one, stop the other copies first, since a migration gives up if it keeps them waiting. The first start of a build that has the queue also reads every run once, and the first that has the queue's index takes about 90 s for 8 million runs. The other copies can keep serving meanwhile. After that, the database needs no tending beyond Postgres's own autovacuum.

## An example
The admin adds Ann and Bo, and gets their tokens.

    post() { curl -s "127.0.0.1:8080$2" -H "Authorization: Bearer $1" --json "$3"; echo; }
    post $ADMIN_TOKEN /accounts '{"name": "Ann", "role": "creator"}'
    post $ADMIN_TOKEN /accounts '{"name": "Bo", "role": "creator"}'
    ANN=$(post $ADMIN_TOKEN /accounts/2/token '' | cut -d'"' -f4)
    BO=$(post $ADMIN_TOKEN /accounts/3/token '' | cut -d'"' -f4)

Ann publishes a song, and Bo dances to part of it. A viewer asks who made what.

    post $ANN /clips '{"title": "Song",
      "sound":   [{"type": "original", "duration_ms": 10000}],
      "picture": [{"type": "original", "duration_ms": 10000}]}'
    DANCE='{"title": "Dance",
      "sound":   [{"type": "original", "duration_ms": 1000},
                  {"type": "excerpt", "clip_id": 1, "start_ms": 4000, "end_ms": 7000}],
      "picture": [{"type": "original", "duration_ms": 4000}]}'
    post $BO /clips "$DANCE"
    curl -s '127.0.0.1:8080/clips/2/trail?track=sound&at_ms=1500'   # Ann's clip 1, at 4500 ms
    curl -s 127.0.0.1:8080/clips/2/credits                          # 3000 ms of the sound is Ann's

Ann withdraws part of the song. The last second of the dance's sound has to go, and it can't be published again.

    post $ANN /clips/1/withdrawals '{"track": "sound", "start_ms": 6000, "end_ms": 9000}'
    curl -s 127.0.0.1:8080/withdrawals/1/affected -H "Authorization: Bearer $ADMIN_TOKEN"
    post $BO /clips "$DANCE"                                        # 409, withdrawn

## A moderator's round
The admin adds Mo, who takes the next clip from the queue, and asks what has to go from it.

    get() { curl -s "127.0.0.1:8080$2" -H "Authorization: Bearer $1"; echo; }
    post $ADMIN_TOKEN /accounts '{"name": "Mo", "role": "moderator"}'
    MO=$(post $ADMIN_TOKEN /accounts/4/token '' | cut -d'"' -f4)
    get $MO /queue                   # clip 1 has 3000 ms of sound outstanding, and clip 2 has 1000
    get $MO /clips/1/outstanding     # its sound from 6000 to 9000

Mo mutes that elsewhere, and records it by sending back the list's `items`. Ann sees what's left.

    post $MO /clips/1/removals '{"spans": [{"track": "sound", "start_ms": 6000, "end_ms": 9000}]}'
    get $MO /queue                   # only clip 2
    get $ANN /withdrawals/1          # 1000 of 4000 ms is outstanding, in 1 of 2 clips

The dance's sound has to go from 3000 to 4000, but a video editor cuts on whole frames, and Mo's cut began one early. With `slack_ms`, up to that much of each end of a span needn't be outstanding. Use a frame's length, rounded up: 34 at 30 frames a second.

    post $MO /clips/2/removals '{"slack_ms": 34,
      "spans": [{"track": "sound", "start_ms": 2966, "end_ms": 4000}]}'
    get $MO /clips/2/removals        # 3000 to 4000, which is what was outstanding in the cut
    get $MO /queue                   # empty

## Routes
Times are whole milliseconds, and a span includes its start but not its end. A `track` is `sound` or `picture`.

| Route | Who | What it does |
|-|-|-|
| `POST /accounts` | The admin | Adds a `creator` or a `moderator` |
| `POST /accounts/:id/token` | The admin | Issues a token, which ends the last one |
| `POST /clips` | Any account | Publishes a clip, whose tracks have to be equally long |
| `GET /clips/:id` | Anyone | The clip, with its timelines as they were registered |
| `GET /clips/:id/trail?track=&at_ms=` | Anyone | A moment's `origin`, and its `steps` through each remix |
| `GET /clips/:id/origins?track=` | Anyone | Where each stretch of a track was first made |
| `GET /clips/:id/credits` | Anyone | Each original creator's `picture_ms` and `sound_ms`, most screen time first |
| `GET /clips/:id/affected` | Anyone | The clip's spans that hold withdrawn material |
| `POST /clips/:id/withdrawals` | Its creator | Withdraws what's original in a passage of one track. `borrowed` lists the rest, which stays |
| `GET /withdrawals` | Moderators | The withdrawals, newest first |
| `GET /withdrawals/:id` | Moderators, and its creator | The withdrawal, with `clips_affected`, `affected_ms`, `clips_outstanding` and `outstanding_ms` |
| `GET /withdrawals/:id/affected` | Moderators, and its creator | Every span that it reaches, in the clip itself and in each descendant, removed or not |
| `GET /queue` | Moderators | Each clip that has anything outstanding, with its `sound_ms` and `picture_ms`. It's ordered by `withdrawal_id`, the oldest that has something outstanding in the clip, and then by the older clip |
| `GET /clips/:id/outstanding` | Moderators | The clip's withdrawn spans that are in no removal, joined where they overlap or touch. Sound comes first, and each track is in time order |
| `POST /clips/:id/removals` | Moderators | Records that `spans` were muted or blanked. They may touch, but not overlap. A span's first and last `slack_ms` (0 to 100, and 0 if left out) are its edges. All of the rest has to be outstanding, and so does at least one millisecond of the span |
| `GET /clips/:id/removals` | Moderators | Each removed span, with who removed it and when, in the same order. One with no slack is as it was sent. One with slack is listed as the parts of it that were outstanding |
| `GET /healthz` | Anyone | Whether the server is ready. It doesn't ask the database |

- A list has up to 1,000 `items`, or `?limit=` of them. If it has a `next`, pass that as `?after=` for more.
- A trail has up to 1,000 steps, or `?limit=` of them. If `is_complete` is false, the rest is the trail of its last step.
- Send an `Idempotency-Key` header with a clip, a withdrawal or a removal to make a retry safe. For a day, a retry of one that was saved gets the first reply, even if the clip's material has since been withdrawn. The same key on another request gets 409 `key_reused`.
- A refusal has an `error` to read, and these have a `code` too: 403 `not_your_clip`; 409 `withdrawn`, `already_withdrawn`, `too_many_withdrawals` or `already_removed`; 422 `tracks_differ`, `too_long`, `unknown_source`, `past_end`, `too_fragmented`, `not_original` or `not_withdrawn`; 429 `too_many` or `too_many_large_clips`.

## Limits
- A clip lasts up to an hour. Remixes can go any number of generations deep.
- A track has up to 1,000 segments, and its excerpts hold up to 10,000 pieces of original material. So a track of over 10,000 runs (the stretches that `origins` lists) may be published, but can't be reposted whole.
- A track takes 200 withdrawals, and after that can still be withdrawn whole.
- An account may try 2,000 clips an hour, and apart from those 2,000 withdrawals, on each copy of the server. Refused tries and retries count too. A try over its limit gets 429 `too_many` with `Retry-After`, and saves nothing. On a copy that has over a million tries of one kind in an hour, each may count for up to 7.5 minutes longer.
- A clip is large if its segments and its runs number over 200. An account's large clips may have 500,000 of those an hour, which is 20 of the largest. An account has no total limit.
- A withdrawal doesn't queue behind its creator's clips, but it does wait for clips that are already being saved, which is a few seconds if they're the largest. If several accounts together have over 500 requests on their way, every request waits longer, withdrawals included.
- A write that's already on its way may finish just after its token is replaced.
- A page of a withdrawal's spans takes longer the more its source has been reused.
- A removal has up to 1,000 spans. A clip's removals take turns, and on the largest clip each takes about half a second, even if it has 10,000 origins, or more once it has very many removed spans. What else the database holds, or used to, doesn't change that.
- With slack, a span can have up to 101 parts, if its edges hold many withdrawn slivers. A removal of 1,000 such spans takes about 12 s, or 35 s once the clip has nearly two million removed spans. A removal is given up after two minutes.
- Each copy of the server works on five removals at once, and on three reads of the queue, of outstanding spans or of a clip's removals. That leaves half of its 16 connections for others. One moderator gets at most two of the five, and two of the three. The rest wait, and get 503 after 30 s.
  - So a moderator's removal waits if two of their own are under way, which includes one whose body is still arriving, or that's waiting for its clip. Their read waits if two of their own reads are, and never for a removal. Replacing their token doesn't end a stalled upload, though restarting the copy does.
  - Apart from those, an account has two reads of a withdrawal's progress or spans under way at once, and its others wait in the same way.
  - It takes three moderators to hold up everyone's removals, and two to hold up everyone's reads.
- A page of the queue takes longer with each match, which is a clip and a withdrawal that has something outstanding in it. Clips that have nothing outstanding add nothing, however many there are, and nor does a withdrawal from about 10 s after it's dealt with.
  - A page near the front only reads the oldest withdrawals, until they have 5,000 matches between them, or failing that 500,000. Any other page reads every match, and so does the last.
  - With 20,000 remixes of a song waiting, the first page takes about 0.1 s. With 200 withdrawals from the song, or 20,000 withdrawn originals, a later page takes 0.3 s, and the last 0.7 s. A page of 1,000 clips of 200 rows each takes about half a second.
  - A page can pass a second if it reads over about 300,000 matches or 30,000 withdrawals, or if it has many large clips, or clips with hundreds of thousands of removed spans.
  - **The queue can still fail to answer,** with 504 after 30 s, in two ways. One is a page that has to read over about 10 million matches, or 2 million withdrawals. With 40,000 medleys that 198 withdrawals each reach, which is 8 million matches, the last page took 18 s, and the others under a second. Working on the front of the queue cures that, unless its withdrawals reach that many clips themselves. The other is a page that's full of the largest clips, or has many with millions of removed spans, and a smaller `?limit=` cures that. It also gets 503 if it has waited 30 s for its turn, as above.
- A withdrawal's progress takes longer the more its source has been reused: under 0.1 s for 20,000 remixes of three excerpts, and 0.7 s if each plays the track in 99 runs, so with nearly 200 it can pass a second.

## What's proved, and what's tested
The numbers are those of the rules in NOTES.md. Only part of each rule is proved, because the proofs stop at the database. They cover what the program asks it, in what order, and what it does with the answers. That each search finds the right rows, that each save stores what it was given, and that the locks make requests take turns, are only tested. So are signing in, and that a valid request is accepted.

**Proved:**
- **Origins (1).** Each millisecond of a new clip is given exactly one origin: the clip itself if it's original, or else the origin that was found for the moment that it excerpts. A stretch that plays on unbroken from its original is never split in two.
- **Affected spans (3).** In the two `affected` lists, each stretch that was found is trimmed to exactly the milliseconds that play the withdrawn passage. This doesn't cover outstanding spans, the queue or a withdrawal's progress, which are worked out separately and are only tested.
- **Reuse (4).** A clip is published only if a search of it finds no withdrawn material. The clip takes a lock before that search, and every withdrawal takes one before it's saved, so that the two take turns.
- **Who withdraws (5).** A withdrawal is saved only if the caller was found to be the clip's creator, and it's of the passage that they asked for.
- **Timelines (6).** A clip is published only if both of its tracks are saved and traced as they were registered, under the id in the reply. Each saved segment reads back as it was registered.
- **Hourly counts (8).** As a request is let in, a clip isn't counted as a withdrawal, nor a withdrawal as a clip. The rest is only tested: that each try counts once and against its own account, the limit of 2,000, what a refused try uses up, and that a withdrawal is prompt.
- **Removals (10, 12).** A removal is saved only if its spans lie within the clip, and searches find that all of each span's middle is withdrawn and none of it is removed. Working out the middle is only tested.
  - With no slack, the spans are saved as they were sent. With slack, what's saved is exactly what was found outstanding in them, and each had some.
  - It takes the clip's lock before it looks for what's removed or outstanding.
  - Two spans of a request count as overlapping exactly when they share a millisecond of one track.

**Checked by the database at each commit,** whichever program writes:
- A clip's segments cover each of its tracks exactly once, and so do its runs (1, 6). It doesn't check that the runs agree with the segments.
- An excerpt is of an older clip. A run's origin is in an older clip, or is the run's own place (1).
- No clip, segment, run, withdrawal or removal is changed or erased, and nothing is added to a published track (6, 7).
- No millisecond of a clip is in two removals (10).

**Checked on every request:**
- The footage that's loaded for an excerpt covers it with no gap (1).
- A trail that ends before its limit ends at the origin that the clip's runs give (1).
- A clip's credits add up to its length, for picture and for sound (2). Whose time is whose is only tested.
- A clip on a page of the queue has some time outstanding (11).

**Only tested:**
- On random histories, the server agrees with a model that keeps every millisecond. That covers origins, trails, credits and their order, affected spans and where they're split, a withdrawal's `borrowed`, and which clips and withdrawals are accepted.
- The model also agrees on which removals are accepted, what's outstanding, the queue and its order, and each withdrawal's progress (10, 11). Paging the queue misses no clip while others remove and withdraw.
- It agrees on cuts with slack too: which are accepted, which span a refusal names, and what each removes (10, 12).
- When moderators work on one clip through two copies of the server, while more is withdrawn, each withdrawn millisecond ends up outstanding or in one removal, and the queue agrees (10, 11). Each cut with slack that's accepted has all of its middle to itself, and removes nothing outside its span (12).
- Withdrawals from before there were removals are in the queue.
- A withdrawal is prompt behind 100 removals, one that's slow to commit, or a moderator's slow reads (8).
- Other moderators are answered at once, whatever mix of stalled uploads, slow removals and reads one has on its way (13).
- With 20,000 ordinary clips waiting or dealt with, a page of the queue and a withdrawal's progress take under a second. slow/backlog.py tries four kinds of backlog, and the gate doesn't run it.
- Clips and withdrawals that have nothing outstanding add next to nothing to what the queue reads (14). An upgrade keeps the queue as it was, with whatever an earlier build saves meanwhile.
- Publishing, removals, the queue and the other searches cost the database about the same, however out of date its statistics are. slow/in_use.py times the queue and removals at full size, and the gate doesn't run it.
- A clip that races a withdrawal is either refused or on the moderators' first list, even across two copies of the server.
- Each route turns away the wrong callers.
- With an `Idempotency-Key`, a clip, a remix or a withdrawal is saved whole and once, through crashes, lost replies and retries that overlap. So is a removal, through crashes and lost replies.
- The largest clips that the limits allow are published in about a second. With 200 withdrawals from their source, a page of their affected spans costs less than that, and so does the wait that their check causes another's withdrawal.
- An account's large clips stop at its allowance, even across two copies of the server.
- Each account gets exactly 2,000 tries of each kind, whatever becomes of them, and whatever else it or another account sends (8, 9). The counts stay apart for 200,000 accounts.
- A withdrawal is prompt with up to 1,024 of its creator's clips on their way (8).
