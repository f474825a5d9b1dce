# Remix Credit Trail

This HTTP service traces each moment of a remixed short video to its original creator, and finds exactly what must go when permission is withdrawn. It keeps its records in Postgres.

- A **creator** publishes a **clip**, which has a sound **track** and a picture track. Each track is a list of **segments**, and each segment is either original material or an excerpt of an earlier clip.
- Anyone can ask where a moment was first made, which is its **origin**, and who has how much of a clip's screen time. A stretch of a track that plays one unbroken piece of original material is called a **run**.
- A creator can **withdraw** a passage that they made. No new clip may reuse it, and wherever a published clip plays it, that span is **outstanding**.
- A **moderator** takes clips from a queue, mutes or blanks their outstanding spans, and records that as a **removal**.

The service never sees the video. It takes a creator's word that material is original, and a moderator's that a span was removed.

## An example
You need Stet, Postgres 14 or later, and curl 7.82 or later. This builds the service, and starts it on a new development database.

    stet build
    export ADMIN_TOKEN=$(openssl rand -hex 16)
    DATA=$(mktemp -d) kit/bin/with-database tmp/main &
    curl -s --retry 30 --retry-delay 1 --retry-connrefused 127.0.0.1:8080/healthz; echo

The admin adds Ann and Bo, and gets their tokens.

    view() { curl -s "127.0.0.1:8080$1"; echo; }
    get()  { curl -s "127.0.0.1:8080$2" -H "Authorization: Bearer $1"; echo; }
    post() { curl -s "127.0.0.1:8080$2" -H "Authorization: Bearer $1" --json "$3"; echo; }
    post $ADMIN_TOKEN /accounts '{"name": "Ann", "role": "creator"}'
    post $ADMIN_TOKEN /accounts '{"name": "Bo", "role": "creator"}'
    ANN=$(post $ADMIN_TOKEN /accounts/2/token '' | cut -d'"' -f4)
    BO=$(post $ADMIN_TOKEN /accounts/3/token '' | cut -d'"' -f4)

Ann publishes a song, and Bo dances to part of it. A viewer, who needs no account, asks who made what.

    post $ANN /clips '{"title": "Song",
      "sound":   [{"type": "original", "duration_ms": 10000}],
      "picture": [{"type": "original", "duration_ms": 10000}]}'
    DANCE='{"title": "Dance",
      "sound":   [{"type": "original", "duration_ms": 1000},
                  {"type": "excerpt", "clip_id": 1, "start_ms": 4000, "end_ms": 7000}],
      "picture": [{"type": "original", "duration_ms": 4000}]}'
    post $BO /clips "$DANCE"
    view '/clips/2/trail?track=sound&at_ms=1500'   # Ann's clip 1, at 4500 ms
    view /clips/2/credits                         # 3000 ms of the sound is Ann's

Ann withdraws part of the song. The last second of the dance's sound has to go, and it can't be published again.

    post $ANN /clips/1/withdrawals '{"track": "sound", "start_ms": 6000, "end_ms": 9000}'
    get $ANN /withdrawals/1/affected   # 6000 to 9000 of clip 1, and 3000 to 4000 of clip 2
    post $BO /clips "$DANCE"           # 409, withdrawn

The admin adds Mo, a moderator, who takes the next clip from the queue and asks what has to go from it.

    post $ADMIN_TOKEN /accounts '{"name": "Mo", "role": "moderator"}'
    MO=$(post $ADMIN_TOKEN /accounts/4/token '' | cut -d'"' -f4)
    get $MO /queue                     # clip 1 has 3000 ms of sound outstanding, and clip 2 has 1000
    get $MO /clips/1/outstanding       # its sound from 6000 to 9000

Mo mutes that elsewhere, and records it by sending back the list's `items`. Ann sees what's left.

    post $MO /clips/1/removals '{"spans": [{"track": "sound", "start_ms": 6000, "end_ms": 9000}]}'
    get $MO /queue                     # only clip 2
    get $ANN /withdrawals/1            # 1000 of 4000 ms is outstanding, in 1 of 2 clips

A video editor cuts on whole frames, and Mo's cut of the dance began one frame early. So Mo gives a frame's length as `slack_ms`, which is 34 at 30 frames a second. Rule 12 in NOTES.md says exactly what that allows.

    post $MO /clips/2/removals '{"slack_ms": 34,
      "spans": [{"track": "sound", "start_ms": 2966, "end_ms": 4000}]}'
    get $MO /clips/2/removals          # 3000 to 4000, which is what was outstanding in the cut
    get $MO /queue                     # empty
    kill $!                            # stops the service

## Routes
Times are whole milliseconds, and a span includes its start but not its end. A `track` is `sound` or `picture`.

| Route | Who | What it does |
|-|-|-|
| `POST /accounts` | The admin | Adds a `creator` or a `moderator`. |
| `POST /accounts/:id/token` | The admin | Issues a token, which ends the last one. |
| `POST /clips` | Any account | Publishes a clip, whose tracks have to be equally long. |
| `GET /clips/:id` | Anyone | Shows the clip, with its segments as they were registered. |
| `GET /clips/:id/trail?track=&at_ms=` | Anyone | Gives a moment's `origin`, and its `steps` through each remix. |
| `GET /clips/:id/origins?track=` | Anyone | Lists a track's runs. |
| `GET /clips/:id/credits` | Anyone | Totals the clip's `picture_ms` and `sound_ms` by original creator, most screen time first. |
| `GET /clips/:id/affected` | Anyone | Lists the clip's spans that hold withdrawn material, removed or not. |
| `POST /clips/:id/withdrawals` | Its creator | Withdraws what's original in a passage of one track. `borrowed` lists the rest, which stays. |
| `GET /withdrawals` | Moderators | Lists the withdrawals, newest first. |
| `GET /withdrawals/:id` | Moderators, and its creator | Shows its progress: `clips_affected`, `affected_ms`, `clips_outstanding` and `outstanding_ms`. |
| `GET /withdrawals/:id/affected` | Moderators, and its creator | Lists every span that it reaches, in any clip, removed or not. |
| `GET /queue` | Moderators | Lists each clip that has anything outstanding, by its oldest such withdrawal, and then by the older clip. |
| `GET /clips/:id/outstanding` | Moderators | Lists the clip's outstanding spans, joined where they touch. Sound comes first, in time order. |
| `POST /clips/:id/removals` | Moderators | Records that `spans` were muted or blanked. They may touch, but not overlap. `slack_ms` is 0 to 100, and 0 if it's left out. |
| `GET /clips/:id/removals` | Moderators | Lists the removed spans in the same order, with who removed them and when. |
| `GET /healthz` | Anyone | Says whether the server is ready, without asking the database. |

- A list has up to 1,000 `items`, or `?limit=` of them. If it has a `next`, pass that as `?after=` for more.
- A trail has up to 1,000 steps, or a `?limit=` of at least 2. If `is_complete` is false, the rest is the trail of its last step.
- Send an `Idempotency-Key` header with a clip, a withdrawal or a removal to make a retry safe. For a day, a retry of one that was saved gets the first reply, even if the clip's material has since been withdrawn. The same key on another of that account's requests gets 409 `key_reused`.
- A refusal has an `error` to read, and these have a `code` too: 403 `not_your_clip`; 409 `withdrawn`, `already_withdrawn`, `too_many_withdrawals`, `already_removed` or `key_reused`; 422 `tracks_differ`, `too_long`, `unknown_source`, `past_end`, `too_fragmented`, `not_original` or `not_withdrawn`; 429 `too_many` or `too_many_large_clips`.

## Limits
### For creators and viewers
- A clip lasts up to an hour. Its title has up to 200 characters, and an account's name up to 100. Remixes can go any number of generations deep.
- A track has up to 1,000 segments, and its excerpts may hold up to 10,000 runs. So a track of more runs than that can't be reposted whole.
- A track takes 200 withdrawals. After that it can only be withdrawn whole, for good.
- On each copy of the server, an account may try 2,000 clips an hour, and 2,000 withdrawals. Refused tries and retries count, and removals don't. A try over the limit gets 429 `too_many` with `Retry-After`, and saves nothing.
- A clip is large if its segments and runs number over 200. An account's large clips may have 500,000 of those an hour, which is about 20 of the largest.
- A withdrawal waits for clips that are already being saved. That took up to 7 s with 100 of the largest on their way, and 13 s with 1,000. With over 500 requests on their way from several accounts, every request waits longer.
- A withdrawal's progress and its spans take longer to read the more its source was reused. An account has two such reads under way at once, and its others wait, and get 503 after 30 s.
- Nothing limits viewers, so they can slow each other down. With 400 reading the affected spans of one of the largest clips, a sixth of the reads got 504, though withdrawals still took at most a second.
- A write that's already on its way may still be saved for a few seconds after its token is replaced, even if it's a withdrawal.

### For moderators
- A removal has up to 1,000 spans, and a clip's removals take turns. On the largest clip, each takes about half a second. With slack, 1,000 spans that are full of withdrawn slivers take about 12 s, or 35 s once the clip has nearly two million removed spans. A removal is given up after two minutes, including its wait for the clip.
- Each copy of the server works on five removals at once, and on three reads of the queue, of outstanding spans or of a clip's removals. One moderator gets at most two of each. The rest wait, and get 503 after 30 s. So it takes three moderators to hold up everyone's removals, and two to hold up everyone's reads.
- A removal keeps its turn while its body is arriving. Replacing the moderator's token doesn't end a stalled upload, though restarting the copy does.
- **The queue can fail to answer,** with 504 after 30 s, in two ways:
  - A page has to read over about 10 million matches, or 2 million withdrawals. A match is a clip and a withdrawal that has something outstanding in it. A page near the front reads only the oldest withdrawals' matches, but a deep page reads them all, and so does the last. Working on the front of the queue cures this, unless its withdrawals reach that many clips themselves.
  - A page is full of the largest clips, or has many with millions of removed spans. A smaller `?limit=` cures this.

## What's proved, and what's tested
The numbers are those of the rules in NOTES.md. Only part of each rule is proved, because the proofs stop at the database. It's only tested that each search finds the right rows, that each save stores what it was given, and that the locks make requests take turns. So are signing in, and that a valid request is accepted.

**These are proved:**
- **Origins (1).** Each millisecond of a new clip is given exactly one origin: the clip itself if it's original, or else the origin that was found for the moment that it excerpts. A run is never split in two.
- **Affected spans (3).** In the two `affected` lists, each run that was found is trimmed to exactly the milliseconds that play the withdrawn passage. Outstanding spans, the queue and progress are worked out separately, and are only tested.
- **Reuse (4).** A clip is published only if a search of it finds no withdrawn material. It takes a lock before that search, and every withdrawal takes one before it's saved.
- **Who withdraws (5).** A withdrawal is saved only if the caller was found to be the clip's creator, and it's of the passage that they asked for.
- **Timelines (6).** A clip is published only if both tracks are saved and traced as they were registered, under the id in the reply. Each saved segment reads back as it was registered.
- **Hourly counts (8).** As a request is let in, a clip isn't counted as a withdrawal, nor a withdrawal as a clip.
- **Removals (10, 12).** A removal is saved only if its spans lie within the clip, and searches find each span's middle all withdrawn and none of it removed. It takes the clip's lock before it looks for what's removed. With no slack, the spans are saved as they were sent. With slack, just what was found outstanding is saved, and each span had some. Two spans count as overlapping exactly when they share a millisecond of one track. Working out the middle is only tested.

**The database checks these at each commit,** whichever program writes:
- A clip's segments cover each track exactly once, and so do its runs (1, 6). It doesn't check that the two agree.
- An excerpt is of an older clip, and a run's origin is in an older clip or is the run's own place (1).
- No clip, withdrawal or removal is changed or erased, and nothing is added to a published track (7).
- No millisecond of a clip is in two removals (10).

**The server checks these on each request:**
- The runs that are loaded for an excerpt cover it with no gap, and a whole trail ends at the origin that the clip's runs give (1).
- A clip's credits add up to its length (2). Whose time is whose is only tested.
- Each clip on a page of the queue has some time outstanding (11).

**These are only tested:**
- On random histories, the server agrees with a model that keeps every millisecond, about which requests are accepted and about every trail, credit, span and queue (1 to 3, 10 to 12).
- Across two copies of the server, a clip that races a withdrawal is refused or is on the moderators' first list (4), and no millisecond is removed twice (10, 12).
- Each route turns away the wrong callers (5), and a retry is saved whole and once, through crashes and lost replies (6).
- Each account gets exactly its own hourly limits (8, 9).
- A withdrawal is prompt behind a flood of small clips, removals or slow reads (8), and no one moderator holds up the others (13).
- Clips that have nothing outstanding add next to nothing to the queue's cost (14), nor do old statistics in Postgres.
- Postgres's cache of subqueries doesn't slow the queue, a clip's affected spans or a withdrawal's progress.
- An upgrade keeps the queue as it was.

## Running the tests
    stet test                          # starts its own Postgres
    stet prove --thorough              # every change has to pass this and the next
    stet test --thorough --scripts     # also runs the scripts in test/

Most of the tests are in src/scenes/, which has a file for each subject. The scripts in test/ run the built program. They need Python 3.9 or later, and four of them need `psql`: caching.py, idle_clips.py, long_queue.py and plans.py.

The three scripts in slow/ time the queue and removals at full size. Each case takes minutes, so no command above runs them. After `stet build`, run a case on an empty database like this:

    DATA=$(mktemp -d) PROGRAM=$PWD/tmp/main PORT=8080 kit/bin/with-database slow/backlog.py remixes

backlog.py's cases are `remixes`, `slivers`, `loops` and `originals`. in_use.py's are `medley`, `unrelated`, `eight_cuts`, `many_origins`, `pages` and `largest_cut`. full_pages.py's are `medley`, `endings_removed`, `long_medley`, `one_song` and `withdrawn_alike`. That one compares the queue's speed with an earlier build's, so give it that build's path in `OLD_PROGRAM`.

## For operators
Set `DATABASE_URL`, and an `ADMIN_TOKEN` of at least 16 bytes, and run the program by itself. `HOST`, `PORT` and `HOSTS` say where it listens, and which names it answers to. Any number of copies can share one database, with 16 connections each. They create its tables themselves, and it needs no tending beyond Postgres's own autovacuum.

On four cores, the largest clip is published in about a second. With 20,000 remixes waiting, the queue's first page and a withdrawal's progress take about 0.1 s. A page can pass a second at 300,000 matches or 30,000 withdrawals, and the last page of 8 million matches took 18 s. A page of 200 of the largest clips took 4.4 s. Progress can pass a second if each remix has nearly 200 runs of the track.

The first start after an upgrade may check every saved clip, which takes about a second for 500,000 runs, and stops if one breaks the database's rules. On a much larger database, stop the other copies first, since a migration gives up if it keeps them waiting. Building the queue's index takes about 90 s and 2 GB for 8 million runs, and other copies can keep serving meanwhile. A retry of a withdrawal that the very first build saved gets 409 `already_done`, and not its receipt.
