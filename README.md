# Remix Credit Trail

An HTTP service on Postgres that traces each moment of a remixed short video to its original creator, and finds exactly what must go when permission is withdrawn.

## Running it
It needs Postgres 14 or later. Any number of copies can share one database, and they create its tables themselves.

    stet build
    export ADMIN_TOKEN=$(openssl rand -hex 16)
    kit/bin/with-database tmp/main &

That serves http://127.0.0.1:8080 on a development database. To use your own, set `DATABASE_URL` and run the program by itself. `HOST`, `PORT` and `HOSTS` say where it listens, and which names it answers to.

## An example
The admin adds Ann and Bo, and gets their tokens.

    post() { curl -s "127.0.0.1:8080$2" -H "Authorization: Bearer $1" --json "$3"; echo; }
    post $ADMIN_TOKEN /accounts '{"name": "Ann", "role": "creator"}'
    post $ADMIN_TOKEN /accounts '{"name": "Bo", "role": "creator"}'
    ANN=$(post $ADMIN_TOKEN /accounts/2/token '' | cut -d'"' -f4)
    BO=$(post $ADMIN_TOKEN /accounts/3/token '' | cut -d'"' -f4)

Ann publishes a song, and Bo dances to part of it. A viewer asks who made what.

    post $ANN /clips '{"title": "Song",
      "sound":   [{"type": "original", "duration_ms": 10000}],
      "picture": [{"type": "original", "duration_ms": 10000}]}'
    DANCE='{"title": "Dance",
      "sound":   [{"type": "original", "duration_ms": 1000},
                  {"type": "excerpt", "clip_id": 1, "start_ms": 4000, "end_ms": 7000}],
      "picture": [{"type": "original", "duration_ms": 4000}]}'
    post $BO /clips "$DANCE"
    curl -s '127.0.0.1:8080/clips/2/trail?track=sound&at_ms=1500'   # Ann's clip 1, at 4500 ms
    curl -s 127.0.0.1:8080/clips/2/credits                          # 3000 ms of the sound is Ann's

Ann withdraws part of the song. The last second of the dance's sound has to go, and it can't be published again.

    post $ANN /clips/1/withdrawals '{"track": "sound", "start_ms": 6000, "end_ms": 9000}'
    curl -s 127.0.0.1:8080/withdrawals/1/affected -H "Authorization: Bearer $ADMIN_TOKEN"
    post $BO /clips "$DANCE"                                        # 409, withdrawn

## Routes
Times are whole milliseconds, and a span includes its start but not its end. A `track` is `sound` or `picture`.

| Route | Who | What it does |
|-|-|-|
| `POST /accounts` | The admin | Adds a `creator` or a `moderator` |
| `POST /accounts/:id/token` | The admin | Issues a token, which ends the last one |
| `POST /clips` | Any account | Publishes a clip, whose tracks have to be equally long |
| `GET /clips/:id` | Anyone | The clip, with its timelines as they were registered |
| `GET /clips/:id/trail?track=&at_ms=` | Anyone | A moment's `origin`, and its `steps` through each remix |
| `GET /clips/:id/origins?track=` | Anyone | Where each stretch of a track was first made |
| `GET /clips/:id/credits` | Anyone | Each original creator's `picture_ms` and `sound_ms`, most screen time first |
| `GET /clips/:id/affected` | Anyone | The clip's spans that hold withdrawn material |
| `POST /clips/:id/withdrawals` | Its creator | Withdraws what's original in a passage of one track. `borrowed` lists the rest, which stays |
| `GET /withdrawals` | Moderators | The withdrawals, newest first |
| `GET /withdrawals/:id/affected` | Moderators | Every span that must go, in the clip itself and in each descendant |
| `GET /healthz` | Anyone | Whether the server is ready |

- A list has up to 1,000 `items`, or `?limit=` of them. If it has a `next`, pass that as `?after=` for more.
- A trail has up to 1,000 steps, or `?limit=` of them. If `is_complete` is false, the rest is the trail of its last step.
- Send an `Idempotency-Key` header with a clip or a withdrawal to make a retry safe.
- A refusal has an `error` to read, and these have a `code` too: 403 `not_your_clip`; 409 `withdrawn`, `already_withdrawn` or `too_many_withdrawals`; 422 `tracks_differ`, `too_long`, `unknown_source`, `past_end`, `too_fragmented` or `not_original`.

**Limits.** A clip lasts up to an hour. A track has up to 1,000 segments, and its excerpts hold up to 10,000 pieces of original material. A track takes 200 withdrawals, and after that can still be withdrawn whole. An account may try 2,000 clips and withdrawals an hour on each copy of the server. Remixes can go any number of generations deep.

## What's proved, and what's tested
**Proved,** in src/lineage.stet:
- Given the footage that a new track excerpts, tracing it leaves no gap or overlap, and gives each millisecond the origin of the moment that it shows. Loading that footage and saving the answer are only tested.
- Given a stretch of a track and a withdrawn passage of its origin, the marked span is exactly the milliseconds that play the passage. Finding those stretches is SQL, and is only tested.

**Checked at run time:** the footage that's loaded for an excerpt covers it with no gap, and the database refuses an excerpt of a clip that isn't older.

**Only tested:**
- Origins, trails, credits, affected spans and the refusal of withdrawn material agree with a model that keeps every millisecond, on random histories.
- A clip that races a withdrawal is either refused or on the moderators' first list, even across two copies of the server.
- Only a clip's creator withdraws from it, and each route turns away the wrong callers.
- A clip is saved whole and once, through crashes and lost replies. No route changes one afterward.
- The largest clips that the limits allow are published in about a second.
