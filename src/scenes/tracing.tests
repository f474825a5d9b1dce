// Where a clip's material was first made, and who is credited with it.
import keys
import keys
import sim
import sql
import server/scenarios { anonymous }
import ./helpers {
  add_account, count_clips, credits_of, excerpt, original, origins_of, post_clip, publish, refusal,
  steps_of, trail_of, with_database, with_server,
}

with scenarios
with Keys, keys.KeyChecks = helpers.test_keys()

// ## Origins

test "sound and picture are traced apart, through a remix of a remix" {
  with_server(() => {
    ann = add_account("ann")
    (song, dance) = (publish(ann, [original(1000)]), publish(ann, [original(1000)]))
    duet = post_clip(ann, [excerpt(song, 500, 900)], [original(100), excerpt(dance, 0, 300)])
    echo = publish(ann, [excerpt(duet.int_at("id"), 50, 150), original(10)])
    expect origins_of(echo, :sound) == ["0-100 1@550", "100-110 4@100"]
    expect origins_of(echo, :picture) == ["0-50 3@50", "50-100 2@0", "100-110 4@100"]
    expect anonymous().get("/clips/99/origins?track=sound").status() == 404
    expect anonymous().get("/clips/1/origins?track=smell").status() == 400
  })
}

test "loops of loops may borrow 10,000 pieces, and no more" {
  set_time_limit(2m)
  with_server(() => {
    ann = add_account("ann")
    beat = publish(ann, [original(1)])
    bar = publish(ann, List.filled(100, excerpt(beat, 0, 1)))
    bars = List.filled(100, excerpt(bar, 0, 100))
    expect post_clip(ann, bars, [original(10_000)]).status() == 201

    one_more = bars + [excerpt(beat, 0, 1)]
    expect refusal(post_clip(ann, [original(10_001)], one_more)) == "422 too_fragmented"
    expect count_clips() == 3
  })
}

// ## Trails

test "a moment is followed back through every remix" {
  with_server(() => {
    (ann, bo, cy) = (add_account("ann"), add_account("bo"), add_account("cy"))
    song = publish(ann, [original(1000)])
    duet = post_clip(bo, [original(100), excerpt(song, 600, 1000)], [original(500)]).int_at("id")
    echo = publish(cy, [original(10), excerpt(duet, 50, 200)])

    trail = trail_of(echo, :sound, 60)
    expect steps_of(trail) == ["cy 3@60", "bo 2@100", "ann 1@600"]
    expect trail.json_at("origin") == trail.json_at("steps.2")
    expect trail.text_at("origin.title") == "by ann" and trail.json_at("is_complete") == "true"

    expect steps_of(trail_of(echo, :sound, 59)) == ["cy 3@59", "bo 2@99"]
    expect steps_of(trail_of(echo, :picture, 60)) == ["cy 3@60", "bo 2@100"]
    expect steps_of(trail_of(echo, :sound, 0)) == ["cy 3@0"]
    expect trail_of(echo, :sound, 159).int_at("origin.at_ms") == 699
    expect refusal(trail_of(echo, :sound, 160)) == "422 past_end"
    expect trail_of(echo, :sound, -1).status() == 400 and trail_of(99, :sound, 0).status() == 404
  })
}

test "a trail that's cut short says so, and still names the origin" {
  with_server(() => {
    ann = add_account("ann")
    var id = publish(ann, [original(10)])
    for generation in 1..=3 { id = publish(ann, [excerpt(id, 1, 11 - generation)]) }

    trail = anonymous().get("/clips/{id}/trail?track=sound&at_ms=0&limit=3")
    expect steps_of(trail) == ["ann 4@0", "ann 3@1", "ann 2@2"]
    expect trail.json_at("is_complete") == "false"
    expect trail.int_at("origin.clip_id") == 1 and trail.int_at("origin.at_ms") == 3
    expect steps_of(trail_of(2, :sound, 2)) == ["ann 2@2", "ann 1@3"]
  })
}

test "a trail that just fits its limit is complete, and the limit is 2 to 1,000" {
  with_server(() => {
    ann = add_account("ann")
    s = publish(ann, [original(1000)])
    b = publish(ann, [excerpt(s, 100, 900)])
    c = publish(ann, [excerpt(b, 100, 700)])
    path = "/clips/{c}/trail?track=sound&at_ms=0"

    whole = anonymous().get("{path}&limit=3")
    expect steps_of(whole) == ["ann {c}@0", "ann {b}@100", "ann {s}@200"]
    expect whole.json_at("is_complete") == "true"

    short = anonymous().get("{path}&limit=2")
    expect steps_of(short) == ["ann {c}@0", "ann {b}@100"]
    expect short.json_at("is_complete") == "false"
    expect short.int_at("origin.clip_id") == s and short.int_at("origin.at_ms") == 200

    for limit in [1, 1001] {
      expect anonymous().get("{path}&limit={limit}").status() == 400
    }
  })
}

// The database allows this. Clip 2's segments say that it's an excerpt, and its runs that it isn't.
const runs_at_odds_with_segments: Sql = """
  with clips as (
    insert into clip (creator_id, title, duration_ms) values (1, 'Song', 10), (1, 'Repost', 10)),
  segments as (
    insert into segment values (1, 'sound', 0, 10, null, null), (1, 'picture', 0, 10, null, null),
      (2, 'sound', 0, 10, 1, 0), (2, 'picture', 0, 10, 1, 0))
  insert into run values (1, 'sound', 0, 10, 1, 0), (1, 'picture', 0, 10, 1, 0),
    (2, 'sound', 0, 10, 2, 0), (2, 'picture', 0, 10, 2, 0)
  """

test "a trail that doesn't lead to its origin isn't shown" {
  sim.allow_panics(1)
  with_database([runs_at_odds_with_segments], () => {
    expect trail_of(2, :sound, 0).status() == 500
  })
}

// ## Credits

test "time goes to whoever first made it, each time it plays, and none to a go-between" {
  with_server(() => {
    (ann, bo) = (add_account("ann"), add_account("bo"))
    (cy, di) = (add_account("cy"), add_account("di"))
    (song, encore) = (publish(ann, [original(1000)]), publish(ann, [original(1000)]))
    dance = publish(bo, [original(1000)])
    repost = publish(cy, [excerpt(dance, 0, 1000)])
    mashup = post_clip(
      di,
      [excerpt(song, 0, 300), excerpt(encore, 0, 200)],
      [excerpt(repost, 0, 200), excerpt(repost, 0, 200), original(100)],
    )
    expect credits_of(mashup.int_at("id")) == [("bo", 400, 0), ("di", 100, 0), ("ann", 0, 500)]
    expect credits_of(repost) == [("bo", 1000, 1000)]
    expect anonymous().get("/clips/99/credits").status() == 404
  })
}

test "equal screen time is ranked by sound and then by the older account, and namesakes stay apart" {
  with_server(() => {
    creators = ["cy", "ann", "cy", "bo", "di"].map(name => add_account(name))
    for creator in reverse creators { _ = publish(creator, [original(1000)]) }

    // Clip 5 is the oldest account's, and clip 1 is the newest's.
    picture = [1, 2, 3, 4, 5].map(id => excerpt(id, 0, 100))
    mashup = post_clip(creators[0], [excerpt(2, 0, 200), excerpt(1, 0, 300)], picture)
    expect credits_of(mashup.int_at("id"))
      == [("di", 100, 300), ("bo", 100, 200), ("cy", 100, 0), ("ann", 100, 0), ("cy", 100, 0)]
  })
}

// Only someone who has turned the database's rules off could save this.
const clip_with_a_gap: Sql = """
  alter table clip disable trigger user;
  alter table run disable trigger user;
  insert into clip (creator_id, title, duration_ms) values (1, 'Sound gap', 10), (1, 'Picture gap', 10);
  insert into run values (1, 'sound', 0, 9, 1, 0), (1, 'picture', 0, 10, 1, 0),
    (2, 'sound', 0, 10, 2, 0), (2, 'picture', 0, 9, 2, 0)
  """

test "credits that don't add up to the clip's length aren't shown" {
  sim.allow_panics(2)
  with_database([clip_with_a_gap], () => {
    for id in [1, 2] {
      expect anonymous().get("/clips/{id}/credits").status() == 500
    }
  })
}
