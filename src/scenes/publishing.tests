// Which clips are published, and how they read back.
import json
import keys
import keys
import server/scenarios { Reply, TestClient, anonymous }
import ../spans { max_clip_ms }
import ./helpers {
  add_account, count_clips, excerpt, original, post_clip, publish, refusal, with_server,
}

with scenarios
with Keys, keys.KeyChecks = helpers.test_keys()

test "anyone can read a clip's timelines as they were registered" {
  with_server(() => {
    (ann, bo) = (add_account("ann"), add_account("bo"))
    song = publish(ann, [original(1000)])
    (sound, picture) = ([original(100), excerpt(song, 600, 1000)], [original(500)])
    published = post_clip(bo, sound, picture)
    expect published.status() == 201 and published.int_at("duration_ms") == 500

    shown = anonymous().get("/clips/{published.int_at("id")}")
    expect shown.text_at("title") == "by bo" and shown.text_at("creator_name") == "bo"
    expect shown.json_at("sound") == json.encode(sound)
    expect shown.json_at("picture") == `[{"type":"original","duration_ms":500}]`
    expect anonymous().get("/clips/99").status() == 404
    expect post_clip(anonymous(), sound, picture).status() == 401
  })
}

test "a clip whose timelines don't add up is refused, and nothing is saved" {
  with_server(() => {
    ann = add_account("ann")
    song = publish(ann, [original(1000)])
    expect refusal(post_clip(ann, [original(10)], [original(11)])) == "422 tracks_differ"

    too_long = [original(max_clip_ms), original(1)]
    expect refusal(post_clip(ann, too_long, too_long)) == "422 too_long"

    past_end = post_clip(ann, [original(20)], [original(10), excerpt(song, 991, 1001)])
    expect refusal(past_end) == "422 past_end" and past_end.text_at("field") == "picture[1].end_ms"

    // That's the id that this clip would get.
    itself = [original(10), excerpt(song + 1, 0, 10)]
    expect refusal(post_clip(ann, itself, itself)) == "422 unknown_source"
    expect count_clips() == 1
  })
}

test "an empty, backward or unknown segment is refused" {
  with_server(() => {
    ann = add_account("ann")
    _ = publish(ann, [original(1000)])
    for track in [
      `[]`,
      `[{"type":"original","duration_ms":0}]`,
      `[{"type":"original","duration_ms":9223372036854775807}]`,
      `[{"type":"excerpt","clip_id":1,"start_ms":5,"end_ms":5}]`,
      `[{"type":"excerpt","clip_id":1,"start_ms":6,"end_ms":5}]`,
      `[{"type":"excerpt","clip_id":1,"start_ms":-1,"end_ms":5}]`,
      `[{"type":"excerpt","clip_id":1,"start_ms":0,"end_ms":5,"speed":2}]`,
    ] {
      body = "\{\"title\":\"t\",\"sound\":{track},\"picture\":{track}}"
      expect ann.post("/clips", body).status() == 400
    }
  })
}

fn post_titled(creator: TestClient, title: Str) -> Reply {
  both = [original(10)]
  body = json.object().text("title", title).put("sound", both).put("picture", both).finish()
  creator.post("/clips", body)
}

test "a title has 1 to 200 characters, and no NUL" {
  with_server(() => {
    (ann, longest) = (add_account("ann"), "é".repeat(200))
    published = post_titled(ann, longest)
    expect published.status() == 201
    expect anonymous().get("/clips/{published.int_at("id")}").text_at("title") == longest

    expect post_titled(ann, "").status() == 400
    expect post_titled(ann, "é".repeat(201)).status() == 400
    expect post_titled(ann, "a\0b").status() == 400
  })
}
