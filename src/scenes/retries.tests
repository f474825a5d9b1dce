// Requests that are sent again with an `Idempotency-Key`. A test that calls `simulate` runs many
// times, with a different crash or lost reply each time.
import json
import keys
import keys
import tasks
import server/scenarios { anonymous, set_peer }
import server/test_db
import ./helpers {
  add_account, add_affected_clip, admin, affected_at, count_clips, excerpt, original, origins_of,
  picture_at, post_clip, progress_of, publish, refusal, remove, removed_from, sound_at, with_key,
  with_server, withdraw,
}

with scenarios
with Keys, keys.KeyChecks = helpers.test_keys()

test "a retry publishes a clip once, and whole" {
  set_time_limit(5m)
  with_server(() => {
    ann = with_key(add_account("ann"))
    (sound, picture) = ([original(10), original(20)], [original(30)])
    _ = simulate(() => post_clip(ann, sound, picture))
    shown = anonymous().get("/clips/{post_clip(ann, sound, picture).int_at("id")}")
    expect shown.json_at("sound") == json.encode(sound)
    expect shown.json_at("picture") == json.encode(picture)
    expect origins_of(shown.int_at("id"), :picture).size == 1
    expect count_clips() == 1
  })
}

test "a retry publishes a remix once, and traces all of it" {
  set_time_limit(5m)
  with_server(() => {
    ann = add_account("ann")
    song = publish(ann, [original(1000)])
    (sound, picture) = ([excerpt(song, 500, 520), original(10)], [excerpt(song, 0, 30)])
    first = simulate(() => post_clip(with_key(ann), sound, picture))
    again = post_clip(with_key(ann), sound, picture)
    if first.end is :status(201) { expect again.body == first.body }

    id = again.int_at("id")
    shown = anonymous().get("/clips/{id}")
    expect shown.json_at("sound") == json.encode(sound)
    expect shown.json_at("picture") == json.encode(picture)
    expect origins_of(id, :sound) == ["0-20 {song}@500", "20-30 {id}@20"]
    expect origins_of(id, :picture) == ["0-30 {song}@0"]
    expect count_clips() == 2
  })
}

test "a retry withdraws a passage once, and gets its whole receipt" {
  set_time_limit(5m)
  with_server(() => {
    ann = add_account("ann")
    song = publish(ann, [original(1000)])
    duet = publish(ann, [original(100), excerpt(song, 600, 1000)])
    first = simulate(() => withdraw(with_key(ann), duet, :sound, 90, 150))
    again = withdraw(with_key(ann), duet, :sound, 90, 150)
    if first.end is :status(201) { expect again.body == first.body }

    expect again.status() == 201
    expect again.json_at("borrowed")
      == `[{"start_ms":100,"end_ms":150,"origin_clip_id":1,"origin_start_ms":600}]`
    expect admin().get("/withdrawals").int_at("items.size") == 1
    expect affected_at(admin(), "/withdrawals/{again.int_at("id")}") == ["{duet} sound 90-100 @90"]
  })
}

test "a retry records a removal once, and whole" {
  set_time_limit(5m)
  with_server(() => {
    remix = add_affected_clip()
    spans = [sound_at(20, 80), picture_at(30, 40)]
    first = simulate(() => remove(with_key(admin()), remix, spans))
    again = remove(with_key(admin()), remix, spans)
    if first.end is :status(201) { expect again.body == first.body }

    expect again.status() == 201 and removed_from(remix) == spans
    expect progress_of(1) == [2, 90, 1, 30] and progress_of(2) == [2, 90, 2, 80]
  })
}

test "retries that overtake the first request all get its reply" {
  with_server(() => {
    (ann, bo) = (with_key(add_account("ann")), add_account("bo"))
    song = publish(bo, [original(1000)])
    set_peer("sql", :slow(10ms))
    remix = [excerpt(song, 0, 100)]
    clips = tasks.map_index(3, _ => post_clip(ann, remix, remix))
    receipts = tasks.map_index(3, _ => withdraw(with_key(bo), song, :sound, 0, 10))
    for replies in [clips, receipts] {
      expect replies.all(reply => reply.status() == 201 and reply.body == replies[0].body)
    }

    expect count_clips() == 2 and admin().get("/withdrawals").int_at("items.size") == 1
  })
}

test "a retry after a withdrawal is told of the clip that was saved, and publishes no other" {
  with_server(() => {
    (ann, bo, cy) = (add_account("ann"), add_account("bo"), add_account("cy"))
    song = publish(ann, [original(1000)])
    remix = [excerpt(song, 0, 100)]
    id = publish(with_key(bo), remix)
    expect withdraw(with_key(ann), song, :sound, 0, 10).status() == 201
    expect publish(with_key(bo), remix) == id

    // A key is good for one request, from one account.
    expect refusal(post_clip(with_key(cy), remix, remix)) == "409 withdrawn"
    expect refusal(withdraw(with_key(cy), song, :sound, 0, 10)) == "403 not_your_clip"
    expect refusal(withdraw(with_key(ann), song, :sound, 0, 11)) == "409 key_reused"
    expect count_clips() == 2 and admin().get("/withdrawals").int_at("items.size") == 1
  })
}

test "a removal's key is good for one slack, from one moderator" {
  with_server(() => {
    ann = add_account("ann")
    (mo, max) = (with_key(add_account("mo", :moderator)), with_key(add_account("max", :moderator)))
    song = publish(ann, [original(1000)])
    for at in [0, 100, 200, 300] {
      expect withdraw(ann, song, :sound, at, at + 100).status() == 201
    }

    spans = [sound_at(0, 100)]
    expect remove(mo, song, spans, slack_ms: 10).status() == 201
    expect refusal(remove(mo, song, spans, slack_ms: 11)) == "409 key_reused"
    expect refusal(remove(max, song, spans, slack_ms: 10)) == "409 already_removed"
    expect removed_from(song) == spans
  })
}

test "what's kept for a retry is small, however long the receipt is" {
  with_server(() => {
    ann = add_account("ann")
    beat = publish(ann, [original(1)])
    bar = publish(ann, List.filled(500, excerpt(beat, 0, 1)) + [original(1)])
    expect withdraw(with_key(ann), bar, :sound, 0, 501).int_at("borrowed.size") == 500
    expect test_db.rows("select 1 from acted_once").size == 1
    expect test_db.rows("select 1 from acted_once where length(acted_once::text) > 2000").is_empty()
  })
}
