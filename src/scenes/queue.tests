// What's left to take down: in one clip, for one withdrawal, and in the moderators' queue.
import json
import keys
import keys
import tasks
import server/db { Db }
import server/scenarios { Reply, anonymous, set_peer, wait }
import server/test_db
import ./helpers {
  QueueItem, add_account, add_affected_clip, admin, affected_at, all_items, credits_of, excerpt,
  open_withdrawals, original, outstanding_in, picture_at, post_clip, progress_of, publish, refusal,
  removals_of, remove, removed_from, sound_at, whole_queue, with_key, with_server, withdraw,
}

with scenarios
with Keys, keys.KeyChecks = helpers.test_keys()

// ## A clip's outstanding spans

test "outstanding spans are joined, however long, and are the same at every page size" {
  set_time_limit(2m)
  with_server(() => {
    ann = add_account("ann")
    (song, encore) = (publish(ann, [original(200_000)]), publish(ann, [original(200_000)]))
    remix = publish(ann, [excerpt(song, 0, 130_000), excerpt(encore, 0, 170_000)])
    for (start, end) in [(10, 70_000), (50_000, 100_000), (100_000, 200_000)] {
      expect withdraw(ann, song, :sound, start, end).status() == 201
    }

    // These end and start just where a minute of the remix does.
    for (start, end) in [(0, 50_000), (50_001, 50_002), (110_000, 200_000)] {
      expect withdraw(ann, encore, :sound, start, end).status() == 201
    }

    expect withdraw(ann, song, :picture, 0, 200_000).status() == 201
    expect remove(admin(), remix, [picture_at(1, 125_000), sound_at(20, 30)]).status() == 201
    for limit in 1..=7 {
      expect outstanding_in(remix, limit) == [
        sound_at(10, 20),
        sound_at(30, 180_000),
        sound_at(180_001, 180_002),
        sound_at(240_000, 300_000),
        picture_at(0, 1),
        picture_at(125_000, 130_000),
      ]
    }

    expect outstanding_in(song) == [sound_at(10, 200_000), picture_at(0, 200_000)]
    for after in ["x", "sound", "sound-", "sound--1", "smell-1", "sound-99999999999999999999"] {
      expect admin().get("/clips/{remix}/outstanding?after={after}").status() == 400
    }
  })
}

test "a span that grows between two pages is listed whole" {
  with_server(() => {
    ann = add_account("ann")
    song = publish(ann, [original(300_000)])
    for (start, end) in [(0, 5), (10, 150_000), (200_000, 250_000)] {
      expect withdraw(ann, song, :sound, start, end).status() == 201
    }

    next = admin().get("/clips/{song}/outstanding?limit=2").text_at("next")
    expect withdraw(ann, song, :sound, 150_000, 200_000).status() == 201
    expect admin().get("/clips/{song}/outstanding?after={next}").json_at("items")
      == json.encode([sound_at(10, 250_000)])
  })
}

// ## A withdrawal's progress

test "progress counts material each time it plays, and a removal counts for later withdrawals" {
  with_server(() => {
    ann = add_account("ann")
    song = publish(ann, [original(1000)])
    looped = publish(ann, List.filled(3, excerpt(song, 100, 200)))
    _ = publish(ann, [excerpt(song, 0, 150)])
    first = withdraw(ann, song, :sound, 150, 250).int_at("id")
    expect progress_of(first) == [2, 250, 2, 250]

    listed = admin().get("/withdrawals").json_at("items.0")
    expect ann.get("/withdrawals/{first}").body.starts_with(listed.trim_suffix("}"))

    expect remove(admin(), looped, [sound_at(50, 100), sound_at(160, 170)]).status() == 201
    expect progress_of(first) == [2, 250, 2, 190]
    expect remove(admin(), song, [sound_at(150, 250)]).status() == 201
    expect progress_of(first) == [2, 250, 1, 90]
    expect progress_of(withdraw(ann, song, :sound, 160, 170).int_at("id")) == [2, 40, 1, 10]
    expect progress_of(withdraw(ann, song, :picture, 160, 170).int_at("id")) == [2, 40, 2, 40]
  })
}

// ## The queue

// Follows `next` to the end of the queue, a clip at a time.
fn clips_after(first_page: Reply) -> List<Int> {
  all_items<QueueItem>(admin(), "/queue?limit=1", first_page.text_at("next"))
    .map(item => item.clip_id)
}

test "a moderator's round, from an empty queue to the admin's removal" {
  set_time_limit(2m)
  with_server(() => {
    (ann, bo, cy) = (add_account("ann"), add_account("bo"), add_account("cy"))
    (mo, ny) = (add_account("mo", :moderator), add_account("ny", :moderator))
    (s, t) = (publish(ann, [original(20_000)]), publish(cy, [original(10_000)]))
    d = post_clip(
      bo,
      [original(2000), excerpt(s, 5000, 15_000), excerpt(t, 0, 3000)],
      [original(12_000), excerpt(s, 0, 3000)],
    ).int_at("id")
    e = post_clip(cy, [excerpt(d, 6000, 13_000)], [original(7000)]).int_at("id")

    // Four withdrawals fill the queue.
    expect mo.get("/queue").body == `{"items":[]}`
    w1 = withdraw(ann, s, :sound, 8000, 12_000).int_at("id")
    w2 = withdraw(ann, s, :sound, 10_000, 16_000).int_at("id")
    w3 = withdraw(cy, t, :sound, 0, 500).int_at("id")
    expect withdraw(ann, s, :picture, 1000, 2000).status() == 201
    expect outstanding_in(d, 1) == [sound_at(5000, 12_500), picture_at(13_000, 14_000)]
    expect mo.get("/clips/{d}/outstanding?limit=1").int_at("items.size") == 1
    expect whole_queue()
      == [(s, w1, 8000, 1000), (d, w1, 7500, 1000), (e, w1, 6500, 0), (t, w3, 500, 0)]
    listed = mo.get("/queue")
    expect listed.text_at("items.1.title") == "by bo" and listed.int_at("items.1.creator_id") == 3

    // A removal moves a clip back.
    expect remove(mo, d, [sound_at(5000, 9000)]).status() == 201
    expect whole_queue()
      == [(s, w1, 8000, 1000), (e, w1, 6500, 0), (d, w2, 3500, 1000), (t, w3, 500, 0)]
    expect progress_of(w1) == [3, 11_000, 2, 7000] and progress_of(w2) == [3, 16_000, 3, 14_000]

    // Those that are refused change nothing.
    expect refusal(remove(mo, d, [sound_at(12_000, 12_501)])) == "422 not_withdrawn"
    expect refusal(remove(mo, d, [picture_at(9000, 10_000)])) == "422 not_withdrawn"
    expect refusal(remove(mo, d, [sound_at(8999, 10_000)])) == "409 already_removed"
    expect refusal(remove(mo, d, [sound_at(4999, 6000)])) == "422 not_withdrawn"
    expect refusal(remove(mo, d, [sound_at(9000, 10_000), picture_at(12_999, 14_000)]))
      == "422 not_withdrawn"
    expect refusal(remove(mo, d, [sound_at(0, 1000), sound_at(14_000, 15_001)])) == "422 past_end"
    expect remove(mo, d, [sound_at(9000, 10_000), sound_at(9999, 11_000)]).status() == 400
    expect remove(mo, d, []).status() == 400
    no_length = `{"spans":[{"track":"sound","start_ms":9000,"end_ms":9000}]}`
    expect mo.post("/clips/{d}/removals", no_length).status() == 400
    expect outstanding_in(d) == [sound_at(9000, 12_500), picture_at(13_000, 14_000)]
    expect removed_from(d) == [sound_at(5000, 9000)]

    // Two moderators finish a clip at once. It leaves the queue, and is otherwise as it was.
    (affected_before, credits_before) = (affected_at(mo, "/clips/{e}"), credits_of(e))
    expect remove(mo, e, [sound_at(2000, 3000)]).status() == 201
    expect outstanding_in(e) == [sound_at(0, 2000), sound_at(3000, 6500)]
    replies = tasks.map([mo, ny], who => remove(who, e, [sound_at(3000, 6500), sound_at(0, 2000)]))
    expect replies.filter(reply => reply.status() != 201).map(reply => refusal(reply))
      == ["409 already_removed"]
    expect whole_queue() == [(s, w1, 8000, 1000), (d, w2, 3500, 1000), (t, w3, 500, 0)]
    expect removed_from(e) == [sound_at(0, 2000), sound_at(2000, 3000), sound_at(3000, 6500)]
    ids = removals_of(e).map(removed => removed.removal_id)
    expect ids[0] == ids[2] and ids[0] != ids[1]
    expect affected_at(mo, "/clips/{e}") == affected_before and credits_of(e) == credits_before
    expect refusal(post_clip(bo, [excerpt(e, 0, 1000)], [original(1000)])) == "409 withdrawn"

    // A later withdrawal brings it back.
    w5 = withdraw(cy, t, :sound, 0, 10_000).int_at("id")
    expect outstanding_in(e) == [sound_at(6500, 7000)]
    expect whole_queue()
      == [(s, w1, 8000, 1000), (d, w2, 6000, 1000), (t, w3, 10_000, 0), (e, w5, 500, 0)]
    expect progress_of(w5) == [3, 14_000, 3, 13_500]

    // A list's items can be sent back as they are, and the next page doesn't lose its place.
    first_page = mo.get("/queue?limit=1")
    expect first_page.int_at("items.0.clip_id") == s
    body = "\{\"spans\":{mo.get("/clips/{s}/outstanding").json_at("items")}}"
    first = with_key(mo).post("/clips/{s}/removals", body)
    again = with_key(mo).post("/clips/{s}/removals", body)
    expect first.status() == 201 and again.status() == 201 and again.body == first.body
    expect removed_from(s).size == 2
    expect clips_after(first_page) == [d, t, e]
    expect progress_of(w1) == [3, 11_000, 0, 0]

    // Each route turns away the wrong callers.
    for path in ["/withdrawals/{w1}", "/withdrawals/{w1}/affected"] {
      expect [ann, bo, anonymous()].map(client => client.get(path).status()) == [200, 403, 401]
    }

    for path in ["/queue", "/clips/{s}/outstanding", "/clips/{s}/removals"] {
      expect ann.get(path).status() == 403 and anonymous().get(path).status() == 401
    }

    for path in ["/withdrawals/99", "/clips/99/outstanding", "/clips/99/removals"] {
      expect mo.get(path).status() == 404
    }

    all_of_t = [sound_at(0, 10_000)]
    expect remove(ann, s, all_of_t).status() == 403
    expect remove(anonymous(), t, all_of_t).status() == 401
    expect remove(mo, 99, all_of_t).status() == 404
    expect remove(admin(), t, all_of_t).status() == 201
  })
}

// Clips 1 and 2^29 + 1 would share a square of the queue's index, if it weren't folded.
test "the queue is exact to the millisecond after billions of clips" {
  first_id = each(1 << 29, 1 << 39) + 1
  with_server(() => {
    _ = publish(admin(), [original(10)])
    with db.Pool = db.new_pool(), Db = test_db.of_scene() {
      db.transaction_no_retry(tx => tx.execute("select setval('clip_id_seq', {first_id}, false)"))
    }

    song = publish(admin(), [original(10)])
    _ = publish(admin(), [excerpt(song, 0, 4), excerpt(song, 5, 10)])
    sliver = publish(admin(), [excerpt(song, 4, 5)])
    id = withdraw(admin(), song, :picture, 4, 5).int_at("id")
    expect song == first_id and whole_queue() == [(song, id, 0, 1), (sliver, id, 0, 1)]
  })
}

test "a withdrawal is closed once it's dealt with, even by removals that overlap, and no sooner" {
  with_server(() => {
    remix = add_affected_clip()
    expect remove(admin(), 1, [picture_at(500, 530)]).status() == 201
    expect remove(admin(), remix, [picture_at(20, 79)]).status() == 201

    set_peer("sql", :slow(10ms))
    last_two = [(1, sound_at(500, 530)), (remix, sound_at(20, 80))]
    expect tasks.map(last_two, ((id, span)) => remove(admin(), id, [span]).status()) == [201, 201]
    expect whole_queue() == [(remix, 2, 0, 1)]

    wait(11s)
    expect open_withdrawals() == 1 and whole_queue() == [(remix, 2, 0, 1)]
  })
}
