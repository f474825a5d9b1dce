// These tests run the real server beside an empty database, on a simulated network and clock.
import json
import tasks
import server/access_test { Customer }
import server/request_search
import server/scenarios { Reply, anonymous, set_peer, wait }
import server/test_db
import ./spans { TrackSpan }
import ./scenes/helpers {
  QueueItem, add_account, add_affected_clip, admin, affected_at, all_items, credits_of, excerpt,
  open_withdrawals, original, outcome_of, outstanding_in, picture_at, post_clip, progress_of,
  publish, refusal, removals_of, remove, removed_from, sound_at, trail_of, whole_queue, with_key,
  with_server, withdraw,
}

with scenarios

with Keys, KeyChecks = helpers.test_keys()

// ## Removals

test "a removal's spans are listed as they were sent, sound first, with who removed them" {
  with_server(() => {
    (mo, remix) = (add_account("mo", :moderator), add_affected_clip())
    first = remove(mo, remix, [picture_at(20, 80), sound_at(60, 80), sound_at(40, 60)])
    expect first.status() == 201
    expect first.int_at("clip_id") == remix and first.int_at("moderator_id") == 2

    second = remove(admin(), remix, [sound_at(20, 40)])
    expect removed_from(remix)
      == [sound_at(20, 40), sound_at(40, 60), sound_at(60, 80), picture_at(20, 80)]
    by_mo = (first.int_at("id"), 2)
    expect removals_of(remix).map(removed => (removed.removal_id, removed.moderator_id))
      == [(second.int_at("id"), 1), by_mo, by_mo, by_mo]
    expect mo.get("/clips/{remix}/removals").json_at("items.1.removed_at")
      == first.json_at("removed_at")
    expect removed_from(1).is_empty()
  })
}

test "a removal is refused whole, for the first reason that any of its spans gives" {
  with_server(() => {
    remix = add_affected_clip()
    expect remove(admin(), remix, [sound_at(30, 40)]).status() == 201

    fine = picture_at(30, 40)
    cases: List<(List<TrackSpan>, Text)> = [
      ([fine, sound_at(39, 41), sound_at(0, 1), sound_at(99, 101)], "422 past_end spans[3].end_ms"),
      ([sound_at(20, Int.max_value())], "422 past_end spans[0].end_ms"),
      ([fine, sound_at(39, 41), sound_at(79, 81)], "422 not_withdrawn spans[2]"),
      ([sound_at(19, 31)], "422 not_withdrawn spans[0]"),
      ([sound_at(99, 100)], "422 not_withdrawn spans[0]"),
      ([fine, sound_at(39, 41)], "409 already_removed spans[1]"),
      ([sound_at(29, 31)], "409 already_removed spans[0]"),
      ([sound_at(33, 34)], "409 already_removed spans[0]"),
      ([sound_at(20, 80)], "409 already_removed spans[0]"),
    ]

    for (spans, reason) in cases { expect outcome_of(remove(admin(), remix, spans)) == reason }

    expect removed_from(remix) == [sound_at(30, 40)]
  })
}

test "a removal has 1 to 1,000 spans, which may touch but not overlap" {
  with_server(() => {
    ann = add_account("ann")
    song = publish(ann, [original(2000)])
    _ = withdraw(ann, song, :sound, 0, 2000)
    slivers = List.filled_by(1001, at => sound_at(at, at + 1))
    expect remove(admin(), song, slivers).status() == 400
    expect remove(admin(), song, []).status() == 400
    expect remove(admin(), song, [sound_at(9, 20), picture_at(0, 1), sound_at(0, 10)]).status()
      == 400
    expect remove(admin(), song, [sound_at(0, 1), sound_at(0, 1)]).status() == 400
    for (start, end) in [(5, 5), (6, 5), (-1, 5)] {
      body = "\{\"spans\":[\{\"track\":\"sound\",\"start_ms\":{start},\"end_ms\":{end}}]}"
      expect admin().post("/clips/{song}/removals", body).status() == 400
    }

    expect remove(admin(), song, slivers[1..]).status() == 201
  })
}

test "of removals that share a millisecond and are sent at once, one is saved" {
  with_server(() => {
    remix = add_affected_clip()
    moderators = [add_account("mo", :moderator), add_account("ny", :moderator), admin()]
    set_peer("sql", :slow(10ms))
    replies = tasks.map_index(3, i => {
      remove(moderators[i], remix, [picture_at(20 + i, 21 + i), sound_at(20 + i, 23 + i)])
    })

    expect replies.filter(reply => reply.status() != 201).map(reply => refusal(reply))
      == ["409 already_removed", "409 already_removed"]
    expect removed_from(remix).size == 2
  })
}

// ## What's outstanding

test "outstanding spans are joined, however long, and are the same at every page size" {
  set_time_limit(2m)
  with_server(() => {
    ann = add_account("ann")
    (song, encore) = (publish(ann, [original(200_000)]), publish(ann, [original(200_000)]))
    remix = publish(ann, [excerpt(song, 0, 130_000), excerpt(encore, 0, 170_000)])
    for (start, end) in [(10, 70_000), (50_000, 100_000), (100_000, 200_000)] {
      expect withdraw(ann, song, :sound, start, end).status() == 201
    }

    // These end and start just where a minute of the remix does.
    for (start, end) in [(0, 50_000), (50_001, 50_002), (110_000, 200_000)] {
      expect withdraw(ann, encore, :sound, start, end).status() == 201
    }

    expect withdraw(ann, song, :picture, 0, 200_000).status() == 201
    expect remove(admin(), remix, [picture_at(1, 125_000), sound_at(20, 30)]).status() == 201
    for limit in 1..=7 {
      expect outstanding_in(remix, limit) == [
        sound_at(10, 20),
        sound_at(30, 180_000),
        sound_at(180_001, 180_002),
        sound_at(240_000, 300_000),
        picture_at(0, 1),
        picture_at(125_000, 130_000),
      ]
    }

    expect outstanding_in(song) == [sound_at(10, 200_000), picture_at(0, 200_000)]
    for after in ["x", "sound", "sound-", "sound--1", "smell-1", "sound-99999999999999999999"] {
      expect admin().get("/clips/{remix}/outstanding?after={after}").status() == 400
    }
  })
}

test "a span that grows between two pages is listed whole" {
  with_server(() => {
    ann = add_account("ann")
    song = publish(ann, [original(300_000)])
    for (start, end) in [(0, 5), (10, 150_000), (200_000, 250_000)] {
      expect withdraw(ann, song, :sound, start, end).status() == 201
    }

    next = admin().get("/clips/{song}/outstanding?limit=2").text_at("next")
    expect withdraw(ann, song, :sound, 150_000, 200_000).status() == 201
    expect admin().get("/clips/{song}/outstanding?after={next}").json_at("items")
      == json.encode([sound_at(10, 250_000)])
  })
}

// ## A withdrawal's progress

test "progress counts material each time it plays, and a removal counts for later withdrawals" {
  with_server(() => {
    ann = add_account("ann")
    song = publish(ann, [original(1000)])
    looped = publish(ann, List.filled(3, excerpt(song, 100, 200)))
    _ = publish(ann, [excerpt(song, 0, 150)])
    first = withdraw(ann, song, :sound, 150, 250).int_at("id")
    expect progress_of(first) == [2, 250, 2, 250]

    listed = admin().get("/withdrawals").json_at("items.0")
    expect ann.get("/withdrawals/{first}").body.starts_with(listed.trim_suffix("}"))

    expect remove(admin(), looped, [sound_at(50, 100), sound_at(160, 170)]).status() == 201
    expect progress_of(first) == [2, 250, 2, 190]
    expect remove(admin(), song, [sound_at(150, 250)]).status() == 201
    expect progress_of(first) == [2, 250, 1, 90]
    expect progress_of(withdraw(ann, song, :sound, 160, 170).int_at("id")) == [2, 40, 1, 10]
    expect progress_of(withdraw(ann, song, :picture, 160, 170).int_at("id")) == [2, 40, 2, 40]
  })
}

// ## The queue

// Follows `next` to the end of the queue, a clip at a time.
fn clips_after(first_page: Reply) -> List<Int> {
  all_items<QueueItem>(admin(), "/queue?limit=1", first_page.text_at("next"))
    .map(item => item.clip_id)
}

test "a moderator's round, from an empty queue to the admin's removal" {
  set_time_limit(2m)
  with_server(() => {
    (ann, bo, cy) = (add_account("ann"), add_account("bo"), add_account("cy"))
    (mo, ny) = (add_account("mo", :moderator), add_account("ny", :moderator))
    (s, t) = (publish(ann, [original(20_000)]), publish(cy, [original(10_000)]))
    d = post_clip(
      bo,
      [original(2000), excerpt(s, 5000, 15_000), excerpt(t, 0, 3000)],
      [original(12_000), excerpt(s, 0, 3000)],
    ).int_at("id")
    e = post_clip(cy, [excerpt(d, 6000, 13_000)], [original(7000)]).int_at("id")

    // Four withdrawals fill the queue.
    expect mo.get("/queue").body == `{"items":[]}`
    w1 = withdraw(ann, s, :sound, 8000, 12_000).int_at("id")
    w2 = withdraw(ann, s, :sound, 10_000, 16_000).int_at("id")
    w3 = withdraw(cy, t, :sound, 0, 500).int_at("id")
    expect withdraw(ann, s, :picture, 1000, 2000).status() == 201
    expect outstanding_in(d, 1) == [sound_at(5000, 12_500), picture_at(13_000, 14_000)]
    expect mo.get("/clips/{d}/outstanding?limit=1").int_at("items.size") == 1
    expect whole_queue()
      == [(s, w1, 8000, 1000), (d, w1, 7500, 1000), (e, w1, 6500, 0), (t, w3, 500, 0)]
    listed = mo.get("/queue")
    expect listed.text_at("items.1.title") == "by bo" and listed.int_at("items.1.creator_id") == 3

    // A removal moves a clip back.
    expect remove(mo, d, [sound_at(5000, 9000)]).status() == 201
    expect whole_queue()
      == [(s, w1, 8000, 1000), (e, w1, 6500, 0), (d, w2, 3500, 1000), (t, w3, 500, 0)]
    expect progress_of(w1) == [3, 11_000, 2, 7000] and progress_of(w2) == [3, 16_000, 3, 14_000]

    // Those that are refused change nothing.
    expect refusal(remove(mo, d, [sound_at(12_000, 12_501)])) == "422 not_withdrawn"
    expect refusal(remove(mo, d, [picture_at(9000, 10_000)])) == "422 not_withdrawn"
    expect refusal(remove(mo, d, [sound_at(8999, 10_000)])) == "409 already_removed"
    expect refusal(remove(mo, d, [sound_at(4999, 6000)])) == "422 not_withdrawn"
    expect refusal(remove(mo, d, [sound_at(9000, 10_000), picture_at(12_999, 14_000)]))
      == "422 not_withdrawn"
    expect refusal(remove(mo, d, [sound_at(0, 1000), sound_at(14_000, 15_001)])) == "422 past_end"
    expect remove(mo, d, [sound_at(9000, 10_000), sound_at(9999, 11_000)]).status() == 400
    expect remove(mo, d, []).status() == 400
    no_length = `{"spans":[{"track":"sound","start_ms":9000,"end_ms":9000}]}`
    expect mo.post("/clips/{d}/removals", no_length).status() == 400
    expect outstanding_in(d) == [sound_at(9000, 12_500), picture_at(13_000, 14_000)]
    expect removed_from(d) == [sound_at(5000, 9000)]

    // Two moderators finish a clip at once. It leaves the queue, and is otherwise as it was.
    (affected_before, credits_before) = (affected_at(mo, "/clips/{e}"), credits_of(e))
    expect remove(mo, e, [sound_at(2000, 3000)]).status() == 201
    expect outstanding_in(e) == [sound_at(0, 2000), sound_at(3000, 6500)]
    replies = tasks.map([mo, ny], who => remove(who, e, [sound_at(3000, 6500), sound_at(0, 2000)]))
    expect replies.filter(reply => reply.status() != 201).map(reply => refusal(reply))
      == ["409 already_removed"]
    expect whole_queue() == [(s, w1, 8000, 1000), (d, w2, 3500, 1000), (t, w3, 500, 0)]
    expect removed_from(e) == [sound_at(0, 2000), sound_at(2000, 3000), sound_at(3000, 6500)]
    ids = removals_of(e).map(removed => removed.removal_id)
    expect ids[0] == ids[2] and ids[0] != ids[1]
    expect affected_at(mo, "/clips/{e}") == affected_before and credits_of(e) == credits_before
    expect refusal(post_clip(bo, [excerpt(e, 0, 1000)], [original(1000)])) == "409 withdrawn"

    // A later withdrawal brings it back.
    w5 = withdraw(cy, t, :sound, 0, 10_000).int_at("id")
    expect outstanding_in(e) == [sound_at(6500, 7000)]
    expect whole_queue()
      == [(s, w1, 8000, 1000), (d, w2, 6000, 1000), (t, w3, 10_000, 0), (e, w5, 500, 0)]
    expect progress_of(w5) == [3, 14_000, 3, 13_500]

    // A list's items can be sent back as they are, and the next page doesn't lose its place.
    first_page = mo.get("/queue?limit=1")
    expect first_page.int_at("items.0.clip_id") == s
    body = "\{\"spans\":{mo.get("/clips/{s}/outstanding").json_at("items")}}"
    first = with_key(mo).post("/clips/{s}/removals", body)
    again = with_key(mo).post("/clips/{s}/removals", body)
    expect first.status() == 201 and again.status() == 201 and again.body == first.body
    expect removed_from(s).size == 2
    expect clips_after(first_page) == [d, t, e]
    expect progress_of(w1) == [3, 11_000, 0, 0]

    // Each route turns away the wrong callers.
    for path in ["/withdrawals/{w1}", "/withdrawals/{w1}/affected"] {
      expect [ann, bo, anonymous()].map(client => client.get(path).status()) == [200, 403, 401]
    }

    for path in ["/queue", "/clips/{s}/outstanding", "/clips/{s}/removals"] {
      expect ann.get(path).status() == 403 and anonymous().get(path).status() == 401
    }

    for path in ["/withdrawals/99", "/clips/99/outstanding", "/clips/99/removals"] {
      expect mo.get(path).status() == 404
    }

    all_of_t = [sound_at(0, 10_000)]
    expect remove(ann, s, all_of_t).status() == 403
    expect remove(anonymous(), t, all_of_t).status() == 401
    expect remove(mo, 99, all_of_t).status() == 404
    expect remove(admin(), t, all_of_t).status() == 201
  })
}

test "moderators who remove different spans of a clip at once leave just the rest" {
  with_server(() => {
    remix = add_affected_clip()
    set_peer("sql", :slow(10ms))
    statuses = tasks.map_index(6, i => {
      remove(admin(), remix, [sound_at(20 + 10 * i, 30 + 10 * i), picture_at(20 + i, 21 + i)])
        .status()
    })

    expect statuses == List.filled(6, 201)
    expect whole_queue() == [(1, 1, 30, 30), (remix, 2, 0, 54)]
  })
}

// Clips 1 and 2^29 + 1 would share a square of the queue's index, if it weren't folded.
test "the queue is exact to the millisecond after billions of clips" {
  first_id = each(1 << 29, 1 << 39) + 1
  with_server(() => {
    _ = publish(admin(), [original(10)])
    with db.Pool = db.new_pool(), Db = test_db.of_scene() {
      db.transaction_no_retry(tx => tx.execute("select setval('clip_id_seq', {first_id}, false)"))
    }

    song = publish(admin(), [original(10)])
    _ = publish(admin(), [excerpt(song, 0, 4), excerpt(song, 5, 10)])
    sliver = publish(admin(), [excerpt(song, 4, 5)])
    id = withdraw(admin(), song, :picture, 4, 5).int_at("id")
    expect song == first_id and whole_queue() == [(song, id, 0, 1), (sliver, id, 0, 1)]
  })
}

test "a withdrawal is closed once it's dealt with, even by removals that overlap, and no sooner" {
  with_server(() => {
    remix = add_affected_clip()
    expect remove(admin(), 1, [picture_at(500, 530)]).status() == 201
    expect remove(admin(), remix, [picture_at(20, 79)]).status() == 201

    set_peer("sql", :slow(10ms))
    last_two = [(1, sound_at(500, 530)), (remix, sound_at(20, 80))]
    expect tasks.map(last_two, ((id, span)) => remove(admin(), id, [span]).status()) == [201, 201]
    expect whole_queue() == [(remix, 2, 0, 1)]

    wait(11s)
    expect open_withdrawals() == 1 and whole_queue() == [(remix, 2, 0, 1)]
  })
}

// ## Cuts with slack

test "a moderator sends cuts that were made on whole frames" {
  with_server(() => {
    (ann, bo, mo) = (add_account("ann"), add_account("bo"), add_account("mo", :moderator))
    s = publish(ann, [original(10_000)])
    d = post_clip(bo, [original(6000)], [original(1010), excerpt(s, 2000, 6990)]).int_at("id")
    w1 = withdraw(ann, s, :picture, 3000, 5000).int_at("id")
    w2 = withdraw(ann, s, :picture, 6000, 6030).int_at("id")
    at_first = [picture_at(2010, 4010), picture_at(5010, 5040)]
    expect outstanding_in(d) == at_first

    // The slack has to be enough, and a whole number up to 100.
    long = picture_at(2000, 4034)
    expect refusal(remove(mo, d, [long])) == "422 not_withdrawn"
    for slack in [0, 23] {
      expect refusal(remove(mo, d, [long], slack_ms: slack)) == "422 not_withdrawn"
    }

    for slack in ["-1", "101", "1.5", `"40"`, "null"] {
      body = "\{\"spans\":[{json.encode(long)}],\"slack_ms\":{slack}}"
      expect mo.post("/clips/{d}/removals", body).status() == 400
    }

    // Those that are refused change nothing.
    expect refusal(remove(mo, d, [picture_at(4500, 4600)], slack_ms: 100)) == "422 not_withdrawn"
    expect refusal(remove(mo, d, [picture_at(2000, 5067)], slack_ms: 100)) == "422 not_withdrawn"
    expect outcome_of(remove(mo, d, [long, picture_at(4500, 4600)], slack_ms: 100))
      == "422 not_withdrawn spans[1]"
    expect refusal(remove(mo, d, [picture_at(5000, 6001)], slack_ms: 100)) == "422 past_end"
    expect remove(mo, d, [long, picture_at(4033, 4100)], slack_ms: 100).status() == 400
    expect outstanding_in(d) == at_first and removed_from(d).is_empty()

    // A retry gets the first reply, and a repeat with no key is refused.
    (first, again) =
      (remove(with_key(mo), d, [long], slack_ms: 24), remove(with_key(mo), d, [long], slack_ms: 24))
    expect first.status() == 201 and again.status() == 201 and again.body == first.body
    expect outstanding_in(d) == [picture_at(5010, 5040)]
    expect whole_queue() == [(s, w1, 0, 2030), (d, w2, 0, 30)]
    expect progress_of(w1) == [2, 4000, 1, 2000]
    expect refusal(remove(mo, d, [long], slack_ms: 24)) == "409 already_removed"

    // This one is all edge.
    expect remove(mo, d, [picture_at(5000, 5067)], slack_ms: 40).status() == 201
    expect whole_queue() == [(s, w1, 0, 2030)] and removed_from(d) == at_first
    expect refusal(remove(mo, d, [picture_at(5000, 5067)], slack_ms: 40)) == "409 already_removed"

    // Slack takes nothing from outside the span.
    expect remove(mo, s, [picture_at(3010, 4990)], slack_ms: 40).status() == 201
    expect outstanding_in(s)
      == [picture_at(3000, 3010), picture_at(4990, 5000), picture_at(6000, 6030)]
  })
}

test "a cut is refused for the first reason that any span gives, and names the first such span" {
  with_server(() => {
    remix = add_affected_clip()
    expect remove(admin(), remix, [sound_at(30, 40), sound_at(60, 61)]).status() == 201

    // With a slack of 5, a span of up to 10 ms is all edge.
    (fine, all_removed, none_withdrawn) = (picture_at(15, 85), sound_at(30, 40), sound_at(10, 20))
    (middle_removed, middle_not_withdrawn) = (sound_at(55, 66), sound_at(75, 86))
    cases: List<(List<TrackSpan>, Text)> = [
      ([all_removed, none_withdrawn, sound_at(70, 101)], "422 past_end spans[2].end_ms"),
      ([sound_at(Int.max_value() - 1, Int.max_value())], "422 past_end spans[0].end_ms"),
      ([fine, all_removed, none_withdrawn, middle_not_withdrawn], "422 not_withdrawn spans[2]"),
      ([fine, all_removed, middle_not_withdrawn, none_withdrawn], "422 not_withdrawn spans[2]"),
      ([sound_at(14, 25)], "422 not_withdrawn spans[0]"),
      ([sound_at(80, 90)], "422 not_withdrawn spans[0]"),
      ([fine, all_removed, middle_removed], "409 already_removed spans[1]"),
      ([fine, middle_removed, all_removed], "409 already_removed spans[1]"),
      ([sound_at(79, 89), sound_at(34, 55)], "409 already_removed spans[1]"),
      ([sound_at(15, 36)], "409 already_removed spans[0]"),
    ]

    for (spans, reason) in cases {
      expect outcome_of(remove(admin(), remix, spans, slack_ms: 5)) == reason
    }

    expect removed_from(remix) == [sound_at(30, 40), sound_at(60, 61)]

    // Each of these is a millisecond from being refused.
    spans = [sound_at(15, 35), sound_at(35, 55), sound_at(55, 65), sound_at(79, 89), fine]
    expect remove(admin(), remix, spans, slack_ms: 5).status() == 201
    expect outstanding_in(remix) == [sound_at(65, 79)]
  })
}

test "a cut removes only what was outstanding, so an edge that's withdrawn later is outstanding" {
  with_server(() => {
    ann = add_account("ann")
    song = publish(ann, [original(1000)])
    for (start, end) in [(90, 110), (120, 130), (150, 400)] {
      expect withdraw(ann, song, :sound, start, end).status() == 201
    }

    earlier = remove(admin(), song, [sound_at(350, 360)]).int_at("id")
    id = remove(admin(), song, [sound_at(100, 300), sound_at(300, 450)], slack_ms: 100).int_at("id")
    expect removals_of(song).map(removed => (removed.span.value, removed.removal_id)) == [
      (sound_at(100, 110), id),
      (sound_at(120, 130), id),
      (sound_at(150, 300), id),
      (sound_at(300, 350), id),
      (sound_at(350, 360), earlier),
      (sound_at(360, 400), id),
    ]

    later = withdraw(ann, song, :sound, 100, 450).int_at("id")
    expect outstanding_in(song)
      == [sound_at(90, 100), sound_at(110, 120), sound_at(130, 150), sound_at(400, 450)]
    expect progress_of(later) == [1, 350, 1, 80] and whole_queue() == [(song, 1, 90, 0)]
  })
}

test "of cuts that are sent at once, none is accepted whose middle another has taken some of" {
  with_server(() => {
    remix = add_affected_clip()
    set_peer("sql", :slow(10ms))

    // Each of these has an edge in the other's middle, though their middles don't meet.
    rivals = [sound_at(15, 53), sound_at(47, 85)]
    outcomes = tasks.map(rivals, span => outcome_of(remove(admin(), remix, [span], slack_ms: 5)))
    expect outcomes.sorted() == ["201", "409 already_removed spans[0]"]
    expect removed_from(remix)
      == [if outcomes[0] == "201" { sound_at(20, 53) } else { sound_at(47, 80) }]

    // These share only their edges, which go to one of them.
    neighbors = [picture_at(15, 52), picture_at(47, 85)]
    expect tasks.map(neighbors, span => remove(admin(), remix, [span], slack_ms: 5).status())
      == [201, 201]
    blanked = removed_from(remix).filter(span => span.track == :picture)
    expect blanked.sum(span => span.end_ms - span.start_ms) == 60
    expect progress_of(2) == [2, 90, 1, 30]
  })
}

// ## Every route

fn set_up_creator(name: Str) -> Customer {
  creator = add_account(name)
  song = publish(creator, [original(10)])
  remix = publish(creator, [excerpt(song, 2, 8), original(2)])
  id = withdraw(creator, song, :sound, 3, 4).int_at("id")
  _ = trail_of(remix, :sound, 0)
  _ = creator.get("/withdrawals/{id}/affected")
  _ = remove(admin(), remix, [sound_at(1, 2)])
  Customer {
    people: [creator],
    staff: [admin()],
    staff_only: [
      "/accounts/*", "/withdrawals", "/clips/:id/removals", "/clips/:id/outstanding", "/queue",
    ],
  }
}

// This finds each route by itself, including any that's added later.
test "a creator can't change another's records, or use the staff's routes" {
  set_time_limit(5m)
  access_test.run(with_server, set_up_creator, [
    :shared("GET /clips/*"),
    :shared("POST /clips"),  // A clip may excerpt anyone's.
  ])
}

test "no sequence of requests makes the server panic or answer 500" (seed: request_search.Seed) {
  set_time_limit(5m)
  request_search.run(with_server, seed, set_up_creator)
}
