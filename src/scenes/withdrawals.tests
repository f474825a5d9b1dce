// Making a withdrawal, and finding the spans that it reaches.
import json
import keys
import keys
import tasks
import server/scenarios { anonymous }
import ../spans { Track }
import ./helpers {
  AffectedSpan, add_account, admin, affected_at, all_items, excerpt, original, post_clip, publish,
  refusal, remove, sound_at, with_server, withdraw,
}

with scenarios
with Keys, keys.KeyChecks = helpers.test_keys()

// ## Who may withdraw, and who may look

test "only a clip's creator withdraws from it, and only moderators list withdrawals" {
  with_server(() => {
    (ann, bo, mo) = (add_account("ann"), add_account("bo"), add_account("mo", :moderator))
    song = publish(ann, [original(1000)])
    for other in [bo, mo, admin()] {
      expect refusal(withdraw(other, song, :sound, 0, 10)) == "403 not_your_clip"
    }

    expect withdraw(anonymous(), song, :sound, 0, 10).status() == 401
    expect withdraw(ann, song, :sound, 0, 10).status() == 201
    expect withdraw(ann, song, :picture, 990, 1000).status() == 201

    listed = mo.get("/withdrawals")
    expect listed.int_at("items.size") == 2 and listed.int_at("items.0.start_ms") == 990
    expect ann.get("/withdrawals").status() == 403
    expect anonymous().get("/withdrawals").status() == 401
  })
}

test "a withdrawal is read by moderators and its own creator, and by nobody else" {
  with_server(() => {
    (ann, bo, mo) = (add_account("ann"), add_account("bo"), add_account("mo", :moderator))
    song = publish(ann, [original(1000)])
    duet = publish(bo, [original(100), excerpt(song, 0, 100)])

    // Neither withdrawal has its clip's id.
    expect withdraw(bo, duet, :sound, 0, 10).int_at("id") == 1
    expect withdraw(ann, song, :sound, 0, 10).int_at("id") == 2
    for (client, statuses) in [
      (ann, [403, 200, 403]),
      (bo, [200, 403, 403]),
      (mo, [200, 200, 404]),
      (admin(), [200, 200, 404]),
      (anonymous(), [401, 401, 401]),
    ] {
      expect [1, 2, 3].map(id => client.get("/withdrawals/{id}").status()) == statuses
      expect [1, 2, 3].map(id => client.get("/withdrawals/{id}/affected").status()) == statuses
    }

    expect affected_at(ann, "/withdrawals/2") == affected_at(mo, "/withdrawals/2")
  })
}

test "withdrawals are listed newest first, and a new one doesn't move the next page" {
  with_server(() => {
    (ann, mo) = (add_account("ann"), add_account("mo", :moderator))
    song = publish(ann, [original(1000)])
    ids = [0, 100, 200].map(at => withdraw(ann, song, :sound, at, at + 100).int_at("id"))
    first_page = mo.get("/withdrawals?limit=2")
    expect first_page.int_at("items.size") == 2
    expect first_page.int_at("items.0.id") == ids[2] and first_page.int_at("items.1.id") == ids[1]

    expect withdraw(ann, song, :sound, 300, 400).status() == 201
    last_page = mo.get("/withdrawals?limit=2&after={first_page.text_at("next")}")
    expect last_page.int_at("items.size") == 1 and last_page.int_at("items.0.id") == ids[0]
    expect json.parse(last_page.body).at("next").opt_text() is none
  })
}

// ## What may be withdrawn

test "a passage has to be in the clip, and is withdrawn once" {
  with_server(() => {
    ann = add_account("ann")
    song = publish(ann, [original(1000)])
    expect withdraw(ann, 99, :sound, 0, 10).status() == 404
    expect withdraw(ann, song, :sound, 10, 10).status() == 400
    expect refusal(withdraw(ann, song, :sound, 990, 1001)) == "422 past_end"
    expect withdraw(ann, song, :sound, 0, 10).status() == 201
    expect refusal(withdraw(ann, song, :sound, 0, 10)) == "409 already_withdrawn"
  })
}

test "a withdrawal that ends beyond an hour is malformed, where a removal is only past the end" {
  with_server(() => {
    (ann, mo) = (add_account("ann"), add_account("mo", :moderator))
    song = publish(ann, [original(1000)])
    expect refusal(withdraw(ann, song, :sound, 0, 3_600_000)) == "422 past_end"
    expect withdraw(ann, song, :sound, 0, 3_600_001).status() == 400
    expect refusal(remove(mo, song, [sound_at(0, 3_600_001)])) == "422 past_end"
  })
}

test "a remixer can't withdraw what they borrowed, and is told which parts those are" {
  with_server(() => {
    (ann, bo) = (add_account("ann"), add_account("bo"))
    song = publish(ann, [original(1000)])
    duet = publish(bo, [original(100), excerpt(song, 600, 1000)])
    expect refusal(withdraw(bo, duet, :sound, 100, 500)) == "422 not_original"
    expect withdraw(bo, duet, :sound, 0, 100).json_at("borrowed") == "[]"
    expect withdraw(bo, duet, :sound, 99, 150).json_at("borrowed")
      == `[{"start_ms":100,"end_ms":150,"origin_clip_id":1,"origin_start_ms":600}]`
  })
}

test "a track that has used up its withdrawals can still be withdrawn whole" {
  set_time_limit(2m)
  with_server(() => {
    ann = add_account("ann")
    song = publish(ann, [original(1000)])
    for at in 0..198 {
      expect withdraw(ann, song, :sound, at, at + 1).status() == 201
    }

    at_once = tasks.map_index(5, i => withdraw(ann, song, :sound, 500, 501 + i).status())
    expect at_once.sorted() == [201, 201, 409, 409, 409]
    expect refusal(withdraw(ann, song, :sound, 0, 999)) == "409 too_many_withdrawals"
    expect withdraw(ann, song, :picture, 0, 999).status() == 201
    expect withdraw(ann, song, :sound, 0, 1000).status() == 201
  })
}

test "a creator who repeats their last allowed withdrawal is told that it's done" {
  set_time_limit(2m)
  with_server(() => {
    ann = add_account("ann")
    song = publish(ann, [original(1000)])
    for at in 0..200 {
      expect withdraw(ann, song, :sound, at, at + 1).status() == 201
    }

    expect refusal(withdraw(ann, song, :sound, 199, 200)) == "409 already_withdrawn"
  })
}

test "a refusal tells whether the passage is withdrawn, however full the track is" {
  set_time_limit(2m)
  with_server(() => {
    ann = add_account("ann")
    song = publish(ann, [original(1000)])

    // These go past the limit, then take the whole track, and then go on.
    for end in List.filled_by(202, i => i + 1) + [1000, 999] {
      is_saved = withdraw(ann, song, :sound, 0, end).status() == 201
      expect is_saved == (end <= 200 or end == 1000)
      expect refusal(withdraw(ann, song, :sound, 0, end))
        == if is_saved { "409 already_withdrawn" } else { "409 too_many_withdrawals" }
    }

    expect admin().get("/withdrawals").int_at("items.size") == 201
  })
}

// ## Affected spans

test "a withdrawal marks just its own material, in every descendant" {
  with_server(() => {
    (ann, bo, mo) = (add_account("ann"), add_account("bo"), add_account("mo", :moderator))
    song = publish(ann, [original(1000)])
    duet = publish(bo, [original(100), excerpt(song, 300, 700)])
    trimmed = publish(bo, [excerpt(duet, 150, 250)])
    looped = publish(bo, [excerpt(trimmed, 99, 100), excerpt(trimmed, 0, 51)])
    cut_around = publish(bo, [excerpt(duet, 0, 200), excerpt(duet, 300, 500)])
    _ = post_clip(bo, [original(1000)], [excerpt(song, 0, 1000)])

    id = withdraw(ann, song, :sound, 400, 500).int_at("id")
    expect affected_at(mo, "/withdrawals/{id}") == [
      "{song} sound 400-500 @400",
      "{duet} sound 200-300 @400",
      "{trimmed} sound 50-100 @400",
      "{looped} sound 0-1 @449",
      "{looped} sound 51-52 @400",
    ]
    expect affected_at(anonymous(), "/clips/{cut_around}").is_empty()
    expect bo.get("/withdrawals/{id}/affected").status() == 403
    expect mo.get("/withdrawals/99/affected").status() == 404
  })
}

test "withdrawing a remix leaves alone what it borrowed, there and everywhere else" {
  with_server(() => {
    (ann, bo, cy) = (add_account("ann"), add_account("bo"), add_account("cy"))
    song = publish(ann, [original(1000)])
    duet = publish(bo, [excerpt(song, 0, 100), original(100), excerpt(song, 100, 200)])
    echo = publish(cy, [excerpt(duet, 50, 300)])
    id = withdraw(bo, duet, :picture, 0, 300).int_at("id")
    expect affected_at(admin(), "/withdrawals/{id}")
      == ["{duet} picture 100-200 @100", "{echo} picture 50-150 @100"]
  })
}

test "anyone can see which spans of a clip are withdrawn, by each withdrawal" {
  with_server(() => {
    ann = add_account("ann")
    song = publish(ann, [original(1000)])
    chorus = publish(ann, [excerpt(song, 100, 200)])
    _ = withdraw(ann, song, :sound, 0, 150)
    _ = withdraw(ann, song, :sound, 140, 160)
    _ = withdraw(ann, song, :picture, 199, 1000)
    expect affected_at(anonymous(), "/clips/{chorus}")
      == ["2 sound 0-50 @100", "2 sound 40-60 @140", "2 picture 99-100 @199"]
    expect anonymous().get("/clips/99/affected").status() == 404
  })
}

test "a clip's affected spans are the same at every page size" {
  with_server(() => {
    ann = add_account("ann")
    song = publish(ann, [original(1000)])

    // Both tracks have a run at each of these. Some meet two withdrawals, and some none.
    remix =
      publish(ann, [0, 0, 0, 500, 500, 500, 500, 5, 0, 5].map(at => excerpt(song, at, at + 10)))
    for track in Track.all {
      for at in [5, 12] {
        expect withdraw(ann, song, track, at, at + 1).status() == 201
      }
    }

    path = "/clips/{remix}/affected"
    whole = all_items<AffectedSpan>(anonymous(), "{path}?limit=1000")
    expect whole.size == 16
    for limit in 1..=17 {
      expect all_items<AffectedSpan>(anonymous(), "{path}?limit={limit}") == whole
    }

    for after in ["x", "1", "1-", "-1", "1-2-3", "99999999999999999999-1"] {
      expect anonymous().get("{path}?after={after}").status() == 400
    }
  })
}

test "spans that touch are one span only if they follow on in the original" {
  with_server(() => {
    ann = add_account("ann")
    song = publish(ann, [original(500), original(500)])
    repost = publish(ann, [excerpt(song, 0, 1000)])

    // The first two follow on, by different paths. Then it skips a millisecond, and then loops.
    remix = publish(ann, [
      excerpt(song, 490, 510),
      excerpt(repost, 510, 520),
      excerpt(song, 521, 531),
      excerpt(song, 521, 531),
    ])
    id = withdraw(ann, song, :sound, 495, 600).int_at("id")
    expect affected_at(admin(), "/withdrawals/{id}") == [
      "{song} sound 495-600 @495",
      "{repost} sound 495-600 @495",
      "{remix} sound 5-30 @495",
      "{remix} sound 30-40 @521",
      "{remix} sound 40-50 @521",
    ]
  })
}
