// Which removals are accepted, and what each one saves.
import json
import keys
import keys
import tasks
import server/scenarios { set_peer }
import ../spans { TrackSpan }
import ./helpers {
  add_account, add_affected_clip, admin, excerpt, original, outcome_of, outstanding_in, picture_at,
  post_clip, progress_of, publish, refusal, removals_of, remove, removed_from, sound_at,
  whole_queue, with_key, with_server, withdraw,
}

with scenarios
with Keys, keys.KeyChecks = helpers.test_keys()

// ## With no slack

test "a removal's spans are listed as they were sent, sound first, with who removed them" {
  with_server(() => {
    (mo, remix) = (add_account("mo", :moderator), add_affected_clip())
    first = remove(mo, remix, [picture_at(20, 80), sound_at(60, 80), sound_at(40, 60)])
    expect first.status() == 201
    expect first.int_at("clip_id") == remix and first.int_at("moderator_id") == 2

    second = remove(admin(), remix, [sound_at(20, 40)])
    expect removed_from(remix)
      == [sound_at(20, 40), sound_at(40, 60), sound_at(60, 80), picture_at(20, 80)]
    by_mo = (first.int_at("id"), 2)
    expect removals_of(remix).map(removed => (removed.removal_id, removed.moderator_id))
      == [(second.int_at("id"), 1), by_mo, by_mo, by_mo]
    expect mo.get("/clips/{remix}/removals").json_at("items.1.removed_at")
      == first.json_at("removed_at")
    expect removed_from(1).is_empty()
  })
}

test "a removal is refused whole, for the first reason that any of its spans gives" {
  with_server(() => {
    remix = add_affected_clip()
    expect remove(admin(), remix, [sound_at(30, 40)]).status() == 201

    fine = picture_at(30, 40)
    cases: List<(List<TrackSpan>, Text)> = [
      ([fine, sound_at(39, 41), sound_at(0, 1), sound_at(99, 101)], "422 past_end spans[3].end_ms"),
      ([sound_at(20, Int.max_value())], "422 past_end spans[0].end_ms"),
      ([fine, sound_at(39, 41), sound_at(79, 81)], "422 not_withdrawn spans[2]"),
      ([sound_at(19, 31)], "422 not_withdrawn spans[0]"),
      ([sound_at(99, 100)], "422 not_withdrawn spans[0]"),
      ([fine, sound_at(39, 41)], "409 already_removed spans[1]"),
      ([sound_at(29, 31)], "409 already_removed spans[0]"),
      ([sound_at(33, 34)], "409 already_removed spans[0]"),
      ([sound_at(20, 80)], "409 already_removed spans[0]"),
    ]

    for (spans, reason) in cases { expect outcome_of(remove(admin(), remix, spans)) == reason }

    expect removed_from(remix) == [sound_at(30, 40)]
  })
}

test "a removal has 1 to 1,000 spans, which may touch but not overlap" {
  with_server(() => {
    ann = add_account("ann")
    song = publish(ann, [original(2000)])
    _ = withdraw(ann, song, :sound, 0, 2000)
    slivers = List.filled_by(1001, at => sound_at(at, at + 1))
    expect remove(admin(), song, slivers).status() == 400
    expect remove(admin(), song, []).status() == 400
    expect remove(admin(), song, [sound_at(9, 20), picture_at(0, 1), sound_at(0, 10)]).status()
      == 400
    expect remove(admin(), song, [sound_at(0, 1), sound_at(0, 1)]).status() == 400
    for (start, end) in [(5, 5), (6, 5), (-1, 5)] {
      body = "\{\"spans\":[\{\"track\":\"sound\",\"start_ms\":{start},\"end_ms\":{end}}]}"
      expect admin().post("/clips/{song}/removals", body).status() == 400
    }

    expect remove(admin(), song, slivers[1..]).status() == 201
  })
}

// ## With slack

test "a moderator sends cuts that were made on whole frames" {
  with_server(() => {
    (ann, bo, mo) = (add_account("ann"), add_account("bo"), add_account("mo", :moderator))
    s = publish(ann, [original(10_000)])
    d = post_clip(bo, [original(6000)], [original(1010), excerpt(s, 2000, 6990)]).int_at("id")
    w1 = withdraw(ann, s, :picture, 3000, 5000).int_at("id")
    w2 = withdraw(ann, s, :picture, 6000, 6030).int_at("id")
    at_first = [picture_at(2010, 4010), picture_at(5010, 5040)]
    expect outstanding_in(d) == at_first

    // The slack has to be enough, and a whole number up to 100.
    long = picture_at(2000, 4034)
    expect refusal(remove(mo, d, [long])) == "422 not_withdrawn"
    for slack in [0, 23] {
      expect refusal(remove(mo, d, [long], slack_ms: slack)) == "422 not_withdrawn"
    }

    for slack in ["-1", "101", "1.5", `"40"`, "null"] {
      body = "\{\"spans\":[{json.encode(long)}],\"slack_ms\":{slack}}"
      expect mo.post("/clips/{d}/removals", body).status() == 400
    }

    // Those that are refused change nothing.
    expect refusal(remove(mo, d, [picture_at(4500, 4600)], slack_ms: 100)) == "422 not_withdrawn"
    expect refusal(remove(mo, d, [picture_at(2000, 5067)], slack_ms: 100)) == "422 not_withdrawn"
    expect outcome_of(remove(mo, d, [long, picture_at(4500, 4600)], slack_ms: 100))
      == "422 not_withdrawn spans[1]"
    expect refusal(remove(mo, d, [picture_at(5000, 6001)], slack_ms: 100)) == "422 past_end"
    expect remove(mo, d, [long, picture_at(4033, 4100)], slack_ms: 100).status() == 400
    expect outstanding_in(d) == at_first and removed_from(d).is_empty()

    // A retry gets the first reply, and a repeat with no key is refused.
    (first, again) =
      (remove(with_key(mo), d, [long], slack_ms: 24), remove(with_key(mo), d, [long], slack_ms: 24))
    expect first.status() == 201 and again.status() == 201 and again.body == first.body
    expect outstanding_in(d) == [picture_at(5010, 5040)]
    expect whole_queue() == [(s, w1, 0, 2030), (d, w2, 0, 30)]
    expect progress_of(w1) == [2, 4000, 1, 2000]
    expect refusal(remove(mo, d, [long], slack_ms: 24)) == "409 already_removed"

    // This one is all edge.
    expect remove(mo, d, [picture_at(5000, 5067)], slack_ms: 40).status() == 201
    expect whole_queue() == [(s, w1, 0, 2030)] and removed_from(d) == at_first
    expect refusal(remove(mo, d, [picture_at(5000, 5067)], slack_ms: 40)) == "409 already_removed"

    // Slack takes nothing from outside the span.
    expect remove(mo, s, [picture_at(3010, 4990)], slack_ms: 40).status() == 201
    expect outstanding_in(s)
      == [picture_at(3000, 3010), picture_at(4990, 5000), picture_at(6000, 6030)]
  })
}

test "a cut is refused for the first reason that any span gives, and names the first such span" {
  with_server(() => {
    remix = add_affected_clip()
    expect remove(admin(), remix, [sound_at(30, 40), sound_at(60, 61)]).status() == 201

    // With a slack of 5, a span of up to 10 ms is all edge.
    (fine, all_removed, none_withdrawn) = (picture_at(15, 85), sound_at(30, 40), sound_at(10, 20))
    (middle_removed, middle_not_withdrawn) = (sound_at(55, 66), sound_at(75, 86))
    cases: List<(List<TrackSpan>, Text)> = [
      ([all_removed, none_withdrawn, sound_at(70, 101)], "422 past_end spans[2].end_ms"),
      ([sound_at(Int.max_value() - 1, Int.max_value())], "422 past_end spans[0].end_ms"),
      ([fine, all_removed, none_withdrawn, middle_not_withdrawn], "422 not_withdrawn spans[2]"),
      ([fine, all_removed, middle_not_withdrawn, none_withdrawn], "422 not_withdrawn spans[2]"),
      ([sound_at(14, 25)], "422 not_withdrawn spans[0]"),
      ([sound_at(80, 90)], "422 not_withdrawn spans[0]"),
      ([fine, all_removed, middle_removed], "409 already_removed spans[1]"),
      ([fine, middle_removed, all_removed], "409 already_removed spans[1]"),
      ([sound_at(79, 89), sound_at(34, 55)], "409 already_removed spans[1]"),
      ([sound_at(15, 36)], "409 already_removed spans[0]"),
    ]

    for (spans, reason) in cases {
      expect outcome_of(remove(admin(), remix, spans, slack_ms: 5)) == reason
    }

    expect removed_from(remix) == [sound_at(30, 40), sound_at(60, 61)]

    // Each of these is a millisecond from being refused.
    spans = [sound_at(15, 35), sound_at(35, 55), sound_at(55, 65), sound_at(79, 89), fine]
    expect remove(admin(), remix, spans, slack_ms: 5).status() == 201
    expect outstanding_in(remix) == [sound_at(65, 79)]
  })
}

test "a cut removes only what was outstanding, so an edge that's withdrawn later is outstanding" {
  with_server(() => {
    ann = add_account("ann")
    song = publish(ann, [original(1000)])
    for (start, end) in [(90, 110), (120, 130), (150, 400)] {
      expect withdraw(ann, song, :sound, start, end).status() == 201
    }

    earlier = remove(admin(), song, [sound_at(350, 360)]).int_at("id")
    id = remove(admin(), song, [sound_at(100, 300), sound_at(300, 450)], slack_ms: 100).int_at("id")
    expect removals_of(song).map(removed => (removed.span.value, removed.removal_id)) == [
      (sound_at(100, 110), id),
      (sound_at(120, 130), id),
      (sound_at(150, 300), id),
      (sound_at(300, 350), id),
      (sound_at(350, 360), earlier),
      (sound_at(360, 400), id),
    ]

    later = withdraw(ann, song, :sound, 100, 450).int_at("id")
    expect outstanding_in(song)
      == [sound_at(90, 100), sound_at(110, 120), sound_at(130, 150), sound_at(400, 450)]
    expect progress_of(later) == [1, 350, 1, 80] and whole_queue() == [(song, 1, 90, 0)]
  })
}

// ## Several at once

test "of removals that share a millisecond and are sent at once, one is saved" {
  with_server(() => {
    remix = add_affected_clip()
    moderators = [add_account("mo", :moderator), add_account("ny", :moderator), admin()]
    set_peer("sql", :slow(10ms))
    replies = tasks.map_index(3, i => {
      remove(moderators[i], remix, [picture_at(20 + i, 21 + i), sound_at(20 + i, 23 + i)])
    })

    expect replies.filter(reply => reply.status() != 201).map(reply => refusal(reply))
      == ["409 already_removed", "409 already_removed"]
    expect removed_from(remix).size == 2
  })
}

test "moderators who remove different spans of a clip at once leave just the rest" {
  with_server(() => {
    remix = add_affected_clip()
    set_peer("sql", :slow(10ms))
    statuses = tasks.map_index(6, i => {
      remove(admin(), remix, [sound_at(20 + 10 * i, 30 + 10 * i), picture_at(20 + i, 21 + i)])
        .status()
    })

    expect statuses == List.filled(6, 201)
    expect whole_queue() == [(1, 1, 30, 30), (remix, 2, 0, 54)]
  })
}

test "of cuts that are sent at once, none is accepted whose middle another has taken some of" {
  with_server(() => {
    remix = add_affected_clip()
    set_peer("sql", :slow(10ms))

    // Each of these has an edge in the other's middle, though their middles don't meet.
    rivals = [sound_at(15, 53), sound_at(47, 85)]
    outcomes = tasks.map(rivals, span => outcome_of(remove(admin(), remix, [span], slack_ms: 5)))
    expect outcomes.sorted() == ["201", "409 already_removed spans[0]"]
    expect removed_from(remix)
      == [if outcomes[0] == "201" { sound_at(20, 53) } else { sound_at(47, 80) }]

    // These share only their edges, which go to one of them.
    neighbors = [picture_at(15, 52), picture_at(47, 85)]
    expect tasks.map(neighbors, span => remove(admin(), remix, [span], slack_ms: 5).status())
      == [201, 201]
    blanked = removed_from(remix).filter(span => span.track == :picture)
    expect blanked.sum(span => span.end_ms - span.start_ms) == 60
    expect progress_of(2) == [2, 90, 1, 30]
  })
}
