// No new clip may hold withdrawn material, even if it races the withdrawal.
import keys
import keys
import tasks
import server/scenarios { TestClient, anonymous, set_peer, wait }
import ./helpers {
  add_account, admin, affected_at, count_clips, excerpt, original, pausable_commits, pause_commits,
  post_clip, publish, refusal, time_at, with_database, with_server, withdraw,
}

with scenarios
with Keys, keys.KeyChecks = helpers.test_keys()

test "one withdrawn millisecond stops a new clip, however it was come by" {
  with_server(() => {
    (ann, bo) = (add_account("ann"), add_account("bo"))
    song = publish(ann, [original(1000)])
    duet = publish(bo, [original(100), excerpt(song, 300, 700)])
    _ = withdraw(ann, song, :sound, 400, 500)

    refused = post_clip(bo, [original(9), excerpt(duet, 100, 201)], [original(110)])
    expect refusal(refused) == "409 withdrawn"
    expect refused.text_at("error") == "The sound from 109 to 110 ms was withdrawn from clip 1."
    expect refusal(post_clip(bo, [excerpt(duet, 299, 309)], [original(10)])) == "409 withdrawn"
    expect refusal(post_clip(ann, [excerpt(song, 0, 1000)], [original(1000)])) == "409 withdrawn"
    expect count_clips() == 2

    cut_around = [excerpt(duet, 0, 200), excerpt(duet, 300, 500)]
    expect post_clip(bo, cut_around, [excerpt(duet, 0, 400)]).status() == 201
  })
}

// Returns how many spans a moderator sees, who looks as soon as the withdrawal is answered.
fn withdraw_and_count(creator: TestClient, clip_id: Int) -> Int {
  id = withdraw(creator, clip_id, :sound, 0, 1).int_at("id")
  affected_at(admin(), "/withdrawals/{id}").size
}

// The database is slowed down, so that a withdrawal can be sent at each stage of a clip's saving.
test "a clip that races a withdrawal is refused, or is on the moderators' first list" {
  set_time_limit(2m)
  with_server(() => {
    (ann, bo) = (add_account("ann"), add_account("bo"))
    set_peer("sql", :slow(10ms))
    var statuses = Set<Int>()
    for delay in 0..40 {
      song = publish(ann, [original(100)])
      remix = [excerpt(song, 0, 100)]
      (published, listed) = tasks.all(
        () => post_clip(bo, remix, remix),
        () => {
          wait(7ms * delay)
          withdraw_and_count(ann, song)
        },
      )
      statuses.add(published.status())
      expect listed == if published.status() == 201 { 2 } else { 1 }
    }

    expect statuses == Set.of([201, 409])
  })
}

test "a withdrawal waits for a clip that has been cleared, but is slow to commit" {
  with_database([pausable_commits], () => {
    (ann, bo) = (add_account("ann"), add_account("bo"))
    song = publish(ann, [original(100)])
    remix = [excerpt(song, 0, 100)]
    (_, published, listed) = tasks.all(
      () => pause_commits(account_id: 3, time: 2s),
      () => {
        wait(500ms)
        post_clip(bo, remix, remix)
      },
      () => {
        wait(1s)
        withdraw_and_count(ann, song)
      },
    )
    expect published.status() == 201 and listed == 2
  })
}

fn published_at(clip_id: Int) -> Moment {
  time_at(anonymous().get("/clips/{clip_id}"), "published_at")
}

test "a withdrawal is dated when it takes effect, and not when it began to wait" {
  with_database([pausable_commits], () => {
    ann = add_account("ann")
    song = publish(ann, [original(100)])
    start = Clock.now()
    (_, _, receipt) = tasks.all(
      () => pause_commits(account_id: 2, time: 2s),
      () => {
        wait(500ms)
        publish(ann, [excerpt(song, 0, 100)])
      },
      () => {
        wait(1s)
        withdraw(ann, song, :sound, 0, 1)
      },
    )
    expect start + 2s <= time_at(receipt, "withdrawn_at") <= Clock.now()
  })
}

// The database stalls at each stage of a withdrawal's saving, so that a later clip can overtake it.
test "no clip that holds withdrawn material is dated after the withdrawal" {
  set_time_limit(2m)
  with_server(() => {
    (ann, bo) = (add_account("ann"), add_account("bo"))
    var statuses = Set<Int>()
    for delay in 0..20 {
      song = publish(ann, [original(100)])
      remix = [excerpt(song, 0, 100)]
      set_peer("sql", :slow(10ms), optional: true)  // With no delay, the stall replaces this.
      (receipt, published) = tasks.all(
        () => withdraw(ann, song, :sound, 0, 1),
        () => {
          wait(7ms * delay)
          set_peer("sql", :slow(500ms), optional: true)  // The withdrawal may be over by now.
          wait(30ms)
          set_peer("sql", :ok)
          post_clip(bo, remix, remix)
        },
      )
      statuses.add(published.status())
      if published.status() == 201 {
        expect published_at(published.int_at("id")) <= time_at(receipt, "withdrawn_at")
      }
    }

    expect statuses == Set.of([201, 409])
  })
}
