// Whatever one account has on its way, withdrawals and other moderators are answered promptly.
import json
import keys
import keys
import random
import tasks
import server/scenarios { Reply, TestClient, anonymous, set_peer, wait }
import ./helpers {
  FewSeeds, Way, add_account, add_affected_clip, admin, count_clips, count_let_in, hold_lock,
  original, outstanding_in, pausable_commits, pause_commits, picture_at, post_clip, progress_of,
  publish, remove, send_try, sound_at, time_at, whole_queue, with_database, with_server, withdraw,
}

with scenarios
with Keys, keys.KeyChecks = helpers.test_keys()

// ## A withdrawal never waits for long

// Withdraws from a song while other requests wait for a slow database. Returns how long that took,
// which is 0.4 s if there are none.
fn time_withdrawal_during(creator: TestClient, song: Int, flood: concurrent fn()) -> Duration {
  set_peer("sql", :slow(20ms))
  (_, taken) = tasks.all(flood, () => {
    wait(500ms)
    start = Clock.now()
    expect withdraw(creator, song, :sound, 0, 1).status() == 201
    Clock.now() - start
  })

  taken
}

test "a withdrawal doesn't wait behind its creator's 300 clips, and they're all published" {
  set_time_limit(2m)
  with_server(() => {
    ann = add_account("ann")
    song = publish(ann, [original(10)])
    taken = time_withdrawal_during(ann, song, () => {
      _ = tasks.map_index(300, _ => publish(ann, [original(10)]))
    })

    expect taken < 1s
    expect count_clips() == 301
  })
}

// That's up to twice as many clips as the server runs at once. A withdrawal may wait for one to end
// at its sign-in, its change, the lock and its receipt, and each clip takes under 0.4 s.
test "a withdrawal is prompt, whatever clips its creator has on their way" (seed: FewSeeds) {
  set_time_limit(5m)
  with_server(() => {
    var rng = random.new(seed)
    creator = if rng.below(2) == 0 { add_account("ann") } else { admin() }
    song = publish(creator, [original(10_000)])
    _ = publish(add_account("bo"), [original(10_000)])
    ways = List.filled_by(1 + rng.below(1024), _ => Way.all[rng.below(Way.all.size)])
    taken = time_withdrawal_during(creator, song, () => {
      _ = tasks.map(ways, way => send_try(creator, song, :clip, way, 0))
    })

    expect taken < 2s
  })
}

test "a withdrawal doesn't queue behind 100 removals, which use up none of the hourly counts" {
  set_time_limit(2m)
  with_server(() => {
    song = publish(admin(), [original(1000)])
    _ = withdraw(admin(), song, :picture, 0, 1000)

    // This leaves the admin one try of each kind.
    for path in ["/clips", "/clips/{song}/withdrawals"] {
      expect count_let_in(1998, _ => admin().post(path, "")) == 1998
    }

    taken = time_withdrawal_during(admin(), song, () => {
      statuses =
        tasks.map_index(100, at => remove(admin(), song, [picture_at(at, at + 1)]).status())
      expect statuses.all(status => status == 201)
    })

    expect taken < 1s
    expect post_clip(admin(), [original(1)], [original(1)]).status() == 201
  })
}

test "a withdrawal doesn't wait for a clip's last removal, and keeps the clip in the queue" {
  with_database([pausable_commits], () => {
    ann = add_account("ann")
    song = publish(ann, [original(100)])
    _ = withdraw(ann, song, :sound, 0, 50)
    start = Clock.now()
    (_, removal, receipt) = tasks.all(
      () => pause_commits(account_id: 1, time: 2s),
      () => {
        wait(500ms)
        remove(admin(), song, [sound_at(0, 50)])
      },
      () => {
        wait(1s)
        withdraw(ann, song, :sound, 40, 60)
      },
    )
    expect removal.status() == 201 and time_at(receipt, "withdrawn_at") < start + 1500ms
    expect whole_queue() == [(song, 2, 10, 0)] and progress_of(2) == [1, 20, 1, 10]
  })
}

// ## A busy moderator

fn expect_prompt(status: Int, send: fn() -> Reply) {
  start = Clock.now()
  expect send().status() == status
  expect Clock.now() - start < 1s
}

fn stalling(client: TestClient) -> TestClient { client.with_slow_body(3m).with_timeout(5m) }

test "a moderator's stalled uploads hold up no other, even once their token is replaced" {
  set_time_limit(2m)
  (count, is_replaced) = (each(8, 100), each(false, true))
  with_server(() => {
    (max, mo) = (add_account("max", :moderator), add_account("mo", :moderator))
    song = publish(admin(), [original(1000)])
    _ = withdraw(admin(), song, :sound, 0, 500)
    _ = tasks.all(
      () => tasks.map_index(count, i => remove(stalling(max), song, [sound_at(400 + i, 401 + i)])),
      () => {
        wait(5s)
        if is_replaced { expect admin().post("/accounts/2/token", "").status() == 201 }

        for start_ms in [0, 100] {
          expect_prompt(200, () => mo.get("/queue"))
          expect_prompt(200, () => mo.get("/clips/{song}/outstanding"))
          expect_prompt(201, () => remove(mo, song, [sound_at(start_ms, start_ms + 100)]))
          wait(1m)
        }
      },
    )
  })
}

// Returns a song whose sound is withdrawn from 0 to 400, and removed up to `removed_ms`.
fn add_partly_removed_song(removed_ms: Int) -> Int {
  ann = add_account("ann")
  song = publish(ann, [original(1000)])
  for at in [0, 100, 200, 300] {
    expect withdraw(ann, song, :sound, at, at + 100).status() == 201
  }

  expect remove(admin(), song, [sound_at(0, removed_ms)]).status() == 201
  song
}

test "stalled removals from callers who aren't moderators hold up no moderator" {
  with_server(() => {
    (mo, song) = (add_account("mo", :moderator), add_partly_removed_song(100))
    others = [add_account("bo"), add_account("cy"), add_account("di"), anonymous()]
    _ = tasks.all(
      () => tasks.map_index(8, i => remove(stalling(others[i / 2]), song, [sound_at(300, 400)])),
      () => {
        wait(5s)
        expect_prompt(201, () => remove(mo, song, [sound_at(100, 200)]))
      },
    )
  })
}

test "a moderator's third removal waits 30 s for their own two, and their reads don't" {
  with_server(() => {
    (max, song) = (add_account("max", :moderator), add_partly_removed_song(200))
    _ = tasks.all(
      () => tasks.map_index(2, i => remove(stalling(max), song, [sound_at(300 + i, 301 + i)])),
      () => {
        wait(5s)
        start = Clock.now()
        expect remove(max, song, [sound_at(200, 300)]).status() == 503
        expect 30s <= Clock.now() - start < 31s
        expect outstanding_in(song) == [sound_at(200, 400)]
      },
      () => {
        wait(10s)
        expect_prompt(200, () => max.get("/queue"))
      },
    )
  })
}

// What a request that's on its way may be like.
type Load = stalled_removal | stalled_read | slow_removal | plain_read

// A removal that's slow to commit is from one of the first eight clips, and any other the ninth.
fn send_load(moderator: TestClient, load: Load, index: Int) -> Reply {
  path = ["/queue", "/clips/9/outstanding", "/clips/9/removals"][index % 3]
  match load {
    :stalled_removal => remove(stalling(moderator), 9, [sound_at(index, index + 1)])
    :stalled_read => stalling(moderator).call("GET", path, `{"padding":"padding"}`)
    :slow_removal => remove(moderator, 1 + index % 8, [sound_at(index, index + 1)])
    :plain_read => moderator.get(path)
  }
}

// Ny's removals wait for a clip that Max may be slow with, as they have to. That's all that does.
test "whatever one moderator has on its way, the others are answered" (seed: FewSeeds) {
  set_time_limit(5m)
  with_database([pausable_commits], () => {
    (max, mo) = (add_account("max", :moderator), add_account("mo", :moderator))
    ny = add_account("ny", :moderator)
    for _ in 0..9 {
      _ = withdraw(admin(), publish(admin(), [original(1000)]), :sound, 0, 1000)
    }

    // Each seed has its own mix of them.
    var rng = random.new(seed)
    kinds = Load.all.filter(load => (1 + seed % 15) & (1 << Int(load)) != 0)
    loads = List.filled_by(8 + rng.below(100), _ => kinds[rng.below(kinds.size)])
    _ = tasks.all(
      () => pause_commits(account_id: 2, time: 2500ms),
      () => {
        wait(100ms)
        tasks.map_index(loads.size, index => send_load(max, loads[index], index))
      },
      () => {
        wait(500ms)
        tasks.each_index(8, at => {
          expect remove(ny, 1, [sound_at(900 + at, 901 + at)]).status() == 201
        })
      },
      () => {
        wait(1s)
        for moderator in [mo, ny] {
          for path in ["/queue", "/clips/1/outstanding", "/clips/1/removals", "/withdrawals/1"] {
            expect_prompt(200, () => moderator.get(path))
          }
        }

        expect_prompt(201, () => remove(mo, 9, [sound_at(900, 1000)]))
        expect_prompt(201, () => withdraw(admin(), 1, :picture, 0, 1))
      },
    )
  })
}

test "one moderator's slow reads keep no other from the queue" {
  with_server(() => {
    (max, mo) = (add_account("max", :moderator), add_account("mo", :moderator))
    remix = add_affected_clip()
    _ = tasks.all(
      () => hold_lock("lock table removal", 2500ms),
      () => {
        wait(100ms)
        tasks.each_index(20, _ => { expect max.get("/clips/{remix}/removals").status() == 200 })
      },
      () => {
        wait(1s)
        expect_prompt(200, () => mo.get("/queue"))
        expect_prompt(200, () => mo.get("/clips/{remix}/outstanding"))
      },
    )
  })
}

test "one moderator's slow reads of a withdrawal's progress hold up no withdrawal" {
  with_server(() => {
    (max, mo) = (add_account("max", :moderator), add_account("mo", :moderator))
    (remix, song) = (add_affected_clip(), publish(admin(), [original(10)]))
    _ = tasks.all(
      () => hold_lock("lock table holding", 2500ms),
      () => {
        wait(100ms)
        tasks.each_index(20, _ => { expect max.get("/withdrawals/1").status() == 200 })
      },
      () => {
        wait(1s)
        expect_prompt(201, () => withdraw(admin(), song, :sound, 0, 1))
        expect_prompt(200, () => mo.get("/clips/{remix}/outstanding"))
        expect_prompt(200, () => mo.get("/withdrawals/1/affected"))
      },
    )
  })
}

// ## Which routes take turns

// `turns.work_of` knows these by their paths. If this fails for one that you've renamed, look
// there.
test "an account's third request to a slow route waits for its first two" {
  (method, path) = each(
    ("POST", "/clips/2/removals"),
    ("GET", "/clips/2/removals"),
    ("GET", "/clips/2/outstanding"),
    ("GET", "/queue"),
    ("GET", "/withdrawals/1"),
    ("GET", "/withdrawals/1/affected"),
  )
  with_server(() => {
    _ = add_affected_clip()
    body = json.object().put("spans", [sound_at(20, 30)]).finish()
    (first_two, third) = tasks.all(
      () => tasks.map_index(2, _ => admin().with_slow_body(40s).call(method, path, body).status()),
      () => {
        wait(1s)
        admin().call(method, path, body).status()
      },
    )
    expect first_two.sorted() == if method == "POST" { [201, 409] } else { [200, 200] }
    expect third == 503
  })
}
