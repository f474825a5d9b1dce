// How much one account may send in an hour. test/limits.py and test/storage.py try these at full
// size.
import keys
import keys
import random
import sql
import server/scenarios { Reply, TestClient, wait }
import server/test_db
import ./helpers {
  FewSeeds, Kind, Way, add_account, admin, count_clips, count_let_in, original, post_clip, publish,
  refusal, send_try, with_database, with_key, with_server,
}

with scenarios
with Keys, keys.KeyChecks = helpers.test_keys()

// ## Tries

test "one creator's flood of writes is stopped, and another's write isn't" {
  set_time_limit(2m)
  with_server(() => {
    (ann, bo) = (add_account("ann"), add_account("bo"))
    for _ in 0..2000 { expect ann.post("/clips", "").status() == 400 }
    expect post_clip(ann, [original(1)], [original(1)]).status() == 429
    expect post_clip(bo, [original(1)], [original(1)]).status() == 201
  })
}

fn count_withdrawals() -> Int { test_db.rows("select id from withdrawal").size }

test "a try is let in unless its own account has had 2,000 of its own kind" (seed: FewSeeds) {
  set_time_limit(10m)
  with_server(() => {
    creators = [add_account("ann"), admin()]
    songs = creators.map(creator => publish(creator, [original(10_000)]))
    var left = Map<(Int, Kind), Int>(), rng = random.new(seed)
    for who in 0..2 {
      left[(who, :clip)] = 1999
      left[(who, :withdrawal)] = 2000
    }

    while left.any((_, count) => count > 0) {
      (who, kind) = (rng.below(2), Kind.all[rng.below(2)])
      (way, at) = (Way.all[rng.below(Way.all.size)], rng.below(9000))

      // Malformed ones are the cheapest, so they do most of the spending.
      size = 1 + rng.below(if way == :malformed { 400 } else { 4 })
      let_in = count_let_in(size, i => send_try(creators[who], songs[who], kind, way, at + i))
      expect let_in == min(size, left[(who, kind)])
      left[(who, kind)] -= let_in
    }

    // Now every try is refused, and saves nothing. An hour later, each is let in again.
    saved = (count_clips(), count_withdrawals())
    for who in 0..2 {
      for kind in Kind.all {
        expect count_let_in(
          Way.all.size,
          i => send_try(creators[who], songs[who], kind, Way.all[i], 9900),
        ) == 0
      }
    }

    expect (count_clips(), count_withdrawals()) == saved
    wait(1h)
    for who in 0..2 {
      for kind in Kind.all {
        expect count_let_in(
          Way.all.size,
          i => send_try(creators[who], songs[who], kind, Way.all[i], 9900),
        ) == Way.all.size
      }
    }
  })
}

// ## Large clips

// This leaves the admin 402 rows, until half an hour into the scene.
const nearly_spent_allowance: Sql = """
  insert into large_clip (creator_id, row_count, published_at)
  values (1, 500000 - 402, now() + interval '30 minutes')
  """

// Its rows are the sound's segments, the picture's one, and a run for each track.
fn post_clip_of_size(creator: TestClient, row_count: Int) -> Reply {
  post_clip(creator, List.filled(row_count - 3, original(1)), [original(row_count - 3)])
}

test "large clips may use all of an hour's allowance, and ordinary ones don't need it" {
  with_database([nearly_spent_allowance], () => {
    expect refusal(post_clip_of_size(admin(), 403)) == "429 too_many_large_clips"

    // A retry isn't counted again.
    for _ in 0..3 {
      expect post_clip_of_size(with_key(admin()), 201).status() == 201
    }

    expect post_clip_of_size(admin(), 200).status() == 201
    expect post_clip_of_size(admin(), 201).status() == 201
    expect refusal(post_clip_of_size(admin(), 201)) == "429 too_many_large_clips"
    expect post_clip_of_size(admin(), 200).status() == 201
    expect post_clip_of_size(add_account("ann"), 201).status() == 201

    wait(29m)
    expect refusal(post_clip_of_size(admin(), 201)) == "429 too_many_large_clips"
    wait(2m)
    expect post_clip_of_size(admin(), 201).status() == 201
  })
}
