// These tests send the database what no route should, to see that it refuses by itself.
import fake_net
import sql
import server/db { Db, Schema }
import server/test_db
import ./spans { Track }

with fake_net.Network = test_db.network(),
  Net = fake_net.FakeNet {},
  test_db.TestDb = test_db.new(Migrations.steps)

// Returns "saved", or else the failure, which names the rule or the constraint.
fn commit(statements: [sql.Statement]) -> Text {
  test_db.connect(db.all_read_committed(), connection => {
    with db.Pool = db.new_pool(), Db = connection {
      db.transaction_no_retry(tx => {
        for statement in statements { tx.execute(statement) }
      }) catch e {
        return "{e.detail()}"
      }

      "saved"
    }
  })
}

// Clip 1, which is 100 ms of original material, and a withdrawal from it.
fn add_song() {
  outcome = commit([
    "insert into clip (id, creator_id, title, duration_ms) values (1, 1, 'Song', 100)",
    "insert into segment values (1, 'sound', 0, 100), (1, 'picture', 0, 100)",
    "insert into run values (1, 'sound', 0, 100, 1, 0), (1, 'picture', 0, 100, 1, 0)",
    "insert into withdrawal (clip_id, track, start_ms, end_ms) values (1, 'sound', 90, 100)",
  ])
  expect outcome == "saved"
}

test "nothing that's saved can be changed" {
  add_song()
  expect commit(["update clip set title = 'Mine'"]).contains("clip_never_changes")
  expect commit(["update segment set end_ms = end_ms"]).contains("segment_never_changes")
  expect commit(["update run set end_ms = end_ms"]).contains("run_never_changes")
  expect commit(["update withdrawal set start_ms = 99"]).contains("withdrawal_never_changes")
}

test "nothing that's saved can be removed" {
  add_song()
  expect commit(["delete from withdrawal"]).contains("withdrawal_is_kept")
  expect commit(["delete from run"]).contains("run_is_kept")
  expect commit(["delete from segment"]).contains("segment_is_kept")
  expect commit([
    "delete from withdrawal",
    "delete from run",
    "delete from segment",
    "delete from clip",
  ]).contains("clip_is_kept")
}

// ## Covering a clip

type Pieces = List<(Int, Int)>

// Adds clip 2, of 10 ms. One track has these segments and runs, and the other is in one piece.
fn add_clip(track: Track, segments: Pieces, runs: Pieces) -> Text {
  other = if track == :sound { Track.picture } else { :sound }
  var statements: List<sql.Statement> = [
    "insert into clip (id, creator_id, title, duration_ms) values (2, 1, 'Remix', 10)",
    "insert into segment values (2, {other}, 0, 10)",
    "insert into run values (2, {other}, 0, 10, 2, 0)",
  ]

  for (start, end) in segments {
    statements.push("insert into segment values (2, {track}, {start}, {end})")
  }

  for (start, end) in runs {
    statements.push("insert into run values (2, {track}, {start}, {end}, 2, {start})")
  }

  commit(statements)
}

const bad_covers: List<Pieces> = [
  [],
  [(1, 10)],
  [(0, 9)],
  [(0, 11)],
  [(0, 4), (5, 10)],
  [(0, 6), (5, 10)],
  [(0, 10), (10, 11)],
  // These add up to the right length.
  [(1, 11)],
  [(0, 5), (4, 9)],
  [(0, 3), (2, 5), (6, 10)],
]

test "a clip's segments, and its runs, have to cover each track exactly once" {
  track = each(Track.all)
  for pieces in bad_covers {
    expect add_clip(track, pieces, [(0, 10)]).contains("segments_cover_clip")
    expect add_clip(track, [(0, 10)], pieces).contains("runs_cover_clip")
  }

  expect add_clip(track, [(9, 10), (0, 1), (1, 9)], [(0, 5), (5, 10)]) == "saved"
}

test "nothing can be added to a clip once it's published" {
  add_song()
  (start, end) = each((50, 60), (100, 101))
  expect commit(["insert into segment values (1, 'sound', {start}, {end})"])
    .contains("segments_cover_clip")
  expect commit(["insert into run values (1, 'sound', {start}, {end}, 1, {start})"])
    .contains("runs_cover_clip")
}

test "a clip can't excerpt itself, or have its origin in a newer clip or elsewhere in itself" {
  add_song()
  expect add_clip(:sound, [(0, 10)], [(0, 10)]) == "saved"
  expect commit(["insert into segment values (1, 'sound', 5, 6, 1, 0)"]).contains("source_is_older")

  (origin_clip_id, origin_start_ms) = each((2, 5), (1, 0))
  expect commit(["insert into run values (1, 'sound', 5, 6, {origin_clip_id}, {origin_start_ms})"])
    .contains("origin_is_older_or_here")
}

// ## Removals

// Records a removal of this span from clip 1.
fn add_removal(track: Track, start: Int, end: Int) -> Text {
  commit([
    "insert into removal (clip_id, moderator_id, removed_at) values (1, 1, now())",
    "insert into removed_span select max(id), 1, {track}, {start}, {end} from removal",
  ])
}

test "no millisecond is in two removals" {
  add_song()
  for track in Track.all {
    expect add_removal(track, 92, 95) == "saved"
    expect add_removal(track, 94, 96).contains("{track}_is_removed_once")
    expect add_removal(track, 90, 100).contains("{track}_is_removed_once")
    expect add_removal(track, 95, 96) == "saved"
  }
}

test "a removal is final" {
  add_song()
  expect add_removal(:sound, 90, 100) == "saved"
  expect commit(["update removal set removed_at = now()"]).contains("removal_never_changes")
  expect commit(["update removed_span set end_ms = 99"]).contains("removed_span_never_changes")
  expect commit(["delete from removed_span"]).contains("removed_span_is_kept")
  expect commit(["delete from removed_span", "delete from removal"]).contains("_is_kept")
}

// ## The queue's index

test "the areas are those of the example in queue_index.stet" {
  test_db.connect(db.all_read_committed(), connection => {
    with db.Pool = db.new_pool(), Db = connection {
      areas = db.all<Text>("""
        select (area - point(2 << 22, 0))::text
        from (
          select passage_area(gap_at, start_at, end_at)
          from passages_of(1, 'sound', int8multirange(int8range(100, 200), int8range(500, 600)))
          union all
          select withdrawal_area(1, 'sound', start_ms, end_ms)
          from (values (150, 550), (300, 550), (200, 500)) as passage (start_ms, end_ms)
          ) as example (area)
        """)

      // Postgres writes a box's highest corner first.
      expect areas == [
        "(199,200),(0,100)",
        "(599,600),(200,500)",
        "(150,549),(150,150)",
        "(300,549),(300,300)",
        "(200,499),(200,200)",
      ]
    }
  })
}
