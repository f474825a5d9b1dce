// These tests send the database what no route should, to see that it refuses by itself.
import fake_net
import sql
import server/db { Db, Schema }
import server/test_db

with fake_net.Network = test_db.network(),
  Net = fake_net.FakeNet {},
  test_db.TestDb = test_db.new(Migrations.steps)

// Returns "saved", or else the failure, which names the rule or the constraint.
fn commit(statements: [sql.Statement]) -> Text {
  test_db.connect(db.all_read_committed(), connection => {
    with db.Pool = db.new_pool(), Db = connection {
      db.transaction_no_retry(tx => {
        for statement in statements { tx.execute(statement) }
      }) catch e {
        return "{e}"
      }

      "saved"
    }
  })
}

// Clip 1, which is 100 ms of original material, and a withdrawal from it.
fn add_song() {
  outcome = commit([
    "insert into clip (id, creator_id, title, duration_ms) values (1, 1, 'Song', 100)",
    "insert into segment values (1, 'sound', 0, 100), (1, 'picture', 0, 100)",
    "insert into run values (1, 'sound', 0, 100, 1, 0), (1, 'picture', 0, 100, 1, 0)",
    "insert into withdrawal (clip_id, track, start_ms, end_ms) values (1, 'sound', 90, 100)",
  ])
  expect outcome == "saved"
}

test "nothing that's saved can be changed" {
  add_song()
  expect commit(["update clip set title = 'Mine'"]).contains("clip_never_changes")
  expect commit(["update segment set end_ms = end_ms"]).contains("segment_never_changes")
  expect commit(["update run set end_ms = end_ms"]).contains("run_never_changes")
  expect commit(["update withdrawal set start_ms = 99"]).contains("withdrawal_never_changes")
}

test "nothing that's saved can be removed" {
  add_song()
  expect commit(["delete from withdrawal"]).contains("withdrawal_is_kept")
  expect commit(["delete from run"]).contains("run_is_kept")
  expect commit(["delete from segment"]).contains("segment_is_kept")
  expect commit([
    "delete from withdrawal",
    "delete from run",
    "delete from segment",
    "delete from clip",
  ]).contains("clip_is_kept")
}
