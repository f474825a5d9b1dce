// Starts the server on a database that an earlier build left, which it then has to migrate.
import keys
import keys
import sql
import server/db { Schema }
import server/scenarios
import server/test_db
import ../database
import ../main
import ./helpers {
  admin, open_withdrawals, outstanding_in, progress_of, remove, sound_at, whole_queue, withdraw,
}

with scenarios
with Keys, keys.KeyChecks = helpers.test_keys()

// ## The earlier builds

// The migrations of the last build that had no removals. They end just before `create_removal`.
fn before_removals() -> List<db.Step> { database.Migrations.steps[..20] }

// Those of the last build whose queue had no index. They end just before `create_held_passage`.
fn before_queue_index() -> List<db.Step> { database.Migrations.steps[..27] }

// An upgrade from that build has run `create_held_passage`, but not yet `keep_held_passage`. So the
// index is there, and nothing keeps it up to date while the earlier build goes on serving.
fn while_adding_queue_index() -> List<db.Step> { database.Migrations.steps[..28] }

// ## What they saved

// Clip 2 plays half of clip 1 twice, and some of that is withdrawn.
const saved_before_removals: Sql = """
  with clips as (
    insert into clip (creator_id, title, duration_ms) values (1, 'Song', 10), (1, 'Loop', 10)),
  segments as (
    insert into segment values (1, 'sound', 0, 10, null, null), (1, 'picture', 0, 10, null, null),
      (2, 'sound', 0, 5, 1, 5), (2, 'sound', 5, 10, 1, 5), (2, 'picture', 0, 10, null, null)),
  runs as (
    insert into run values (1, 'sound', 0, 10, 1, 0), (1, 'picture', 0, 10, 1, 0),
      (2, 'sound', 0, 5, 1, 5), (2, 'sound', 5, 10, 1, 5), (2, 'picture', 0, 10, 2, 0))
  insert into withdrawal (clip_id, track, start_ms, end_ms) values (1, 'sound', 4, 7)
  """

// After `saved_before_removals`, the song is dealt with, and so is its picture's withdrawal.
const removed_by_earlier_build: Sql = """
  insert into withdrawal (clip_id, track, start_ms, end_ms) values (1, 'picture', 0, 10);
  insert into removal (clip_id, moderator_id, removed_at) values (1, 1, now());
  insert into removed_span values (1, 1, 'sound', 4, 7), (1, 1, 'picture', 0, 10);
  update holding set remaining = array[int8range(0, 4), int8range(7, 10)]
    where clip_id = 1 and track = 'sound';
  update holding set remaining = array[]::int8range[] where clip_id = 1 and track = 'picture'
  """

// The song was there in time for `held_passage` to be filled with it, and the loop wasn't.
const filled_with_the_song: Sql = """
  insert into held_passage select clip_id, start_at, passage_area(gap_at, start_at, end_at)
  from holding, passages_of(origin_clip_id, track, still_held) where clip_id = 1
  """

// ## Upgrading

test "a withdrawal from before there were removals is outstanding, until it's dealt with" {
  test_db.run(main.main, before_removals(), inserts: [saved_before_removals], () => {
    expect outstanding_in(2) == [sound_at(0, 2), sound_at(5, 7)]
    expect progress_of(1) == [2, 7, 2, 7] and whole_queue() == [(1, 1, 3, 0), (2, 1, 4, 0)]
    expect remove(admin(), 2, outstanding_in(2)).status() == 201
    expect progress_of(1) == [2, 7, 1, 3] and whole_queue() == [(1, 1, 3, 0)]
  })
}

test "an upgrade keeps the queue as it was, and opens only the withdrawals that are in it" {
  inserts = [saved_before_removals, removed_by_earlier_build]
  test_db.run(main.main, before_queue_index(), inserts: inserts, () => {
    expect whole_queue() == [(2, 1, 4, 0)] and open_withdrawals() == 1

    later = withdraw(admin(), 1, :sound, 3, 8).int_at("id")
    expect remove(admin(), 2, [sound_at(0, 2), sound_at(5, 7)]).status() == 201
    expect whole_queue() == [(1, later, 2, 0), (2, later, 2, 0)]
  })
}

test "an upgrade catches up with what an earlier build publishes and removes during it" {
  inserts = [saved_before_removals, filled_with_the_song, removed_by_earlier_build]
  test_db.run(main.main, while_adding_queue_index(), inserts: inserts, () => {
    expect whole_queue() == [(2, 1, 4, 0)]
  })
}
