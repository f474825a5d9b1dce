// A creator withdraws a passage of their clip, and moderators see that they have.
//
// A withdrawal reaches the runs whose origin is in its passage. No run has its origin in an
// excerpt, so what the clip only borrowed is never withdrawn with it.
import error
import format
import json { Json }
import sql { Row }
import server/db { Page, Tx }
import server/http { Created }
import server/owned
import server/row
import server/verbs { Verbs }
import ./access { Moderator, WithdrawalReader, Withdrawer }
import ./clips { Clip }
import ./lineage { Run }
import ./origins
import ./spans { Ms, Span, Track }

// `access.sign_in` knows these routes by their paths, so rename them there too.
pub fn add_routes(edit router: http.Router<Text>) {
  // A receipt can be 800 KB, so only its withdrawal's id is kept for a retry.
  router.change_then("POST /clips/:id/withdrawals", withdraw, show_receipt)
  router.read("GET /withdrawals", list_withdrawals)
}

// A new clip is compared with each withdrawal of its origins, so this bounds that work.
const max_withdrawals_per_track = 200

data NewWithdrawal is Json { track: Track, start_ms: Ms, end_ms: Ms }
  where start_ms < end_ms, "must end after it starts"

pub data Withdrawal is Json, Row {
  id: Int,
  clip_id: Int,
  track: Track,
  start_ms: Ms,
  end_ms: Ms,
  withdrawn_at: Moment,
}

// `borrowed` is the parts of the passage that weren't withdrawn, with where they were first made.
data Receipt is Json { withdrawal: format.Flat<Withdrawal>, borrowed: List<Run> }

fn withdraw(
  creator: Withdrawer,
  edit tx: Tx,
  id: Int,
  new: NewWithdrawal,
) -> http.Noted<db.NoNote, Int> {
  // The passage that's saved is the one that was asked for, and a receipt means that it was.
  claim before save(_, clip_id, track, passage) {
    clip_id == id
      and track == new.track
      and passage.start_ms == new.start_ms
      and passage.end_ms == new.end_ms
  }

  claim if succeeds { last save returned saved and result.reply == saved.id }

  clip = clips.get_own(edit tx, creator, id)
  if new.end_ms > clip.duration_ms { fail clips.past_end("end_ms", clip.duration_ms) }

  span = Span { start_ms: new.start_ms, end_ms: new.end_ms }
  runs = origins.within(edit tx, clip.id, new.track, span)
  if not runs.any(run => run.origin_clip_id == clip.id) {
    fail error.new(422, "All of that passage was first made in other clips.", code: "not_original")
  }

  hold_off_clips(edit tx)
  withdrawal = save(edit tx, id, new.track, span)
  check_quota(edit tx, clip, new.track, span)
  http.Noted { note: (), reply: withdrawal.id }
}

// Withdrawals and runs never change, so a retry gets the same receipt.
fn show_receipt(_: Withdrawer, edit tx: Tx, withdrawal_id: Int) -> Created<Receipt>? {
  withdrawal = row.required(tx.find<Withdrawal>(access.withdrawals(), withdrawal_id))
  span = Span { start_ms: withdrawal.start_ms, end_ms: withdrawal.end_ms }
  runs = origins.within(edit tx, withdrawal.clip_id, withdrawal.track, span)
  Created(Receipt {
    withdrawal: format.Flat(withdrawal),
    borrowed: runs.filter(run => run.origin_clip_id != withdrawal.clip_id),
  })
}

// It's dated once it has the lock. A clip may have got ahead of it since the transaction's now().
fn save(edit tx: Tx, clip_id: Int, track: Track, span: Span) -> Withdrawal {
  tx.execute_one<Withdrawal>("""
    insert into {access.withdrawals_to_add()} (clip_id, track, start_ms, end_ms, withdrawn_at)
    values ({clip_id}, {track}, {span.start_ms}, {span.end_ms}, clock_timestamp())
    on conflict (clip_id, track, start_ms, end_ms) do nothing returning *
    """)
    else fail error.conflict("That passage is withdrawn already.", code: "already_withdrawn")
}

// Fails if the passage that was just saved is one too many. A repeat never gets this far.
// The whole track can always be withdrawn, so the quota never keeps a creator's work in use.
fn check_quota(edit tx: Tx, clip: Clip, track: Track, span: Span) {
  if span.length() == clip.duration_ms { return }

  count = row.required(
    tx.one<Int>(
      "select count(*) from {access.withdrawals()} where clip_id = {clip.id} and track = {track}"
    )
  )
  if count > max_withdrawals_per_track {
    fail error.conflict(
      "That track has {count - 1} withdrawals, so now it can only be withdrawn whole.",
      code: "too_many_withdrawals",
    )
  }
}

// Fails with 404 if there's no such withdrawal.
pub fn get(edit tx: Tx, reader: WithdrawalReader) -> Withdrawal {
  error.found(tx.find<Withdrawal>(access.withdrawals(), reader.withdrawal_id))
}

fn list_withdrawals(_: Moderator, paging: owned.Wanted<1000>) -> Page<Withdrawal> {
  db.page<Withdrawal>(access.withdrawals(), "id desc", paging.page())
}

pub data WithWithdrawn<T> { origin: T, withdrawn: Text }
pub WithWithdrawn<T: Row> is Row

// Each of these rows has an `origin_clip_id` and a `track`. This adds `withdrawn`, which merges all
// the passages that have been withdrawn from that track. A track can have 200 withdrawals, so
// callers group their rows by origin first, and each origin's are merged once.
pub fn merged_for<T: Row + sql.Named>(grouped: sql.Rows<T>) -> sql.Rows<WithWithdrawn<T>> {
  """
    select origin.*, merged.withdrawn
    from {grouped} origin
    cross join lateral (
      select coalesce(range_agg(int8range(withdrawal.start_ms, withdrawal.end_ms)), int8multirange())
        as withdrawn
      from {access.withdrawals()}
      where withdrawal.clip_id = origin.origin_clip_id and withdrawal.track = origin.track) merged
    """
}

// ## Taking turns with new clips
// A clip shares this lock from its check to its commit, and a withdrawal holds it alone. So a clip
// either sees a withdrawal, or is saved before that's answered and is on its list from the start.
// Postgres grants it in order, which it doesn't a shared lock on the origins' rows, where a stream
// of remixes could keep a withdrawal waiting forever.

const lock_key: Sql = "hashtext(current_schema() || '.withdrawal')"

// A later statement sees every withdrawal, and no other is made until this transaction ends.
pub fn hold_off_withdrawals(edit tx: Tx) {
  tx.execute("select pg_advisory_xact_lock_shared({lock_key})")
}

fn hold_off_clips(edit tx: Tx) { tx.execute("select pg_advisory_xact_lock({lock_key})") }
