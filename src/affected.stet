// Finds the spans of clips that hold withdrawn material.
//
// Nothing is saved about them. Each is where a run meets a withdrawal of its origin, so there's no
// tree of descendants to walk, and no mark that could be missed or go stale.
import error
import format
import json { Json }
import sql { Row }
import server/db { Page, Tx }
import server/http { Anyone }
import server/owned
import server/verbs { Verbs }
import ./access { WithdrawalReader }
import ./clips
import ./database
import ./lineage { Run }
import ./pages
import ./spans { Ms, Span, Track }
import ./withdrawals { Withdrawal }

pub fn add_routes(edit router: http.Router<Text>) {
  // `turns.work_of` knows the first of these by its path, so rename it there too.
  router.query("GET /withdrawals/:id/affected", list_for_withdrawal)
  router.query("GET /clips/:id/affected", list_for_clip)
}

type Paging = owned.Wanted<1000>

// A span of a clip's track that holds withdrawn material, and where that was first made.
data Affected is Json { withdrawal_id: Int, clip_id: Int, track: Track, part: format.Flat<Run> }

// A whole run, and a withdrawal that reaches some of it.
data Overlap is Row {
  withdrawal_id: Int,
  withdrawn_start_ms: Ms,
  withdrawn_end_ms: Ms,
  clip_id: Int,
  track: Track,
  run: Run,
}

const withdrawal_reaches_run: Sql = """
  withdrawal.clip_id = run.origin_clip_id and withdrawal.track = run.track
  and withdrawal.start_ms < run.origin_start_ms + (run.end_ms - run.start_ms)
  and withdrawal.end_ms > run.origin_start_ms
  """

const overlap_columns: Sql = """
  withdrawal.id as withdrawal_id, withdrawal.start_ms as withdrawn_start_ms,
  withdrawal.end_ms as withdrawn_end_ms, run.*
  """

fn overlaps() -> sql.Rows<Overlap> {
  """
    select {overlap_columns}
    from {access.runs()} join {access.withdrawals()} on {withdrawal_reaches_run}
    """
}

// A track's runs of one origin, as three arrays.
data RunsOfOrigin is Row {
  clip_id: Int,
  track: Track,
  origin_clip_id: Int,
  starts: List<Int>,
  ends: List<Int>,
  origin_starts: List<Int>,
}

// A clip can have millions of overlaps, which is too many to sort. These are its earliest from
// `start_ms` on: those of the first `run_count` runs that have any. To find those runs, each is
// compared with its origin's merged withdrawals, and not with them one by one.
fn first_overlaps(clip_id: Int, start_ms: Int, run_count: Int) -> sql.Rows<Overlap> {
  by_origin: sql.Rows<RunsOfOrigin> = """
    select clip_id, track, origin_clip_id, array_agg(start_ms) as starts,
      array_agg(end_ms) as ends, array_agg(origin_start_ms) as origin_starts
    from {access.runs()} where clip_id = {clip_id} and start_ms >= {start_ms}
    group by clip_id, track, origin_clip_id
    """
  """
    select {overlap_columns}
    from (
      select origin.clip_id, origin.track, origin.origin_clip_id, piece.*
      from {withdrawals.merged_for(by_origin)} origin
      cross join lateral unnest(origin.starts, origin.ends, origin.origin_starts)
        as piece (start_ms, end_ms, origin_start_ms)
      where origin.withdrawn
        && int8range(piece.origin_start_ms, piece.origin_start_ms + (piece.end_ms - piece.start_ms))
      order by piece.start_ms fetch first ({run_count}) rows with ties) run
    cross join lateral (
      select * from {access.withdrawals()} where {withdrawal_reaches_run}
      {database.row_by_row}) withdrawal
    """
}

fn Overlap.affected(self) -> Affected {
  // What's reported is each moment of the run that plays the passage, and no other.
  claim result.withdrawal_id == @withdrawal_id
    and result.clip_id == @clip_id
    and result.track == @track
  claim every at: Int {
    result.part.value.has(at)
      == (@run.has(at) and @withdrawn_start_ms <= @run.origin_of(at).at < @withdrawn_end_ms)
  }

  claim every at: Int { result.part.value.origin_of(at) == @run.origin_of(at) }

  withdrawn = Span { start_ms: @withdrawn_start_ms, end_ms: @withdrawn_end_ms }
  part = @run.part_made_in(withdrawn) else panic("the query only returns runs that overlap")
  Affected {
    withdrawal_id: @withdrawal_id,
    clip_id: @clip_id,
    track: @track,
    part: format.Flat(part),
  }
}

// Fails if the clip, which this transaction has just added, holds any withdrawn material. It asks
// what the clip's own list asks. The model's test holds both to the moderators' list.
pub fn check_clear(edit tx: Tx, clip_id: Int) {
  // It looks only once it has the lock, and passes only if it finds nothing.
  claim before Tx.one<Overlap>(_, _) { withdrawals.hold_off_withdrawals returned _ }
  claim if succeeds { last Tx.one<Overlap>(_, _) returned none }

  // It searches this clip, from its start.
  claim before Tx.one<Overlap>(_, _) { last first_overlaps(clip_id, 0, 1) returned _ }

  withdrawals.hold_off_withdrawals(edit tx)
  overlap = tx.one<Overlap>("""
    select * from {first_overlaps(clip_id, 0, 1)} overlap
    order by start_ms, withdrawn_start_ms, withdrawal_id limit 1
    """)
    else return

  Run { start_ms, end_ms, origin_clip_id, .. } = overlap.affected().part.value
  fail error.conflict(
    "The {overlap.track} from {start_ms} to {end_ms} ms was withdrawn from clip {origin_clip_id}.",
    code: "withdrawn",
  )
}

fn as_affected(page: Page<Overlap>) -> Page<Affected> {
  Page { items: page.items.map(overlap => overlap.affected()), next: page.next }
}

fn list_for_withdrawal(reader: WithdrawalReader, edit tx: Tx, paging: Paging) -> Page<Affected> {
  Withdrawal { id, clip_id, track, .. } = withdrawals.get(edit tx, reader)

  // The id implies the rest, but with it Postgres can read each page straight from run_by_origin.
  rows = overlaps().where("withdrawal_id = {id} and origin_clip_id = {clip_id} and track = {track}")
  as_affected(tx.page<Overlap>(rows, "clip_id, start_ms", paging.page()))
}

// Where the last page of a clip's list ended.
data Cursor { start_ms: Int = 0, withdrawal_id: Int = 0 }

fn Overlap.cursor_text(self) -> Text { "{@run.start_ms}-{@withdrawal_id}" }

fn parse_cursor(text: Str) -> Cursor? {
  (start_ms, withdrawal_id) = text.cut('-')
  Cursor { start_ms: try start_ms.to_int(), withdrawal_id: try (try withdrawal_id).to_int() }
}

// This is public, so that a remixer can see what to cut around.
fn list_for_clip(_: Anyone, edit tx: Tx, id: Int, paging: Paging) -> Page<Affected> {
  database.use_indexes(edit tx)
  clip = clips.get(edit tx, id)
  wanted = paging.page()
  after = pages.cursor(wanted, parse_cursor) else Cursor {}

  // One more run tells whether there's a next page, and the two at the cursor may have nothing
  // left.
  rows = first_overlaps(clip.id, after.start_ms, wanted.limit + 3)
    .where("(start_ms, withdrawal_id) > ({after.start_ms}, {after.withdrawal_id})")
  var page =
    tx.page<Overlap>(rows, "start_ms, withdrawal_id", db.PageRequest { limit: wanted.limit })
  if page.next is not none { page.next = page.items[page.items.size - 1].cursor_text() }
  as_affected(page)
}
