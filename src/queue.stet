// The moderators' queue: each clip that has something outstanding, by its oldest such withdrawal.
//
// A clip only ever moves back, so paging misses none. A removal can only take withdrawals away from
// it, and since withdrawals take turns, a new one has a higher id than any that has been seen.
// queue_index.stet explains the tables that it's found from.
import format
import json { Json }
import sql { Row }
import server/db { Page, Tx }
import server/http
import server/owned
import server/verbs { Verbs }
import ./access { Moderator }
import ./database
import ./queue_index
import ./spans { Ms, Track }
import ./withdrawals

pub fn add_routes(edit router: http.Router<Text>) {
  // `turns.work_of` knows this route by its path, so rename it there too.
  router.query("GET /queue", list_queue)
  router.background(queue_index.keep_closing_withdrawals)
}

data Place is Row { withdrawal_id: Int, clip_id: Int }

// A clip that's in the queue has something outstanding, or nobody is shown it.
data Summary is Json, Row {
  clip_id: Int,
  title: Text,
  creator_id: Int,
  sound_ms: Ms,
  picture_ms: Ms,
} where sound_ms > 0 or picture_ms > 0

data Waiting is Json { clip: format.Flat<Summary>, withdrawal_id: Int }

fn list_queue(_: Moderator, edit tx: Tx, paging: owned.Wanted<1000>) -> Page<Waiting> {
  database.use_indexes(edit tx)
  page = find_page(edit tx, paging.page())
  summaries = summarize(edit tx, page.items.map(place => place.clip_id))
  items = page.items.map(place => Waiting {
    clip: format.Flat(summaries[place.clip_id]),
    withdrawal_id: place.withdrawal_id,
  })

  Page { items, next: page.next }
}

// Reading this many matches is quick, and usually fills a page of 1,000 clips, even though a clip
// may be in several of them.
const few_matches = 5000

// This many take a second or two. The next try reads them all, which can take longer than a request
// may, so a page that's a little way back is worth this one more.
const many_matches = 500_000

// A page doesn't depend on any withdrawal that's newer than the next page's first. So the front of
// the queue is tried first, and moderators can work on that however much is behind it. The answer
// is the same, whichever try gives it.
fn find_page(edit tx: Tx, wanted: db.PageRequest) -> Page<Place> {
  for match_count in [few_matches, many_matches] {
    page = tx.page<Place>(places(match_count), "withdrawal_id, clip_id", wanted)
    if page.next is not none { return page }
  }

  tx.page<Place>(places(Int.max_value()), "withdrawal_id, clip_id", wanted)
}

// The front of the queue. Each clip's place is that of its oldest match.
fn places(match_count: Int) -> sql.Rows<Place> {
  """
    select clip_id, min(withdrawal_id) as withdrawal_id
    from {queue_index.oldest_matches(match_count)} matches group by clip_id
    """
}

// How much of one of a clip's passages is outstanding.
data Time is Row { clip_id: Int, track: Track, ms: Ms }

// The passages that some clips still hold of one origin's track, as two arrays.
data HeldOfOrigin is Row { origin_clip_id: Int, track: Track, clip_ids: List<Int>, passages: Text }

// An origin's withdrawn stretches, in order. `totals` has how much is withdrawn up to each one's
// end.
data WithStretches is Row {
  held: HeldOfOrigin,
  starts: List<Int>,
  ends: List<Int>,
  totals: List<Int>,
}

// Leaves out an origin that has nothing withdrawn.
//
// Postgres may cache `stretches`, which pays when many origins are withdrawn alike. But its cache
// packs a short array, which is then unpacked at every use. Copying each by `[:]` does that once
// for the origin, and not for each of its passages. test/caching.py checks it.
fn with_stretches(by_origin: sql.Rows<HeldOfOrigin>) -> sql.Rows<WithStretches> {
  """
    select origin.*, starts[:] as starts, ends[:] as ends, totals[:] as totals
    from {withdrawals.merged_for(by_origin)} origin
    cross join lateral (
      select array_agg(lower(stretch) order by stretch) as starts,
        array_agg(upper(stretch) order by stretch) as ends,
        array_agg(total order by stretch) as totals
      from (
        select stretch, sum(upper(stretch) - lower(stretch)) over (order by stretch)::bigint as total
        from (select unnest(origin.withdrawn) as stretch) merged) running
      having count(*) > 0) stretches
    {database.computed_once}
    """
}

// A clip's passages can meet millions of withdrawn stretches, so those aren't added one by one. A
// passage holds what's withdrawn before its end, less what's withdrawn before its start.
fn outstanding_times(clip_ids: [Int]) -> sql.Rows<Time> {
  by_origin: sql.Rows<HeldOfOrigin> = """
    select origin_clip_id, track, array_agg(clip_id) as clip_ids, array_agg(passage) as passages
    from unnest({clip_ids}::bigint[]) as wanted (id)
    cross join lateral (
      select clip_id, track, origin_clip_id, unnest(coalesce(remaining, played)) as passage
      from {access.holdings()} where clip_id = wanted.id) held
    group by origin_clip_id, track
    """
  """
    select placed.clip_id, origin.track,
      coalesce(totals[at_end] - greatest(ends[at_end] - upper(passage), 0), 0)
        - coalesce(totals[at_start] - greatest(ends[at_start] - lower(passage), 0), 0) as ms
    from {with_stretches(by_origin)} origin
    cross join lateral (
      select clip_id, passage, width_bucket(lower(passage), origin.starts) as at_start,
        width_bucket(upper(passage), origin.starts) as at_end
      from (select unnest(origin.clip_ids) as clip_id, unnest(origin.passages) as passage) piece
      {database.computed_once}) placed
    """
}

// Most of a medley's passages may have nothing outstanding, so those are dropped before the sort.
fn summarize(edit tx: Tx, clip_ids: [Int]) -> Map<Int, Summary> {
  summaries = tx.all<Summary>("""
    select by_clip.*, clip.title, clip.creator_id
    from (
      select clip_id, coalesce(sum(ms) filter (where track = 'sound'), 0)::bigint as sound_ms,
        coalesce(sum(ms) filter (where track = 'picture'), 0)::bigint as picture_ms
      from (select * from {outstanding_times(clip_ids)} times {database.computed_once}) times
      where ms > 0 group by clip_id) by_clip
    cross join lateral (
      select * from {access.clips()} where clip.id = by_clip.clip_id {database.row_by_row}) clip
    """)
  Map.of(summaries, summary => (summary.clip_id, summary))
}
