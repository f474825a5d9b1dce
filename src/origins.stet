// Each track's runs: saved when its clip is published, and never changed.
import error
import sql { Row }
import server/db { Page, Tx }
import server/http { Anyone }
import server/owned
import server/verbs { Verbs }
import ./access
import ./clips
import ./lineage { Cut, Footage, Lineage, Origin, Run, origin_in }
import ./spans { Span, Track, TrackSpan }
import ./timelines { Segment, Timeline, start_of }

pub fn add_routes(edit router: http.Router<Text>) {
  router.query("GET /clips/:id/origins", list_origins)
}

data OfTrack is http.Query { track: Track }

fn list_origins(
  _: Anyone,
  edit tx: Tx,
  id: Int,
  of: OfTrack,
  paging: owned.Wanted<1000>,
) -> Page<Run> {
  clip = clips.get(edit tx, id)
  runs = access.runs().where("clip_id = {clip.id} and track = {of.track}")
  tx.page<Run>(runs, "start_ms", paging.page())
}

// Returns the runs of a span of a track, trimmed to fit it.
pub fn within(edit tx: Tx, clip_id: Int, track: Track, span: Span) -> List<Run> {
  runs = tx.all<Run>(
    "select * from {access.runs()} where clip_id = {clip_id} and track = {track} order by start_ms"
  )
  runs.filter_map(run => run.trimmed(span.start_ms, span.end_ms))
}

// A span of a published clip, with a number to tell it from the others.
pub data Sought is Row { index: Int, clip_id: Int, span: TrackSpan }

// A whole run, and the span that it overlaps.
pub data Overlapping is Row {
  index: Int,
  span_start_ms: Int,
  span_end_ms: Int,
  track: Track,
  run: Run,
}

// Each span's runs are one range of the primary key, from the run that the span starts in.
pub fn overlapping(spans: sql.Rows<Sought>) -> sql.Rows<Overlapping> {
  """
    select sought.index, sought.start_ms as span_start_ms, sought.end_ms as span_end_ms, run.*
    from {spans} sought
    cross join lateral (
      select run.* from {access.runs()}
      where run.clip_id = sought.clip_id and run.track = sought.track
        and run.start_ms < sought.end_ms
        and run.start_ms >= (
          select run.start_ms from {access.runs()}
          where run.clip_id = sought.clip_id and run.track = sought.track
            and run.start_ms <= sought.start_ms
          order by run.start_ms desc limit 1)
      order by run.start_ms) run
    """
}

// A loop of a loop multiplies the runs, so without this a few small requests could save millions.
const max_borrowed_runs = 10_000

data RunRow is Row { clip_id: Int, track: Track, run: Run }

// Traces a new clip's track, whose excerpts have to lie within their sources, and saves its runs.
// Returns how many there are.
pub fn save(edit tx: Tx, clip_id: Int, track: Track, timeline: Timeline) -> Int {
  // What's saved is this timeline's trace, whole, under this clip and track.
  claim before Tx.insert_all<access.Runs, sql.Everyone, RunRow>(_, _, saved, _) {
    last load_sources(_, track, timeline) returned sources
      and last trace_timeline(clip_id, timeline, sources) returned traced
      and saved.size == traced.runs.size
      and every i, row in saved {
        row.clip_id == clip_id and row.track == track and row.run == traced.runs[i]
      }
  }

  claim if succeeds {
    Tx.insert_all<access.Runs, sql.Everyone, RunRow>(_, _, _, _) returned _
  }

  runs = trace_timeline(clip_id, timeline, load_sources(edit tx, track, timeline)).runs
  tx.insert_all(access.runs_to_add(), runs.map(run => RunRow { clip_id, track, run }))
}

// Original material is its own origin, and an excerpt has the origin of the moment that it shows.
spec fn due_origin(clip_id: Int, timeline: [Segment], sources: [List<Run>], at: Int) -> Origin? {
  last = timeline.last() else return none
  index = timeline.size - 1
  if not (start_of(timeline, index) <= at < start_of(timeline, index + 1)) {
    return due_origin(clip_id, timeline[..index], sources, at)
  }

  match last {
    :original(_) => Origin { clip_id, at }
    :excerpt(excerpt) =>
      origin_in(try sources.get(index), excerpt.start_ms + at - start_of(timeline, index))
  }
}

// `sources` has an entry for each segment, which for an excerpt is the runs that it overlaps.
fn trace_timeline(clip_id: Int, timeline: Timeline, sources: [List<Run>]) -> Lineage {
  require sources.size == timeline.size
  claim result.length == start_of(timeline, timeline.size)
  claim every at: Int {
    origin_in(result.runs, at) == due_origin(clip_id, timeline, sources, at)
  }

  var cuts = List<Cut>()
  for index, segment in timeline {
    invariant cuts.size == index and lineage.total_length(cuts) == start_of(timeline, index)
    invariant every at: Int {
      lineage.true_origin(clip_id, cuts, at) == due_origin(clip_id, timeline[..index], sources, at)
    }

    cuts.push(match segment {
      :original(original) => :original(original.duration_ms)
      :excerpt(excerpt) => :excerpt(Footage { span: excerpt.span(), runs: sources[index] })
    })
  }

  lineage.trace_track(clip_id, cuts)
}

// `index` is the excerpt's, in the timeline.
data BorrowedRun is Row { index: Int, run: Run }

spec fn runs_for(rows: [BorrowedRun], index: Int) -> [Run] {
  rows.filter(row => row.index == index).map(row => row.run)
}

// Returns, for each segment, the runs of its source that it overlaps. Original material has none.
fn load_sources(edit tx: Tx, track: Track, timeline: Timeline) -> List<List<Run>> {
  // No excerpt is given the runs that were found for another.
  claim if succeeds {
    last Tx.all<BorrowedRun>(_, _) returned found
      and every i, runs in result { runs == runs_for(found, i) }
  }

  var indexes = List<Int>(), ids = List<Int>(), starts = List<Int>(), ends = List<Int>()
  for index, segment in timeline {
    :excerpt(excerpt) = segment else continue
    indexes.push(index)
    ids.push(excerpt.clip_id)
    starts.push(excerpt.start_ms)
    ends.push(excerpt.end_ms)
  }

  excerpts: sql.Rows<Sought> = """
    select *, {track}::text as track
    from unnest({indexes}::bigint[], {ids}::bigint[], {starts}::bigint[], {ends}::bigint[])
      as excerpt (index, clip_id, start_ms, end_ms)
    """

  // The limit is inside the sort, so that Postgres stops reading as soon as there are too many.
  borrowed = tx.all<BorrowedRun>("""
    select * from (select * from {overlapping(excerpts)} run limit {max_borrowed_runs + 1}) borrowed
    order by index, start_ms
    """)
  if borrowed.size > max_borrowed_runs {
    fail error.new(
      422,
      "The {track}'s excerpts hold over {max_borrowed_runs} pieces of original material.",
      code: "too_fragmented",
    )
  }

  var sources = List.filled(timeline.size, List<Run>())
  for done, row in borrowed {
    invariant every i, runs in sources { runs == runs_for(borrowed[..done], i) }

    sources[row.index].push(row.run)
  }

  sources
}
