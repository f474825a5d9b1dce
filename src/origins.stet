// Each track's runs: saved when its clip is published, and never changed.
import error
import sql { Row }
import server/db { Page, Tx }
import server/http { Anyone }
import server/owned
import server/verbs { Verbs }
import ./access
import ./clips
import ./lineage { Cut, Footage, Run }
import ./spans { Span, Track }
import ./timelines { Excerpt, Timeline }

pub fn add_routes(edit router: http.Router<Text>) {
  router.query("GET /clips/:id/origins", list_origins)
}

data OfTrack is http.Query { track: Track }

fn list_origins(
  _: Anyone,
  edit tx: Tx,
  id: Int,
  of: OfTrack,
  paging: owned.Wanted<1000>,
) -> Page<Run> {
  clip = clips.get(edit tx, id)
  runs = access.runs().where("clip_id = {clip.id} and track = {of.track}")
  tx.page<Run>(runs, "start_ms", paging.page())
}

// Returns the runs of a span of a track, trimmed to fit it.
pub fn within(edit tx: Tx, clip_id: Int, track: Track, span: Span) -> List<Run> {
  runs = tx.all<Run>(
    "select * from {access.runs()} where clip_id = {clip_id} and track = {track} order by start_ms"
  )
  runs.filter_map(run => run.trimmed(span.start_ms, span.end_ms))
}

// A loop of a loop multiplies the runs, so without this a few small requests could save millions.
const max_borrowed_runs = 10_000

data RunRow is Row { clip_id: Int, track: Track, run: Run }

// Traces a new clip's track, whose excerpts have to lie within their sources, and saves its runs.
pub fn save(edit tx: Tx, clip_id: Int, track: Track, timeline: Timeline) {
  var footage = load_footage(edit tx, track, timelines.excerpts(timeline))
  var cuts = List<Cut>()
  for segment in timeline {
    cuts.push(match segment {
      :original(original) => :original(original.duration_ms)
      :excerpt(_) => :excerpt(footage.pop_front() else panic("each excerpt has its footage"))
    })
  }

  runs = lineage.trace_track(clip_id, cuts).runs
  _ = tx.insert_all(access.runs_to_add(), runs.map(run => RunRow { clip_id, track, run }))
}

// `position` is the excerpt's, counting from 1.
data BorrowedRun is Row { position: Int, run: Run }

fn load_footage(edit tx: Tx, track: Track, excerpts: [Excerpt]) -> Deque<Footage> {
  (ids, starts, ends) = (
    excerpts.map(excerpt => excerpt.clip_id),
    excerpts.map(excerpt => Int(excerpt.start_ms)),
    excerpts.map(excerpt => Int(excerpt.end_ms)),
  )

  // Each excerpt is one range of the primary key, from the run that it starts in. The limit is
  // inside the sort, so that Postgres stops reading as soon as there are too many.
  borrowed = tx.all<BorrowedRun>("""
    select * from (
      select excerpt.position, overlapping.*
      from unnest({ids}::bigint[], {starts}::bigint[], {ends}::bigint[])
        with ordinality as excerpt (clip_id, start_ms, end_ms, position)
      cross join lateral (
        select run.* from {access.runs()}
        where run.clip_id = excerpt.clip_id and run.track = {track}
          and run.start_ms < excerpt.end_ms
          and run.start_ms >= (
            select max(run.start_ms) from {access.runs()}
            where run.clip_id = excerpt.clip_id and run.track = {track}
              and run.start_ms <= excerpt.start_ms)
        order by run.start_ms) overlapping
      limit {max_borrowed_runs + 1}) borrowed
    order by position, start_ms
    """)
  if borrowed.size > max_borrowed_runs {
    fail error.new(
      422,
      "The {track}'s excerpts hold over {max_borrowed_runs} pieces of original material.",
      code: "too_fragmented",
    )
  }

  var runs_by_excerpt = List.filled(excerpts.size, List<Run>())
  for row in borrowed { runs_by_excerpt[row.position - 1].push(row.run) }

  var footage = Deque<Footage>()
  for index, runs in take runs_by_excerpt {
    footage.push_back(Footage { span: excerpts[index].span(), runs })
  }

  footage
}
