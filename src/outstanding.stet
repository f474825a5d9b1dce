// Lists what's still to be taken down from a clip: its withdrawn material that's in no removal.
import server/db { Page, Tx }
import server/http
import server/owned
import server/verbs { Verbs }
import ./access { Moderator }
import ./clips { Clip }
import ./database
import ./pages
import ./pieces { Numbered }
import ./removed
import ./spans { Ms, Track, TrackSpan }

pub fn add_routes(edit router: http.Router<Text>) {
  // `turns.work_of` knows this route by its path, so rename it there too.
  router.query("GET /clips/:id/outstanding", list_outstanding)
}

// A track can have over a million spans, so it's searched a minute at a time.
const window_ms = 60_000

// Where the last page ended.
data Cursor { track: Track = :sound, at_ms: Ms = 0 }

fn parse_cursor(text: Str) -> Cursor? {
  (track, at_ms) = text.cut('-')
  Cursor { track: try Track.from_name(track), at_ms: try Ms.of(try (try at_ms).to_int()) }
}

fn list_outstanding(
  _: Moderator,
  edit tx: Tx,
  id: Int,
  paging: owned.Wanted<1000>,
) -> Page<TrackSpan> {
  database.use_indexes(edit tx)
  clip = clips.get(edit tx, id)
  wanted = paging.page()
  after = pages.cursor(wanted, parse_cursor) else Cursor {}

  // One more span tells that there's a next page, and that this page's last has ended.
  var items = first_spans(edit tx, clip, after.track, after.at_ms, wanted.limit + 1)
  if after.track == :sound {
    items.append(first_spans(edit tx, clip, :picture, 0, wanted.limit + 1 - items.size))
  }

  if items.size <= wanted.limit { return Page { items, next: none } }

  items.truncate(wanted.limit)
  last = items[items.size - 1]
  Page { items, next: "{last.track}-{last.end_ms}" }
}

// Returns a track's spans that end after `from_ms`, and stops once it has found `count`. If it
// does stop, the last of them may go on further.
fn first_spans(edit tx: Tx, clip: Clip, track: Track, from_ms: Ms, count: Int) -> List<TrackSpan> {
  var found = List<TrackSpan>(), start_ms = from_ms
  while start_ms < clip.duration_ms and found.size < count {
    end_ms = min(start_ms + window_ms, clip.duration_ms)
    for span in within(edit tx, clip.id, TrackSpan { track, start_ms, end_ms }) {
      add_joined(edit found, span)
    }

    start_ms = end_ms
  }

  // A withdrawal since the last page may have made a span that crosses its end.
  if found.first() is some(first) and first.start_ms == from_ms {
    found[0] = from_its_start(edit tx, clip.id, first)
  }

  found
}

fn add_joined(edit found: List<TrackSpan>, span: TrackSpan) {
  if found.last() is some(last) and last.end_ms == span.start_ms {
    found[found.size - 1].end_ms = span.end_ms
  } else {
    found.push(span)
  }
}

// Extends a span back over whatever is outstanding just before it.
fn from_its_start(edit tx: Tx, clip_id: Int, span: TrackSpan) -> TrackSpan {
  var start_ms = span.start_ms
  while start_ms > 0 {
    window = TrackSpan { ..span, start_ms: max(start_ms - window_ms, 0), end_ms: start_ms }
    earlier = within(edit tx, clip_id, window).last() else break
    if earlier.end_ms < start_ms { break }

    start_ms = earlier.start_ms
  }

  TrackSpan { ..span, start_ms }
}

// Returns what's outstanding in a window of the clip, joined and in order.
fn within(edit tx: Tx, clip_id: Int, window: TrackSpan) -> List<TrackSpan> {
  parts_of(edit tx, clip_id, [window]).map(part => part.span)
}

// Returns what's outstanding in each span, under that span's index. A span's parts are joined and
// in order, and are never joined to another span's.
pub fn parts_of(edit tx: Tx, clip_id: Int, spans: [TrackSpan]) -> List<Numbered> {
  tx.all<Numbered>("""
    select span_index, track, lower(stretch) as start_ms, upper(stretch) as end_ms
    from {removed.near(clip_id, pieces.withdrawn_in(clip_id, spans))} sought
    cross join lateral (select unnest(sought.withdrawn - sought.removed) as stretch) stretches
    order by span_index, start_ms
    """)
}
