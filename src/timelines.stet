// A track as its creator registered it: original material and excerpts, one after another.
import json { Json }
import sql { Row }
import server/db { Tx }
import ./access
import ./spans { Length, Ms, Span, Track }

pub data Original { duration_ms: Length }

// A span of the same track of a published clip.
pub data Excerpt { clip_id: Int, start_ms: Ms, end_ms: Ms }
  where start_ms < end_ms, "must end after it starts"

pub type Segment = original(Original) | excerpt(Excerpt)
pub Segment is Json { tag = :member("type") }

pub type Timeline = List<Segment> where 1 <= it.size <= 1000, "must have 1 to 1000 segments"

pub fn Excerpt.span(self) -> Span { Span { start_ms: @start_ms, end_ms: @end_ms } }

fn Segment.length(self) -> Length {
  match self {
    :original(original) => original.duration_ms
    :excerpt(excerpt) => excerpt.span().length()
  }
}

pub fn total_length(timeline: Timeline) -> Int { timeline.sum(segment => segment.length()) }

// When the segment at this index starts to play.
pub spec fn start_of(timeline: [Segment], index: Int) -> Int {
  timeline.first_items(index).sum(segment => match segment {
    :original(original) => original.duration_ms
    :excerpt(excerpt) => excerpt.end_ms - excerpt.start_ms
  })
}

pub fn excerpts(timeline: Timeline) -> List<Excerpt> {
  timeline.filter_map(segment => if segment is :excerpt(excerpt) { excerpt } else { none })
}

// A segment at its place in a track. Original material has no source.
data SegmentRow is Row {
  clip_id: Int,
  track: Track,
  start_ms: Ms,
  end_ms: Ms,
  source_clip_id: Int?,
  source_start_ms: Ms?,
}

spec fn SegmentRow.records(self, segment: Segment) -> Bool {
  length = @end_ms - @start_ms
  match segment {
    :original(original) => @source_clip_id is none and length == original.duration_ms
    :excerpt(excerpt) => @source_clip_id == some(excerpt.clip_id)
      and @source_start_ms == some(excerpt.start_ms)
      and length == excerpt.end_ms - excerpt.start_ms
  }
}

pub fn save(edit tx: Tx, clip_id: Int, track: Track, timeline: Timeline) {
  // Each segment is saved in its place on this track, as it was registered.
  claim before Tx.insert_all<access.Segments, sql.Everyone, SegmentRow>(_, _, saved, _) {
    saved.size == timeline.size and every i, row in saved {
      row.clip_id == clip_id
        and row.track == track
        and row.start_ms == start_of(timeline, i)
        and row.end_ms == start_of(timeline, i + 1)
        and row.records(timeline[i])
    }
  }

  claim if succeeds {
    Tx.insert_all<access.Segments, sql.Everyone, SegmentRow>(_, _, _, _) returned _
  }

  var rows = List<SegmentRow>(), start_ms = 0
  for done, segment in timeline {
    invariant start_ms == start_of(timeline, done) and rows.size == done

    end_ms = start_ms + segment.length()
    source: Excerpt? = if segment is :excerpt(excerpt) { excerpt } else { none }
    rows.push(SegmentRow {
      clip_id,
      track,
      start_ms,
      end_ms,
      source_clip_id: source?.clip_id,
      source_start_ms: source?.start_ms,
    })

    start_ms = end_ms
  }

  _ = tx.insert_all(access.segments_to_add(), rows)
}

pub fn load(edit tx: Tx, clip_id: Int, track: Track) -> List<Segment> {
  rows = tx.all<SegmentRow>("""
    select * from {access.segments()} where clip_id = {clip_id} and track = {track}
    order by start_ms
    """)
  rows.map(row => row.segment())
}

fn SegmentRow.segment(self) -> Segment {
  claim every saved: Segment {
    if @records(saved) { result == saved }
  }

  length = @end_ms - @start_ms
  clip_id = @source_clip_id else return :original(Original { duration_ms: length })
  start_ms = @source_start_ms else panic("the table gives each source a start")
  :excerpt(Excerpt { clip_id, start_ms, end_ms: start_ms + length })
}
