// Splits some spans of a clip into pieces, one for each run, and finds what's withdrawn in those.
// Removals and outstanding spans need that, and don't mind which withdrawal it was.
import sql { Row }
import ./origins
import ./spans { Track, TrackSpan }
import ./withdrawals

pub data Numbered is Row { span_index: Int, span: TrackSpan }

// These spans as rows, each with its index in the list.
pub fn numbered(spans: [TrackSpan]) -> sql.Rows<Numbered> {
  tracks = spans.map(span => span.track)
  (starts, ends) = (spans.map(span => span.start_ms), spans.map(span => span.end_ms))
  """
    select position - 1 as span_index, track, start_ms, end_ms
    from unnest({tracks}::text[], {starts}::bigint[], {ends}::bigint[])
      with ordinality as span (track, start_ms, end_ms, position)
    """
}

// The part of a run that's within the span at `span_index`. It plays the range `passage` of its
// origin, `shift` ms later than the origin does. `withdrawn` is the ranges withdrawn from that
// origin.
pub data Piece is Row { span_index: Int, track: Track, shift: Int, passage: Text, withdrawn: Text }

// A track's pieces of one origin, as three arrays.
data PiecesOfOrigin is Row {
  track: Track,
  origin_clip_id: Int,
  indexes: List<Int>,
  shifts: List<Int>,
  passages: Text,
}

pub fn within(clip_id: Int, spans: sql.Rows<Numbered>) -> sql.Rows<Piece> {
  sought: sql.Rows<origins.Sought> = """
    select span_index as index, {clip_id}::bigint as clip_id, track, start_ms, end_ms
    from {spans} span
    """
  by_origin: sql.Rows<PiecesOfOrigin> = """
    select track, origin_clip_id, array_agg(index) as indexes, array_agg(shift) as shifts,
      array_agg(int8range(
        greatest(start_ms, span_start_ms) - shift, least(end_ms, span_end_ms) - shift)) as passages
    from (select *, start_ms - origin_start_ms as shift from {origins.overlapping(sought)} run) run
    group by track, origin_clip_id
    """
  """
    select piece.*, origin.track, origin.withdrawn
    from {withdrawals.merged_for(by_origin)} origin
    cross join lateral unnest(origin.indexes, origin.shifts, origin.passages)
      as piece (span_index, shift, passage)
    """
}

// What's withdrawn in one span, merged, and the stretch from its first millisecond to its last.
pub data Withdrawn is Row { span_index: Int, stretch: TrackSpan, withdrawn: Text }

// Leaves out a span that has nothing withdrawn. A piece can have 200 parts, and Postgres lists them
// faster if `unnest` is in a `select` than in a `from`.
pub fn withdrawn_in(clip_id: Int, spans: [TrackSpan]) -> sql.Rows<Withdrawn> {
  """
    select *, lower(withdrawn) as start_ms, upper(withdrawn) as end_ms
    from (
      select span_index, track,
        range_agg(int8range(lower(part) + shift, upper(part) + shift)) as withdrawn
      from {within(clip_id, numbered(spans))} found
      cross join lateral (select unnest(found.withdrawn * multirange(found.passage)) as part) parts
      group by span_index, track) merged
    """
}
