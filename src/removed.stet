// Looks up the spans that have been removed from a clip.
import sql { Row }
import ./access

// A removed span is on the track of the statement's row `sought`. Two indexes find a clip's removed
// spans, and each spells the track its own way, so this says it both ways.
pub const on_sought_track: Sql = """
  removed_span.track = sought.track and (removed_span.track = 'picture') = (sought.track = 'picture')
  """

pub data WithRemoved<T> { sought: T, removed: Text }
pub WithRemoved<T: Row> is Row

// Each of these rows has a `track`, a `start_ms` and an `end_ms`. This adds `removed`, which merges
// the removed spans that overlap that stretch, and perhaps the one before. Removed spans never
// overlap each other, so those are one range of an index.
pub fn near<T: Row + sql.Named>(clip_id: Int, stretches: sql.Rows<T>) -> sql.Rows<WithRemoved<T>> {
  """
    select sought.*, near.removed
    from {stretches} sought
    cross join lateral (
      select coalesce(range_agg(int8range(removed_span.start_ms, removed_span.end_ms)), int8multirange())
        as removed
      from {access.removed_spans()}
      where removed_span.clip_id = {clip_id} and {on_sought_track}
        and removed_span.start_ms < sought.end_ms
        and removed_span.start_ms >= coalesce((
          select removed_span.start_ms from {access.removed_spans()}
          where removed_span.clip_id = {clip_id} and {on_sought_track}
            and removed_span.start_ms <= sought.start_ms
          order by removed_span.start_ms desc limit 1), 0)) near
    """
}
