// Keeps what each clip holds of each original, so that questions about every remix of a song cost
// one row a clip.
//
// A holding has the passages of one origin that a clip's track plays, once for each time that they
// play. `remaining` is those less what has been removed, or null until there's a removal, and
// `still_held` is what remains, merged. None of that depends on what's withdrawn, so a withdrawal
// has nothing to update, and can't race a removal. The database adds a clip's holdings itself, as
// its runs are saved.
import server/db { Tx }
import ./access
import ./database
import ./spans { Track }

// Works out afresh what remains on these tracks, from the runs and every removal. The caller has to
// hold off the clip's other removals.
//
// Every holding is there already, so this only updates. An `update` would have to look up each
// one's runs, and Postgres may do that by reading all of the track's.
pub fn refresh(edit tx: Tx, clip_id: Int, tracks: [Track]) {
  tx.execute("""
    insert into {access.holdings_to_refresh()} (clip_id, track, origin_clip_id, played, remaining)
    select piece.clip_id, piece.track, piece.origin_clip_id, array[]::int8range[],
      coalesce(
        array_agg(int8range(lower(stretch) - shift, upper(stretch) - shift) order by stretch)
          filter (where stretch is not null),
        array[]::int8range[])
    from (
      select sought.clip_id, sought.track, sought.origin_clip_id,
        sought.start_ms - sought.origin_start_ms as shift,
        removed.spans && int8range(sought.start_ms, sought.end_ms) as is_cut,
        multirange(int8range(sought.start_ms, sought.end_ms)) - removed.spans as rest
      from (select * from {access.runs()} where clip_id = {clip_id} and track = any({tracks})) sought
      cross join lateral (
        select coalesce(range_agg(int8range(removed_span.start_ms, removed_span.end_ms)), int8multirange())
          as spans
        from {access.removed_spans()}
        where removed_span.clip_id = {clip_id} and {database.on_sought_track}
          and removed_span.start_ms < sought.end_ms
          and removed_span.start_ms >= coalesce((
            select removed_span.start_ms from {access.removed_spans()}
            where removed_span.clip_id = {clip_id} and {database.on_sought_track}
              and removed_span.start_ms <= sought.start_ms
            order by removed_span.start_ms desc limit 1), 0)) removed
      offset 0) piece
    left join lateral unnest(piece.rest) stretch on true
    group by piece.clip_id, piece.track, piece.origin_clip_id having bool_or(is_cut)
    on conflict (clip_id, track, origin_clip_id) do update set remaining = excluded.remaining
      where holding.remaining is distinct from excluded.remaining
    """)
}
