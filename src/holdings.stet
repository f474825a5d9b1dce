// Keeps what each clip holds of each original, so that questions about every remix of a song cost
// one row a clip.
//
// A holding has the passages of one origin that a clip's track plays, once for each time that they
// play. `remaining` is those less what has been removed, or null until there's a removal, and
// `still_held` is what remains, merged. None of that depends on what's withdrawn, so a withdrawal
// has nothing to update, and can't race a removal. The database adds a clip's holdings itself, as
// its runs are saved. queue_index.stet says what follows from them.
import sql { Row }
import server/db { Tx }
import ./access
import ./database
import ./lineage { Run }
import ./removed
import ./spans { Track }

data ClipRun is Row { clip_id: Int, track: Track, run: Run }

// Works out afresh what remains on these tracks, from the runs and every removal. The caller has to
// hold off the clip's other removals.
//
// Every holding is there already, so this only updates. An `update` would have to look up each
// one's runs, and Postgres may do that by reading all of the track's.
pub fn refresh(edit tx: Tx, clip_id: Int, tracks: [Track]) {
  runs: sql.Rows<ClipRun> =
    "select * from {access.runs()} where clip_id = {clip_id} and track = any({tracks})"
  tx.execute("""
    insert into {access.holdings_to_refresh()} (clip_id, track, origin_clip_id, played, remaining)
    select piece.clip_id, piece.track, piece.origin_clip_id, array[]::int8range[],
      coalesce(
        array_agg(int8range(lower(stretch) - shift, upper(stretch) - shift) order by stretch)
          filter (where stretch is not null),
        array[]::int8range[])
    from (
      select clip_id, track, origin_clip_id, start_ms - origin_start_ms as shift,
        removed && int8range(start_ms, end_ms) as is_cut,
        multirange(int8range(start_ms, end_ms)) - removed as rest
      from {removed.near(clip_id, runs)} run {database.computed_once}) piece
    left join lateral unnest(piece.rest) stretch on true
    group by piece.clip_id, piece.track, piece.origin_clip_id having bool_or(is_cut)
    on conflict (clip_id, track, origin_clip_id) do update set remaining = excluded.remaining
      where holding.remaining is distinct from excluded.remaining
    """)
}
