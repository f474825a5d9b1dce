// Keeps what each clip holds of each original, so that questions about every remix of a song cost
// one row a clip.
//
// A holding has the passages of one origin that a clip's track plays, once for each time that they
// play. `remaining` is those less what has been removed, or null until there's a removal, and
// `still_held` is what remains, merged. None of that depends on what's withdrawn, so a withdrawal
// has nothing to update, and can't race a removal. The database adds a clip's holdings itself, as
// its runs are saved.
import server/db { Tx }
import ./access
import ./spans { Track }

// Works out afresh what remains on these tracks, from the runs and every removal. The caller has to
// hold off the clip's other removals. Nothing is removed from an origin that has no withdrawal.
pub fn refresh(edit tx: Tx, clip_id: Int, tracks: [Track]) {
  tx.execute("""
    update {access.holdings_to_refresh()} set remaining = array(
      select int8range(
        lower(stretch) - run.start_ms + run.origin_start_ms,
        upper(stretch) - run.start_ms + run.origin_start_ms)
      from {access.runs()}
      cross join lateral (
        select range_agg(int8range(removed_span.start_ms, removed_span.end_ms)) as spans
        from {access.removed_spans()}
        where removed_span.clip_id = run.clip_id and removed_span.track = run.track
          and removed_span.start_ms < run.end_ms
          and removed_span.start_ms >= (
            select coalesce(max(removed_span.start_ms), 0) from {access.removed_spans()}
            where removed_span.clip_id = run.clip_id and removed_span.track = run.track
              and removed_span.start_ms <= run.start_ms)) removed
      cross join lateral unnest(
        multirange(int8range(run.start_ms, run.end_ms)) - coalesce(removed.spans, int8multirange())
        ) stretch
      where run.origin_clip_id = holding.origin_clip_id and run.track = holding.track
        and run.clip_id = holding.clip_id)
    where clip_id = {clip_id} and track = any({tracks}) and exists (
      select from {access.withdrawals()}
      where withdrawal.clip_id = holding.origin_clip_id and withdrawal.track = holding.track)
    """)
}
