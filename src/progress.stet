// Tells a creator, or a moderator, how much of a withdrawal has been taken down.
import format
import json { Json }
import sql { Row }
import server/db { Tx }
import server/http
import server/row
import server/verbs { Verbs }
import ./access { WithdrawalReader }
import ./database
import ./withdrawals { Withdrawal }

pub fn add_routes(edit router: http.Router<Text>) {
  // `turns.work_of` knows this route by its path, so rename it there too.
  router.query("GET /withdrawals/:id", show_progress)
}

data Totals is Json, Row {
  clips_affected: Int,
  affected_ms: Int,
  clips_outstanding: Int,
  outstanding_ms: Int,
}

data Progress is Json { withdrawal: format.Flat<Withdrawal>, totals: format.Flat<Totals> }

fn show_progress(reader: WithdrawalReader, edit tx: Tx) -> Progress {
  database.use_indexes(edit tx)
  withdrawal = withdrawals.get(edit tx, reader)
  Withdrawal { clip_id, track, start_ms, end_ms, .. } = withdrawal

  // This totals how much of each row's `passage` the withdrawal has.
  time_withdrawn: sql.Fragment<Totals> = """
    sum(least(upper(passage), {end_ms}) - greatest(lower(passage), {start_ms}))
      filter (where passage && int8range({start_ms}, {end_ms}))
    """

  // A withdrawal is of one origin's track, so each clip has one holding of it.
  totals = row.required(tx.one<Totals>("""
    select count(*) as clips_affected, coalesce(sum(affected_ms), 0)::bigint as affected_ms,
      count(*) filter (where outstanding_ms > 0) as clips_outstanding,
      coalesce(sum(outstanding_ms), 0)::bigint as outstanding_ms
    from (
      select affected_ms, case when remaining is null then affected_ms else (
        select {time_withdrawn} from (select unnest(reached.remaining) as passage) passages
        ) end as outstanding_ms
      from (
        select remaining, (
          select {time_withdrawn} from (select unnest(holding.played) as passage) passages
          ) as affected_ms
        from {access.holdings()} where origin_clip_id = {clip_id} and track = {track}
        {database.computed_once}) reached
      where affected_ms > 0 {database.computed_once}) by_clip
    """))
  Progress { withdrawal: format.Flat(withdrawal), totals: format.Flat(totals) }
}
