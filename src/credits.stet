// Totals a clip's screen time and sound by the creator who first made them.
import json { Json }
import sql { Row }
import server/db { Tx }
import server/http { Anyone }
import server/verbs { Verbs }
import ./access
import ./clips
import ./database
import ./spans { Length, Ms }

pub fn add_routes(edit router: http.Router<Text>) {
  router.query("GET /clips/:id/credits", show_credits)
}

data Credit is Json, Row { creator_id: Int, creator_name: Text, picture_ms: Ms, sound_ms: Ms }

// The totals come from SQL, which no proof can see. If they don't add up, nobody is shown them.
data Credits is Json { duration_ms: Length, credits: List<Credit> }
  where credits.sum(credit => Int(credit.picture_ms)) == duration_ms,
    credits.sum(credit => Int(credit.sound_ms)) == duration_ms

fn show_credits(_: Anyone, edit tx: Tx, id: Int) -> Credits {
  database.use_indexes(edit tx)
  duration_ms = clips.get(edit tx, id).duration_ms
  credits = tx.all<Credit>("""
    select clip.creator_id, clip.creator_name,
      coalesce(sum(origin.ms) filter (where origin.track = 'picture'), 0)::bigint as picture_ms,
      coalesce(sum(origin.ms) filter (where origin.track = 'sound'), 0)::bigint as sound_ms
    from (
      select origin_clip_id, track, sum(end_ms - start_ms) as ms from {access.runs()}
      where clip_id = {id} group by origin_clip_id, track) origin
    cross join lateral (
      select * from {clips.all()} clip where clip.id = origin.origin_clip_id
      {database.row_by_row}) clip
    group by clip.creator_id, clip.creator_name
    order by picture_ms desc, sound_ms desc, clip.creator_id
    """)

  // allow(slow-guard): adding them up is the point of the check, and costs less than sending them.
  Credits { duration_ms, credits }
}
