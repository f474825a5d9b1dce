// Totals a clip's screen time and sound by the creator who first made them.
import json { Json }
import sql { Row }
import server/db { Tx }
import server/http { Anyone }
import server/verbs { Verbs }
import ./access
import ./clips
import ./spans { Length, Ms }

pub fn add_routes(edit router: http.Router<Text>) {
  router.query("GET /clips/:id/credits", show_credits)
}

data Credit is Json, Row { creator_id: Int, creator_name: Text, picture_ms: Ms, sound_ms: Ms }

// The totals come from SQL, which no proof can see. If they don't add up, nobody is shown them.
data Credits is Json { duration_ms: Length, credits: List<Credit> }
  where credits.sum(credit => Int(credit.picture_ms)) == duration_ms,
    credits.sum(credit => Int(credit.sound_ms)) == duration_ms

fn show_credits(_: Anyone, edit tx: Tx, id: Int) -> Credits {
  duration_ms = clips.get(edit tx, id).duration_ms
  credits = tx.all<Credit>("""
    select creator.id as creator_id, creator.name as creator_name,
      coalesce(sum(run.end_ms - run.start_ms) filter (where run.track = 'picture'), 0)::bigint
        as picture_ms,
      coalesce(sum(run.end_ms - run.start_ms) filter (where run.track = 'sound'), 0)::bigint
        as sound_ms
    from {access.runs()}
    join {access.clips()} on clip.id = run.origin_clip_id
    join {access.creators()} creator on creator.id = clip.creator_id
    where run.clip_id = {id}
    group by creator.id, creator.name
    order by picture_ms desc, sound_ms desc, creator.id
    """)
  Credits { duration_ms, credits }
}
