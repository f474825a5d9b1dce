// Follows one moment of a clip back through every remix, to whoever first made it.
import json { Json }
import sql { Row }
import server/db { Tx }
import server/http { Anyone }
import server/row
import server/verbs { Verbs }
import ./access
import ./clips
import ./spans { Ms, Track }

pub fn add_routes(edit router: http.Router<Text>) {
  router.query("GET /clips/:id/trail", show_trail)
}

type StepCount = Int where 2 <= it <= 1000

data Wanted is http.Query { track: Track, at_ms: Ms, limit: StepCount = 1000 }

// The moment, as one of the clips that have it shows it.
data Step is Json, Row { clip_id: Int, at_ms: Ms, title: Text, creator_id: Int, creator_name: Text }

// `steps` leads from the clip that was asked about to `origin`. If the limit cut it short, the rest
// is the trail of its last step.
data Trail is Json { origin: Step, steps: List<Step>, is_complete: Bool }

fn show_trail(_: Anyone, edit tx: Tx, id: Int, wanted: Wanted) -> Trail {
  clip = clips.get(edit tx, id)
  if wanted.at_ms >= clip.duration_ms { fail clips.past_end("at_ms", clip.duration_ms) }

  origin = find_origin(edit tx, id, wanted)
  steps = follow_excerpts(edit tx, id, wanted)
  is_complete = steps.last() == origin
  if not is_complete and steps.size < wanted.limit {
    panic("a moment's segments lead to the origin that its run has")
  }

  Trail { origin, steps, is_complete }
}

fn find_origin(edit tx: Tx, id: Int, wanted: Wanted) -> Step {
  row.required(tx.one<Step>("""
    select clip.id as clip_id, holder.origin_start_ms + {wanted.at_ms} - holder.start_ms as at_ms,
      clip.title, clip.creator_id, clip.creator_name
    from (
      select * from {access.runs()}
      where clip_id = {id} and track = {wanted.track} and start_ms <= {wanted.at_ms}
      order by start_ms desc limit 1) holder
    join {clips.all()} clip on clip.id = holder.origin_clip_id
    """))
}

// Segments leave no gaps, so a moment is in the last one that starts at or before it.
fn follow_excerpts(edit tx: Tx, id: Int, wanted: Wanted) -> List<Step> {
  tx.all<Step>("""
    with recursive step (depth, clip_id, at_ms) as (
      select 1, {id}::bigint, {wanted.at_ms}::bigint
      union all
      select step.depth + 1, holder.source_clip_id,
        holder.source_start_ms + step.at_ms - holder.start_ms
      from step cross join lateral (
        select * from {access.segments()}
        where segment.clip_id = step.clip_id and segment.track = {wanted.track}
          and segment.start_ms <= step.at_ms
        order by segment.start_ms desc limit 1) holder
      where holder.source_clip_id is not null and step.depth < {wanted.limit})
    select clip.id as clip_id, step.at_ms, clip.title, clip.creator_id, clip.creator_name
    from step
    join {clips.all()} clip on clip.id = step.clip_id
    order by step.depth
    """)
}
