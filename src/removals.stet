// A moderator mutes or blanks withdrawn spans of a clip elsewhere, and records it here. cuts.stet
// decides which spans are accepted.
import format
import json { Json }
import sql { Row }
import server/db { Page, Tx }
import server/http { Created }
import server/owned
import server/row
import server/verbs { Verbs }
import ./access { Moderator }
import ./clips
import ./cuts { Slack }
import ./database
import ./holdings
import ./outstanding
import ./spans { Track, TrackSpan }

// `turns.work_of` knows both of these routes by their paths, so rename them there too.
pub fn add_routes(edit router: http.Router<Text>) {
  // With slack, a removal can have 101,000 parts to save, which may outlast the usual time limit.
  router.with(
    http.Options { max_body: 1 << 20, time_limit: 2m },
    group => group.change("POST /clips/:id/removals", remove),
  )
  router.query("GET /clips/:id/removals", list_removed)
}

type Spans = List<TrackSpan>
  where 1 <= it.size <= 1000, "must have 1 to 1000 spans",
    are_apart(it), "must not overlap each other"

fn are_apart(spans: [TrackSpan]) -> Bool {
  claim result == every i in 0..spans.size {
    every j in 0..i { not spans[j].overlaps(spans[i]) }
  }

  for index, span in spans {
    if spans[..index].any(earlier => earlier.overlaps(span)) { return false }
  }

  true
}

data NewRemoval is Json { spans: Spans, slack_ms: Slack = 0 }
data Removal is Json, Row { id: Int, clip_id: Int, moderator_id: Int, removed_at: Moment }

fn remove(moderator: Moderator, edit tx: Tx, id: Int, new: NewRemoval) -> Created<Removal> {
  // What was sent lies within the clip, and all of each middle was found to be withdrawn.
  claim before save(_, _, clip_id, _) {
    clip_id == id
      and last clips.get(_, id) returned clip
      and every span in new.spans { span.end_ms <= clip.duration_ms }
      and last cuts.first_not_withdrawn(_, id, new.spans, new.slack_ms) returned none
  }

  // No middle was found in an earlier removal, by a search that began once it had the lock.
  claim before cuts.first_removed(_, _, _, _) { cuts.hold_off_removals(_, id) returned _ }
  claim before save(_, _, _, _) {
    last cuts.first_removed(_, id, new.spans, new.slack_ms) returned none
  }

  // With no slack, what's saved is what was sent.
  claim before save(_, _, _, spans) {
    if new.slack_ms == 0 { spans == new.spans }
  }

  // With slack, it's all that was found outstanding in those spans once it had the lock, and
  // nothing else. Each of them had some.
  claim before outstanding.parts_of(_, _, _) { cuts.hold_off_removals(_, id) returned _ }
  claim before save(_, _, _, spans) {
    if new.slack_ms > 0 {
      last outstanding.parts_of(_, id, new.spans) returned found
        and spans == found.map(part => part.span)
        and every index in 0..new.spans.size { found.any(part => part.span_index == index) }
    }
  }

  database.use_indexes(edit tx)
  parts = cuts.parts_to_remove(edit tx, id, new.spans, new.slack_ms)
  Created(save(edit tx, moderator, id, parts))
}

data SpanRow is Row { removal_id: Int, clip_id: Int, span: TrackSpan }

// It's dated once it has been checked. A withdrawal may have come since the transaction's now().
fn save(edit tx: Tx, moderator: Moderator, clip_id: Int, spans: [TrackSpan]) -> Removal {
  // Each span is saved as it was given, under this clip.
  claim before Tx.insert_all<access.RemovedSpans, sql.Everyone, SpanRow>(_, _, saved, _) {
    saved.size == spans.size
      and every i, added in saved { added.clip_id == clip_id and added.span == spans[i] }
  }

  // The queue is never left behind: once the spans are saved, their clip's holdings are refreshed.
  claim if succeeds {
    after Tx.insert_all<access.RemovedSpans, sql.Everyone, SpanRow>(_, _, _, _) returned _ {
      holdings.refresh(_, clip_id, _) returned _
    }
  }

  // That covers each track that has a span.
  claim before holdings.refresh(_, _, refreshed) {
    every span in spans { refreshed.has(span.track) }
  }

  removal = row.required(tx.execute_one<Removal>("""
    insert into {access.removals_to_add(moderator)} (clip_id, moderator_id, removed_at)
    values ({clip_id}, {moderator.caller.id}::text::bigint, clock_timestamp()) returning *
    """))
  rows = spans.map(span => SpanRow { removal_id: removal.id, clip_id, span })
  _ = tx.insert_all(access.removed_spans_to_add(moderator), rows)
  tracks = Track.all.filter(track => spans.any(span => span.track == track))
  holdings.refresh(edit tx, clip_id, tracks)
  removal
}

data Removed is Row {
  span: format.Flat<TrackSpan>,
  removal_id: Int,
  moderator_id: Int,
  removed_at: Moment,
  is_picture: Bool = false,  // This sorts sound first.
}

Removed is Json { skip is_picture }

fn list_removed(_: Moderator, edit tx: Tx, id: Int, paging: owned.Wanted<1000>) -> Page<Removed> {
  database.use_indexes(edit tx)
  clip = clips.get(edit tx, id)
  rows: sql.Rows<Removed> = """
    select removed_span.*, moderator_id, removed_at, track = 'picture' as is_picture
    from {access.removed_spans()}
    cross join lateral (
      select * from {access.removals()} where removal.id = removed_span.removal_id
      {database.row_by_row}) removal
    where removed_span.clip_id = {clip.id}
    """
  tx.page<Removed>(rows, "is_picture, start_ms", paging.page())
}
