// Decides whether the spans of a removal are accepted, and what's saved of them.
//
// A video editor cuts on whole frames, so a cut starts a little early and ends a little late. The
// first `slack` ms of a span are an edge, and so are the last. The rest is its middle:
//
//     a cut of 100 to 200, with a slack of 10:   100 edge 110 ... middle ... 190 edge 200
//
// A span is accepted if all of its middle is outstanding, and at least one of its milliseconds is.
// The second part only matters for a span that's so short that it's all edge. Just what was
// outstanding is saved, since the rest of an edge was never withdrawn, or is in an earlier removal.
import error
import sql
import server/db { Tx }
import ./access
import ./clips { Clip }
import ./outstanding
import ./pieces { Numbered }
import ./removed
import ./spans { TrackSpan }

pub type Slack = Int where 0 <= it <= 100

// Returns what's outstanding in the spans, and holds off the clip's other removals until this
// transaction ends. Or else it refuses them all, and names the first span that has the first fault.
//
// What's outstanding is what's withdrawn and not removed, so the rule is tested in those two steps.
pub fn parts_to_remove(
  edit tx: Tx,
  clip_id: Int,
  spans: [TrackSpan],
  slack: Slack,
) -> List<TrackSpan> {
  check_within(clips.get(edit tx, clip_id), spans)

  // This needs no lock, since what's withdrawn stays withdrawn.
  if first_not_withdrawn(edit tx, clip_id, spans, slack) is some(index) {
    fail not_withdrawn(index)
  }

  hold_off_removals(edit tx, clip_id)
  removed_index = first_removed(edit tx, clip_id, spans, slack)

  // A span before that one may have nothing outstanding, and is then the first to be refused. Their
  // middles are whole, so none has over 101 parts.
  earlier = spans[..removed_index else spans.size]
  (parts, empty_index) = outstanding_in(edit tx, clip_id, earlier, slack)
  if (empty_index else removed_index) is some(index) { fail already_removed(index) }

  parts
}

// All of these spans' middles are outstanding. Returns what's outstanding in the whole spans, and
// the index of the first that has nothing.
fn outstanding_in(
  edit tx: Tx,
  clip_id: Int,
  spans: [TrackSpan],
  slack: Slack,
) -> (List<TrackSpan>, Int?) {
  // With no slack a span is all middle, so a search would only give back the spans themselves.
  if slack == 0 { return (spans, none) }

  parts = outstanding.parts_of(edit tx, clip_id, spans)
  (parts.map(part => part.span), first_with_no_part(parts, spans.size))
}

fn first_with_no_part(parts: [Numbered], span_count: Int) -> Int? {
  with_parts = Set.of(parts.map(part => part.span_index))
  for index in 0..span_count {
    if not with_parts.has(index) { return index }
  }

  none
}

// A clip's removals take turns. Nothing else takes this lock, so no withdrawal waits for it.
pub fn hold_off_removals(edit tx: Tx, clip_id: Int) {
  tx.execute(
    "select pg_advisory_xact_lock(hashtextextended(current_schema() || '.removal', {clip_id}))"
  )
}

// ## The searches

// Each span less its edges. One that's all edge is left out.
fn middles(spans: [TrackSpan], slack: Slack) -> sql.Rows<Numbered> {
  """
    select span_index, track, start_ms + {slack} as start_ms, end_ms - {slack} as end_ms
    from {pieces.numbered(spans)} whole where end_ms - start_ms > {2 * slack}
    """
}

// Returns the index of the first span whose middle has a millisecond which holds no withdrawn
// material, or that's all edge and holds none at all. The spans have to lie within the clip.
pub fn first_not_withdrawn(edit tx: Tx, clip_id: Int, spans: [TrackSpan], slack: Slack) -> Int? {
  all_edge = pieces.numbered(spans).where("end_ms - start_ms <= {2 * slack}")
  tx.one<Int>("""
    select span_index from {pieces.within(clip_id, middles(spans, slack))} piece
    where not withdrawn @> passage
    union all
    select span_index from {pieces.within(clip_id, all_edge)} piece
    group by span_index having not bool_or(withdrawn && passage)
    order by span_index limit 1
    """)
}

// Returns the index of the first span whose middle has a removed millisecond. Removed spans never
// overlap, so of those that start before a middle's end, the last ends latest.
pub fn first_removed(edit tx: Tx, clip_id: Int, spans: [TrackSpan], slack: Slack) -> Int? {
  tx.one<Int>("""
    select span_index from {middles(spans, slack)} sought
    where sought.start_ms < (
      select removed_span.end_ms from {access.removed_spans()}
      where removed_span.clip_id = {clip_id} and {removed.on_sought_track}
        and removed_span.start_ms < sought.end_ms
      order by removed_span.start_ms desc limit 1)
    order by span_index limit 1
    """)
}

// ## The refusals

fn check_within(clip: Clip, spans: [TrackSpan]) {
  index = spans.find_where(span => span.end_ms > clip.duration_ms) else return
  fail clips.past_end("spans[{index}].end_ms", clip.duration_ms)
}

fn not_withdrawn(index: Int) -> error.Error {
  refusal = error.new(422, "Some of that span holds no withdrawn material.", code: "not_withdrawn")
  error.with_field(refusal, "spans[{index}]")
}

fn already_removed(index: Int) -> error.Error {
  refusal = error.conflict("Some of that span is removed already.", code: "already_removed")
  error.with_field(refusal, "spans[{index}]")
}
