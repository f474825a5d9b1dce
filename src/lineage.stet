// Works out where each millisecond of a track was first made.
//
// That's done once, when a clip is published, from the answers that were saved for the clips that
// it excerpts. So it costs the same however many remixes came before.
import json { Json }
import sql { Row }
import ./spans { Length, Ms, Span, max_clip_ms }

// A stretch of a track that plays one unbroken piece of original material.
pub data Run { start_ms: Ms, end_ms: Ms, origin_clip_id: Int, origin_start_ms: Ms }
  where start_ms < end_ms, origin_start_ms + (end_ms - start_ms) <= max_clip_ms

pub Run is Json
pub Run is Row

// A span of a published track, with the runs that overlap it, in order.
pub data Footage { span: Span, runs: List<Run> }
  where not runs.is_empty(),
    runs[0].start_ms <= span.start_ms,
    runs[runs.size - 1].end_ms >= span.end_ms,
    every run in runs { run.start_ms < span.end_ms and run.end_ms > span.start_ms },
    every i in 1..runs.size { runs[i - 1].end_ms == runs[i].start_ms }

// A segment of a new track, once the source of an excerpt has been looked up.
pub type Cut = original(Length) | excerpt(Footage)

// ## What it means to trace a moment

// A millisecond of original material.
pub spec data Origin { clip_id: Int, at: Int }

pub spec fn Run.has(self, at: Int) -> Bool { @start_ms <= at < @end_ms }

pub spec fn Run.origin_of(self, at: Int) -> Origin {
  Origin { clip_id: @origin_clip_id, at: @origin_start_ms + (at - @start_ms) }
}

pub spec fn origin_in(runs: [Run], at: Int) -> Origin? {
  last = runs.last() else return none
  if last.has(at) { last.origin_of(at) } else { origin_in(runs[..runs.size - 1], at) }
}

// Where each run starts at the end of the last, no other run can have a say in one's moments.
proof fn run_decides(runs: [Run], index: Int) {
  require 0 <= index < runs.size
  require every i in 1..runs.size { runs[i - 1].end_ms == runs[i].start_ms }
  claim runs[index].end_ms <= runs[runs.size - 1].end_ms
  claim every at: Int {
    if runs[index].has(at) { origin_in(runs, at) == some(runs[index].origin_of(at)) }
  }

  if index < runs.size - 1 { run_decides(runs[..runs.size - 1], index) }
}

pub spec fn length_of(cut: Cut) -> Int {
  match cut {
    :original(length) => length
    :excerpt(footage) => footage.span.end_ms - footage.span.start_ms
  }
}

pub spec fn total_length(cuts: [Cut]) -> Int { cuts.sum(cut => length_of(cut)) }

// Original material is its own origin, and an excerpt has the origin of the moment that it shows.
pub spec fn true_origin(clip_id: Int, cuts: [Cut], at: Int) -> Origin? {
  last = cuts.last() else return none
  earlier = cuts[..cuts.size - 1]
  offset = at - total_length(earlier)
  if not (0 <= offset < length_of(last)) { return true_origin(clip_id, earlier, at) }

  match last {
    :original(_) => Origin { clip_id, at }
    :excerpt(footage) => origin_in(footage.runs, footage.span.start_ms + offset)
  }
}

// ## Tracing a track

pub type Lineage { pub readonly runs: List<Run> = [], pub readonly length: Ms = 0 }
  // The runs leave no gap and never overlap, so each millisecond is in exactly one.
  claim if @runs.is_empty() {
    @length == 0
  } else {
    @runs[0].start_ms == 0 and @runs[@runs.size - 1].end_ms == @length
  }
  claim every i in 1..@runs.size { @runs[i - 1].end_ms == @runs[i].start_ms }
  // A run ends only where the origin jumps, so what follows on is never listed in two pieces.
  claim every i in 1..@runs.size {
    @runs[i - 1].origin_of(@runs[i].start_ms) != @runs[i].origin_of(@runs[i].start_ms)
  }

// Returns the runs of a track of the clip `clip_id` that plays these cuts one after another.
pub fn trace_track(clip_id: Int, cuts: [Cut]) -> Lineage {
  require cuts.sum(cut => cut.length()) <= max_clip_ms
  claim result.length == total_length(cuts)
  claim every at: Int { origin_in(result.runs, at) == true_origin(clip_id, cuts, at) }

  var lineage = Lineage {}
  for done, cut in cuts {
    // The runs so far are those of a track that ends after the cuts so far.
    invariant lineage.length == total_length(cuts[..done])

    // Adding a cut leaves the origin of each earlier moment as it was.
    invariant every at: Int {
      origin_in(lineage.runs, at) == true_origin(clip_id, cuts[..done], at)
    }

    match cut {
      :original(length) => lineage.add_piece(clip_id, lineage.length, length)
      :excerpt(footage) => lineage.add_excerpt(footage)
    }
  }

  lineage
}

fn Cut.length(self) -> Length {
  match self {
    :original(length) => length
    :excerpt(footage) => footage.span.length()
  }
}

fn Lineage.add_excerpt(edit self, footage: Footage) {
  claim @length == old @length + footage.span.length()
  claim every at: Int {
    origin_in(@runs, at)
      == if old @length <= at < @length {
        origin_in(footage.runs, footage.span.start_ms + (at - old @length))
      } else {
        origin_in(old @runs, at)
      }
  }

  for done, run in footage.runs {
    invariant @length == old @length + footage.length_before(done)

    proof run_decides(footage.runs, done)
    start = max(run.start_ms, footage.span.start_ms)
    end = min(run.end_ms, footage.span.end_ms)
    @add_piece(run.origin_clip_id, run.origin_start_ms + (start - run.start_ms), end - start)
  }
}

// How much of the excerpt its first `count` runs cover.
spec fn Footage.length_before(self, count: Int) -> Int {
  last = @runs.get(count - 1) else return 0
  min(last.end_ms, @span.end_ms) - @span.start_ms
}

// A piece that carries on from the last run joins it, so that cuts which removed nothing don't
// pile up over the generations.
fn Lineage.add_piece(edit self, origin_clip_id: Int, origin_start_ms: Ms, length: Length) {
  claim @length == old @length + length
  claim every at: Int {
    origin_in(@runs, at)
      == if old @length <= at < @length {
        some(Origin { clip_id: origin_clip_id, at: origin_start_ms + (at - old @length) })
      } else {
        origin_in(old @runs, at)
      }
  }

  end_ms = @length + length
  if @runs.last() is some(last) and last.leads_into(origin_clip_id, origin_start_ms) {
    @runs[@runs.size - 1] = Run { ..last, end_ms }
  } else {
    @runs.push(Run { start_ms: @length, end_ms, origin_clip_id, origin_start_ms })
  }

  @length = end_ms
}

fn Run.leads_into(self, origin_clip_id: Int, origin_start_ms: Ms) -> Bool {
  @origin_clip_id == origin_clip_id and @origin_end_ms() == origin_start_ms
}

pub fn Run.origin_end_ms(self) -> Ms { @origin_start_ms + (@end_ms - @start_ms) }

// ## Parts of a run

// Returns the part of this run that plays from `start` up to `end`, if there is one.
pub fn Run.trimmed(self, start: Int, end: Int) -> Run? {
  claim every at: Int {
    (result is some(part) and part.has(at)) == (@has(at) and start <= at < end)
  }

  claim every at: Int {
    if result is some(part) { part.origin_of(at) == @origin_of(at) }
  }

  (start_ms, end_ms) = (max(start, @start_ms), min(end, @end_ms))
  if start_ms >= end_ms { return none }
  Run { ..self, start_ms, end_ms, origin_start_ms: @origin_start_ms + (start_ms - @start_ms) }
}

// Returns the part of this run that plays the given passage of its origin, if there is one.
pub fn Run.part_made_in(self, passage: Span) -> Run? {
  // No moment of the passage is missed, and no other moment is caught with it.
  claim every at: Int {
    (result is some(part) and part.has(at)) == (@has(at) and passage.has(@origin_of(at).at))
  }

  claim every at: Int {
    if result is some(part) { part.origin_of(at) == @origin_of(at) }
  }

  shift = @start_ms - @origin_start_ms
  @trimmed(passage.start_ms + shift, passage.end_ms + shift)
}
