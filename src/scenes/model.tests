// Compares the server with a plain model, on random histories. The model keeps every millisecond of
// every track, and copies them for an excerpt. It's written from the spec, and calls none of the
// server's code.
import json
import keys
import random
import server/scenarios { TestClient, anonymous }
import ../lineage { Run }
import ../spans { Track, TrackSpan }
import ../timelines { Segment }
import ./helpers {
  AffectedSpan, QueueItem, Queued, add_account, admin, all_items, count_clips, credits_of, excerpt,
  original, outcome_of, outstanding_in, picture_at, post_clip, progress_of, refusal, remove,
  removed_from, sound_at, steps_of, trail_of, whole_queue, with_server, withdraw,
}

with scenarios
with Keys, keys.KeyChecks = helpers.test_keys()

test "the server agrees with a model that keeps every millisecond" (seed: u64) {
  set_time_limit(10m)
  with_server(() => {
    clients = model_creators.map(name => add_account(name))
    var model = Model {}, rng = random.new(seed)
    for turn in 0..18 {
      if turn >= 6 and rng.below(2) == 0 {
        model.try_withdrawing(edit rng, clients)
      } else {
        model.try_publishing(edit rng, clients)
      }
    }

    expect count_clips() == model.clips.size
    for id, clip in model.clips {
      model.expect_credits(id)
      for track in Track.all {
        model.expect_origins(id, track)
        model.expect_trail(id, track, rng.below(clip.sound.size))
      }
    }

    model.expect_affected()
  })
}

// Each run sends a few hundred requests.
type SomeSeeds = u64 where it < 64

test "removals, the queue and progress agree with the model" (seed: SomeSeeds) {
  set_time_limit(10m)
  with_server(() => {
    clients = model_creators.map(name => add_account(name))
    var model = Model {}, rng = random.new(seed)
    for _ in 0..7 { model.try_publishing(edit rng, clients) }
    for _ in 0..3 { model.try_withdrawing(edit rng, clients) }
    for _ in 0..16 {
      model.take_a_turn(edit rng, clients)
      expect all_items<QueueItem>(admin(), "/queue?limit=1000").map(item => item.queued())
        == model.queue()
    }

    model.expect_none_missed(edit rng, clients)
    model.expect_removals()
    model.expect_affected()
  })
}

test "cuts with slack agree with the model" (seed: SomeSeeds) {
  set_time_limit(10m)
  with_server(() => {
    clients = model_creators.map(name => add_account(name))
    var model = Model {}, rng = random.new(seed)
    for _ in 0..5 { model.try_publishing(edit rng, clients) }
    for _ in 0..8 {
      model.try_withdrawing(edit rng, clients)
      for item in model.queue() {
        for _ in 0..3 { model.try_cutting(edit rng, item.0) }
      }
    }

    expect whole_queue() == model.queue()
    model.expect_removals()
  })
}

// ## What the model knows

// One millisecond, as the clips and times that it came through. The last is its original.
type Frame = List<(Int, Int)>

data ModelClip { creator: Int, sound: List<Frame>, picture: List<Frame> }

// `passage` is the clip, start and end that were asked for.
data ModelWithdrawal { id: Int, track: Track, passage: (Int, Int, Int), originals: Set<(Int, Int)> }

data Model {
  clips: Map<Int, ModelClip> = Map(),
  withdrawals: List<ModelWithdrawal> = [],
  removed: List<(Int, TrackSpan)> = [],  // Each span that was removed, with its clip.
}

// Oldest account first, which isn't the order of their names.
const model_creators: List<Text> = ["bo", "cy", "ann"]

fn ModelClip.frames(self, track: Track) -> [Frame] {
  if track == :sound { @sound } else { @picture }
}

fn original_of(frame: Frame) -> (Int, Int) { frame[frame.size - 1] }

fn placed_in(clip_id: Int, frames: [Frame]) -> List<Frame> {
  List.filled_by(frames.size, at => [(clip_id, at)] + frames[at])
}

// Gathers the wanted milliseconds of a track into stretches. One carries on for as long as each
// millisecond comes just after the last, both in the track and in the original.
fn stretches(frames: [Frame], is_wanted: fn(Int, Frame) -> Bool) -> List<Run> {
  var found = List<Run>()
  for at, frame in frames {
    if not is_wanted(at, frame) { continue }

    (origin_clip_id, origin_ms) = original_of(frame)
    if found.last() is some(last)
        and last.end_ms == at
        and original_of(frames[at - 1]) == (origin_clip_id, origin_ms - 1) {
      found[found.size - 1].end_ms = at + 1
    } else {
      found.push(Run { start_ms: at, end_ms: at + 1, origin_clip_id, origin_start_ms: origin_ms })
    }
  }

  found
}

fn ModelWithdrawal.spans_in(self, clip_id: Int, clip: ModelClip) -> List<AffectedSpan> {
  stretches(clip.frames(@track), (_, frame) => @originals.has(original_of(frame))).map(run => {
    Run { start_ms, end_ms, origin_clip_id, origin_start_ms } = run
    AffectedSpan {
      withdrawal_id: @id,
      clip_id,
      track: @track,
      start_ms,
      end_ms,
      origin_clip_id,
      origin_start_ms,
    }
  })
}

fn Model.time_by(self, creator: Int, frames: [Frame]) -> Int {
  frames.count(frame => @clips[original_of(frame).0].creator == creator)
}

// ## What's outstanding in it

fn Model.is_reached(self, withdrawal: ModelWithdrawal, id: Int, track: Track, at: Int) -> Bool {
  withdrawal.track == track and withdrawal.originals.has(original_of(@clips[id].frames(track)[at]))
}

fn Model.is_withdrawn(self, id: Int, track: Track, at: Int) -> Bool {
  @withdrawals.any(withdrawal => @is_reached(withdrawal, id, track, at))
}

fn Model.is_removed(self, id: Int, track: Track, at: Int) -> Bool {
  @removed.any(((clip_id, span)) => {
    clip_id == id and span.track == track and span.start_ms <= at < span.end_ms
  })
}

fn Model.is_outstanding(self, id: Int, track: Track, at: Int) -> Bool {
  @is_withdrawn(id, track, at) and not @is_removed(id, track, at)
}

fn times_in(start: Int, end: Int) -> List<Int> { List.filled_by(end - start, i => start + i) }

fn Model.outstanding(self, id: Int) -> List<TrackSpan> {
  var found = List<TrackSpan>()
  for track in [Track.sound, :picture] {
    for at in 0..@clips[id].sound.size {
      if not @is_outstanding(id, track, at) { continue }

      if found.last() is some(last) and last.track == track and last.end_ms == at {
        found[found.size - 1].end_ms = at + 1
      } else {
        found.push(TrackSpan { track, start_ms: at, end_ms: at + 1 })
      }
    }
  }

  found
}

// Returns how many milliseconds of a clip the withdrawal reaches, and how many of those are left.
fn Model.tally(self, withdrawal: ModelWithdrawal, id: Int) -> (Int, Int) {
  track = withdrawal.track
  reached = times_in(0, @clips[id].sound.size).filter(at => @is_reached(withdrawal, id, track, at))
  (reached.size, reached.count(at => not @is_removed(id, track, at)))
}

fn time_on(track: Track, spans: [TrackSpan]) -> Int {
  spans.filter(span => span.track == track).sum(span => span.end_ms - span.start_ms)
}

fn Model.queue(self) -> List<Queued> {
  var waiting = List<Queued>()
  for id, _ in @clips {
    oldest = @withdrawals.first_where(withdrawal => @tally(withdrawal, id).1 > 0) else continue
    spans = @outstanding(id)
    waiting.push((id, oldest.id, time_on(:sound, spans), time_on(:picture, spans)))
  }

  waiting.sorted_by(item => (item.1, item.0))
}

// ## Which removals it accepts

fn middle_of(span: TrackSpan, slack: Int) -> List<Int> {
  times = times_in(span.start_ms, span.end_ms)
  times.filter(at => not times.first_items(slack).has(at) and not times.last_items(slack).has(at))
}

// The index of the first span that has a millisecond in its middle which isn't `is_fit`, or has
// none that is.
fn first_unfit(spans: [TrackSpan], slack: Int, is_fit: fn(Track, Int) -> Bool) -> Int? {
  spans.find_where(span => {
    middle_of(span, slack).any(at => not is_fit(span.track, at))
      or not times_in(span.start_ms, span.end_ms).any(at => is_fit(span.track, at))
  })
}

// The status that a removal should get, with any code and field.
fn Model.verdict(self, id: Int, spans: [TrackSpan], slack: Int) -> Text {
  times = spans.flat_map(span => times_in(span.start_ms, span.end_ms).map(at => (span.track, at)))
  if times.is_empty() or Set.of(times).size < times.size { return "400" }
  if spans.find_where(span => span.end_ms > @clips[id].sound.size) is some(index) {
    return "422 past_end spans[{index}].end_ms"
  }

  if first_unfit(spans, slack, (track, at) => @is_withdrawn(id, track, at)) is some(index) {
    return "422 not_withdrawn spans[{index}]"
  }

  if first_unfit(spans, slack, (track, at) => @is_outstanding(id, track, at)) is some(index) {
    return "409 already_removed spans[{index}]"
  }

  "201"
}

// What's outstanding in this span.
fn Model.dealt_with_by(self, id: Int, span: TrackSpan) -> List<TrackSpan> {
  @outstanding(id).filter_map(other => {
    (start_ms, end_ms) = (max(span.start_ms, other.start_ms), min(span.end_ms, other.end_ms))
    if other.track != span.track or start_ms >= end_ms { return none }
    TrackSpan { ..span, start_ms, end_ms }
  })
}

// ## Random steps, taken by both

fn Model.take_a_turn(edit self, edit rng: random.Rng, clients: [TestClient]) {
  match rng.below(6) {
    0 => @try_publishing(edit rng, clients)
    1 | 2 => @try_withdrawing(edit rng, clients)
    else => @try_removing(edit rng)
  }
}

// Returns random segments, and their frames. Those don't have the new clip in them yet.
fn Model.draw_track(
  self,
  edit rng: random.Rng,
  track: Track,
  length: Int,
) -> (List<Segment>, List<Frame>) {
  var segments = List<Segment>(), frames = List<Frame>()
  while frames.size < length {
    wanted = 1 + rng.below(length - frames.size)
    if @clips.is_empty() or rng.below(4) == 0 {
      segments.push(original(wanted))
      frames.grow_by(wanted, [])
      continue
    }

    // A cut that removes nothing would be too rare by chance.
    if segments.last() is some(:excerpt(last)) and rng.below(2) == 0 {
      rest = @clips[last.clip_id].frames(track)[last.end_ms..].first_items(wanted)
      if not rest.is_empty() {
        frames.extend(rest)
        segments.push(excerpt(last.clip_id, last.end_ms, last.end_ms + rest.size))
        continue
      }
    }

    // Newer clips are likelier, so that the chains get long.
    id = @clips.keys()[max(rng.below(@clips.size), rng.below(@clips.size))]
    source = @clips[id].frames(track)
    taken = min(wanted, source.size)
    start = rng.below(source.size - taken + 1)
    segments.push(excerpt(id, start, start + taken))
    frames.extend(source[start..start + taken])
  }

  (segments, frames)
}

fn Model.try_publishing(edit self, edit rng: random.Rng, clients: [TestClient]) {
  (creator, length) = (rng.below(clients.size), 1 + rng.below(10))
  (sound, sound_frames) = @draw_track(edit rng, :sound, length)
  (picture, picture_frames) = @draw_track(edit rng, :picture, length)
  reply = post_clip(clients[creator], sound, picture)

  // A clip that's refused gets no id, and no other has 0.
  id = if reply.status() == 201 { reply.int_at("id") } else { 0 }
  clip = ModelClip {
    creator,
    sound: placed_in(id, sound_frames),
    picture: placed_in(id, picture_frames),
  }

  barred = @withdrawals.flat_map(withdrawal => withdrawal.spans_in(id, clip))
  if barred.is_empty() {
    expect reply.status() == 201
    @clips[id] = clip
    return
  }

  expect refusal(reply) == "409 withdrawn"
  expect barred.any(span => {
    place = "{span.track} from {span.start_ms} to {span.end_ms} ms"
    reply.text_at("error") == "The {place} was withdrawn from clip {span.origin_clip_id}."
  })
}

fn Model.try_withdrawing(edit self, edit rng: random.Rng, clients: [TestClient]) {
  clip_id = @clips.keys()[rng.below(@clips.size)]
  (creator, track) = (@clips[clip_id].creator, Track.all[rng.below(2)])
  frames = @clips[clip_id].frames(track)
  start = rng.below(frames.size)
  end = start + 1 + rng.below(frames.size - start)

  // Someone else tries first. They may have made some of what the clip borrowed.
  other = clients[(creator + 1 + rng.below(clients.size - 1)) % clients.size]
  expect refusal(withdraw(other, clip_id, track, start, end)) == "403 not_your_clip"

  reply = withdraw(clients[creator], clip_id, track, start, end)
  passage = (clip_id, start, end)
  originals = Set.of(frames[start..end].filter(frame => frame.size == 1).map(frame => frame[0]))
  if originals.is_empty() {
    expect refusal(reply) == "422 not_original"
  } else if @withdrawals.any(earlier => earlier.track == track and earlier.passage == passage) {
    expect refusal(reply) == "409 already_withdrawn"
  } else {
    expect json.decode<List<Run>>(reply.json_at("borrowed"))
      == stretches(frames, (at, frame) => start <= at < end and frame.size > 1)
    @withdrawals.push(ModelWithdrawal { id: reply.int_at("id"), track, passage, originals })
  }
}

fn draw_within(edit rng: random.Rng, span: TrackSpan) -> TrackSpan {
  start_ms = span.start_ms + rng.below(span.end_ms - span.start_ms)
  TrackSpan { ..span, start_ms, end_ms: start_ms + 1 + rng.below(span.end_ms - start_ms) }
}

// It takes all or part of what's outstanding, and sometimes adds a span that may be wrong.
fn Model.try_removing(edit self, edit rng: random.Rng) {
  waiting = @queue().map(item => item.0)
  ids = if waiting.is_empty() or rng.below(5) == 0 { @clips.keys() } else { waiting }
  id = ids[rng.below(ids.size)]
  var spans = List<TrackSpan>()
  for span in @outstanding(id) {
    match rng.below(4) {
      0 => {}
      1 => spans.push(span)
      else => spans.push(draw_within(edit rng, span))
    }
  }

  if rng.below(3) == 0 {
    end_ms = @clips[id].sound.size + 1
    near = [sound_at(0, end_ms), picture_at(0, end_ms)][..]
      + @removed.filter(removed => removed.0 == id).map(removed => removed.1)
    around = near[rng.below(near.size)]
    spans.push(draw_within(edit rng, around))
  }

  rng.shuffle(edit spans)
  outcome = outcome_of(remove(admin(), id, spans))
  expect outcome == @verdict(id, spans, 0)
  if outcome == "201" { @removed.append(spans.map(span => (id, span))) }
}

// It splits each track of a clip anywhere, and sends a few of the pieces with some slack.
fn Model.try_cutting(edit self, edit rng: random.Rng, id: Int) {
  var spans = List<TrackSpan>()
  for track in Track.all {
    var start_ms = 0
    while start_ms < @clips[id].sound.size {
      end_ms = start_ms + 1 + rng.below(@clips[id].sound.size - start_ms)
      spans.push(TrackSpan { track, start_ms, end_ms })
      start_ms = end_ms
    }
  }

  rng.shuffle(edit spans)
  spans.truncate(1 + rng.below(3))
  slack = rng.below(4)
  outcome = outcome_of(remove(admin(), id, spans, slack_ms: slack))
  expect outcome == @verdict(id, spans, slack)
  if outcome != "201" { return }

  parts = spans.flat_map(span => @dealt_with_by(id, span))
  @removed.append(parts.map(part => (id, part)))
}

// ## Comparing their answers

fn Model.expect_origins(self, id: Int, track: Track) {
  expect all_items<Run>(anonymous(), "/clips/{id}/origins?track={track}")
    == stretches(@clips[id].frames(track), (_, _) => true)
}

fn Model.expect_trail(self, id: Int, track: Track, at_ms: Int) {
  trail = trail_of(id, track, at_ms)
  steps = @clips[id].frames(track)[at_ms]
    .map(((clip_id, at)) => "{model_creators[@clips[clip_id].creator]} {clip_id}@{at}")
  expect steps_of(trail) == steps
  expect trail.json_at("origin") == trail.json_at("steps.{steps.size - 1}")
}

fn Model.expect_credits(self, id: Int) {
  clip = @clips[id]
  totals = List.filled_by(model_creators.size, creator => {
    (model_creators[creator], @time_by(creator, clip.picture), @time_by(creator, clip.sound))
  })

  // The sort is stable, so a tie leaves the older account first.
  expect credits_of(id)
    == totals.filter(total => total.1 + total.2 > 0).sorted_by(total => (-total.1, -total.2))
}

fn spans_at(path: Str) -> List<AffectedSpan> {
  all_items<AffectedSpan>(admin(), "{path}/affected?limit=5")
}

fn Model.expect_affected(self) {
  for withdrawal in @withdrawals {
    expect spans_at("/withdrawals/{withdrawal.id}")
      == @clips.keys().flat_map(id => withdrawal.spans_in(id, @clips[id]))
  }

  // A clip's list promises no order.
  for id, clip in @clips {
    expect spans_at("/clips/{id}").sorted_by(span => (span.withdrawal_id, span.start_ms))
      == @withdrawals.flat_map(withdrawal => withdrawal.spans_in(id, clip))
  }
}

// Reads the queue a clip at a time, while the others carry on between its pages.
fn Model.expect_none_missed(edit self, edit rng: random.Rng, clients: [TestClient]) {
  var seen = Set<Int>(), after = ""
  loop {
    page = admin().get("/queue?limit=1&after={after}")
    for item in json.decode<List<QueueItem>>(page.json_at("items")) {
      expect @queue().has(item.queued())
      seen.add(item.clip_id)
    }

    after = json.parse(page.body).at("next").opt_text() else break
    @take_a_turn(edit rng, clients)
  }

  expect @queue().all(item => seen.has(item.0))
}

fn Model.expect_removals(self) {
  for id, _ in @clips {
    expect outstanding_in(id) == @outstanding(id)
    expect removed_from(id)
      == @removed
        .filter(removed => removed.0 == id)
        .map(removed => removed.1)
        .sorted_by(span => (span.track == :picture, span.start_ms))
  }

  for withdrawal in @withdrawals {
    tallies = @clips.keys().map(id => @tally(withdrawal, id))
    expect progress_of(withdrawal.id) == [
      tallies.count(tally => tally.0 > 0),
      tallies.sum(tally => tally.0),
      tallies.count(tally => tally.1 > 0),
      tallies.sum(tally => tally.1),
    ]
  }
}
