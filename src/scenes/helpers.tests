// What the scenes share. A helper that only one file needs is in that file.
import format
import json
import keys { FakeKeys }
import sql
import tasks
import server/db { Db, Schema }
import server/scenarios { Reply, TestClient, anonymous, as_user, wait }
import server/test_db
import ../access { Role }
import ../database
import ../lineage { Run }
import ../main
import ../spans { Ms, Track, TrackSpan }
import ../timelines { Excerpt, Original, Segment }

// ## The server

const admin_token: Str = "the admin's token for tests"

// The test database accepts any client, so its password is empty.
pub fn test_keys() -> FakeKeys {
  FakeKeys.with_keys([("DATABASE_URL", "".bytes), ("ADMIN_TOKEN", admin_token.bytes)])
}

pub fn with_server(scene: fn()) { with_database([], scene) }

// These statements are run on the migrated database, before the server starts.
pub fn with_database(inserts: [Sql], scene: fn()) {
  test_db.run(main.main, database.Migrations.steps, inserts: inserts, scene)
}

// ## Callers

fn with_token(name: Str, token: Str) -> TestClient {
  as_user(name).with_header("authorization", "Bearer {token}")
}

pub fn admin() -> TestClient { with_token("admin", admin_token) }

// The admin's id is 1, so a scene's accounts have 2, 3 and so on.
pub fn add_account(name: Str, role: Role = :creator) -> TestClient {
  body = json.object().text("name", name).text("role", role.name).finish()
  id = admin().post("/accounts", body).int_at("id")
  with_token(name, admin().post("/accounts/{id}/token", "").text_at("token"))
}

pub fn with_key(client: TestClient) -> TestClient { client.with_header("idempotency-key", "k") }

// ## Replies

pub fn refusal(reply: Reply) -> Text { "{reply.status()} {reply.text_at("code")}" }

// The status, with any code and the field that it's about.
pub fn outcome_of(reply: Reply) -> Text {
  if reply.status() <= 400 { return "{reply.status()}" }
  "{refusal(reply)} {reply.text_at("field")}"
}

pub fn time_at(reply: Reply, field: Str) -> Moment { json.decode<Moment>(reply.json_at(field)) }

// Follows `next` to the end of a list. The path has to have a query already.
pub fn all_items<T: json.Json + Owned>(client: TestClient, path: Str, from: Str = "") -> List<T> {
  var items = List<T>(), after: Text = from
  loop {
    reply = client.get("{path}&after={after}")
    items.append(json.decode<List<T>>(reply.json_at("items")))
    after = json.parse(reply.body).at("next").opt_text() else return items
  }
}

// ## Clips

pub fn original(duration_ms: Int) -> Segment { :original(Original { duration_ms }) }

pub fn excerpt(clip_id: Int, start_ms: Ms, end_ms: Ms) -> Segment {
  :excerpt(Excerpt { clip_id, start_ms, end_ms })
}

pub fn post_clip(creator: TestClient, sound: [Segment], picture: [Segment]) -> Reply {
  title = "by {creator.name}"
  body = json.object().put("title", title).put("sound", sound).put("picture", picture).finish()
  creator.post("/clips", body)
}

// Publishes a clip whose two tracks are cut alike, and returns its id.
pub fn publish(creator: TestClient, both: [Segment]) -> Int {
  post_clip(creator, both, both).int_at("id")
}

pub fn count_clips() -> Int { test_db.rows("select id from clip").size }

// ## Origins, trails and credits

// Each run is written as its start, its end, and the clip and time that it came from.
pub fn origins_of(clip_id: Int, track: Track) -> List<Text> {
  all_items<Run>(anonymous(), "/clips/{clip_id}/origins?track={track}&limit=2")
    .map(run => "{run.start_ms}-{run.end_ms} {run.origin_clip_id}@{run.origin_start_ms}")
}

data TrailStep is json.Json { clip_id: Int, at_ms: Int, creator_name: Text }

pub fn steps_of(trail: Reply) -> List<Text> {
  json.decode<List<TrailStep>>(trail.json_at("steps"))
    .map(step => "{step.creator_name} {step.clip_id}@{step.at_ms}")
}

pub fn trail_of(clip_id: Int, track: Track, at_ms: Int) -> Reply {
  anonymous().get("/clips/{clip_id}/trail?track={track}&at_ms={at_ms}")
}

data CreditLine is json.Json { creator_name: Text, picture_ms: Int, sound_ms: Int }

pub fn credits_of(clip_id: Int) -> List<(Text, Int, Int)> {
  json.decode<List<CreditLine>>(anonymous().get("/clips/{clip_id}/credits").json_at("credits"))
    .map(line => (line.creator_name, line.picture_ms, line.sound_ms))
}

// ## Withdrawals

pub fn withdraw(
  creator: TestClient,
  clip_id: Int,
  track: Track,
  start_ms: Int,
  end_ms: Int,
) -> Reply {
  body = json.object().put("track", track).put("start_ms", start_ms).put("end_ms", end_ms).finish()
  creator.post("/clips/{clip_id}/withdrawals", body)
}

pub data AffectedSpan is json.Json {
  withdrawal_id: Int,
  clip_id: Int,
  track: Track,
  start_ms: Int,
  end_ms: Int,
  origin_clip_id: Int,
  origin_start_ms: Int,
}

// Each span is written as its clip, track and times, and its start in the original.
pub fn affected_at(client: TestClient, path: Str) -> List<Text> {
  all_items<AffectedSpan>(client, "{path}/affected?limit=2").map(
    span => "{span.clip_id} {span.track} {span.start_ms}-{span.end_ms} @{span.origin_start_ms}"
  )
}

pub fn progress_of(withdrawal_id: Int) -> List<Int> {
  reply = admin().get("/withdrawals/{withdrawal_id}")
  ["clips_affected", "affected_ms", "clips_outstanding", "outstanding_ms"][..].map(
    field => reply.int_at(field)
  )
}

// Returns a remix of 100 ms. On both tracks, it holds withdrawn material from 20 to 80.
pub fn add_affected_clip() -> Int {
  ann = add_account("ann")
  song = publish(ann, [original(1000)])
  remix = publish(ann, [original(10), excerpt(song, 490, 530), excerpt(song, 500, 550)])
  for track in Track.all { expect withdraw(ann, song, track, 500, 530).status() == 201 }

  remix
}

// ## Removals

pub fn sound_at(start_ms: Int, end_ms: Int) -> TrackSpan {
  TrackSpan { track: :sound, start_ms, end_ms }
}

pub fn picture_at(start_ms: Int, end_ms: Int) -> TrackSpan {
  TrackSpan { track: :picture, start_ms, end_ms }
}

pub fn remove(
  moderator: TestClient,
  clip_id: Int,
  spans: [TrackSpan],
  slack_ms: Int? = none,
) -> Reply {
  var body = json.object().put("spans", spans)
  if slack_ms is some(slack) { body = body.put("slack_ms", slack) }
  moderator.post("/clips/{clip_id}/removals", body.finish())
}

pub data RemovedSpan is json.Json {
  span: format.Flat<TrackSpan>,
  removal_id: Int,
  moderator_id: Int,
}

pub fn removals_of(clip_id: Int) -> List<RemovedSpan> {
  all_items<RemovedSpan>(admin(), "/clips/{clip_id}/removals?limit=2")
}

pub fn removed_from(clip_id: Int) -> List<TrackSpan> {
  removals_of(clip_id).map(removed => removed.span.value)
}

pub fn outstanding_in(clip_id: Int, limit: Int = 2) -> List<TrackSpan> {
  all_items<TrackSpan>(admin(), "/clips/{clip_id}/outstanding?limit={limit}")
}

// ## The queue

pub data QueueItem is json.Json { clip_id: Int, withdrawal_id: Int, sound_ms: Int, picture_ms: Int }

// A clip, and then its withdrawal, its sound and its picture.
pub type Queued = (Int, Int, Int, Int)

pub fn QueueItem.queued(self) -> Queued { (@clip_id, @withdrawal_id, @sound_ms, @picture_ms) }

pub fn whole_queue() -> List<Queued> {
  all_items<QueueItem>(admin(), "/queue?limit=2").map(item => item.queued())
}

pub fn open_withdrawals() -> Int { test_db.rows("select id from open_withdrawal").size }

// ## Floods of requests

// A run of the tests that take this sends hundreds or thousands of requests, so a few will do.
pub type FewSeeds = u64 where it < 16

pub type Kind = clip | withdrawal

// What a try is like. Whatever becomes of it, it counts.
pub type Way = valid | with_key | malformed | past_end | on_others_clip | on_no_clip

// Each account has a song, whose id is 1 or 2.
pub fn send_try(creator: TestClient, song: Int, kind: Kind, way: Way, at: Int) -> Reply {
  (client, clip_id, start_ms) = match way {
    :valid | :malformed => (creator, song, at)
    :with_key => (creator.with_header("idempotency-key", kind.name), song, 0)
    :past_end => (creator, song, 10_000)
    :on_others_clip => (creator, 3 - song, at)
    :on_no_clip => (creator, 1_000_000, at)
  }

  match kind {
    :clip if way == :malformed => client.post("/clips", "")
    :clip => post_clip(client, [original(1)], [excerpt(clip_id, start_ms, start_ms + 1)])
    :withdrawal if way == :malformed => client.post("/clips/{clip_id}/withdrawals", "")
    :withdrawal => withdraw(client, clip_id, :sound, start_ms, start_ms + 1)
  }
}

// Sends a batch of tries all at once. Returns how many got past the hourly limit.
pub fn count_let_in(size: Int, send: concurrent fn(Int) -> Reply) -> Int {
  replies = tasks.map_index(size, send)
  for reply in replies {
    expect reply.status() < 500
    if reply.status() == 429 {
      expect refusal(reply) == "429 too_many"
      expect reply.header("retry-after").to_int() is some(1..=3600)
    }
  }

  replies.count(reply => reply.status() != 429)
}

// ## A slow database

pub fn hold_lock(taking: sql.Statement, time: Duration) {
  with db.Pool = db.new_pool(), Db = test_db.of_scene() {
    db.transaction_no_retry(tx => {
      tx.execute(taking)
      wait(time)
    })
  }
}

// With this, the commit of a clip or a removal waits for the lock that has its account's id.
pub const pausable_commits: Sql = """
  create function pause() returns trigger language plpgsql as
    'begin perform pg_advisory_xact_lock((to_jsonb(new) ->> tg_argv[0])::bigint); return null; end';
  create constraint trigger pause after insert on clip deferrable initially deferred
    for each row execute function pause('creator_id');
  create constraint trigger pause after insert on removal deferrable initially deferred
    for each row execute function pause('moderator_id')
  """

// Holds up one account's clips and removals. The scene has to have `pausable_commits`.
pub fn pause_commits(account_id: Int, time: Duration) {
  hold_lock("select pg_advisory_xact_lock({account_id})", time)
}
