// Creators register clips. A clip is checked and saved in one transaction, and never changes.
import error
import json { Json }
import sql { Row }
import server/db { Tx }
import server/http { Created }
import server/row
import server/verbs { Verbs }
import ./access { Publisher }
import ./affected
import ./allowance
import ./clips
import ./database
import ./origins
import ./spans { Length, Track, max_clip_ms }
import ./timelines { Timeline }

pub fn add_routes(edit router: http.Router<Text>) {
  router.with(http.Options { max_body: 1 << 20 }, group => group.change("POST /clips", publish))
}

type Title = Text where 1 <= it.char_count() <= 200

data NewClip is Json { title: Title, sound: Timeline, picture: Timeline }
data Published is Json, Row { id: Int, duration_ms: Length }

fn NewClip.timeline(self, track: Track) -> read Timeline {
  match track {
    :sound => @sound
    :picture => @picture
  }
}

fn publish(creator: Publisher, edit tx: Tx, new: NewClip) -> Created<Published> {
  // Both tracks are saved and traced as they were sent, under the id in the reply.
  claim if succeeds {
    timelines.save(_, result.value.id, :sound, new.sound) returned _
      and timelines.save(_, result.value.id, :picture, new.picture) returned _
      and origins.save(_, result.value.id, :sound, new.sound) returned _
      and origins.save(_, result.value.id, :picture, new.picture) returned _
  }

  // Whatever is traced is then checked for withdrawn material, and passes.
  claim if succeeds {
    after origins.save(_, id, _, _) returned _ { affected.check_clear(_, id) returned _ }
  }

  duration_ms = duration_of(new)
  database.use_indexes(edit tx)

  // This comes before the clip has a row, so that it can't excerpt itself by guessing its id.
  for track in Track.all { check_sources(edit tx, track, new.timeline(track)) }

  clip = row.required(tx.execute_one<Published>("""
    insert into {access.own_clips(creator)} (title, duration_ms)
    values ({new.title}, {duration_ms}) returning *
    """))
  var row_count = new.sound.size + new.picture.size
  for track in Track.all {
    timelines.save(edit tx, clip.id, track, new.timeline(track))
    row_count += origins.save(edit tx, clip.id, track, new.timeline(track))
  }

  allowance.spend(edit tx, creator, row_count)
  affected.check_clear(edit tx, clip.id)
  Created(clip)
}

fn duration_of(new: NewClip) -> Length {
  (sound, picture) = (timelines.total_length(new.sound), timelines.total_length(new.picture))
  if sound != picture {
    fail error.new(
      422,
      "The sound lasts {sound} ms and the picture {picture} ms, but they have to be the same.",
      code: "tracks_differ",
    )
  }

  Length.of(sound)
    else fail error.new(422, "A clip lasts at most {max_clip_ms} ms.", code: "too_long")
}

data Source is Row { id: Int, duration_ms: Length }

// Fails unless each excerpt lies within a published clip.
fn check_sources(edit tx: Tx, track: Track, timeline: Timeline) {
  ids = timelines.excerpts(timeline).map(excerpt => excerpt.clip_id)
  sources = tx.all<Source>("select id, duration_ms from {access.clips()} where id = any({ids})")
  durations = Map.of(sources, source => (source.id, source.duration_ms))

  for index, segment in timeline {
    :excerpt(excerpt) = segment else continue
    duration_ms = durations.get(excerpt.clip_id) else {
      refusal = error.new(422, "There's no clip {excerpt.clip_id}.", code: "unknown_source")
      fail error.with_field(refusal, "{track}[{index}].clip_id")
    }

    if excerpt.end_ms > duration_ms { fail clips.past_end("{track}[{index}].end_ms", duration_ms) }
  }
}
