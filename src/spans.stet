// Tracks, and stretches of time on them.
import json { Json }
import sql { Row }

pub type Track = sound | picture
pub Track is Json
pub Track is Row

// An hour, which is generous for a short video.
pub const max_clip_ms = 3_600_000

// A time from the start of a clip.
pub type Ms = Int where 0 <= it <= max_clip_ms
pub type Length = Int where 1 <= it <= max_clip_ms

// Includes its start but not its end, so spans that only touch have nothing in common.
pub data Span { start_ms: Ms, end_ms: Ms } where start_ms < end_ms

pub fn Span.length(self) -> Length { @end_ms - @start_ms }

pub spec fn Span.has(self, at: Int) -> Bool { @start_ms <= at < @end_ms }

// A span of one track. Its end has no limit, so that any past a clip's end gets the same refusal.
pub data TrackSpan { track: Track, start_ms: Int, end_ms: Int }
  where 0 <= start_ms < end_ms, "must start at 0 or later, and end after it starts"

pub TrackSpan is Json
pub TrackSpan is Row

pub spec fn TrackSpan.has(self, track: Track, at: Int) -> Bool {
  @track == track and @start_ms <= at < @end_ms
}

pub fn TrackSpan.overlaps(self, other: TrackSpan) -> Bool {
  // Spans overlap if they share a millisecond, and not if they only touch.
  claim result == any at: Int { @has(@track, at) and other.has(@track, at) }

  spec first = max(@start_ms, other.start_ms)
  prove if @track == other.track and @start_ms < other.end_ms and other.start_ms < @end_ms {
    @has(@track, first) and other.has(@track, first)
  }

  @track == other.track and @start_ms < other.end_ms and other.start_ms < @end_ms
}
