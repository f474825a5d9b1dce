// Published clips, which anyone may look at.
import error
import format
import json { Json }
import sql { Row }
import server/db { Tx }
import server/http { Anyone }
import server/verbs { Verbs }
import ./access { Withdrawer }
import ./spans { Length }
import ./timelines { Segment }

pub fn add_routes(edit router: http.Router<Text>) { router.query("GET /clips/:id", show_clip) }

pub data Clip is Row {
  id: Int,
  title: Text,
  creator_id: Int,
  creator_name: Text,
  duration_ms: Length,
  published_at: Moment,
}

pub fn all() -> sql.Rows<Clip> {
  """
    select clip.*, creator.name as creator_name
    from {access.clips()} join {access.creators()} creator on creator.id = clip.creator_id
    """
}

// Fails with 404 if there's no such clip.
pub fn get(edit tx: Tx, id: Int) -> Clip {
  error.found(tx.one<Clip>("select * from {all()} clip where clip.id = {id}"))
}

// Clips are public, so someone else's gets 403 and not 404.
pub fn get_own(edit tx: Tx, creator: Withdrawer, id: Int) -> Clip {
  // It gives the caller their own clip, and never anyone else's.
  claim succeeds == (last get(_, id) returned saved and "{saved.creator_id}" == creator.account.id)

  clip = get(edit tx, id)
  if "{clip.creator_id}" != creator.account.id {
    fail error.forbidden("That's someone else's clip.", code: "not_your_clip")
  }

  clip
}

// The refusal of a request whose `field` is a time that the clip doesn't reach.
pub fn past_end(field: Str, duration_ms: Length) -> error.Error {
  error.with_field(error.new(422, "That clip ends at {duration_ms} ms.", code: "past_end"), field)
}

data ClipWithTracks is Json {
  clip: format.Flat<Clip>,
  sound: List<Segment>,
  picture: List<Segment>,
}

fn show_clip(_: Anyone, edit tx: Tx, id: Int) -> ClipWithTracks {
  ClipWithTracks {
    clip: format.Flat(get(edit tx, id)),
    sound: timelines.load(edit tx, id, :sound),
    picture: timelines.load(edit tx, id, :picture),
  }
}
