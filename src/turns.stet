// Keeps moderators' work from taking all of the database's connections, which withdrawals need too,
// and keeps any one moderator from taking all that's left for the others.
//
// A removal holds its slot while its body arrives, and while it waits for its clip. So one slow
// removal can hold up many others, and reads have slots of their own.
import error
import server/http
import server/slots

// The first two have half of a copy's connections between them, unless SQL_POOL changes those.
// Creators follow their withdrawals too, so that has no shared slots for them to fill.
table Work  | max_at_once: Int {
  reading   | 3
  removing  | 5
  following | Int.max_value()
}

// That's of each kind. It leaves a slot for removing even if a second moderator's are all waiting
// for the first one's clip.
const max_per_account = 2

fn work_of(request: http.Request) -> Work? {
  path = request.path
  if path.starts_with("/withdrawals/") { return Work.following }
  if path.ends_with("/removals") and request.method == "POST" { return Work.removing }
  if path == "/queue" or path.ends_with("/outstanding") or path.ends_with("/removals") {
    return Work.reading
  }

  none
}

fn in_turn(
  key: Str,
  max_at_once: Int,
  answer: fn() -> http.Response fails error.Error,
) -> http.Response {
  slots.run_when_free(key, () => max_at_once, 30s, answer)
    else fail error.unavailable("the moderators are too busy")
}

pub data ModeratorsTakeTurns {}

pub ModeratorsTakeTurns is http.Order<Text> {
  fn answer(self, edit arrived: http.Arrived<Text>, steps: http.OrderSteps<Text>) -> http.Response {
    work = work_of(arrived.request()) else return http.UsualOrder {}.answer(edit arrived, steps)

    // A request waits for its own account's slot first, so that it holds no shared one meanwhile.
    account = arrived.caller() else "nobody"
    in_turn("{work} by {account}", max_per_account, () => {
      in_turn(work.name, work.max_at_once, () => http.UsualOrder {}.answer(edit arrived, steps))
    })
  }
}
