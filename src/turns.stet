// Has the requests that may be slow take turns: moderators' work, and anyone's reads of a
// withdrawal's progress or spans. That keeps them from taking all of the database's connections,
// which withdrawals need too, and keeps any one account from taking all that's left for the others.
//
// A removal holds its slot while its body arrives, and while it waits for its clip. So one slow
// removal can hold up many others, and reads have slots of their own.
import error
import server/http
import server/slots

// All accounts share these slots, which are half of a copy's connections, unless SQL_POOL changes
// those. Creators follow their withdrawals too, so that has no shared slots for them to fill.
table Work  | shared_slots: Int? {
  reading   | 3
  removing  | 5
  following | none
}

// That's of each kind. It leaves a slot for removing even if a second moderator's are all waiting
// for the first one's clip.
const max_per_account = 2

// A request's turn comes before its route is found, so this goes by how the path is spelled. If one
// of these routes is renamed, change this too, or it will take no turns. scenes/turns.tests checks
// each of them.
fn work_of(request: http.Request) -> Work? {
  path = request.path
  if path.starts_with("/withdrawals/") { return Work.following }
  if path.ends_with("/removals") and request.method == "POST" { return Work.removing }
  if path == "/queue" or path.ends_with("/outstanding") or path.ends_with("/removals") {
    return Work.reading
  }

  none
}

fn in_turn(
  key: Str,
  max_at_once: Int,
  answer: fn() -> http.Response fails error.Error,
) -> http.Response {
  slots.run_when_free(key, () => max_at_once, 30s, answer)
    else fail error.unavailable("the moderators are too busy")
}

pub data SlowWorkTakesTurns {}

pub SlowWorkTakesTurns is http.Order<Text> {
  fn answer(self, edit arrived: http.Arrived<Text>, steps: http.OrderSteps<Text>) -> http.Response {
    work = work_of(arrived.request()) else return http.UsualOrder {}.answer(edit arrived, steps)

    // A request waits for its own account's slot first, so that it holds no shared one meanwhile.
    account = arrived.caller() else "nobody"
    in_turn("{work} by {account}", max_per_account, () => {
      count = work.shared_slots else return http.UsualOrder {}.answer(edit arrived, steps)
      in_turn(work.name, count, () => http.UsualOrder {}.answer(edit arrived, steps))
    })
  }
}
