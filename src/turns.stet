// Keeps moderators' work from taking all of the database's connections, which withdrawals need too.
// A page of the queue is slow, and a removal holds its connection while it waits for its clip.
import error
import server/http
import server/slots

// That's half of a copy's connections, unless SQL_POOL changes those.
const max_at_once = 8

fn is_moderators_work(path: Str) -> Bool {
  path == "/queue" or path.ends_with("/outstanding") or path.ends_with("/removals")
}

pub data ModeratorsTakeTurns {}

pub ModeratorsTakeTurns is http.Order<Text> {
  fn answer(self, edit arrived: http.Arrived<Text>, steps: http.OrderSteps<Text>) -> http.Response {
    if not is_moderators_work(arrived.request().path) {
      return http.UsualOrder {}.answer(edit arrived, steps)
    }

    slots.run_when_free("moderators", () => max_at_once, 30s, () => {
      http.UsualOrder {}.answer(edit arrived, steps)
    }) else fail error.unavailable("the moderators are too busy")
  }
}
