// For the lists that make their own `next`. The library's cursor can't be read, so it couldn't
// narrow their searches.
import error
import server/db

// Returns where the last page ended, or none if this is the first. Fails with 400 if `parse` can't
// read that.
pub fn cursor<C: Owned>(wanted: db.PageRequest, parse: fn(Str) -> C?) -> C? {
  text = try wanted.after
  cursor = parse(text) else fail error.bad_request("after has to be the next of an earlier page")
  cursor
}
