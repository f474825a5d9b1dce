// Finds the queue's matches. A match is a withdrawal, and a clip in which it has something
// outstanding. The aim is to read one row for each match, and none for any other clip.
//
// ## The tables
// Runs, removed spans and withdrawals are the record. These three only follow from them, and each
// is right as soon as a write commits. The triggers are in database.stet, so that they also cover a
// copy of an earlier build that's still serving.
//
//     run + removed_span -> holding -> held_passage        withdrawal -> open_withdrawal
//
// - `holding` has a row for each origin of a clip's track, with what the clip still holds of it
//   (holdings.stet). The trigger `add_holdings` adds it as the runs are saved, and each removal
//   updates it by `holdings.refresh`.
// - `held_passage` has a row for each range of a holding's `still_held`, whether or not it's
//   withdrawn. The triggers `add_held_passages` and `update_held_passages` keep it in step.
// - `open_withdrawal` has a row for each withdrawal that may have a match. The trigger of that name
//   adds it, and `keep_closing_withdrawals` deletes it some time after it has none.
//
// ## Why their rows are areas
// An index of the passages' times would find a clip once for each passage that a withdrawal
// overlaps, which may be thousands. This one finds only the first. A passage is the first if:
// - the withdrawal starts in it, or in the gap between it and the clip's passage before (x), and
// - the withdrawal ends after the passage starts (y).
//
// So each row has a rectangle, its `area`, and two areas meet just when both of those hold. Say
// that a clip still holds 100 to 200 of a song's sound, and 500 to 600:
//
//                             x            y
//     passage 100 to 200      0 to 199     100 to 200
//     passage 500 to 600      200 to 599   500 to 600
//     withdrawal 150 to 550   150          150 to 549   overlaps both, but meets only the first
//     withdrawal 300 to 550   300          300 to 549   meets the second
//     withdrawal 200 to 500   200          200 to 499   meets neither
//
// ## One index for every origin
// Each track of each origin has a square of the plane to itself, so areas of different ones never
// meet. A side is 2^22 ms, the first power of two that's over an hour. The squares lie side by
// side, in order of clip and sound first, so the x above are really 2 × 2^22 higher if the song is
// clip 1. A coordinate is a float, which is exact up to 2^52, so there the squares start a new row,
// 2^22 higher in y. That's after 2^29 clips.
//
// In the migration `create_held_passage`, `place_of` gives a time's distance along the squares, and
// `point_of` folds that into rows. `passage_area` and `withdrawal_area` make the rectangles.
import sql { Row }
import tasks
import server/db
import ./access
import ./database

pub data Match is Row { withdrawal_id: Int, clip_id: Int }

// Takes whole withdrawals, oldest first, until they have `count` matches between them.
pub fn oldest_matches(count: Int) -> sql.Rows<Match> {
  """
    select held.clip_id, open_withdrawal.id as withdrawal_id
    from {access.open_withdrawals()}
    cross join lateral (
      select held_passage.clip_id from {access.held_passages()}
      where held_passage.area && open_withdrawal.area {database.row_by_row}) held
    order by open_withdrawal.id fetch first ({count}) rows with ties
    """
}

// Once a withdrawal has nothing outstanding it never will again, since no new clip may hold it. So
// closing it changes no answer, and only saves the queue a lookup. A removal can't tell that it was
// the last, if another is under way.
pub fn keep_closing_withdrawals() {
  while tasks.sleep(10s) is :woke {
    db.transaction(tx => {
      database.use_indexes(edit tx)
      tx.execute("""
        delete from {access.open_withdrawals_to_close()} where (
          select held_passage.clip_id from {access.held_passages()}
          where held_passage.area && open_withdrawal.area limit 1) is null
        """)
    })
  }
}
