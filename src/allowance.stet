// Limits how many rows an account's clips can add. A short request can save 20,000 runs, and
// they're never erased, so it isn't enough to limit its requests.
import error
import server/db { Tx }
import server/row
import ./access { Publisher }

// A clip with no more segments and runs than this isn't counted, and is never refused.
const max_ordinary_rows = 200

// That's 20 of the largest clips.
const rows_per_hour = 500_000

// Counts a new clip's segments and runs, or fails with 429. Clips that are on their way together
// don't see each other, so they can go over. With a lock, they'd each wait on a shared connection.
pub fn spend(edit tx: Tx, creator: Publisher, row_count: Int) {
  if row_count <= max_ordinary_rows { return }

  large_clips = access.own_large_clips(creator)
  spent = row.required(tx.one<Int>("""
    select coalesce(sum(row_count), 0)::bigint from {large_clips}
    where published_at > now() - {1h}
    """))
  if spent > rows_per_hour - row_count {
    fail error.new(
      429,
      "You've published too many large clips in the last hour.",
      code: "too_many_large_clips",
    )
  }

  tx.execute("insert into {large_clips} (row_count) values ({row_count})")
}
