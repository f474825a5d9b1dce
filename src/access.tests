import server/rate

// By default, a rate tracks 100,000 keys, and any more share their counts.
test "an account has all of its tries, however many others have used up theirs" {
  set_time_limit(2m)
  limit = each(clips_per_account, withdrawals_per_account)
  for id in 1..=200_000 { expect rate.spend(limit, "{id}", 2000) }

  for id in [1, 100_001, 200_000] { expect not rate.spend(limit, "{id}", 1) }
}
