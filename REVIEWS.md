# Reviews

## 2027-01-07, of 121efac
This looked where the review below didn't: the queue on a database in use, upgrades, restores and a failing database. The code is the same, so that review's bugs still stand. No wrong answer, lost data or panic was found. Both new bugs leave moderators with no queue. The times are from four cores and Postgres 15, with its default autovacuum.

### Bugs
**1. Clips that hold nothing withdrawn can put the queue out of use for good.**
- Input:
  1. Publish 99 originals of 1,000 ms, and a medley that plays 0 to 100 of each, on both tracks.
  2. Withdraw 900 to 1,000 of each original, on both tracks, and remove those spans. The queue is now empty, and the medley was never in it.
  3. Repost the whole medley 40,000 times, as one excerpt a track. These are ordinary clips, of 200 rows. I used 20 accounts, but the limits let one account do it in 20 hours.
  4. Ask for `GET /queue`.
- Right answer: 200, with no items. The ticket for the queue (b1c4922) asked for under a second with 20,000 ordinary clips. README.md warns that with such clips it "can pass a second", but not that it stops answering.
- What it did: the empty queue took 1 s after 2,000 reposts, 9 s after 10,000, and 18 s after 20,000. After 40,000 it gave 504 at 30 s, even with `?limit=1`, and even after `vacuum analyze holding`. There's nothing left for a moderator to remove, and no clip can be erased.

**2. After one song has been remixed a lot, withdrawals from unrelated clips make the queue 100 times slower, and then stop it.**
- Input, on a fresh database:
  1. Publish a song of 200,000 ms, and 20,000 remixes that are each three random 5,000 ms excerpts of it, on both tracks. Those are the `remixes` of slow/backlog.py.
  2. Withdraw the song's sound from 0 to 100,000, and wait 70 s. `GET /queue` takes 0.08 s.
  3. Another creator publishes 1,000 originals of 1,000 ms, and withdraws both tracks of each. Nobody has remixed those.
  4. Ask for `GET /queue`.
- Right answer: well under a second. README.md gives about 0.2 s for 20,000 remixes of a song, and the ticket asked for under a second. These clips are none of README.md's exceptions.
- What it did: it took 2 s after 250 of those originals, and 8 s after all 1,000, even with `?limit=1`. It still took 6 to 8 s two minutes later, and after a restart. With 40,000 remixes it took 17 s, and from 2,000 originals on, every try got 504.
- Running `analyze holding` by hand brought the 8 s back to 0.08 s. It didn't happen when the remixes were spread over 5 or 20 songs, or each had its own picture.

### For the owner to decide
- **Replacing a moderator's token doesn't end their lockout of the others.** The review below found that stalled uploads lock the queue. Eight removals that each sent one byte every 30 s kept the admin's `GET /queue` at 503 for all of the 210 s that I tried, though their token had been replaced. So someone with a stolen token can keep it up after they're found out.
- **Eight of the largest cuts lock the queue too,** even on eight different clips. They took 59 s and were all saved, and meanwhile the admin's `GET /queue` got 503.
- **A replaced token still works for a few seconds,** on a write that had begun, as README.md says. A withdrawal, which is final, was saved 1.5 s after. From 3.5 s to seven minutes after, nothing was saved, though a withdrawal then gets 503 where a clip or a removal gets 401.
- **A withdrawal can wait 13 s behind its creator's own clips,** where README.md says "a few seconds". That was the worst with 1,000 of the largest on their way, all over the allowance. With 100 on their way it was 7 s. Most took under 3 s, and none failed.

### What else was tried
- README.md's example and moderator's round, as they're written.
- Upgrading from the first build (11ed0cd) and from the last one with no queue (d446ce1), while the old copy published thousands of remixes, and then going back. No publish failed, and each remix was in the queue once its source was withdrawn. A retry of a withdrawal that the first build had saved gets 409 `already_done`, and not its receipt. The other retries got their first reply.
- `pg_dump` and `pg_restore`. The queue had as many clips, and the database still refused `update`, `delete` and `truncate`.
- 2,914 rounds of a remix racing a withdrawal, and then a cut, through two copies, while their database connections were cut at random, ended by Postgres or refused. Callers retried with keys, 88 times after being told that it may have been done. Nothing was lost or saved twice, and the queue was exact.
- The times of the largest publishes, withdrawals, public reads and lists, on databases that held 200 ordinary clips, 20,000 of them, or mostly loops. None took over 1.2 s. A page of the queue with 200 of the largest clips took 4.4 s, which README.md allows.
- Up to 40 of the largest receipts, or of the largest clip's lists, at once.

## 2027-01-07, of 35910f7
No wrong answer, lost data or panic was found. Both bugs are removals that take far longer than README.md says, on a database that has been in use. The times are from four cores and Postgres 15, with its default autovacuum.

### Bugs
Both use this **loop**: publish 360 ms of original, then a clip of 1,000 excerpts of all of that, and then one of 10 excerpts of all of the second. It lasts an hour, with 10,000 runs a track. An **ordinary pair** is a clip A of 1,000 ms of original, and a clip B of 10 ms of original and then A's 0 to 500. A's 100 to 300 is withdrawn, on sound and picture by turns, and is removed from both clips.

**1. Every removal from a clip with many origins comes to take over 10 s, even one of a single span, and stays that way.**
- Input:
  1. Make 10,000 ordinary pairs, and wait 65 s.
  2. Publish the loop, and withdraw its original's 100 to 200 on both tracks. Send back each page of its `outstanding` as a removal (20 pages), and wait 70 s.
  3. Publish 10 clips, each of 1,000 excerpts: 500 to 600 of a different A. Publish M, which plays all 10.
  4. Withdraw the sound's 520 to 560 from every A.
  5. Send back nine pages of M's `outstanding` as removals. Then remove single spans of M.
- Right answer: each takes about half a second, as README.md says of the largest clip. It allows more for "very many removed spans", but M has under 10,000, and on a fresh database the loop takes 0.3 s with 20,000.
- What it did: the pages took 0.4 to 0.7 s each, until the seventh or ninth. From then on every removal took 9 to 19 s. Single spans still did four minutes later, after Postgres had analyzed the tables, and after the server was restarted. Eight single spans sent at once took 102 s. It happened in all three runs. In a run with no ordinary pairs and no loop, but 4,000 small removals, the pages only rose to 2 s.

**2. Once the database has a few ordinary removals, removals from a large clip take 3 to 20 times as long.**
- Input: make 100 ordinary pairs, wait 70 s, and publish the loop. Then do one of these:
  - (a) Withdraw its original's 100 to 200 on both tracks, and send back each page of its `outstanding` as a removal.
  - (b) Withdraw every even millisecond of its original, on both tracks. Send one removal with `slack_ms` 100, and the spans 202 × i to 202 × i + 201 for i under 500, on both tracks.
- Right answer: README.md's half a second for each page of (a), and 12 s for (b). On a fresh database they took 0.2 to 0.4 s, and 9 s.
- What it did: in (a), each page of sound took longer than the last, up to 1.8 s, and each page of picture took 3 to 5 s. With 10,000 pairs they took up to 7 s. (b) took 44 s. Unlike bug 1, this passed within a minute or so.

### For the owner to decide
Each of these was tried, and does what README.md or NOTES.md says or allows.
- **An edge that's withdrawn later has to be removed again.** After a cut of 2,966 to 5,034 for a withdrawal of 3,000 to 5,000, withdrawing 5,000 to 5,030 made that outstanding, though it was blanked already. This is the open question in NOTES.md.
- **Large removals that wait for one clip can run out of time.** Of eight like 2(b), sent at once for different parts of the loop, one got 503 after two minutes on a fresh database, and three did after 100 ordinary pairs.
- **One moderator's stalled uploads lock out the others.** While 12 removals from one moderator had sent only part of their bodies, the admin's `GET /queue` waited 30 s and got 503. A stranger or a creator can't do that.
- **After 200 withdrawals from a track,** a creator who wants 100 ms more taken down has to withdraw the whole track, for good.
- **Viewers can slow each other down with no account.** With 400 callers reading `affected` for a loop with 200 withdrawals a track, 111 of 671 reads got 504. Withdrawals still took at most a second.

### What else was tried
- About 290 random histories through two copies, against a new model that keeps every millisecond, with clips of up to half an hour, slack of up to 100 ms and pages of one item. It compared which clips, withdrawals and removals are accepted, each removal's refusal and `field`, origins of moments, credits, both affected lists, outstanding spans, removals, the queue and progress.
- 835 rounds of a remix racing a withdrawal across two copies, and then a cut, while one copy was killed 20 times and callers retried with keys. Nothing was lost or saved twice.
- The routes for staff and for withdrawing, as a stranger, with a bad token, and as another creator. One `Idempotency-Key` on other bodies, clips and accounts.
- Titles and names with NUL, half a surrogate pair or the most emoji; ids and times near 2^63; `slack_ms` in odd forms; and bad cursors and limits on each list.
- 60 of the largest clips at once from one account: 26 were published, where 24 are if they're sent in turn.
