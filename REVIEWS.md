# Reviews

## 2027-01-07, of 35910f7
No wrong answer, lost data or panic was found. Both bugs are removals that take far longer than README.md says, on a database that has been in use. The times are from four cores and Postgres 15, with its default autovacuum.

### Bugs
Both use this **loop**: publish 360 ms of original, then a clip of 1,000 excerpts of all of that, and then one of 10 excerpts of all of the second. It lasts an hour, with 10,000 runs a track. An **ordinary pair** is a clip A of 1,000 ms of original, and a clip B of 10 ms of original and then A's 0 to 500. A's 100 to 300 is withdrawn, on sound and picture by turns, and is removed from both clips.

**1. Every removal from a clip with many origins comes to take over 10 s, even one of a single span, and stays that way.**
- Input:
  1. Make 10,000 ordinary pairs, and wait 65 s.
  2. Publish the loop, and withdraw its original's 100 to 200 on both tracks. Send back each page of its `outstanding` as a removal (20 pages), and wait 70 s.
  3. Publish 10 clips, each of 1,000 excerpts: 500 to 600 of a different A. Publish M, which plays all 10.
  4. Withdraw the sound's 520 to 560 from every A.
  5. Send back nine pages of M's `outstanding` as removals. Then remove single spans of M.
- Right answer: each takes about half a second, as README.md says of the largest clip. It allows more for "very many removed spans", but M has under 10,000, and on a fresh database the loop takes 0.3 s with 20,000.
- What it did: the pages took 0.4 to 0.7 s each, until the seventh or ninth. From then on every removal took 9 to 19 s. Single spans still did four minutes later, after Postgres had analyzed the tables, and after the server was restarted. Eight single spans sent at once took 102 s. It happened in all three runs. In a run with no ordinary pairs and no loop, but 4,000 small removals, the pages only rose to 2 s.

**2. Once the database has a few ordinary removals, removals from a large clip take 3 to 20 times as long.**
- Input: make 100 ordinary pairs, wait 70 s, and publish the loop. Then do one of these:
  - (a) Withdraw its original's 100 to 200 on both tracks, and send back each page of its `outstanding` as a removal.
  - (b) Withdraw every even millisecond of its original, on both tracks. Send one removal with `slack_ms` 100, and the spans 202 × i to 202 × i + 201 for i under 500, on both tracks.
- Right answer: README.md's half a second for each page of (a), and 12 s for (b). On a fresh database they took 0.2 to 0.4 s, and 9 s.
- What it did: in (a), each page of sound took longer than the last, up to 1.8 s, and each page of picture took 3 to 5 s. With 10,000 pairs they took up to 7 s. (b) took 44 s. Unlike bug 1, this passed within a minute or so.

### For the owner to decide
Each of these was tried, and does what README.md or NOTES.md says or allows.
- **An edge that's withdrawn later has to be removed again.** After a cut of 2,966 to 5,034 for a withdrawal of 3,000 to 5,000, withdrawing 5,000 to 5,030 made that outstanding, though it was blanked already. This is the open question in NOTES.md.
- **Large removals that wait for one clip can run out of time.** Of eight like 2(b), sent at once for different parts of the loop, one got 503 after two minutes on a fresh database, and three did after 100 ordinary pairs.
- **One moderator's stalled uploads lock out the others.** While 12 removals from one moderator had sent only part of their bodies, the admin's `GET /queue` waited 30 s and got 503. A stranger or a creator can't do that.
- **After 200 withdrawals from a track,** a creator who wants 100 ms more taken down has to withdraw the whole track, for good.
- **Viewers can slow each other down with no account.** With 400 callers reading `affected` for a loop with 200 withdrawals a track, 111 of 671 reads got 504. Withdrawals still took at most a second.

### What else was tried
- About 290 random histories through two copies, against a new model that keeps every millisecond, with clips of up to half an hour, slack of up to 100 ms and pages of one item. It compared which clips, withdrawals and removals are accepted, each removal's refusal and `field`, origins of moments, credits, both affected lists, outstanding spans, removals, the queue and progress.
- 835 rounds of a remix racing a withdrawal across two copies, and then a cut, while one copy was killed 20 times and callers retried with keys. Nothing was lost or saved twice.
- The routes for staff and for withdrawing, as a stranger, with a bad token, and as another creator. One `Idempotency-Key` on other bodies, clips and accounts.
- Titles and names with NUL, half a surrogate pair or the most emoji; ids and times near 2^63; `slack_ms` in odd forms; and bad cursors and limits on each list.
- 60 of the largest clips at once from one account: 26 were published, where 24 are if they're sent in turn.
