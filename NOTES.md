# Notes

## Open questions about the spec
- **What does withdrawing a passage of a remix mean?** Here it withdraws only what was first made in that clip. Excerpts in the passage stay, even those of the creator's own earlier clips, and the reply says where they came from. Otherwise anyone could take down a work by quoting it and withdrawing the quote.
- **Is screen time totalled for one clip, or for the whole catalog?** Here it's for one clip, since that's what a viewer is watching.
- **Can permission be given back?** The spec doesn't say so, so a withdrawal is final.
- **What happens to a published clip that a withdrawal reaches?** Here it keeps its record, its trail and its credits. Cutting the video is the moderators' job.
- **Does a clip ever have to be erased, or its title corrected?** The spec doesn't say so, and the database refuses both, even from an operator. Allowing either takes a migration that drops a rule.
- **How much may one account store?** The spec gives no limit. Here its large clips may add 500,000 rows an hour, which is about 100 MB, and its ordinary ones nearly as many. Nothing limits its total.
- **Should every clip be possible to repost whole?** Here a track of over 10,000 runs can be published, but its repost gets `too_fragmented`.

## Rules that must always hold
1. Every millisecond of my clip's sound, and of its picture, traces to exactly one original: the one that it really came from.
2. Screen time goes to whoever first made the material, and the credits add up to the clip's length.
3. When I withdraw a passage, moderators get every span that holds it, however often it was trimmed, and not a millisecond more.
4. Once my withdrawal is accepted, nobody can publish a clip that reuses any of it, not even one that was already on its way.
5. Nobody but me can withdraw what I made.
6. A clip is published whole or not at all, and its timeline never changes afterward.
7. No clip or withdrawal is ever changed or removed.
8. However much I have published, or tried to, I can still withdraw my work at once.
9. Nothing that another account sends uses up my clips or my withdrawals.

## Other rules
- An excerpt comes from the same track of its source, and plays forward at its own speed.
- Silence and a blank picture are registered as original material, and count as the creator's.
- The service takes a creator's word that material is original. It never sees the video.
- Material that plays twice is credited twice. Someone who only passed it on is in the trail, but not in the credits.
- Credits with equal screen time are ranked by their sound, and then by the older account.
- A withdrawal binds its own creator too: they can't reuse the passage either.
- A withdrawal is dated when it takes effect, so no clip that holds its material is dated later.
- Withdrawals may overlap, and each lists its own spans. Two spans that touch are listed apart unless they also follow on in the original.
- A withdrawal's spans are listed by clip, oldest first, and then by time. A clip's own list has no set order.
- A refused clip is told of one withdrawn span. The affected spans of its sources show the rest.
- The admin can do all that a moderator can. Neither can withdraw for a creator, though the admin issues every account's token, and so has to be trusted.
- Large clips that are on their way at the same time aren't counted against each other, so together they can go over the hour's allowance.
- On a busy server, a withdrawal goes ahead of its creator's clips that are still waiting, so one of those may then be refused for reusing it.
- Clip ids rise, but may skip numbers.
