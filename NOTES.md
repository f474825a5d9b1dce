# Notes

## Open questions about the spec
None.

## Rules that must always hold
1. Every millisecond of my clip's sound, and of its picture, traces to exactly one original: the one that it really came from.
2. Screen time goes to whoever first made the material, and the credits add up to the clip's length.
3. When I withdraw a passage, moderators get every span that holds it, however often it was trimmed, and not a millisecond more.
4. Once my withdrawal is accepted, nobody can publish a clip that reuses any of it, not even one that was already on its way.
5. Nobody but me can withdraw what I made.
6. A clip is published whole or not at all, and its timeline never changes afterward.
7. No clip, withdrawal or removal is ever changed or erased.
8. However much I have published, or tried to, however much my work was reused, and whatever moderators are doing, I can still withdraw it at once.
9. Nothing that another account sends uses up my clips or my withdrawals.
10. Every withdrawn millisecond of a clip is either outstanding or in exactly one removal, even when moderators work at once on different copies of the server. No other millisecond is in either.
11. A clip is in the queue for exactly as long as it has something outstanding.
12. A span is never accepted if part of its middle wasn't outstanding, even when moderators work at once.
13. With no `slack_ms`, or with 0, a span is all middle: it's accepted only if all of it is outstanding, and is saved as it was sent.
14. No one moderator can keep another from the queue. Whatever one has on its way, the others are answered, except that removals from one clip take turns.
15. Clips that have nothing outstanding never slow the queue, whether they were never affected or have been dealt with.

## Other rules
- An excerpt comes from the same track of its source, and plays forward at its own speed.
- Silence and a blank picture are registered as original material, and count as the creator's.
- The service takes a creator's word that material is original. It never sees the video.
- Screen time is totalled for one clip.
- Material that plays twice is credited twice. Someone who only passed it on is in the trail, but not in the credits.
- Credits with equal screen time are ranked by their sound, and then by the older account.
- A withdrawal takes only what was first made in that clip. The creator's own earlier material stays, is listed in `borrowed`, and can be withdrawn from the clip where it was first made.
- A withdrawal is final.
- A clip that a withdrawal reaches keeps its record, its trail and its credits.
- No clip is erased or retitled, even by an operator.
- A withdrawal binds its own creator too: they can't reuse the passage either.
- A withdrawal is dated when it takes effect, so no clip that holds its material is dated later.
- Withdrawals may overlap, and each lists its own spans. Two spans that touch are listed apart unless they also follow on in the original.
- A withdrawal's spans are listed by clip, oldest first, and then by time. A clip's own list has no set order.
- A refused clip is told of one withdrawn span. The affected spans of its sources show the rest.
- The admin can do all that a moderator can. Neither can withdraw for a creator, though the admin issues every account's token, and so has to be trusted.
- Large clips that are on their way at the same time aren't counted against each other, so together they can go over the hour's allowance.
- On a busy server, a withdrawal goes ahead of its creator's clips that are still waiting, so one of those may then be refused for reusing it.
- The service takes a moderator's word that a span was muted or blanked.
- A span's first `slack_ms` and its last are its edges, and the rest is its middle. It's accepted if all of its middle is outstanding, and at least one millisecond of the span is. Whatever was outstanding in it is then dealt with, and nothing else.
- A clip's removals list only what was outstanding in a cut, and not the cut as it was sent. An edge that's withdrawn later is outstanding.
- A span gets `not_withdrawn` if some of its middle holds no withdrawn material, or none of the span does. It gets `already_removed` if some of its middle has been removed, or nothing in it is outstanding.
- Slack doesn't let a span go past the clip's end, or overlap another in its request. A `slack_ms` of null gets 400.
- A removal's span that ends beyond an hour gets 422 `past_end`, where a withdrawal's gets 400.
- A removal is saved whole or not at all. It's refused for `past_end` if any span earns that, then for `not_withdrawn`, and then for `already_removed`. The refusal's `field` names the first such span.
- A removal counts for every withdrawal that reaches those milliseconds of that clip, later ones included, and for no other clip. It uses up no hourly count.
- What was removed stays on the affected lists and in the credits, and still can't be reused.
- A span that grows between two pages of a clip's outstanding list is listed again, whole.
- A clip only ever moves back in the queue. So someone who follows `next` to the end misses no clip that's then waiting, but may meet one again.
- A withdrawal's progress counts only its own spans, and material that plays twice counts twice.
- A creator who asks for a withdrawal that doesn't exist gets 403, as for someone else's.
- Clip ids rise, but may skip numbers.
