# Notes

## Open questions about the spec
None.

## Rules that must always hold
1. Every millisecond of my clip's sound, and of its picture, traces to exactly one original: the one that it really came from.
2. Screen time goes to whoever first made the material, and the credits add up to the clip's length.
3. When I withdraw a passage, moderators get every span that holds it, however often it was trimmed, and not a millisecond more.
4. Once my withdrawal is accepted, nobody can publish a clip that reuses any of it, not even one that was already on its way.
5. Nobody but me can withdraw what I made.
6. A clip is published whole or not at all.
7. No clip, withdrawal or removal is ever changed or erased, even by an operator.
8. However much I have published, or tried to, however much my work was reused, and whatever moderators are doing, I can still withdraw it at once.
9. Nothing that another account sends uses up my clips or my withdrawals.
10. Every withdrawn millisecond of a clip is either outstanding or in exactly one removal, even when moderators work at once on different copies of the server. No other millisecond is in either.
11. A clip is in the queue for exactly as long as it has something outstanding.
12. The first `slack_ms` of a removal's span, and the last, are its edges, and the rest is its middle. The span is accepted only if all of its middle is outstanding, and at least one of its milliseconds is, even when moderators work at once. Just what was outstanding in it is saved, so an edge that's withdrawn later is outstanding. With no slack, a span is all middle, and is saved as it was sent.
13. No one moderator can keep another from the queue. Whatever one has on its way, the others are answered, except that removals from one clip take turns.
14. Clips that have nothing outstanding never slow the queue, whether they were never affected or have been dealt with.

## Other rules
Clips and credits:
- An excerpt comes from the same track of its source, and plays forward at its own speed.
- Silence and a blank picture are registered as original material, and count as the creator's.
- Material that plays twice counts twice, in the credits and in a withdrawal's progress. Someone who only passed it on is in the trail, but not in the credits.
- Credits with equal screen time are ranked by their sound, and then by the older account.
- Clip ids rise, but may skip numbers.
- Large clips that are on their way at the same time aren't counted against each other, so together they can go over the hour's allowance.
- On a copy that has over a million tries of one kind in an hour, each may count against its account for up to 7.5 minutes longer.

Withdrawals:
- What a clip borrowed from its creator's own earlier clip isn't withdrawn with it. That can be withdrawn from the clip where it was first made.
- The admin can do all that a moderator can. Neither can withdraw for a creator, though the admin issues every account's token, and so has to be trusted.
- A withdrawal is dated when it takes effect, so no clip that holds its material is dated later.
- On a busy server, a withdrawal goes ahead of its creator's clips that are still waiting, so one of those may then be refused for reusing it.
- A refused clip is told of one withdrawn span. The affected spans of its sources show the rest.
- Nobody may reuse a withdrawn passage, not even its creator, or from a clip where it has been removed.
- Withdrawals may overlap, and each has its own affected spans and progress. Two affected spans that touch are listed apart unless they also follow on in the original.
- A withdrawal's spans are listed by clip, oldest first, and then by time. A clip's own list has no set order.
- A creator who asks for a withdrawal that doesn't exist gets 403, as for someone else's.

Removals and the queue:
- A removal is saved whole or not at all. It gets `past_end` if any span ends after the clip does. Failing that, it gets `not_withdrawn` if a span breaks rule 12 even with nothing removed, and then `already_removed` if one breaks it now. The refusal's `field` names the first such span.
- A removal's span that ends beyond an hour gets 422 `past_end`, where a withdrawal's gets 400. A `slack_ms` of null gets 400.
- A removal counts for every withdrawal that reaches those milliseconds of that clip, later ones included, and for no other clip.
- A span that grows between two pages of a clip's outstanding list is listed again, whole.
- A clip only ever moves back in the queue. So someone who follows `next` to the end misses no clip that's then waiting, but may meet one again.
