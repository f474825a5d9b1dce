# Notes

## Open questions about the spec
- **What does withdrawing a passage of a remix mean?** Here it withdraws only what was first made in that clip. Excerpts in the passage stay, even those of the creator's own earlier clips, and the reply says where they came from. Otherwise anyone could take down a work by quoting it and withdrawing the quote.
- **Is screen time totalled for one clip, or for the whole catalog?** Here it's for one clip, since that's what a viewer is watching.
- **Can permission be given back?** The spec doesn't say so, so a withdrawal is final.
- **What happens to a published clip that a withdrawal reaches?** Here it keeps its record, its trail and its credits. Cutting the video is the moderators' job.

## Rules that must always hold
1. Every millisecond of my clip's sound, and of its picture, traces to exactly one original: the one that it really came from.
2. Screen time goes to whoever first made the material, and the credits add up to the clip's length.
3. When I withdraw a passage, moderators get every span that holds it, however often it was trimmed, and not a millisecond more.
4. Once my withdrawal is accepted, nobody can publish a clip that reuses any of it, not even one that was already on its way.
5. Nobody but me can withdraw what I made.
6. A clip is published whole or not at all, and its timeline never changes afterward.
