# Notes

## Open questions
None.

## Rules that must always hold
1. My final result is what running the enabled steps in order on my original would give, however I got here.
2. My original never changes.
3. The retained results never take more than my budget.
4. Work resumes from the latest retained result that is still valid, and an edit never costs me a result that came before it.
5. I never get a preview, or anything made from one, when I ask for full quality.
6. When there isn't room for everything, expensive results are favored, just before the steps that I edit often.
7. When there isn't room for everything, reordering steps, or adding one in the middle, favors the result just before the first step that has to run again.
8. Changing or moving a disabled step never makes any step look more or less often edited.

## Other rules
- A result that fits when it's made is retained. One that doesn't is weighed against those that are there when it's made, with no guess about the steps that haven't run yet. Choosing one step at a time is good enough, with the limit that README.md gives.
- Changing an enabled step, enabling one and disabling one each count as an edit of that step.
- A move that takes an enabled step past another counts once, for the first enabled step, in the new order, at or after the smaller of its two positions.
- A step that's added in front of another, enabled or not, counts as an edit of the new step. One that's added at the end counts for the end, whichever call adds it.
- A change to a disabled step, any other move and a removal don't count, and don't make earlier edits fade.
- A step's count goes with it in every move, and is forgotten when it's removed.
- The steps that a stack starts with don't count as edits.
- An edit counts half as much after about 14 more that count.
- The budget's two parts add up to the spec's one budget, and neither borrows from the other.
- An edit drops the results after it at once, at both qualities. Reversing the edit doesn't bring them back, even with room to spare.
- Steps aren't compared, so changing one to an equal step is an edit like any other. Moving a step to where it is, or enabling one that's enabled, isn't an edit.
- The final result is retained, or not, like any other.
- A preview starts from the same original, and never from a full-quality result. With no enabled steps, both qualities give the original.
