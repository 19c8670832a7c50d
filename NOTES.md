# Notes

## Open questions
- Should a count that came from a move stay at its position? It goes with its step, so two steps that are swapped back and forth get about half each, and the later one's half favors the result between them, which the next swap drops. Take 12 steps of cost 1, but with the tenth and eleventh at 20, and room for one result. From the third swap on, each reruns all 12, where 3 would do. Rule 7 is read as adding weight to a result, which a costlier one can still outweigh.

## Rules that must always hold
1. My final result is what running the enabled steps in order on my original would give, however I got here.
2. My original never changes.
3. The retained results never take more than my budget.
4. Work resumes from the latest retained result that is still valid, and an edit never costs me a result that came before it.
5. I never get a preview, or anything made from one, when I ask for full quality.
6. When there isn't room for everything, expensive results are favored, just before the steps that I edit often.
7. When there isn't room for everything, reordering steps, or adding one in the middle, favors the result just before the first step that has to run again.
8. Changing or moving a disabled step never makes any step look more or less often edited.

## Other rules
- A result that fits when it's made is retained. One that doesn't is weighed against those that are there when it's made, with no guess about the steps that haven't run yet. Choosing one step at a time is good enough, with the limit that README.md gives.
- An edit counts where it makes work resume, by the table in README.md. The steps that a stack starts with don't count as edits.
- An edit counts half as much after about 14 more that count.
- The spec's one budget is the sum of the two parts that README.md describes.
- An edit drops the results after it at once, at both qualities.
- Steps aren't compared, so changing one to an equal step is an edit like any other. Moving a step to where it is, or enabling one that's enabled, isn't an edit.
- The final result is retained, or not, like any other.
- A preview starts from the same original, and never from a full-quality result. With no enabled steps, both qualities give the original.
