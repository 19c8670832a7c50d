# Notes

## Rules that must always hold
1. My final result is what running the enabled steps in order on my original would give, however I got here.
2. My original never changes.
3. The retained results never take more than my budget.
4. Work resumes from the latest retained result that is still valid, and an edit never costs me a result that came before it.
5. I never get a preview, or anything made from one, when I ask for full quality.
6. When there isn't room for everything, pinned results come first. After that, expensive results are favored, just before the steps that I edit often.
7. When there isn't room for everything, reordering steps, or adding one in the middle, favors the result just before the first step that has to run again. Pinned results still come first.
8. Changing or moving a disabled step never makes any step look more or less often edited.
9. Undo gives me exactly the steps that I had, in their order and enabled as they were, and redo exactly those that I undid.
10. A result that comes back is what running my enabled steps up to there would give now, at that quality.
11. Valid and spare results together never exceed my budget, and a spare never costs me a valid one.
12. An unpinned result never pushes out a valid one that I pinned.
13. A pin never changes my final result, or what undo and redo give me.
14. Once a group is closed, its repeats have no say in any later choice.
15. A step keeps its pin until I unpin it, whatever I undo and redo.
16. However long I edit, each quality keeps at most 200 batches of spares.

## Other rules
- In rules 6 and 7, to favor a result is to add weight to it. A costlier one can still outweigh it.
- A result that fits when it's made is retained. One that doesn't is weighed against those that are there when it's made, with no guess about the steps that haven't run yet. Choosing one step at a time is good enough, with the limit that README.md gives.
- An edit counts where it makes work resume, by the table in README.md. The steps that a stack starts with don't count as edits.
- An edit counts half as much after about 14 more that count.
- A result that was retained because of a group's repeats stays when the group closes, and is then weighed like any other.
- The spec's one budget is the sum of the two parts that README.md describes.
- An edit, an undo or a redo makes results spare, and brings others back, at once and at both qualities.
- A batch is as old as the call that made it, even if some of its results have come back since.
- Undoing or redoing a group is one jump, and makes one batch. The lists that the group passed through don't make their results more recently valid.
- A group whose edits cancel out is still an edit. An undo or a redo closes an open group even if there's nothing to undo or redo.
- A step that's taken out by undoing its addition is a removed step, so redo brings it back with no count.
- Steps aren't compared, so changing one to an equal step is an edit like any other. Moving a step to where it is, or enabling one that's enabled, isn't an edit.
- The final result is retained, or not, like any other. A pin on the last step stays with that step when another is added after it.
- Where the pinned results don't all fit, the budget wins, and no call fails. They're weighed against each other alone, as in rules 6 and 7, and the unpinned ones get the room that's left. A step whose result loses stays pinned.
- A pinned result that's larger than its quality's whole budget isn't retained, and pushes nothing out.
- A preview starts from the same original, and never from a full-quality result. With no enabled steps, both qualities give the original.
