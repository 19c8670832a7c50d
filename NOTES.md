# Notes

## Rules that must always hold
1. My final result is what running the enabled steps in order on my original would give, however I got here. So is a result that comes back, for the steps up to there and at its quality.
2. My original never changes.
3. Retained and spare results together never exceed my budget, and a spare never costs me a valid result.
4. Work resumes from the latest retained result that is still valid, and an edit never costs me a result that came before it.
5. I never get a preview, or anything made from one, when I ask for full quality.
6. When there isn't room for everything, pinned results come first, so an unpinned one never pushes out a valid one that I pinned. After that, expensive results are favored, just before the steps that I edit often. Reordering steps, or adding one in the middle, favors the result just before the first step that has to run again. To favor a result is to add weight to it, and a costlier one can still outweigh it.
7. Changing or moving a disabled step never makes any step look more or less often edited.
8. Undo gives me exactly the steps that I had, in their order and enabled as they were, and redo exactly those that I undid.
9. A step keeps its pin until I unpin it, whatever I undo and redo. A pin never changes my final result, or what undo and redo give me.
10. Once a group is closed, its repeats have no say in any later choice.
11. However long I edit, each quality keeps at most 200 batches of spares.

## Other rules
- The steps that a stack starts with don't count as edits.
- An edit counts half as much after about 14 more that count.
- Changing a step to an equal one is an edit. Enabling a step that's enabled isn't.
- A group whose edits cancel out is still an edit. An undo or a redo closes an open group even if there's nothing to undo or redo.
- A step that's taken out by undoing its addition is a removed step, so redo brings it back with no count.
- An edit, an undo or a redo makes results spare, and brings others back, at once and at both qualities.
- A batch is as old as the call that made it, even if some of its results have come back since.
- Undoing or redoing a group makes one batch. The lists that the group passed through don't make their results more recently valid.
- The final result is retained, or not, like any other. A pin on the last step stays with that step when another is added after it.
- A preview starts from the same original, and never from a full-quality result. With no enabled steps, both qualities give the original.
