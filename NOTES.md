# Notes

## Rules that must always hold
1. My final result is what running the enabled steps in order on my original would give, however I got here. So is a result that comes back, for the steps up to there and at its quality.
2. My original never changes.
3. Retained and spare results together never exceed my budget, and a spare never costs me a valid result.
4. Work resumes from the latest retained result that is still valid, and an edit never costs me a result that came before it.
5. I never get a preview, or anything made from one, when I ask for full quality.
6. When there isn't room for everything, pinned results come first, so an unpinned one never pushes out a valid one that I pinned. After that, expensive results are favored, just before the steps that I edit often. Reordering steps, or adding one in the middle, favors the result just before the first step that has to run again. To favor a result is to add weight to it, and a costlier one can still outweigh it.
7. Changing or moving a disabled step never makes any step look more or less often edited.
8. Undo gives me exactly the steps that I had, in their order and enabled as they were, and redo exactly those that I undid.
9. A step keeps its pin until I unpin it, whatever I undo and redo. A pin never changes my final result, or what undo and redo give me.
10. Once a group is closed, its repeats have no say in any later choice.
11. However long I edit, each quality keeps at most 200 batches of spares.

## Other rules
- The final result is retained, or not, like any other. A pin on the last step stays with that step when another is added after it.
- A preview starts from the same original, and never from a full-quality result. With no enabled steps, both qualities give the original.

### How edits count
The chance that a step is edited next comes from a count for each step, and one for the end of the stack. Both qualities use the same counts, and they all start at 0.

| Edit | Counts for |
|-|-|
| Changing an enabled step, enabling one or disabling one | That step |
| Moving an enabled step past another enabled one | The first step that has to run again, which is the first enabled one, in the new order, at or after the smaller position |
| Adding a step in front of another, enabled or not | The new step |
| Adding a step at the end, by `push` or `insert` | The end |
| Changing a disabled step, any other move, or a removal | Nothing |
| An edit in a group that has already counted for the same step, or for the end | Nothing, but it's a *repeat* |
| An undo or a redo | Nothing, and no count is taken back |

- Only an edit that counts makes the earlier ones fade. An edit counts half as much after about 14 more.
- While its group is open, each repeat adds the weight of one fresh edit, and doesn't fade.
- A step's count and repeats move with it. They're forgotten when it leaves the list, even by an undo, and don't come back with it.

### Undo and spares
- Changing a step to an equal one is an edit. Moving a step to where it is, or enabling one that's enabled, isn't.
- A group whose edits cancel out is still an edit. An undo or a redo closes an open group even if there's nothing to undo or redo.
- An edit, an undo or a redo makes results spare, and brings others back, at once and at both qualities.
- After each step and each budget change, the spares are taken in turn, and each stays if it fits. The most recently valid is first, and among those, the one made by the most steps.
- A spare is freed at once when a step that made it is out of the list, and no undo or redo could restore it.
- A batch is as old as the call that made it, even if some of its results have come back since.
- Undoing or redoing a group makes one batch. The lists that the group passed through don't make their results more recently valid.
