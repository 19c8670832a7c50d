# Notes

## Open questions
- The spec has one memory budget, and also tracks previews separately. Here the budget is given in two parts, one for each quality, and neither borrows from the other. So with 50 for each, a result of size 60 is never retained, even if there are no previews. If they shared it, large full-quality results could push out the previews that keep a slider smooth. Should one number do instead?
- What counts as a "frequently edited step"? Here it's the step that was touched, wherever that edit made work resume. That suits moving or adding a step and then tuning it. But take 12 equal steps, with room for one result. Moving the tenth down a place and back, over and over, reruns all 12 on each move back, where 3 would do. Inserting a step there and removing it does the same, and tuning a disabled step draws the result away from one that's in use. Should an edit count at the first step that it makes run again, and not at all if there's none?
- Should undoing an edit bring back its results? Here turning a step off and on again, to compare, reruns it and all those after it, even with room to spare. Keeping them would mean spending the budget on results that aren't valid now.
- Is a choice that's made one step at a time good enough? Results that were dropped don't come back, so one large result can keep out several that would save almost twice as much together. A better choice would need the later steps' costs and sizes in advance, or those of the last render as a guess.

## Rules that must always hold
1. My final result is what running the enabled steps in order on my original would give, however I got here.
2. My original never changes.
3. The retained results never take more than my budget.
4. Work resumes from the latest retained result that is still valid, and an edit never costs me a result that came before it.
5. I never get a preview, or anything made from one, when I ask for full quality.
6. When there isn't room for everything, expensive results are favored, just before the steps that I edit often.

## Other rules
- A result that fits when it's made is retained. One that doesn't is weighed against those that are there when it's made, with no guess about the steps that haven't run yet.
- Changing, moving, enabling or disabling a step counts as an edit of that step, and the count moves with it. Adding a step counts as an edit of the place just after it. The steps that a stack starts with, and removals, don't count.
- A removed step's count is forgotten. Editing a disabled step counts like any other edit.
- An edit counts half as much after about 14 more have been made.
- An edit drops the results after it at once, at both qualities. Undoing the edit doesn't bring them back.
- Steps aren't compared, so changing one to an equal step is an edit like any other. Moving a step to where it is, or enabling one that's enabled, isn't an edit.
- The final result is retained, or not, like any other.
- A preview starts from the same original, and never from a full-quality result. With no enabled steps, both qualities give the original.
