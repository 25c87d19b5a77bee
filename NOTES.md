# Notes

## Open questions
- **Are weights whole numbers?** The spec says so only of attributes. They are here, so 0.35 is
  written as 35. If any fraction were allowed, there would often be no smallest change, since a
  weight could always be a little closer to the one where two items tie. So "impossible" means that
  no allowed *whole* number works, even if the rank map shows a better place between two of them.
  With weights 1 and 1, an item that wins from 3/10 to 7/10 is told `:impossible`, but with 10 and 10
  it's told to use 7. The alternative is to let the caller give a step, such as 1/100.
- **Who wins a tie?** The spec doesn't say, so the caller chooses. By default it's the item that was
  listed first.
- **What is "smallest" across settings with different units?** It's the least difference between the
  old number and the new one. So writing the weights as 350 and not 35 favors changes to attributes.
  The alternative is the least change in proportion. Each setting's own answer is available too.
- **May a suggestion set the last nonzero weight to 0?** It may, unless the caller allows only
  `:at_least(1)`. Every item then ties, so even one that trails on every criterion can be told that
  this makes it number 1. The alternative is never to allow all the weights to be 0.
- **Does a winner hold where it only shares first place?** Yes, under `:share_better`, though
  `winner_range` at that weight may name the other item. The alternative is to leave that weight out.
- **Do items that share a position at weight 0, and then part, "trade places"?** They're listed as
  crossing at 0, since a position changes. The alternative is to list only true reversals.
- **May a suggestion change a rival's attribute?** Only if the caller asks about that setting.
- **Does a rival that's level on one criterion "lead on every criterion"?** No. An explanation marks
  it as leading or level on all of them.

## Rules that must always hold
1. My item's position follows from the exact scores and the rule for ties. Nothing is rounded, and
   no number is too large.
2. If I apply a suggested change, my item really is at the position that I wanted, or a better one.
3. No smaller allowed change would have got it there.
4. A weight or an attribute that I locked never changes, and none is set outside my limits.
5. I'm told that an adjustment is impossible only when no allowed value of that setting works.
6. Crossings, the winner's range and the rank map are right at every weight, including the exact
   fractions at which items tie.
7. A rival is said to lead on every criterion exactly when it does.
8. A valid ranking is accepted, and every valid question about it gets an answer.

## Other rules that a user would notice
- Crossings, rank maps and the winner's range cover every weight from 0 upward, whatever that
  weight's limits or lock. A tie at weight 0 counts as a crossing, unless the item that pulls away
  already wins that tie by being listed first.
- Changing one weight leaves the others as they are. They aren't rescaled to keep a total.
- Limits apply only to changes, so a current value may be outside them. A suggestion is then inside.
- Even a `:free` setting can only be given an Int, so a change that needs more is `:impossible`. A
  crossing or a stretch may lie beyond the Ints.
- Of two equally small changes to one setting, the lower value is suggested. Between settings,
  weights come before attributes, each in the criteria's order.
- Unless the item is already there, `smallest_change` is `:locked` exactly when every weight and
  each of the item's attributes is.
- A wanted position below 1 is refused. One beyond the last is `:already_there`.
- If several items share position 1, the winner is the first that was listed. Under `:share_worse`,
  a tie at the top has no winner.
- A ranking is refused if it has no criteria, a repeated name, a negative weight, an item with the
  wrong number of attributes, a lock on an unknown criterion, or limits that allow no value or a
  negative weight. It may have no items. Names are compared exactly.
