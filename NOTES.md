# Notes

## Open questions
None.

## Rules that must always hold
1. My item's position follows from the exact scores and the rule for ties. Nothing is rounded, and
   no number is too large.
2. If I apply a suggested change, it's accepted, and my item really is at the position that I
   wanted, or a better one.
3. No smaller allowed change would have got it there.
4. A weight or an attribute that I locked never changes, and none is set outside my limits.
5. I'm told that an adjustment is impossible only when no allowed value of that setting works.
6. Crossings, the winner's range and the rank map are right at every weight, including the exact
   fractions at which items tie.
7. A rival is said to lead on every criterion exactly when it does.
8. A valid ranking is accepted, and every valid question about it gets an answer.
9. If any weight is above 0, one still is after any change that the package suggests or makes.
10. A transfer keeps the total of the weights, changes nothing but those two, and never breaks a lock
    or a limit.
11. A suggested transfer is accepted when I make it, and my item then has the position that it named.
    No allowed transfer of fewer points works, and I'm told that it's impossible only when none does.
    If I gave a step, only its multiples count as allowed.
12. A giver and taker's rank map and winner's range are right at every weight that they cover,
    including the exact fractions at which items tie.
13. The points of every suggested transfer are a multiple of the step that I gave.
14. Leaving the step out is the same as a step of 1, which rules out no transfer and slows no answer.
15. I can add the package as README.md says, and release a program that makes any of its requests or
    cites any of its promises, with no edit to the package and no permission granted to it.
16. An answer that I write as JSON reads back equal to it.

## Other rules that a user would notice
- 0 isn't an allowed value for a weight while every other weight is 0, whatever its limits, its
  current value and the rule for ties. If its limits admit nothing else, it's `:impossible`. It's
  `:locked` only if the caller locked it. But a transfer may take all of the only weight above 0,
  since the taker then has it.
- "Impossible" means that no allowed *whole* number works, even if the rank map shows a better place
  between two of them.
- "Smallest" is the least difference between the old number and the new one, whatever their units.
  So writing the weights as 350 and not 35 favors changes to attributes.
- A rival's attribute is tried only if the caller asks about that setting.
- A rival that's level on a criterion doesn't lead on every criterion. If it leads on the rest, an
  explanation marks it as leading or level on all of them.
- For one weight, crossings, rank maps and the winner's range cover every value from 0 upward,
  whether or not it's allowed. A tie at weight 0 counts as a crossing, unless the item that pulls
  away already wins that tie by being listed first.
- For a giver and taker, a rank map and the winner's range are told in the taker's weight, from 0 to
  the sum of the two, with both ends included, whatever the locks and limits.
- Changing one weight leaves the others as they are. They aren't rescaled to keep a total.
- A transfer moves a whole number of points, 1 or more. Neither weight may be locked, and each has to
  end within its limits, at 0 or more, and no larger than an Int. So where a weight is now outside
  its limits, a small transfer may be refused and a larger one allowed.
- A step applies to the points, so the weights needn't be multiples of it. It doesn't affect whether
  an answer is `:already_there` or `:locked`.
- A suggestion may rely on a tie that the caller's rule awards, even if every item then ties.
- Transfers are listed by fewest points, after any rounding, then the impossible, then the locked.
  Equals go by the giver's place among the criteria, and then the taker's. With one criterion, even a
  locked one, the smallest transfer is `:impossible`, unless the item is already there.
- A request about a transfer is refused for the first of these: an unknown item, giver or taker; one
  criterion as both; a wanted position below 1, or fewer than 1 point; a step below 1, even if the
  item is already there. Making one is then refused for a lock, and then for where a weight would
  end. If both weights are at fault for the same reason, the refusal names just the giver.
- Limits apply only to changes, so a current value may be outside them. A suggestion is then inside.
- Even a `:free` setting can only be given an Int, so a change that needs more is `:impossible`. A
  crossing or a stretch may lie beyond the Ints.
- Of two equally small changes to one setting, the lower value is suggested. Between settings,
  weights come before attributes, each in the criteria's order.
- Unless the item is already there, `smallest_change` is `:locked` exactly when every weight and
  each of the item's attributes is.
- A wanted position below 1 is refused. One beyond the last is `:already_there`.
- If several items share position 1, the winner is the first that was listed. It holds wherever it
  has position 1, shared or not. Under `:share_worse`, a tie at the top has no winner.
- An answer that's read from JSON is checked for its form, but not against any ranking.
- A ranking is refused if it has no criteria, a repeated name, a negative weight, an item with the
  wrong number of attributes, a lock on an unknown criterion, or limits that allow no value or a
  negative weight. It may have no items, and its weights may all be 0. Names are compared exactly.
