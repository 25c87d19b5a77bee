# Notes

## Open questions
- **Are weights whole numbers?** The spec says so only of attributes. They are here, so 0.35 is
  written as 35. If any fraction were allowed, there would often be no smallest change, since a
  weight could always be a little closer to the one where two items tie. So "impossible" means that
  no allowed *whole* number works, even if the rank map shows a better place between two of them.
- **Who wins a tie?** The spec doesn't say, so the caller chooses. By default it's the item that was
  listed first.
- **What is "smallest" across settings with different units?** It's the least difference between the
  old number and the new one. Each setting's own answer is available too.
- **May a suggestion change a rival's attribute?** Only if the caller asks about that setting.
- **Does a rival that's level on one criterion "lead on every criterion"?** No. An explanation marks
  it as leading or level on all of them.

## Rules that must always hold
1. My item's position follows from the exact scores and the rule for ties. Nothing is rounded, and
   no number is too large.
2. If I apply a suggested change, my item really is at the position that I wanted, or a better one.
3. No smaller allowed change would have got it there.
4. A weight or an attribute that I locked never changes, and none is set outside my limits.
5. I'm told that an adjustment is impossible only when no allowed value of that setting works.
6. Crossings, the winner's range and the rank map are right at every weight, including the exact
   fractions at which items tie.
7. A rival is said to lead on every criterion exactly when it does.
