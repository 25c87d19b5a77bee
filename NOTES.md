# Notes

## Open questions
None.

## Rules that must always hold
1. My item's position follows from the exact scores and the rule for ties. Nothing is rounded, and
   no number is too large.
2. A suggested change or transfer is allowed, and when I make it, my item has the position that it
   named, which is the one that I wanted or a better one. No smaller allowed one works, and I'm told
   that it's impossible only when none does. If I gave a step, only its multiples count as allowed.
3. A change or a transfer alters only the numbers that it names, and never breaks a lock or a limit.
   A transfer keeps the total of the weights. If any weight was above 0, one still is.
4. Crossings, rank maps and winners' ranges, for one weight or for a giver and taker, are right at
   every weight that they cover, including the exact fractions at which items tie.
5. A rival is said to lead on every criterion exactly when it does.
6. A valid ranking is accepted, and every valid question about it gets an answer.
7. I can add the package as README.md says, and release a program that makes any of its requests or
   cites any of its promises, with no edit to the package and no permission granted to it.
8. An answer that I write as JSON reads back equal to it.

## Other rules that a user would notice
- A ranking may have no items. Names are compared exactly.
- If a rival is level on some criteria and leads on the rest, an explanation marks it as leading or
  level on all of them.
- A tie at weight 0 isn't a crossing if the item that pulls away already wins it by being listed first.
- A winner holds wherever it has position 1, even if it shares it. Under `:share_worse`, a tie at the
  top has no winner.
- A crossing or a stretch may lie beyond the Ints. But even a `:free` setting can only be given an
  Int, so a change that needs more is `:impossible`.
- A current value may be outside its limits, and a suggestion then moves it inside. So a small
  transfer may be refused and a larger one allowed.
- A suggestion may rely on a tie that the caller's rule awards, even if every item then ties.
- Of two equally small changes to one setting, the lower value is suggested. Between settings,
  weights come before attributes, each in the criteria's order. Equal transfers go by the giver's
  place among the criteria, and then the taker's.
- A wanted position beyond the last is `:already_there`.
- A request is refused for the first of these, even if the item is already there: an unknown item; an
  unknown setting, giver or taker; one criterion as both; a wanted position below 1, or fewer than 1
  point; a step below 1. Making a transfer is then refused for a lock, and then for where a weight
  would end. If both weights are at fault for the same reason, the refusal names just the giver.
- An answer that's read from JSON is checked for its form, but not against any ranking.
