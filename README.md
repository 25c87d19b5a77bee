# Why It Ranks There

When a tool ranks options by weighted criteria, someone asks why their favorite came sixth. This Stet
package answers them. It explains an item's place, shows how that place depends on each weight, and
finds the smallest change that would lift the item to a wanted position. All of its arithmetic is
exact, and its main promises are [proved](#whats-proved).

## Getting started
Add the package to your project with `stet add PATH/TO/THIS/FOLDER local/whyrank`. This program ranks
three flats, and asks why Loft is last and what would put it first:

```stet
import local/whyrank { Criterion, Item, Ranking }

fn main() {
  criteria = [
    Criterion { name: "space", weight: 3, allowed_weights: :at_least(1), allowed_attributes: :locked },
    Criterion { name: "light", weight: 2, allowed_attributes: :locked },
    Criterion { name: "rent", weight: 1, better: :lower, allowed_attributes: :at_least(1) },
  ]

  items = [
    Item { name: "Loft", attributes: [2, 9, 10] },
    Item { name: "Harbor", attributes: [8, 5, 9] },
    Item { name: "Garden", attributes: [5, 6, 6] },
  ]

  ranking = Ranking.new(criteria, items)
  Console.print("{ranking.explain("Loft")}")
  for stretch in ranking.rank_map("Loft", "light") { Console.print("{stretch}") }

  if ranking.smallest_change("Loft", 1) is :change(change) {
    Console.print("{change}")
    changed = ranking.with_value(change.setting, change.to)
    Console.print("Loft is now number {changed.position("Loft")}")
  }
}
```
```text
Loft is number 3, with a score of 14 (space +6, light +18, rent -10)
  Harbor is ahead by 11 (space +18, light -8, rent +1)
  Garden is ahead by 7 (space +9, light -6, rent +4)
number 3 if the weight is at least 0 and below 13/3
number 2 if the weight is at least 13/3 and below 19/4
number 1 if the weight is at least 19/4
raise the weight of light from 2 to 5, to be number 1
Loft is now number 1
```
The answers are plain data, so you can also word or draw them yourself, or send them as JSON. There's
a longer example in demo/main.stet.

## Describing a ranking
`Ranking.new` takes the criteria and the items. Each item has one whole-number attribute for each
criterion, in the criteria's order.

- **A score** is the sum of an item's attributes, each times its criterion's weight. A criterion
  with `better: :lower` is subtracted. Attributes aren't rescaled. The highest score has position 1.
- **Weights are whole numbers,** 0 or more. Positions depend only on their ratios, so write 0.35 as
  35, or as 350 for finer suggestions. Weights and attributes may be as large as any Int.
- **Limits** say what a suggestion or a change may do. A criterion's `allowed_weights` and
  `allowed_attributes` are each `:free` (the default), `:locked`, `:at_least(n)`, `:at_most(n)` or
  `:between(low, high)`. Set them, or you may be told to charge a negative rent. An item's
  `locked: ["rent"]` locks just its own attribute.
- **Ties** follow the third argument of `Ranking.new`. With `:listed_first`, the default, the earlier
  item wins (1, 2, 3, 4). `:share_better` gives 1, 2, 2, 4, and `:share_worse` gives 1, 3, 3, 4. If
  you don't know how your tool breaks ties, use `:share_worse`, whose suggestions never rely on one.

A ranking is refused if it has no criteria, a repeated name, a negative weight, an item with the
wrong number of attributes, a lock on an unknown criterion, or limits that allow no value or a
negative weight.

## Asking why
You give items and criteria by name. A wrong name or other bad input fails with a `Problem`.

| Call | What it returns |
|-|-|
| `position(item)`, `standings()` | One item's position, or every item's position and score |
| `explain(item)` | What its score is made of, whom it ties with, and where each rival ahead gains |
| `leaders_over(item)` | The rivals that are strictly better on every criterion |
| `crossings(criterion)` | The fractions at which any two items trade places as that weight varies |
| `crossings_of(item, criterion)` | The same, for one item |
| `rank_map(item, criterion)` | Its position at every value of that weight |
| `winner_range(criterion)` | The winner, and the values of that weight over which it holds |

Crossings, maps and ranges cover every value of the weight from 0 upward, whether or not it's allowed.

## Lifting an item
These calls look for a change to one *setting* that puts the item at the `wanted` position or a better
one. A setting is `:weight(criterion)`, or `:attribute(item, criterion)` for any item.

| Call | What it returns |
|-|-|
| `adjust(item, wanted, setting)` | The smallest `:change` to that setting, or `:already_there`, `:locked` or `:impossible` |
| `adjustments(item, wanted)` | That outcome for each weight and each of its own attributes, smallest first |
| `smallest_change(item, wanted)` | The first of those |
| `with_value(setting, value)` | A new ranking with the change made, if it's allowed |

A change's size is the plain difference between the old number and the new, whatever their units. So
**the smallest change depends on the weights' scale:** the larger the weights, the likelier it is to
be a change to an attribute. `:impossible` means that no allowed whole number works, even if the rank
map shows a better place between two of them.

### The last weight can't be switched off
A weight can't be set to 0 while every other weight is 0, since all the items would tie. Whatever its
limits and its current value, that's never suggested, and `with_value` refuses it. If no other allowed
value works, the weight is `:impossible`, and it's `:locked` only if you locked it. A ranking may still
start with every weight at 0.

## Keeping the weights' total
If the weights have to keep their total, as in a tender, use a *transfer*. A whole number of points,
1 or more, leaves one criterion's weight (the *giver*) and joins another's (the *taker*).
`adjustments` and `smallest_change` don't include transfers. Add this to the end of `main` above:

```stet
if ranking.smallest_transfer("Loft", 1) is :transfer(transfer) {
  Console.print("{transfer}")  // move 2 from space (3 to 1) to light (2 to 4), to be number 1
  changed = ranking.with_transfer(transfer.giver.criterion, transfer.taker.criterion, transfer.points)
  Console.print("Loft is now number {changed.position("Loft")}")
}
```

| Call | What it returns |
|-|-|
| `find_transfer(item, wanted, giver, taker, step = 1)` | The `:transfer` of fewest points, or `:already_there`, `:locked` (if either weight is) or `:impossible` |
| `transfers(item, wanted, step = 1)` | That outcome for every giver and taker: fewest points first, then the impossible, then the locked |
| `smallest_transfer(item, wanted, step = 1)` | The first of those. With one criterion, even a locked one, it's `:impossible` or `:already_there` |
| `with_transfer(giver, taker, points)` | A new ranking with the transfer made, if it's allowed |
| `transfer_rank_map(item, giver, taker)` | The item's position as the taker's weight runs from 0 to the sum of the two, while the giver has the rest |
| `transfer_winner_range(giver, taker)` | The winner, and the taker's weights in that range over which it holds |

Neither weight may be locked, and each has to end within its limits, at 0 or more, and no larger than
an Int. The two change at once, so the only weight above 0 may give away all of its points. The map
and the range include both 0 and the sum, and pay no regard to locks or limits.

**For round numbers,** give a `step` of 1 or more, as in `smallest_transfer("Loft", 1, step: 5)`. Only
multiples of the step are then suggested, so a transfer of 11 points becomes one of 15, and the list
goes by those points. The weights themselves needn't be multiples. If 15 isn't allowed, or would let
another rival past, you get the least multiple that's allowed and works, or `:impossible` if there's
none. **Another amount may still work then,** and asking with no step finds it.

## Sending answers as JSON
Every answer can be written as JSON, alone or inside a type of your own, and reads back equal. Add
`import json` to the first program, and this to the end of its `main`:

```stet
sent = json.encode(ranking.crossings_of("Loft", "light")[0])
Console.print(sent)
Console.print("{json.decode<whyrank.Crossing>(sent)}")
Console.print(json.encode(ranking.rank_map("Loft", "light")[2]))
Console.print(json.encode(ranking.standings()[0]))
Console.print(json.encode(ranking.smallest_change("Loft", 1)))
Console.print(json.encode(ranking.adjustments("Loft", 1)[5]))
```
```text
{"weight":{"numerator":"13","denominator":"3"},"rising":"Loft","falling":"Garden"}
Loft passes Garden at 13/3
{"position":1,"weights":{"from":{"weight":{"numerator":"19","denominator":"4"},"is_included":true}}}
{"item":"Harbor","position":1,"score":"25"}
{"change":{"setting":{"weight":"light"},"from":2,"to":5,"position":1}}
{"setting":{"attribute":["Loft","light"]},"outcome":"locked"}
```
- An answer is written by its fields. A range with no end has no `to`, and if there's no winner, the
  winner's range is `null`. tests/json.tests shows each kind of answer.
- A fraction is its numerator and denominator, and is never rounded. One that's read is put in lowest
  terms. If its denominator is 0, `json.decode` fails with a `json.Error`, which you can catch.
- Those two parts are digits in quotes, as are scores, margins and their shares, since they can
  outgrow an Int. Stet reads up to 5,000 digits, and no answer has as many as 60.
- Positions, and the values and points of a change or a transfer, are plain JSON numbers. They're
  written exactly, but JavaScript's `JSON.parse` may round one of more than 15 digits.
- A `Ranking` or a `Problem` isn't an answer, and has no JSON form.

## Speed
The time that a call takes grows in step with the number of criteria, and as n log n for n items,
however large the numbers are, and whatever a transfer's step. But `crossings` looks at every pair
of items, and `transfers` and `smallest_transfer` take time and memory for every pair of criteria.

With a million items and ten criteria, `explain` and `rank_map` took about 1 second, `adjustments`
about 13, `find_transfer` 0.5, `transfer_rank_map` 2.5 and `smallest_transfer` about 40. `crossings`
took half a second for a thousand items. Its list has no limit, and 3,000 items that all cross take
about 1.4 GB. With three items and a thousand criteria, `transfers` took 1 second and 200 MB.

## What's proved
Stet proves the following for every ranking, however long it is and however large its numbers are.

**Positions and explanations are true.**
- `position` is 1 plus the number of rivals that are ahead, by exact scores and the rule for ties.
  `standings` lists each item once, best first, with that position and its exact score.
- `leaders_over` returns exactly the rivals that are better on every criterion.
- `explain` gives the true position and score, and each criterion's share of the score. It lists
  exactly the rivals that are ahead, best first, and how far ahead each is, in all and on each
  criterion. A rival is said to lead on every criterion exactly when it does.

**Suggestions work, and none is missed.** A suggestion is a change or a transfer, from any of the six
calls that look for one. If you give a step, only its multiples count as allowed.
- `with_value` or `with_transfer` accepts the suggestion, and the item then has the position that it
  named, which is the wanted one or better. It shows the right numbers, before and after, and a
  transfer's points are a multiple of the step.
- No smaller allowed one works for that setting, or for that giver and taker.
- The answer is `:already_there` exactly when the item is. Otherwise it's `:locked` exactly when the
  setting or either weight is, and `:impossible` only when nothing that's allowed works.
- `adjustments` has one such answer for each weight and each of the item's attributes, and
  `transfers` has one for each giver and taker.
- `smallest_change` and `smallest_transfer` make the same promises across all of those choices. Unless
  the item is already there, they say `:locked` exactly when there are choices and all are locked.

**Locks and limits hold.**
- `with_value` and `with_transfer` accept exactly what's allowed. They never change a locked number,
  or set one outside its limits.
- They change only the numbers that you name, and a transfer keeps the total of the weights.
- `with_value` sets a weight to 0 only while another is above 0. If any weight is above 0, one still
  is after any change or transfer.

**Crossings, maps and ranges are right at every fraction,** including those at which items tie. That's
from 0 upward for one weight, and from 0 to their sum for a giver and taker.
- `crossings` lists exactly the pairs of items that trade places, each once, in order of weight. That
  includes two that share a position at 0 and then part. The two tie at the crossing. The `falling`
  item scores more below it, and the `rising` one above it. `crossings_of` lists exactly those that
  the item takes part in.
- Each of those weights is in exactly one stretch of a rank map, which has the item's true position
  there, and no other weight is in any. The stretches are in order, none is empty, and neighbors have
  different positions. If you set the weight or make the transfer, the item has the position that the
  map showed.
- A winner's range names the first listed item that has position 1, and exactly the weights at which
  it has it. It's none only when no item has position 1.

**Fractions are exact.**
- A `Fraction` has the value that it was made from, in lowest terms. `compare`, `==` and `Span.has`
  are exact.
- The two parts that a `Fraction` is written as give that fraction back. Any other two give their
  exact ratio, and are refused exactly when the denominator is 0.

**Valid calls get an answer.**
- `Ranking.new` refuses exactly the input that's listed above. The calls in the tables fail only for
  an unknown name, a wanted position or a step below 1, one criterion as both giver and taker, or a
  change or transfer that isn't allowed.
- All of those calls end. None overflows, indexes out of range or reaches a `panic` line. That covers
  the five `panic` calls and the one loop that `stet add` mentions. It doesn't try those claims, but
  `stet prove deps` does.

### Where the proofs stop
- They rely on the claims of Stet's own libraries, some of which are assumed and not proved.
- They don't cover running out of memory, or out of stack in `big`, whose multiplication and
  division are recursive. They say nothing about how long a call takes.
- Making a `Fraction` of your own with a denominator of 0 panics. That's checked at run time.

## What's only tested
- **A slow model,** with three criteria and small numbers, checks the rest of `explain` (whom the item
  ties with, and the other kinds of lead), the order of `adjustments` and `transfers` after the first,
  and which of two equally small changes or transfers is suggested.
- **Examples** check the wording of each kind of answer and `Problem`, which `Problem` a refused call
  gives, the form of the JSON, and that a step is 1 if it's left out.
- **Generated rankings,** including some whose numbers span the Ints, check that each answer reads
  back from its JSON text.
- **Float division** and a few huge numbers check `Fraction.to_float`.
- **Timings** with up to 64,000 items or criteria check how each call's time grows. `transfers` and
  `smallest_transfer` are timed only as the items grow. A step above 1 is timed only for
  `find_transfer`.
- **A script,** slow/release_callers.sh, checks that a new project can add the package, and release
  programs that make each request, cite each promise or send JSON. It also runs the three examples
  above. It's too slow to run with the other tests.

Besides being proved, crossings, rank maps and winners' ranges are tested against models that work
out every score afresh, both on small numbers and on numbers that span the Ints.

## Citing the promises in your own proofs
Your own proofs can cite each `pub proof fn` in src/promises.stet and src/transfer_promises.stet:

```stet
fn lifted(ranking: Ranking, item: Str) -> Int? {
  claim if succeeds and result is some(position) { position <= 1 }

  :change(change) = ranking.smallest_change(item, 1) else return none
  proof whyrank.the_smallest_change_works(ranking, item, 1)
  ranking.with_value(change.setting, change.to).position(item)
}
```
They cover any name or Int that a running program could hold. A `proof fn`'s parameters have no such
limits, so give one of yours `require whyrank.is_name(item), whyrank.is_int(wanted)` for those that
it passes on. slow/callers/ has a use of each promise.
