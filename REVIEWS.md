# Reviews
The three bugs below have since been fixed, and the owner has settled the questions. README.md and
NOTES.md say what holds today.

## 2027-01-08, at c53e854
No wrong answer was found. There are two bugs, which show only when another project imports the
package.

### Bugs
**1. A program that asks about transfers can't be released.** Make a project by `stet new caller tool`,
empty its src/ and test/, and run `stet add PATH/TO/THIS/FOLDER local/whyrank`. Put this in
src/main.stet, and run `stet release`:

```stet
import local/whyrank { Criterion, Item, Ranking }

fn main() {
  criteria = [Criterion { name: "x", weight: 8 }, Criterion { name: "y", weight: 2 }]
  items = [Item { name: "a", attributes: [10, 0] }, Item { name: "b", attributes: [5, 5] }]
  ranking = Ranking.new(criteria, items)
  Console.print("{ranking.smallest_transfer("b", 1)}")
}
```
- **Right:** it's released, since SPEC.md asks for "a package that other programs import". With the
  package as it was at d4eefc5, before the ticket on steps, this program is released.
- **Seen:** exit code 1, no build, and `release: FAILED: the claim at
  deps/local.whyrank/src/adjust.stet:237 isn't proved`, with `The search reached its limit at
  transfer.stet:110`. It's the same with an empty `STET_CACHE`.
- A release also fails with `step: 5`, or if the one call is `find_transfer`, `transfers`,
  `transfer_rank_map` or `transfer_winner_range`. So it does for README.md's two examples put
  together, even after `stet prove deps` has passed. `stet run` and `stet build` work.
- README.md's first example is released, and so is a program that calls only `with_transfer`,
  `crossings` or `winner_range`.

**2. Adding the package ends in an error.** In a new project, run README.md's
`stet add PATH/TO/THIS/FOLDER local/whyrank`.
- **Right:** it passes, since README.md gives that command, and calls it proved that no call overflows.
- **Seen:** the package is installed, but with exit code 3, `add: NOT READY`, and
  `src/adjust.stet:251:48: error: unproved: This arithmetic may overflow … Its author needs to fix
  it.` It's the same at d4eefc5. No overflow was seen at run time.

### For the owner to decide
- **Should an answer say when only the step makes it impossible?** In the ticket's tender, limit the
  weight of quality to at most 42. With a step of 5, b's smallest transfer reads "no allowed transfer
  works", though 11 points would put it first. A panel could take that to mean that the result is
  safe. This follows the open question in NOTES.md.
- **Should a transfer be suggested if it makes every item tie?** Price (lower is better) weighs 2 and
  quality 0, and the items are a (700, 5) and b (500, 5). For a, the advice is "move 2 from price
  (2 to 0) to quality (0 to 2), to be number 1". It then wins only by being listed first. The rules
  allow this, but it has the same effect as switching off the last weight, which is forbidden.
- **Should `crossings` have a limit?** With 3,000 items of which every pair crosses, it took 1.5
  seconds and 1.4 GB. At that rate 10,000 would need 15 GB. README.md says that it looks at every
  pair, and that the proofs don't cover running out of memory.

### What was tried
- The ticket's eight cases and README.md's examples, from a separate project. The answers are right.
- 20,000 generated rankings, against a new model in Python's exact fractions. All 1.3 million answers
  matched, including their wording, their order and which refusal was given. They covered every call,
  each rule for ties, 0 to 30 items, 1 to 12 criteria, locks, values outside their limits, identical
  items, empty and look-alike names, and numbers and steps up to the ends of the Ints.
- A million items that all tie, that all cross at one weight, or whose numbers span the Ints, and
  three items with 1,000 or 100,000 criteria. The slowest call was `smallest_transfer` on a million
  items and ten criteria: 18 seconds, with a step of 1 or of 5.
- Two gaps that the owner has already settled, which behave as described: first place only between
  two whole weights is `:impossible`, and a `Fraction` with a denominator of 0 stops the program.

## 2027-01-08, a second review, at df02235
No wrong answer was found. Both bugs above are still there, and there's a smaller third one, which
also shows only in another project.

### Bug
**3. A caller's proof can't cite the package's proof that a suggestion works.** Set up a project as
for bug 1, put this in src/main.stet, and run `stet release`:

```stet
import local/whyrank { Criterion, Item, Ranking }

fn lifted(ranking: Ranking, item: Str) -> Int? {
  claim if succeeds and result is some(position) { position <= 1 }

  :change(change) = ranking.smallest_change(item, 1) else return none
  proof whyrank.the_smallest_change_works(ranking, item, 1)
  ranking.with_value(change.setting, change.to).position(item)
}

fn main() {
  criteria = [Criterion { name: "x", weight: 8 }, Criterion { name: "y", weight: 2 }]
  items = [Item { name: "a", attributes: [10, 0] }, Item { name: "b", attributes: [5, 5] }]
  Console.print("{lifted(Ranking.new(criteria, items), "b") else 0}")
}
```
- **Right:** it's released. The claim is SPEC.md's first promise, and src/promises.stet makes that
  proof public, with no `require`, as "what a caller can count on".
- **Seen:** exit code 1, no build, and `the proof obligation on promises.stet:30 isn't proved`, since
  it couldn't prove `item.size <= 1 << 48`. The fix that it suggests is an edit to the package.
- It's the same after `stet prove deps` has passed, with the literal "b" for `item`, and with `adjust`
  and `a_suggestion_works`. The proof also fails if `lifted` requires that limit itself, or leaves out
  the `proof` line. Without the claim as well, it's released. `stet run` prints 1, which is right.

### For the owner to decide
- **Should a caller be able to send the answers as JSON?** README.md calls them "plain data". But
  `data Answer is Json { x: List<Outcome> }` doesn't compile, and nor does it with `Explanation`,
  `TransferOutcome`, `Stretch`, `Crossing` or `WinnerRange`. A server has to copy each into types of
  its own. `Criterion`, `Item` and `Standing` are accepted.
- **Should the smallest change depend on how the weights are written?** In the ticket's tender, with
  weights of 50, 30 and 20, b is told to "raise b's price from 70 to 80". With 5, 3 and 2, which rank
  the items alike, it's told to "raise the weight of quality from 3 to 5". NOTES.md says so, but
  README.md recommends larger weights "for finer suggestions" with no warning there.
- **Should an attribute be free to go below 0 by default?** Space weighs 10, with its attributes
  locked, and rent (lower is better) weighs 1. With a (90, 400) and b (30, 500), the advice is "lower
  b's rent from 500 to -201". README.md does warn of this.
- **The question above about making every item tie applies to `smallest_change` too.** Take the same
  two items, give quality a weight of 1, and lock its attributes. Then a, which costs more and is no
  better, is told to "lower the weight of price from 2 to 0, to be number 1".

### What was tried
- 200,000 fractions against Python's: their text, `compare`, `==` and every bit of `to_float`. They
  included values halfway between two floats, and around the least and greatest floats. All matched.
- Chains of changes on 1,000 rankings, 8,802 changes in all: suggested changes and transfers, changes
  to a rival, and weights set by hand. Every suggestion came true, no locked number moved, the earlier
  ranking was unchanged, and the new one answered just as one built afresh.
- The same chains by `stet run --js`, with numbers around 2^32, 2^53 and 2^63. All 41 MB of answers
  were the same as the native build's.
- Releases of callers that don't ask about transfers: one that reads its input from JSON and shares a
  ranking between tasks, and several under `must only panic explicitly`. All passed. The package's own
  `stet release` passes too, so it doesn't catch bugs 1 to 3.
- Rankings that are both long and wide. With 10,000 items and 100 criteria, `smallest_transfer` took
  24 seconds, and `explain` and `smallest_change` less than 1 each. Long names, mostly locked weights
  and 10,000 locks on each item brought no surprise.
