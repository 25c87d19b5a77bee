# Reviews

## 2027-01-08, at c53e854
No wrong answer was found. There are two bugs, which show only when another project imports the
package.

### Bugs
**1. A program that asks about transfers can't be released.** Make a project by `stet new caller tool`,
empty its src/ and test/, and run `stet add PATH/TO/THIS/FOLDER local/whyrank`. Put this in
src/main.stet, and run `stet release`:

```stet
import local/whyrank { Criterion, Item, Ranking }

fn main() {
  criteria = [Criterion { name: "x", weight: 8 }, Criterion { name: "y", weight: 2 }]
  items = [Item { name: "a", attributes: [10, 0] }, Item { name: "b", attributes: [5, 5] }]
  ranking = Ranking.new(criteria, items)
  Console.print("{ranking.smallest_transfer("b", 1)}")
}
```
- **Right:** it's released, since SPEC.md asks for "a package that other programs import". With the
  package as it was at d4eefc5, before the ticket on steps, this program is released.
- **Seen:** exit code 1, no build, and `release: FAILED: the claim at
  deps/local.whyrank/src/adjust.stet:237 isn't proved`, with `The search reached its limit at
  transfer.stet:110`. It's the same with an empty `STET_CACHE`.
- A release also fails with `step: 5`, or if the one call is `find_transfer`, `transfers`,
  `transfer_rank_map` or `transfer_winner_range`. So it does for README.md's two examples put
  together, even after `stet prove deps` has passed. `stet run` and `stet build` work.
- README.md's first example is released, and so is a program that calls only `with_transfer`,
  `crossings` or `winner_range`.

**2. Adding the package ends in an error.** In a new project, run README.md's
`stet add PATH/TO/THIS/FOLDER local/whyrank`.
- **Right:** it passes, since README.md gives that command, and calls it proved that no call overflows.
- **Seen:** the package is installed, but with exit code 3, `add: NOT READY`, and
  `src/adjust.stet:251:48: error: unproved: This arithmetic may overflow … Its author needs to fix
  it.` It's the same at d4eefc5. No overflow was seen at run time.

### For the owner to decide
- **Should an answer say when only the step makes it impossible?** In the ticket's tender, limit the
  weight of quality to at most 42. With a step of 5, b's smallest transfer reads "no allowed transfer
  works", though 11 points would put it first. A panel could take that to mean that the result is
  safe. This follows the open question in NOTES.md.
- **Should a transfer be suggested if it makes every item tie?** Price (lower is better) weighs 2 and
  quality 0, and the items are a (700, 5) and b (500, 5). For a, the advice is "move 2 from price
  (2 to 0) to quality (0 to 2), to be number 1". It then wins only by being listed first. The rules
  allow this, but it has the same effect as switching off the last weight, which is forbidden.
- **Should `crossings` have a limit?** With 3,000 items of which every pair crosses, it took 1.5
  seconds and 1.4 GB. At that rate 10,000 would need 15 GB. README.md says that it looks at every
  pair, and that the proofs don't cover running out of memory.

### What was tried
- The ticket's eight cases and README.md's examples, from a separate project. The answers are right.
- 20,000 generated rankings, against a new model in Python's exact fractions. All 1.3 million answers
  matched, including their wording, their order and which refusal was given. They covered every call,
  each rule for ties, 0 to 30 items, 1 to 12 criteria, locks, values outside their limits, identical
  items, empty and look-alike names, and numbers and steps up to the ends of the Ints.
- A million items that all tie, that all cross at one weight, or whose numbers span the Ints, and
  three items with 1,000 or 100,000 criteria. The slowest call was `smallest_transfer` on a million
  items and ten criteria: 18 seconds, with a step of 1 or of 5.
- Two gaps that the owner has already settled, which behave as described: first place only between
  two whole weights is `:impossible`, and a `Fraction` with a denominator of 0 stops the program.
