// Checks that a call's time grows about as fast as its ranking does. One call on a large ranking is
// compared with many on a small one, so the machine's speed doesn't matter.
import random
import whyrank { Criterion, Item, Ranking }

const small_size = 1000
const scale = 64

// If time grew with the square of the size, the large call would be `scale` times slower than all
// the small ones together. These leave room for a logarithm, the cache and a busy machine.
const allowed_slowdown = 8
const allowed_delay = 200ms
const tries = 3

// `one_weight` has many criteria too. All but the last weigh 0, so a search for a weight is long.
type Shape = many_items | many_criteria | one_weight

type Call =
  | new
  | position
  | standings
  | explain
  | leaders_over
  | crossings
  | crossings_of
  | rank_map
  | winner_range
  | adjust
  | adjustments
  | smallest_change
  | with_value
  | with_transfer
  | find_transfer
  | find_transfer_in_fives
  | transfers
  | smallest_transfer
  | transfer_rank_map
  | transfer_winner_range

// Each item locks every other attribute.
fn Shape.ranking(self, size: Size) -> Ranking {
  (item_count, criterion_count) = if self is :many_items { (size, 3) } else { (3, size) }
  var rng = random.new(7)
  criteria = List.filled_by(criterion_count, at => Criterion {
    name: "c{at}",
    weight: if self is :one_weight and at < criterion_count - 1 { 0 } else { 1 + rng.below(100) },
  })

  items = List.filled_by(item_count, at => Item {
    name: "i{at}",
    attributes: criteria.map(_ => rng.below(100)),
    locked: List.filled_by(criterion_count / 2, half => criteria[2 * half].name),
  })

  Ranking.new(criteria, items)
}

fn Call.make(self, ranking: Ranking, item: Str) {
  // The last criterion has points to give, in every shape.
  giver = ranking.criteria[ranking.criteria.size - 1].name
  match self {
    :new => _ = Ranking.new(ranking.criteria, ranking.items)
    :position => _ = ranking.position(item)
    :standings => _ = ranking.standings()
    :explain => _ = "{ranking.explain(item)}"
    :leaders_over => _ = ranking.leaders_over(item)
    :crossings => _ = ranking.crossings("c0")
    :crossings_of => _ = ranking.crossings_of(item, "c0")
    :rank_map => _ = ranking.rank_map(item, "c0")
    :winner_range => _ = ranking.winner_range("c0")
    :adjust => _ = ranking.adjust(item, 1, :weight("c0"))
    :adjustments => _ = ranking.adjustments(item, 1)
    :smallest_change => _ = ranking.smallest_change(item, 1)
    :with_value => _ = ranking.with_value(:weight("c0"), 1)
    :with_transfer => _ = ranking.with_transfer(giver, "c0", 1)
    :find_transfer => _ = ranking.find_transfer(item, 1, giver, "c0")
    :find_transfer_in_fives => _ = ranking.find_transfer(item, 1, giver, "c0", step: 5)
    :transfers => _ = ranking.transfers(item, 1)
    :smallest_transfer => _ = ranking.smallest_transfer(item, 1)
    :transfer_rank_map => _ = ranking.transfer_rank_map(item, giver, "c0")
    :transfer_winner_range => _ = ranking.transfer_winner_range(giver, "c0")
  }
}

fn Call.time(self, ranking: Ranking, repeats: Int) -> Duration {
  item = ranking.standings()[ranking.items.size / 2].item
  start = Clock.monotonic()
  for _ in 0..repeats { @make(ranking, item) }
  Clock.monotonic() - start
}

fn Call.keeps_pace(self, small: Ranking, large: Ranking) -> Bool {
  for _ in 0..tries {
    (many, one) = (@time(small, scale), @time(large, 1))
    Console.print("  {@name}: {many.ms()} ms for {scale} small, and {one.ms()} ms for the large")
    if one <= many * allowed_slowdown + allowed_delay { return true }
  }

  false
}

fn main() -> u8 {
  var too_slow = List<Text>()
  for shape in Shape.all {
    Console.print(shape.name)
    (small, large) = (shape.ranking(small_size), shape.ranking(small_size * scale))
    for call in Call.all {
      // There may be a crossing for each pair of items.
      if call is :crossings and shape is :many_items { continue }

      // These try each pair of criteria.
      if call is :transfers | :smallest_transfer and shape is not :many_items { continue }
      if not call.keeps_pace(small, large) { too_slow.push("{call.name} with {shape.name}") }
    }
  }

  if too_slow.is_empty() { return 0 }
  Console.print("too slow: {too_slow.join(", ")}")
  1
}
