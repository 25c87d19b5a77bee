// Five cities were ranked as places to move to, and someone's favorite came third.
import whyrank { Criterion, Item, Ranking }

fn cities() -> Ranking {
  criteria = [
    Criterion {
      name: "jobs",
      weight: 40,
      allowed_weights: :between(10, 60),
      allowed_attributes: :between(0, 100),
    },
    Criterion {
      name: "sun",
      weight: 15,
      allowed_weights: :at_most(60),
      allowed_attributes: :locked,
    },
    Criterion {
      name: "safety",
      weight: 25,
      allowed_weights: :locked,
      allowed_attributes: :between(0, 100),
    },
    Criterion { name: "cost", weight: 20, better: :lower, allowed_attributes: :at_least(0) },
  ]

  items = [
    Item { name: "Berlin", attributes: [84, 40, 70, 64] },
    Item { name: "Lisbon", attributes: [62, 88, 76, 55] },
    Item { name: "Madrid", attributes: [70, 90, 78, 54] },
    Item { name: "Naples", attributes: [45, 84, 52, 40] },
    Item { name: "Zurich", attributes: [93, 42, 92, 98] },
  ]

  Ranking.new(criteria, items)
}

fn main() {
  ranking = cities()
  for standing in ranking.standings() {
    Console.print("{standing.position}. {standing.item} ({standing.score})")
  }

  Console.print("\n{ranking.explain("Lisbon")}")

  Console.print("\nHow safe is first place?")
  for criterion in ranking.criteria {
    if ranking.winner_range(criterion.name) is some(range) {
      Console.print("  {criterion.name}: {range}")
    }
  }

  Console.print("\nAs the weight of jobs varies:")
  for crossing in ranking.crossings_of("Lisbon", "jobs") { Console.print("  {crossing}") }
  for stretch in ranking.rank_map("Lisbon", "jobs") { Console.print("  Lisbon is {stretch}") }

  Console.print("\nTo lift Lisbon into the top two:")
  for adjustment in ranking.adjustments("Lisbon", 2) { Console.print("  {adjustment}") }

  if ranking.smallest_change("Lisbon", 2) is :change(change) {
    changed = ranking.with_value(change.setting, change.to)
    Console.print("\nAfter the smallest change, Lisbon is number {changed.position("Lisbon")}.")
  }
}
