// Rankings that several tests use.
import whyrank { Allowed, Criterion, Item, Ranking, Ties }

// The scores are Harbor 25, Garden 21, Loft 14 and Cellar 5.
pub fn flats() -> Ranking {
  criteria = [
    Criterion { name: "space", weight: 3, allowed_attributes: :locked },
    Criterion {
      name: "light",
      weight: 2,
      allowed_weights: :at_most(5),
      allowed_attributes: :between(0, 10),
    },
    Criterion {
      name: "rent",
      weight: 1,
      better: :lower,
      allowed_weights: :locked,
      allowed_attributes: :at_least(1),
    },
  ]

  items = [
    Item { name: "Loft", attributes: [2, 9, 10] },
    Item { name: "Harbor", attributes: [8, 5, 9] },
    Item { name: "Cellar", attributes: [4, 1, 9] },
    Item { name: "Garden", attributes: [5, 6, 6], locked: ["rent"] },
  ]

  Ranking.new(criteria, items)
}

// Has the criteria x and y, and items that are called a, b, c and so on. `y` is the limits on that
// weight.
pub fn plane(
  weights: (Int, Int),
  points: [(Int, Int)],
  ties: Ties = :listed_first,
  y: Allowed = :free,
) -> Ranking {
  criteria = [
    Criterion { name: "x", weight: weights.0 },
    Criterion { name: "y", weight: weights.1, allowed_weights: y },
  ]
  items = List.filled_by(points.size, at => Item {
    name: "abcdefgh"[at..at + 1],
    attributes: [points[at].0, points[at].1],
  })

  Ranking.new(criteria, items, ties)
}

// The scores are a 7700, b 7250 and c 7000. `price` and `quality` are the limits on those weights.
pub fn tender(
  price: Allowed = :free,
  quality: Allowed = :free,
  ties: Ties = :listed_first,
) -> Ranking {
  criteria = [
    Criterion { name: "price", weight: 50, allowed_weights: price },
    Criterion { name: "quality", weight: 30, allowed_weights: quality },
    Criterion { name: "service", weight: 20 },
  ]

  items = [
    Item { name: "a", attributes: [90, 60, 70] },
    Item { name: "b", attributes: [70, 85, 60] },
    Item { name: "c", attributes: [60, 70, 95] },
  ]

  Ranking.new(criteria, items, ties)
}

// Item a is dearer than b, and better. With a `quality_weight` of 0, only price counts.
pub fn shop(quality_weight: Int, ties: Ties = :listed_first) -> Ranking {
  criteria = [
    Criterion { name: "price", weight: 2, better: :lower },
    Criterion { name: "quality", weight: quality_weight },
  ]

  items = [Item { name: "a", attributes: [700, 9] }, Item { name: "b", attributes: [500, 5] }]
  Ranking.new(criteria, items, ties)
}
