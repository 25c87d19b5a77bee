// Asking which transfer would lift an item.
import whyrank { Ranking }
import ./model { World }
import ./samples { only_price_counts, plane, tender }

// Returns the points that put b first.
fn points_for(ranking: Ranking, giver: Str, taker: Str) -> Int? {
  if ranking.find_transfer("b", 1, giver, taker) is :transfer(found) { found.points } else { none }
}

test "just enough points are moved" {
  expect "{tender().find_transfer("b", 1, "price", "quality")}"
    == "move 11 from price (50 to 39) to quality (30 to 41), to be number 1"
  expect points_for(tender(), "service", "quality") == 13
}

test "being already there comes before a lock, and a lock before the impossible" {
  ranking = tender(quality: :locked)
  expect ranking.find_transfer("a", 1, "price", "quality") is :already_there
  expect ranking.find_transfer("c", 99, "price", "quality") is :already_there
  expect ranking.find_transfer("b", 1, "price", "quality") is :locked
  expect ranking.find_transfer("b", 1, "quality", "price") is :locked
  expect ranking.find_transfer("b", 1, "price", "service") is :impossible
}

test "a suggestion leaves both weights within their limits" {
  expect points_for(tender(quality: :between(45, 60)), "price", "quality") == 15
  expect points_for(tender(price: :at_most(30)), "price", "quality") == 20
  expect points_for(tender(:at_least(39), :at_most(41)), "price", "quality") == 11
  expect tender(:at_least(40), :between(45, 60)).find_transfer("b", 1, "price", "quality")
    is :impossible
}

test "drawing level is enough only for an item that wins the tie" {
  points = [(10, 0), (5, 5), (0, 10)]
  expect points_for(plane((8, 2), points, :share_better), "x", "y") == 3
  expect plane((8, 2), points, :share_worse).find_transfer("b", 1, "x", "y") is :impossible
  expect plane((8, 2), points, :listed_first).find_transfer("b", 1, "x", "y") is :impossible
}

test "nothing can move between two weights that are both 0, or both the largest Int" {
  weight = each(0, Int.max_value())
  (giver, taker) = each(("x", "y"), ("y", "x"))
  expect plane((weight, weight), [(1, 0), (0, 1)]).find_transfer("b", 1, giver, taker)
    is :impossible
}

test "a transfer may be of as many points as an Int holds" {
  (least, most) = (Int.min_value(), Int.max_value())
  expect points_for(plane((most, 0), [(most, 0), (least, 1)]), "x", "y") == most
  expect points_for(plane((most, 0), [(most, least), (least, most)]), "x", "y") == 1 << 62
  expect points_for(plane((most, most - 1), [(most, least), (least, most)]), "x", "y") == 1
}

test "a bad question is refused, even for an item that's already there" {
  (ranking, item) = (only_price_counts(), each("a", "b"))
  expect ranking.find_transfer("z", 1, "price", "quality") fails :unknown_item("z")
  expect ranking.find_transfer(item, 1, "size", "quality") fails :unknown_criterion("size")
  expect ranking.find_transfer(item, 1, "price", "size") fails :unknown_criterion("size")
  expect ranking.find_transfer(item, each(0, 1), "price", "price") fails :same_criterion("price")
  expect ranking.find_transfer(item, 0, "price", "quality") fails :no_such_position(0)
}

test "each answer is the one that trying every number of points finds" (world: World) {
  model = world.model()
  ranking = model.ranking()
  for at, item in model.items {
    for wanted in 1..=model.position(at) {
      for (giver, taker) in model.pairs() {
        (from, to) = (model.criteria[giver].name, model.criteria[taker].name)
        expect ranking.find_transfer(item.name, wanted, from, to)
          == model.find_transfer(at, wanted, giver, taker)
      }
    }
  }
}
