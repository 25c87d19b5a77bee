// Asking which transfer would lift an item.
import whyrank { Allowed, Criterion, Item, Ranking }
import ./answers { points_for }
import ./samples { plane, shop, tender }
import ./worlds { Extra, World }

test "just enough points are moved" {
  expect "{tender().find_transfer("b", 1, "price", "quality")}"
    == "move 11 from price (50 to 39) to quality (30 to 41), to be number 1"
  expect points_for(tender(), "service", "quality") == 13
}

test "being already there comes before a lock, and a lock before the impossible" {
  ranking = tender(quality: :locked)
  expect ranking.find_transfer("a", 1, "price", "quality") is :already_there
  expect ranking.find_transfer("c", 99, "price", "quality") is :already_there
  expect ranking.find_transfer("b", 1, "price", "quality") is :locked
  expect ranking.find_transfer("b", 1, "quality", "price") is :locked
  expect ranking.find_transfer("b", 1, "price", "service") is :impossible
}

test "a suggestion leaves both weights within their limits" {
  expect points_for(tender(quality: :between(45, 60)), "price", "quality") == 15
  expect points_for(tender(price: :at_most(30)), "price", "quality") == 20
  expect points_for(tender(:at_least(39), :at_most(41)), "price", "quality") == 11
  expect tender(:at_least(40), :between(45, 60)).find_transfer("b", 1, "price", "quality")
    is :impossible
}

test "drawing level is enough only for an item that wins the tie" {
  points = [(10, 0), (5, 5), (0, 10)]
  expect points_for(plane((8, 2), points, :share_better), "x", "y") == 3
  expect plane((8, 2), points, :share_worse).find_transfer("b", 1, "x", "y") is :impossible
  expect plane((8, 2), points, :listed_first).find_transfer("b", 1, "x", "y") is :impossible
}

test "nothing can move between two weights that are both 0, or both the largest Int" {
  weight = each(0, Int.max_value())
  (giver, taker) = each(("x", "y"), ("y", "x"))
  expect plane((weight, weight), [(1, 0), (0, 1)]).find_transfer("b", 1, giver, taker)
    is :impossible
}

test "a transfer may be of as many points as an Int holds" {
  (least, most) = (Int.min_value(), Int.max_value())
  expect points_for(plane((most, 0), [(most, 0), (least, 1)]), "x", "y") == most
  expect points_for(plane((most, 0), [(most, least), (least, most)]), "x", "y") == 1 << 62
  expect points_for(plane((most, most - 1), [(most, least), (least, most)]), "x", "y") == 1
}

test "a bad question is refused, even for an item that's already there" {
  (ranking, item) = (shop(quality_weight: 0), each("a", "b"))
  expect ranking.find_transfer("z", 1, "price", "quality") fails :unknown_item("z")
  expect ranking.find_transfer(item, 1, "size", "quality") fails :unknown_criterion("size")
  expect ranking.find_transfer(item, 1, "price", "size") fails :unknown_criterion("size")
  expect ranking.find_transfer(item, each(0, 1), "price", "price") fails :same_criterion("price")
  expect ranking.find_transfer(item, 0, "price", "quality") fails :no_such_position(0)
}

fn list_for(ranking: Ranking, item: Str) -> List<Text> {
  ranking.transfers(item, 1).map(option => "{option}")
}

test "transfers are listed from the fewest points, and the smallest is the first" {
  expect list_for(tender(), "b") == [
    "move 11 from price (50 to 39) to quality (30 to 41), to be number 1",
    "move 13 from service (20 to 7) to quality (30 to 43), to be number 1",
    "price to service: no allowed transfer works",
    "quality to price: no allowed transfer works",
    "quality to service: no allowed transfer works",
    "service to price: no allowed transfer works",
  ]

  expect "{tender().smallest_transfer("b", 1)}"
    == "move 11 from price (50 to 39) to quality (30 to 41), to be number 1"
  expect "{tender(ties: :share_better).smallest_transfer("b", 1)}"
    == "move 10 from price (50 to 40) to quality (30 to 40), to be number 1"
}

test "every answer for the winner is that it's already there" {
  expect tender().transfers("a", 1).map(option => option.outcome is :already_there)
    == List.filled(6, true)
  expect list_for(tender(), "a")[0] == "price to quality: no transfer is needed"
  expect tender().smallest_transfer("a", 1) is :already_there
}

test "adjustments still change one weight alone" {
  expect tender()
    .adjustments("b", 1)
    .map(each => "{each}")
    .has("raise the weight of quality from 30 to 49, to be number 1")
}

test "transfers of equal points go by the giver's place" {
  from_price = "move 15 from price (50 to 35) to quality (30 to 45), to be number 1"
  from_service = "move 15 from service (20 to 5) to quality (30 to 45), to be number 1"
  expect list_for(tender(quality: :between(45, 60)), "b")[..2] == [from_price, from_service]
  expect "{tender(:at_least(40), :between(45, 60)).smallest_transfer("b", 1)}" == from_service
}

test "the locked come last, so the smallest is locked only if they all are" {
  expect list_for(tender(quality: :locked), "b") == [
    "price to service: no allowed transfer works",
    "service to price: no allowed transfer works",
    "price to quality: locked",
    "quality to price: locked",
    "quality to service: locked",
    "service to quality: locked",
  ]

  expect tender(quality: :locked).smallest_transfer("b", 1) is :impossible
  expect tender(price: :locked, quality: :locked).smallest_transfer("b", 1) is :locked
}

test "the smallest transfer may take all of the only weight above 0" {
  expect "{shop(quality_weight: 0).smallest_transfer("a", 1)}"
    == "move 2 from price (2 to 0) to quality (0 to 2), to be number 1"
}

test "with one criterion, even a locked one, there's no transfer to make" {
  ranking = Ranking.new(
    [Criterion { name: "x", weight: 5, allowed_weights: each(Allowed.free, Allowed.locked) }],
    [Item { name: "a", attributes: [9] }, Item { name: "b", attributes: [1] }],
  )

  expect ranking.transfers("a", 1).is_empty() and ranking.transfers("b", 1).is_empty()
  expect ranking.smallest_transfer("a", 1) is :already_there
  expect ranking.smallest_transfer("b", 1) is :impossible
  expect ranking.transfers("a", 0) fails :no_such_position(0)
  expect ranking.transfers("z", 1) fails :unknown_item("z")
  expect ranking.smallest_transfer("a", 0) fails :no_such_position(0)
  expect ranking.smallest_transfer("z", 1) fails :unknown_item("z")
}

test "each answer is the one that trying every multiple of the step finds" (
  world: World,
  extra: [Extra; 3],
) {
  model = each(world.model(), world.heavier_model(extra))
  ranking = model.ranking()
  for at, item in model.items {
    for wanted in 1..=model.position(at) {
      for (giver, taker) in model.pairs() {
        (from, to) = (model.criteria[giver].name, model.criteria[taker].name)
        for step in [1, 2, 3, 5] {
          expected = model.find_transfer(at, wanted, giver, taker, step)
          expect ranking.find_transfer(item.name, wanted, from, to, step) == expected
          if step == 1 {
            expect ranking.find_transfer(item.name, wanted, from, to) == expected
          }
        }
      }
    }
  }
}

test "the list and the smallest are the model's, and each transfer works" (
  world: World,
  extra: [Extra; 3],
) {
  model = each(world.model(), world.heavier_model(extra))
  step = each(1, 2, 3)
  ranking = model.ranking()
  for at, item in model.items {
    for wanted in 1..model.position(at) {
      expected = model.transfers(at, wanted, step)
      expect ranking.transfers(item.name, wanted, step) == expected
      expect ranking.smallest_transfer(item.name, wanted, step) == expected[0].outcome
      if step == 1 {
        expect ranking.transfers(item.name, wanted) == expected
        expect ranking.smallest_transfer(item.name, wanted) == expected[0].outcome
      }

      for option in expected {
        :transfer(found) = option.outcome else continue
        changed = ranking.with_transfer(option.giver, option.taker, found.points)
        expect changed.position(item.name) == found.position
      }
    }
  }
}
