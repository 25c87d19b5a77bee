// Asking for transfers in round numbers. find_transfer.tests checks steps against a model.
import whyrank { Criterion, Item, Ranking }
import ./answers { points_for, standings_of }
import ./samples { plane, tender }

test "the points are rounded up to a multiple of the step" {
  expect "{tender().find_transfer("b", 1, "price", "quality", step: 5)}"
    == "move 15 from price (50 to 35) to quality (30 to 45), to be number 1"
  expect points_for(tender(), "price", "quality", 1) == 11
}

test "points that are already a multiple stay as they are" {
  expect points_for(tender(ties: :share_better), "price", "quality", each(1, 5, 10)) == 10
}

test "the weights needn't be multiples of the step" {
  criteria = [
    Criterion { name: "price", weight: 48 },
    Criterion { name: "quality", weight: 33 },
    Criterion { name: "service", weight: 19 },
  ]

  ranking = Ranking.new(criteria, tender().items)
  expect "{ranking.find_transfer("b", 1, "price", "quality", step: 5)}"
    == "move 10 from price (48 to 38) to quality (33 to 43), to be number 1"
}

test "rounding never breaks a limit, or takes more than the giver has" {
  expect points_for(tender(quality: :at_most(44)), "price", "quality", 5) is none
  expect points_for(tender(price: :at_least(36)), "price", "quality", 5) is none
  expect points_for(tender(:at_least(35), :at_most(45)), "price", "quality", 5) == 15
  expect points_for(tender(quality: :at_least(46)), "price", "quality", 5) == 20
  expect points_for(tender(), "service", "quality", 20) == 20
  expect points_for(tender(), "service", "quality", 21) is none
}

test "a giver that's above its limit gives enough to end within it" {
  ranking = tender(price: :at_most(32))
  expect "{ranking.find_transfer("b", 1, "price", "quality")}"
    == "move 18 from price (50 to 32) to quality (30 to 48), to be number 1"
  expect "{ranking.find_transfer("b", 1, "price", "quality", step: 5)}"
    == "move 20 from price (50 to 30) to quality (30 to 50), to be number 1"
  expect ranking.with_transfer("price", "quality", 15) fails problem
    and "{problem}" == "the weight of price isn't allowed to be 35"
}

test "a step can make a transfer impossible, though another amount works" {
  ranking = tender(quality: :at_most(42))
  expect "{ranking.smallest_transfer("b", 1, step: 5)}" == "no allowed transfer works"
  expect "{ranking.smallest_transfer("b", 1)}"
    == "move 11 from price (50 to 39) to quality (30 to 41), to be number 1"
}

test "a multiple that would let another rival past isn't suggested" {
  // b is first from 11 points to 13. Then c is.
  ranking = plane((40, 0), [(10, -30), (0, 0), (-13, 27)])
  expect points_for(ranking, "x", "y", 4) == 12
  expect points_for(ranking, "x", "y", 5) is none
}

test "if the next multiple doesn't work, a later one is found" {
  // b is second from 11 points to 13, and again from 22, where it passes d.
  ranking = plane((40, 0), [(10, -30), (0, 0), (-13, 27), (22, -18)])
  expect "{ranking.find_transfer("b", 2, "x", "y")}"
    == "move 11 from x (40 to 29) to y (0 to 11), to be number 2"
  expect "{ranking.find_transfer("b", 2, "x", "y", step: 5)}"
    == "move 25 from x (40 to 15) to y (0 to 25), to be number 2"
}

test "the position is the one that the rounded points reach" {
  expect "{tender().find_transfer("c", 2, "price", "service", step: 15)}"
    == "move 15 from price (50 to 35) to service (20 to 35), to be number 1"
}

test "a step may be as large as an Int, and so may the number of steps" {
  (least, most) = (Int.min_value(), Int.max_value())
  marks = [(most, least), (least, most)]
  expect points_for(plane((most, 0), marks), "x", "y", 3) == (1 << 62) + 2
  expect points_for(plane((most, 0), marks), "x", "y", most) == most
  expect points_for(plane((most, 1), marks), "x", "y", most) is none

  // This takes every point, and the next even number isn't an Int.
  expect points_for(plane((most, 0), [(most, 0), (least, 1)]), "x", "y", 2) is none
}

test "the smallest transfer is rounded too, and can be made" {
  expect "{tender().smallest_transfer("b", 1, step: 5)}"
    == "move 15 from price (50 to 35) to quality (30 to 45), to be number 1"
  expect standings_of(tender().with_transfer("price", "quality", 15))
    == ["1 b 7475", "2 a 7250", "3 c 7150"]

  expect tender().smallest_transfer("b", 1) is :transfer(found) and found.points == 11
  expect tender().smallest_transfer("b", 1, step: 1) == tender().smallest_transfer("b", 1)
}

test "the list has the rounded points" {
  expect tender().transfers("b", 1, step: 4).map(option => "{option}") == [
    "move 12 from price (50 to 38) to quality (30 to 42), to be number 1",
    "move 16 from service (20 to 4) to quality (30 to 46), to be number 1",
    "price to service: no allowed transfer works",
    "quality to price: no allowed transfer works",
    "quality to service: no allowed transfer works",
    "service to price: no allowed transfer works",
  ]

  expect tender().transfers("c", 2, step: 10).map(option => "{option}") == [
    "move 10 from price (50 to 40) to service (20 to 30), to be number 2",
    "move 10 from quality (30 to 20) to service (20 to 30), to be number 2",
    "move 20 from price (50 to 30) to quality (30 to 50), to be number 2",
    "quality to price: no allowed transfer works",
    "service to price: no allowed transfer works",
    "service to quality: no allowed transfer works",
  ]
}

test "transfers that round to the same points go by the giver's place" {
  items = tender().items.map(item => Item { ..item, attributes: item.attributes.reversed() })
  ranking = Ranking.new(tender().criteria.reversed(), items)
  expect "{ranking.smallest_transfer("b", 1)}"
    == "move 11 from price (50 to 39) to quality (30 to 41), to be number 1"
  expect points_for(ranking, "price", "quality", 5) == 15
  expect "{ranking.smallest_transfer("b", 1, step: 5)}"
    == "move 15 from service (20 to 5) to quality (30 to 45), to be number 1"
}

test "being already there, or locked, doesn't depend on the step" {
  (ranking, step) = (tender(quality: :locked), each(5, 1000))
  expect ranking.find_transfer("a", 1, "price", "quality", step) is :already_there
  expect ranking.find_transfer("b", 1, "price", "quality", step) is :locked
  expect tender().transfers("a", 1, step).map(option => option.outcome is :already_there)
    == List.filled(6, true)
  expect tender().smallest_transfer("a", 1, step) is :already_there
  expect tender(:locked, :locked).smallest_transfer("b", 1, step) is :locked
}

test "a step below 1 is refused, even for an item that's already there" {
  (item, step) = (each("a", "b"), each(0, -5))
  expect tender().find_transfer(item, 1, "price", "quality", step) fails :step_too_small(given)
    and given == step
  expect tender().transfers(item, 1, step) fails :step_too_small(given) and given == step
  expect tender().smallest_transfer(item, 1, step) fails :step_too_small(given) and given == step
}

test "a step below 1 is refused, even with no giver and taker to try" {
  ranking = Ranking.new(
    [Criterion { name: "x", weight: 5 }],
    [Item { name: "a", attributes: [9] }, Item { name: "b", attributes: [1] }],
  )

  item = each("a", "b")
  expect ranking.transfers(item, 1, 0) fails :step_too_small(0)
  expect ranking.smallest_transfer(item, 1, 0) fails :step_too_small(0)
}

test "every other refusal comes before the step's" {
  (ranking, item) = (tender(), each("a", "b"))
  expect ranking.find_transfer("z", 1, "price", "quality", 0) fails :unknown_item("z")
  expect ranking.find_transfer(item, 1, "price", "size", 0) fails :unknown_criterion("size")
  expect ranking.find_transfer(item, 1, "price", "price", 0) fails :same_criterion("price")
  expect ranking.find_transfer(item, 0, "price", "quality", 0) fails :no_such_position(0)
  expect ranking.transfers("z", 0, 0) fails :unknown_item("z")
  expect ranking.transfers(item, 0, 0) fails :no_such_position(0)
  expect ranking.smallest_transfer("z", 0, 0) fails :unknown_item("z")
  expect ranking.smallest_transfer(item, 0, 0) fails :no_such_position(0)
}
