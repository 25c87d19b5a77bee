// A weight can't be set to 0 while every other weight is 0.
import whyrank { Allowed, Criterion, Item, Ranking, Ties }
import ./answers { standings_of }
import ./samples { plane, shop }
import ./worlds { World }

// Item a trails on the only criterion, and would win the tie if its weight were 0.
fn one_criterion(allowed_weights: Allowed) -> Ranking {
  x = Criterion { name: "x", weight: 1, allowed_weights, allowed_attributes: :locked }
  Ranking.new([x], [Item { name: "a", attributes: [1] }, Item { name: "b", attributes: [9] }])
}

test "a useful change is suggested, and not switching off the last weight" {
  ranking = shop(0, each(:listed_first, :share_better))
  expect ranking.adjustments("a", 1).map(each => "{each}") == [
    "raise the weight of quality from 0 to 100, to be number 1",
    "lower a's price from 700 to 500, to be number 1",
    "the weight of price: no allowed value works",
    "a's quality: no allowed value works",
  ]

  expect "{ranking.smallest_change("a", 1)}"
    == "raise the weight of quality from 0 to 100, to be number 1"
}

test "the last weight may be lowered, but not to 0" {
  ranking = shop(0, each(Ties.all))
  expect ranking.with_value(:weight("price"), 0) fails :not_allowed(:weight("price"), 0)
  expect ranking.with_value(:weight("price"), 0) fails problem
    and "{problem}" == "the weight of price isn't allowed to be 0"
  expect standings_of(ranking.with_value(:weight("price"), 1)) == ["1 b -500", "2 a -700"]
}

test "the last weight's map, crossings and winner's range still begin at 0" {
  expect shop(0).rank_map("a", "price").map(each => "{each}")
    == ["number 1 if the weight is exactly 0", "number 2 if the weight is above 0"]
  expect shop(0).crossings("price").map(each => "{each}") == ["b passes a at 0"]
  expect shop(0, :share_better).winner_range("price").map(range => "{range}")
    == "b wins if the weight is at least 0"
}

test "a weight may go to 0 while another is above 0" {
  expect "{shop(1).smallest_change("a", 1)}"
    == "lower the weight of price from 2 to 0, to be number 1"
  expect standings_of(shop(1).with_value(:weight("price"), 0)) == ["1 a 9", "2 b 5"]
}

test "which weight is the last follows each change" {
  by_quality = shop(0).with_value(:weight("quality"), 1).with_value(:weight("price"), 0)
  expect by_quality.with_value(:weight("quality"), 0) fails :not_allowed(:weight("quality"), 0)
  expect by_quality.with_value(:weight("price"), 0) succeeds
}

test "an item isn't told to share first place by making every item tie" {
  items = [Item { name: "b", attributes: [9] }, Item { name: "a", attributes: [1] }]
  ranking = Ranking.new([Criterion { name: "x", weight: 1 }], items, :share_better)
  expect "{ranking.smallest_change("a", 1)}" == "raise a's x from 1 to 9, to be number 1"
}

test "a last weight that only works at 0 is impossible, even if its limits admit nothing else" {
  ranking = one_criterion(
    each(:free, :at_least(0), :at_most(0), :at_most(5), :between(0, 0), :between(0, 5))
  )
  expect ranking.adjust("a", 1, :weight("x")) is :impossible
  expect ranking.smallest_change("a", 1) is :impossible
  expect ranking.with_value(:weight("x"), 0) fails :not_allowed(:weight("x"), 0)
}

test "the last weight is still held to its own limits" {
  ranking = one_criterion(each(:at_most(0), :between(0, 0), :at_least(2)))
  expect ranking.with_value(:weight("x"), 1) fails :not_allowed(:weight("x"), 1)
}

test "a last weight that the caller locked is still called locked" {
  expect one_criterion(:locked).smallest_change("a", 1) is :locked
  expect one_criterion(:locked).with_value(:weight("x"), 0) fails :locked(:weight("x"))
}

test "a ranking may start with every weight at 0, but none can then be set to 0" {
  ranking = plane((0, 0), [(1, 5), (9, 5)])
  expect ranking.position("b") == 2
  expect "{ranking.smallest_change("b", 1)}" == "raise the weight of x from 0 to 1, to be number 1"
  expect ranking.with_value(:weight("x"), 0) fails :not_allowed(:weight("x"), 0)
  expect ranking.with_value(:attribute("b", "x"), 0) succeeds
}

test "with one weight left, each answer is the model's, and keeps a weight above 0" (
  world: World,
  pick: u8,
) {
  var model = world.model()
  for column in 0..model.criteria.size {
    edit criterion = model.criteria[column]
    criterion.weight = if column == pick % 3 { criterion.weight + 1 } else { 0 }
  }

  ranking = model.ranking()
  for at, item in model.items {
    for cell in model.cells().filter(cell => cell.owner is none) {
      outcome = ranking.adjust(item.name, 1, model.setting(cell))
      expect outcome == model.adjust(at, 1, cell)
      if outcome is :change(change) {
        expect ranking.with_value(change.setting, change.to).criteria.any(each => each.weight > 0)
      }
    }
  }
}
