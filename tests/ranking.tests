import whyrank { Criterion, Item, Ranking }
import ./answers { standings_of }
import ./samples { flats, plane }
import ./worlds { World }

test "the highest score is first" {
  expect standings_of(flats()) == ["1 Harbor 25", "2 Garden 21", "3 Loft 14", "4 Cellar 5"]
  expect flats().position("Loft") == 3
}

test "each rule for ties gives its own positions" {
  points = [(0, 0), (2, 1), (1, 2), (5, 5)]
  expect standings_of(plane((1, 1), points, :listed_first)) == ["1 d 10", "2 b 3", "3 c 3", "4 a 0"]
  expect standings_of(plane((1, 1), points, :share_better)) == ["1 d 10", "2 b 3", "2 c 3", "4 a 0"]
  expect standings_of(plane((1, 1), points, :share_worse)) == ["1 d 10", "3 b 3", "3 c 3", "4 a 0"]
}

test "scores beyond 128 bits are exact" {
  criteria =
    ["x", "y", "z"].map(name => Criterion { name, weight: Int.max_value(), better: :lower })
  least = Int.min_value()
  items = [
    Item { name: "a", attributes: [least, least, least + 1] },
    Item { name: "b", attributes: [least, least, least] },
  ]

  expect standings_of(Ranking.new(criteria, items)) == [
    "1 b 255211775190703847569860839463261831168",
    "2 a 255211775190703847560637467426407055361",
  ]
}

test "a ranking may have no items" { expect plane((1, 1), []).standings().is_empty() }

test "input with no clear meaning is refused" {
  x = Criterion { name: "x", weight: 1 }
  a = Item { name: "a", attributes: [1] }
  expect Ranking.new([], []) fails :no_criteria
  expect Ranking.new([x, x], []) fails :repeated_criterion("x")
  expect Ranking.new([x], [a, a]) fails :repeated_item("a")
  expect Ranking.new([Criterion { ..x, weight: -1 }], [a]) fails :negative_weight("x")
  expect Ranking.new([x], [Item { ..a, attributes: [] }]) fails :wrong_attribute_count("a")
  expect Ranking.new([x], [Item { ..a, attributes: [1, 2] }]) fails :wrong_attribute_count("a")
  expect flats().position("Castle") fails :unknown_item("Castle")
}

test "positions and standings agree with the model" (world: World) {
  model = world.model()
  ranking = model.ranking()
  for at, item in model.items { expect ranking.position(item.name) == model.position(at) }

  order = List.filled_by(model.items.size, at => at).sorted_by(at => (-model.score(at), at))
  expect standings_of(ranking) == order.map(at => {
    "{model.position(at)} {model.items[at].name} {model.score(at)}"
  })
}
