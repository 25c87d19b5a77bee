import whyrank { Fraction, Ranking, Ties }
import ./model { Model, parts }
import ./samples { flats, plane }
import ./worlds { World, last_crossing }

fn map_of(ranking: Ranking, item: Str, criterion: Str) -> List<Text> {
  ranking.rank_map(item, criterion).map(stretch => "{stretch}")
}

fn winner_of(ranking: Ranking, criterion: Str) -> Text? {
  ranking.winner_range(criterion).map(range => "{range}")
}

test "a rank map gives each crossing to the side that wins the tie" {
  expect map_of(flats(), "Garden", "light") == [
    "number 2 if the weight is at least 0 and below 13/3",
    "number 3 if the weight is at least 13/3 and at most 6",
    "number 2 if the weight is above 6",
  ]
}

test "a position can hold at a single weight" {
  points = [(0, 2), (2, 1), (4, 0)]
  expect map_of(plane((1, 1), points, :share_better), "b", "x") == [
    "number 2 if the weight is at least 0 and below 1/2",
    "number 1 if the weight is exactly 1/2",
    "number 2 if the weight is above 1/2",
  ]

  expect map_of(plane((1, 1), points), "b", "x") == ["number 2 if the weight is at least 0"]
}

test "a map may show a first place that no whole weight reaches" {
  ranking = plane((1, 1), [(0, 23), (10, 0), (20, -27)])
  expect map_of(ranking, "b", "x") == [
    "number 2 if the weight is at least 0 and at most 23/10",
    "number 1 if the weight is above 23/10 and at most 27/10",
    "number 2 if the weight is above 27/10",
  ]

  expect "{ranking.adjust("b", 1, :weight("x"))}" == "no allowed value works"
}

test "the winner holds until a rival reaches it" {
  expect winner_of(flats(), "space") == "Harbor wins if the weight is at least 5/3"
  expect winner_of(flats(), "light") == "Harbor wins if the weight is at least 0 and below 19/4"
}

test "with a tie at the top, the rule for ties says who the winner is" {
  points = [(1, 0), (0, 1)]
  expect winner_of(plane((1, 1), points, :listed_first), "x")
    == "a wins if the weight is at least 1"
  expect winner_of(plane((1, 1), points, :share_better), "x")
    == "a wins if the weight is at least 1"
  expect winner_of(plane((1, 1), points, :share_worse), "x") is none
}

test "with no items there's no winner, but a criterion still has to be listed" {
  expect winner_of(plane((1, 1), []), "x") is none
  expect plane((1, 1), []).winner_range("z") fails :unknown_criterion("z")
  expect flats().rank_map("Castle", "rent") fails :unknown_item("Castle")
}

// Two slopes differ by at most 6, so every crossing is a multiple of 1/60. These are all the
// multiples at which any two items tie, and the weights just before and after them.
fn weights_to_try(model: Model, column: Int) -> List<Fraction> {
  (at_zero, at_one) = (model.reweighted(column, 0, 1), model.reweighted(column, 1, 1))
  var tops = Set.of([0, 1, 120 * (last_crossing + 1)])
  for a in 0..model.items.size {
    for b in 0..a {
      gap = at_zero.score(a) - at_zero.score(b)
      rate = gap - (at_one.score(a) - at_one.score(b))
      if rate != 0 {
        tops.extend([-1, 0, 1].map(offset => 120 * gap / rate + offset))
      }
    }
  }

  tops.filter(top => top >= 0).map(top => Fraction(top, 120))
}

fn check_against_model(model: Model, column: Int) {
  ranking = model.ranking()
  criterion = model.criteria[column].name
  maps = model.items.map(item => ranking.rank_map(item.name, criterion))
  for map in maps {
    for at in 1..map.size { expect map[at - 1].position != map[at].position }
  }

  winner = List.filled_by(model.items.size, at => model.position(at)).find(1)
  range = ranking.winner_range(criterion)
  expect range?.winner == winner.map(at => model.items[at].name)

  for weight in weights_to_try(model, column) {
    (top, bottom) = parts(weight)
    there = model.reweighted(column, top, bottom)
    for at, map in maps {
      found = map.filter(stretch => stretch.weights.has(weight))
      expect found.map(stretch => stretch.position) == [there.position(at)]
    }

    if winner is some(at) {
      expect range?.weights.has(weight) == (there.position(at) == 1)
    }
  }
}

test "rank maps and winners' ranges agree with the model" (world: World) {
  for column in 0..3 { check_against_model(world.model(), column) }
}

test "they agree for every three items on a small grid" {
  grid = List.filled_by(9, at => (at / 3, at % 3))
  ties = each(Ties.all)
  first = grid[each(0..9)]
  for second in grid {
    for third in grid {
      ranking = plane((1, 1), [first, second, third], ties)
      check_against_model(Model { criteria: ranking.criteria, items: ranking.items, ties }, 0)
    }
  }
}
