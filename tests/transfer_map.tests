// A giver and taker's rank map and winner's range. wide.tests checks them against a model.
import whyrank { Allowed, Ranking }
import ./samples { plane, shop, tender }

fn map_of_b(ranking: Ranking, giver: Str, taker: Str) -> List<Text> {
  ranking.transfer_rank_map("b", giver, taker).map(stretch => "{stretch}")
}

fn winner_of(ranking: Ranking, giver: Str, taker: Str) -> Text? {
  ranking.transfer_winner_range(giver, taker).map(range => "{range}")
}

test "both are told in the taker's weight, whatever the locks and limits" {
  limits = each(Allowed.free, Allowed.locked, Allowed.between(45, 60))
  ranking = tender(limits, limits)
  expect map_of_b(ranking, "price", "quality") == [
    "number 2 if the weight is at least 0 and at most 40",
    "number 1 if the weight is above 40 and at most 80",
  ]

  expect winner_of(ranking, "price", "quality")
    == "a wins if the weight is at least 0 and at most 40"
  expect winner_of(ranking, "quality", "price")
    == "a wins if the weight is at least 40 and at most 80"
  expect map_of_b(ranking, "price", "service") == [
    "number 2 if the weight is at least 0 and at most 230/9",
    "number 3 if the weight is above 230/9 and at most 65",
    "number 2 if the weight is above 65 and at most 70",
  ]
}

test "where three items tie, the rule for ties gives the position" {
  points = [(10, 0), (5, 5), (0, 10)]
  expect map_of_b(plane((8, 2), points, :share_better), "x", "y") == [
    "number 2 if the weight is at least 0 and below 5",
    "number 1 if the weight is exactly 5",
    "number 2 if the weight is above 5 and at most 10",
  ]

  expect map_of_b(plane((8, 2), points, :share_worse), "x", "y")[1]
    == "number 3 if the weight is exactly 5"
  expect map_of_b(plane((8, 2), points), "x", "y")
    == ["number 2 if the weight is at least 0 and at most 10"]
}

test "a tie at the sum is in the map, and what follows it isn't" {
  points = [(1, 0), (0, 0)]
  expect map_of_b(plane((2, 1), points, :share_better), "x", "y")
    == ["number 2 if the weight is at least 0 and below 3", "number 1 if the weight is exactly 3"]

  expect map_of_b(plane((2, 1), points), "x", "y")
    == ["number 2 if the weight is at least 0 and at most 3"]
  expect winner_of(plane((2, 1), points, :share_worse), "x", "y")
    == "a wins if the weight is at least 0 and below 3"
}

test "the sum may be larger than an Int" {
  most = Int.max_value()
  expect map_of_b(plane((most, most), [(1, 0), (0, 1)]), "x", "y") == [
    "number 2 if the weight is at least 0 and at most 9223372036854775807",
    "number 1 if the weight is above 9223372036854775807 and at most 18446744073709551614",
  ]
}

test "if the sum is 0, they cover exactly 0" {
  ranking = plane((0, 0), [(1, 0), (0, 1)])
  expect map_of_b(ranking, "x", "y") == ["number 2 if the weight is exactly 0"]
  expect winner_of(ranking, "x", "y") == "a wins if the weight is exactly 0"
}

test "there may be no winner" {
  expect winner_of(plane((1, 1), []), "x", "y") is none
  expect winner_of(plane((1, 1), [(1, 0), (0, 1)], :share_worse), "x", "y") is none
}

test "unknown names are refused, and so is one criterion as both giver and taker" {
  ranking = shop(quality_weight: 0)
  expect ranking.transfer_rank_map("z", "price", "quality") fails :unknown_item("z")
  expect ranking.transfer_rank_map("a", "size", "quality") fails :unknown_criterion("size")
  expect ranking.transfer_rank_map("a", "price", "price") fails :same_criterion("price")
  expect ranking.transfer_winner_range("price", "size") fails :unknown_criterion("size")
  expect ranking.transfer_winner_range("price", "price") fails :same_criterion("price")
  expect plane((1, 1), []).transfer_winner_range("x", "x") fails :same_criterion("x")
}
