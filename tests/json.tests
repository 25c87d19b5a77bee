import big { Integer }
import json { Json }
import whyrank { Crossing, Ranking }
import ./model { World }
import ./samples { flats, plane }
import ./wide { WideWorld }

fn check_round_trip<T: Json + Equal + Owned>(answer: T) {
  expect json.decode<T>(json.encode(answer)) == answer
}

test "the answers about Loft read back equal" {
  ranking = flats()
  check_round_trip(ranking.explain("Loft"))
  check_round_trip(ranking.rank_map("Loft", "light"))
  check_round_trip(ranking.crossings("light"))
  check_round_trip(ranking.winner_range("light"))
  check_round_trip(ranking.adjustments("Loft", 1))
  check_round_trip(ranking.transfers("Loft", 1))
}

test "numbers that are too large for an Int or a float are written exactly" {
  large = 10.pow(18)
  ranking = plane((large, 1), [(large, 0), (0, 3)])
  [crossing] = ranking.crossings("y") else panic("there's one crossing")
  expect json.encode(crossing.weight)
    == `{"numerator":"1000000000000000000000000000000000000","denominator":"3"}`
  check_round_trip(crossing)

  explanation = ranking.explain("b")
  expect explanation.ahead[0].margin == Integer.from_int(10).pow(36).sub_int(3)
  check_round_trip(explanation)
}

test "a crossing whose denominator is 0 is bad input" {
  large = 10.pow(18)
  written = json.encode(plane((large, 1), [(large, 0), (0, 3)]).crossings("y")[0])
  damaged = written.replace(`"denominator":"3"`, `"denominator":"0"`)
  expect json.decode<Crossing>(damaged) fails json.Error { path: "weight", .. }
}

fn check_answers_about(ranking: Ranking, item: Str) {
  check_round_trip(ranking.position(item))
  check_round_trip(ranking.explain(item))
  check_round_trip(ranking.leaders_over(item))
  check_round_trip(ranking.adjustments(item, 1))
  check_round_trip(ranking.smallest_change(item, 1))
  check_round_trip(ranking.transfers(item, 1))
  check_round_trip(ranking.smallest_transfer(item, 1))

  taker = ranking.criteria[0].name
  check_round_trip(ranking.crossings_of(item, taker))
  check_round_trip(ranking.rank_map(item, taker))
  check_round_trip(ranking.adjust(item, 1, :weight(taker)))
  for giver in ranking.criteria[1..] {
    check_round_trip(ranking.find_transfer(item, 1, giver.name, taker))
    check_round_trip(ranking.transfer_rank_map(item, giver.name, taker))
  }
}

fn check_every_answer(ranking: Ranking) {
  check_round_trip(ranking.standings())
  for item in ranking.items { check_answers_about(ranking, item.name) }

  taker = ranking.criteria[0].name
  check_round_trip(ranking.crossings(taker))
  check_round_trip(ranking.winner_range(taker))
  for giver in ranking.criteria[1..] {
    check_round_trip(ranking.transfer_winner_range(giver.name, taker))
  }
}

test "every answer reads back equal, with ties, locks and limits" (world: World) {
  check_every_answer(world.model().ranking())
}

test "every answer reads back equal, on numbers that span the Ints" (world: WideWorld) {
  check_every_answer(world.model().ranking())
}

test "every answer reads back equal, whatever is in the names" (name: Text) {
  var criteria = flats().criteria, items = flats().items
  criteria[0].name = "\"{name}"
  items[0].name = "\\{name}"
  check_every_answer(Ranking.new(criteria, items))
}
