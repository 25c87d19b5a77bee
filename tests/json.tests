import big { Integer }
import json { Json }
import whyrank { Crossing, Fraction, Ranking }
import ./samples { flats, plane }
import ./worlds { WideWorld, World }

fn check_round_trip<T: Json + Equal + Owned>(answer: T) {
  expect json.decode<T>(json.encode(answer)) == answer
}

test "the answers about Loft read back equal" {
  ranking = flats()
  check_round_trip(ranking.explain("Loft"))
  check_round_trip(ranking.rank_map("Loft", "light"))
  check_round_trip(ranking.crossings("light"))
  check_round_trip(ranking.winner_range("light"))
  check_round_trip(ranking.adjustments("Loft", 1))
  check_round_trip(ranking.transfers("Loft", 1))
}

test "numbers that are too large for an Int or a float are written exactly" {
  large = 10.pow(18)
  ranking = plane((large, 1), [(large, 0), (0, 3)])
  [crossing] = ranking.crossings("y") else panic("there's one crossing")
  expect json.encode(crossing.weight)
    == `{"numerator":"1000000000000000000000000000000000000","denominator":"3"}`
  check_round_trip(crossing)

  explanation = ranking.explain("b")
  expect explanation.ahead[0].margin == Integer.from_int(10).pow(36).sub_int(3)
  check_round_trip(explanation)
}

test "a crossing whose denominator is 0 is bad input" {
  large = 10.pow(18)
  written = json.encode(plane((large, 1), [(large, 0), (0, 3)]).crossings("y")[0])
  damaged = written.replace(`"denominator":"3"`, `"denominator":"0"`)
  expect json.decode<Crossing>(damaged) fails json.Error { path: "weight", .. }
}

test "a fraction that's read is put in lowest terms" {
  expect json.decode<Fraction>(`{"numerator":"6","denominator":"-4"}`) == Fraction(-3, 2)
  expect json.decode<Fraction>(`{"numerator":0,"denominator":7}`) == Fraction(0)
}

test "a fraction needs two whole numbers, and the second can't be 0" {
  text = each(
    `{"numerator":"1"}`,
    `{"numerator":"1.5","denominator":"2"}`,
    `{"numerator":1.5,"denominator":2}`,
    `{"numerator":"0","denominator":"0"}`,
    `{"numerator":"1","denominator":"-0"}`,
    `{"numerator":1,"denominator":0}`,
  )

  expect json.decode<Fraction>(text) fails json.Error { .. }
}

test "a part of more than 5,000 digits is refused, and never rounded" {
  (ten, three) = (Integer.from_int(10), Integer.from_int(3))
  check_round_trip(Fraction.from_ratio(ten.pow(4999), three))
  too_long = json.encode(Fraction.from_ratio(ten.pow(5000), three))
  expect json.decode<Fraction>(too_long) fails json.Error { .. }
}

// Other programs read these, so renaming a field or a case would break them.
test "each kind of answer is written by its parts" {
  ranking = plane((8, 2), [(10, 0), (5, 5)])
  expect json.encode(ranking.standings()[0]) == `{"item":"a","position":1,"score":"80"}`
  expect json.encode(ranking.explain("b"))
    == `{"item":"b","position":2,"score":"50",`
      + `"points":[{"criterion":"x","amount":"40"},{"criterion":"y","amount":"10"}],`
      + `"ahead":[{"name":"a","lead":"trails_on_some","margin":"30",`
      + `"gaps":[{"criterion":"x","amount":"40"},{"criterion":"y","amount":"-10"}]}],`
      + `"tied_with":[]}`
  expect json.encode(ranking.crossings("y"))
    == `[{"weight":{"numerator":"8","denominator":"1"},"rising":"b","falling":"a"}]`
  expect json.encode(ranking.rank_map("b", "y")[1])
    == `{"position":1,"weights":`
      + `{"from":{"weight":{"numerator":"8","denominator":"1"},"is_included":false}}}`
  expect json.encode(ranking.winner_range("y"))
    == `{"winner":"a","weights":`
      + `{"from":{"weight":{"numerator":"0","denominator":"1"},"is_included":true},`
      + `"to":{"weight":{"numerator":"8","denominator":"1"},"is_included":true}}}`
  expect json.encode(plane((8, 2), []).winner_range("y")) == "null"
  expect json.encode(ranking.adjustments("b", 1)[0])
    == `{"setting":{"attribute":["b","x"]},`
      + `"outcome":{"change":{"setting":{"attribute":["b","x"]},"from":5,"to":9,"position":1}}}`
  expect json.encode(ranking.adjustments("a", 1)[0])
    == `{"setting":{"weight":"x"},"outcome":"already_there"}`
  expect json.encode(ranking.transfers("b", 1))
    == `[{"giver":"x","taker":"y","outcome":`
      + `{"transfer":{"points":4,"giver":{"criterion":"x","from":8,"to":4},`
      + `"taker":{"criterion":"y","from":2,"to":6},"position":1}}},`
      + `{"giver":"y","taker":"x","outcome":"impossible"}]`
}

test "a locked transfer is written by its giver and taker" {
  transfers = plane((8, 2), [(10, 0), (5, 5)], y: :locked).transfers("b", 1)
  expect json.encode(transfers)
    == `[{"giver":"x","taker":"y","outcome":"locked"},{"giver":"y","taker":"x","outcome":"locked"}]`
  check_round_trip(transfers)
}

fn check_answers_about(ranking: Ranking, item: Str) {
  check_round_trip(ranking.position(item))
  check_round_trip(ranking.explain(item))
  check_round_trip(ranking.leaders_over(item))
  check_round_trip(ranking.adjustments(item, 1))
  check_round_trip(ranking.smallest_change(item, 1))
  check_round_trip(ranking.transfers(item, 1))
  check_round_trip(ranking.smallest_transfer(item, 1))

  taker = ranking.criteria[0].name
  check_round_trip(ranking.crossings_of(item, taker))
  check_round_trip(ranking.rank_map(item, taker))
  check_round_trip(ranking.adjust(item, 1, :weight(taker)))
  for giver in ranking.criteria[1..] {
    check_round_trip(ranking.find_transfer(item, 1, giver.name, taker))
    check_round_trip(ranking.transfer_rank_map(item, giver.name, taker))
  }
}

fn check_every_answer(ranking: Ranking) {
  check_round_trip(ranking.standings())
  for item in ranking.items { check_answers_about(ranking, item.name) }

  taker = ranking.criteria[0].name
  check_round_trip(ranking.crossings(taker))
  check_round_trip(ranking.winner_range(taker))
  for giver in ranking.criteria[1..] {
    check_round_trip(ranking.transfer_winner_range(giver.name, taker))
  }
}

test "every answer reads back equal, with ties, locks and limits" (world: World) {
  check_every_answer(world.model().ranking())
}

test "every answer reads back equal, on numbers that span the Ints" (world: WideWorld) {
  check_every_answer(world.model().ranking())
}

test "every answer reads back equal, whatever is in the names" (name: Text) {
  var criteria = flats().criteria, items = flats().items
  criteria[0].name = "\"{name}"
  items[0].name = "\\{name}"
  check_every_answer(Ranking.new(criteria, items))
}
