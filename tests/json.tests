import big { Integer }
import json { Json }
import whyrank { Crossing }
import ./samples { flats, plane }

fn check_round_trip<T: Json + Equal + Owned>(answer: T) {
  expect json.decode<T>(json.encode(answer)) == answer
}

test "the answers about Loft read back equal" {
  ranking = flats()
  check_round_trip(ranking.explain("Loft"))
  check_round_trip(ranking.rank_map("Loft", "light"))
  check_round_trip(ranking.crossings("light"))
  check_round_trip(ranking.winner_range("light"))
  check_round_trip(ranking.adjustments("Loft", 1))
  check_round_trip(ranking.transfers("Loft", 1))
}

test "numbers that are too large for an Int or a float are written exactly" {
  large = 10.pow(18)
  ranking = plane((large, 1), [(large, 0), (0, 3)])
  [crossing] = ranking.crossings("y") else panic("there's one crossing")
  expect json.encode(crossing.weight)
    == `{"numerator":"1000000000000000000000000000000000000","denominator":"3"}`
  check_round_trip(crossing)

  explanation = ranking.explain("b")
  expect explanation.ahead[0].margin == Integer.from_int(10).pow(36).sub_int(3)
  check_round_trip(explanation)
}

test "a crossing whose denominator is 0 is bad input" {
  large = 10.pow(18)
  written = json.encode(plane((large, 1), [(large, 0), (0, 3)]).crossings("y")[0])
  damaged = written.replace(`"denominator":"3"`, `"denominator":"0"`)
  expect json.decode<Crossing>(damaged) fails json.Error { path: "weight", .. }
}
