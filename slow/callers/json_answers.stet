// A caller that sends answers as JSON, alone and in a type of its own, and reads them back.
import json { Json }
import whyrank { Criterion, Crossing, Explanation, Item, Outcome, Ranking, TransferOutcome }

data Report is Json { explanation: Explanation, change: Outcome, transfer: TransferOutcome }

fn reads_back<T: Json + Equal + Owned>(answer: T) -> Bool {
  json.decode<T>(json.encode(answer)) == answer
}

fn main() {
  criteria = [
    Criterion {
      name: "space",
      weight: 3,
      allowed_weights: :at_least(1),
      allowed_attributes: :locked,
    },
    Criterion { name: "light", weight: 2, allowed_attributes: :locked },
    Criterion { name: "rent", weight: 1, better: :lower, allowed_attributes: :at_least(1) },
  ]

  items = [
    Item { name: "Loft", attributes: [2, 9, 10] },
    Item { name: "Harbor", attributes: [8, 5, 9] },
    Item { name: "Garden", attributes: [5, 6, 6] },
  ]

  ranking = Ranking.new(criteria, items)
  report = Report {
    explanation: ranking.explain("Loft"),
    change: ranking.smallest_change("Loft", 1),
    transfer: ranking.smallest_transfer("Loft", 1),
  }

  damaged = `{"weight":{"numerator":"13","denominator":"0"},"rising":"Loft","falling":"Garden"}`
  _ = json.decode<Crossing>(damaged) catch e { Console.print("{e}") }

  results = [
    reads_back(ranking.explain("Loft")),
    reads_back(ranking.rank_map("Loft", "light")),
    reads_back(ranking.crossings("light")),
    reads_back(ranking.winner_range("light")),
    reads_back(ranking.adjustments("Loft", 1)),
    reads_back(ranking.transfers("Loft", 1)),
    reads_back(report),
  ]

  Console.print("{results.count(is_equal => is_equal)} of {results.size} read back equal")
}
