// A caller whose claim rests on the promise about the smallest transfer.
import whyrank { Criterion, Item, Ranking }

fn lifted(ranking: Ranking, item: Str) -> Int? {
  claim if succeeds and result is some(position) { position <= 1 }

  :transfer(found) = ranking.smallest_transfer(item, 1, step: 5) else return none
  proof whyrank.the_smallest_transfer_works(ranking, item, 1, 5)
  ranking.with_transfer(found.giver.criterion, found.taker.criterion, found.points).position(item)
}

fn main() {
  criteria = [Criterion { name: "x", weight: 8 }, Criterion { name: "y", weight: 2 }]
  items = [Item { name: "a", attributes: [10, 0] }, Item { name: "b", attributes: [5, 5] }]
  Console.print("{lifted(Ranking.new(criteria, items), "b") else 0}")
}
