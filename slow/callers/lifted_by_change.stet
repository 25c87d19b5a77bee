// A caller whose claim rests on the promise about the smallest change.
import whyrank { Criterion, Item, Ranking }

fn lifted(ranking: Ranking, item: Str) -> Int? {
  claim if succeeds and result is some(position) { position <= 1 }

  :change(change) = ranking.smallest_change(item, 1) else return none
  proof whyrank.the_smallest_change_works(ranking, item, 1)
  ranking.with_value(change.setting, change.to).position(item)
}

fn main() {
  criteria = [Criterion { name: "x", weight: 8 }, Criterion { name: "y", weight: 2 }]
  items = [Item { name: "a", attributes: [10, 0] }, Item { name: "b", attributes: [5, 5] }]
  Console.print("{lifted(Ranking.new(criteria, items), "b") else 0}")
}
