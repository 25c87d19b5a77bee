// Checks that a call's time grows about as fast as its ranking does. One call on a large ranking is
// compared with many on a small one, so the machine's speed doesn't matter.
import random
import whyrank { Criterion, Item, Ranking }

const small_size = 1000
const scale = 64

// If time grew with the square of the size, the large call would be `scale` times slower than all
// the small ones together. These leave room for a logarithm, the cache and a busy machine.
const allowed_slowdown = 8
const allowed_delay = 200ms
const tries = 3

type Call = new | smallest_change

fn random_ranking(size: Size) -> Ranking {
  var rng = random.new(7)
  criteria = List.filled_by(size, at => Criterion { name: "c{at}", weight: 1 + rng.below(100) })
  items = List.filled_by(3, at => Item {
    name: "i{at}",
    attributes: criteria.map(_ => rng.below(100)),
    locked: criteria.map(criterion => criterion.name),
  })

  Ranking.new(criteria, items)
}

fn Call.make(self, ranking: Ranking, item: Str) {
  match self {
    :new => _ = Ranking.new(ranking.criteria, ranking.items)
    :smallest_change => _ = ranking.smallest_change(item, 1)
  }
}

fn Call.time(self, ranking: Ranking, repeats: Int) -> Duration {
  item = ranking.standings()[ranking.items.size / 2].item
  start = Clock.monotonic()
  for _ in 0..repeats { @make(ranking, item) }
  Clock.monotonic() - start
}

fn Call.keeps_pace(self, small: Ranking, large: Ranking) -> Bool {
  for _ in 0..tries {
    (many, one) = (@time(small, scale), @time(large, 1))
    Console.print("  {@name}: {many.ms()} ms for {scale} small, and {one.ms()} ms for the large")
    if one <= many * allowed_slowdown + allowed_delay { return true }
  }

  false
}

fn main() {
  (small, large) = (random_ranking(small_size), random_ranking(small_size * scale))
  var too_slow = List<Text>()
  for call in Call.all {
    if not call.keeps_pace(small, large) { too_slow.push(call.name) }
  }

  if not too_slow.is_empty() { panic("too slow: {too_slow.join(", ")}") }
}
