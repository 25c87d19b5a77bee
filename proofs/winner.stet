// Why the first stretch in which the best item has position 1 is all of the winner's range.
part of whyrank

proof fn only_the_best_can_win(ranking: Ranking, best: Int) {
  require 0 <= best < ranking.items.size
  require every item in 0..ranking.items.size { not ranking.is_listed_above(item, best) }
  claim every item in 0..ranking.items.size {
    if ranking.exact_position(item) == 1 { ranking.exact_position(best) == 1 and best <= item }
  } by {
    prove every rival in 0..ranking.items.size { not ranking.outranks(rival, item) }
  }
}

proof fn a_stretch_has_the_position(
  ranking: Ranking,
  map: [Stretch],
  item: Int,
  column: Int,
  weight: Ratio,
) {
  require ranking.maps(map, item, column, weight)
  claim (weight.top >= 0) == any stretch in map { stretch.weights.covers(weight) }
  claim every stretch in map {
    if stretch.weights.covers(weight) {
      stretch.position == ranking.position_at(item, column, weight)
    }
  }
}

proof fn the_winner_has_a_stretch(ranking: Ranking, map: [Stretch], item: Int, column: Int) {
  require 0 <= item < ranking.items.size, 0 <= column < ranking.criteria.size
  require every weight: Ratio { ranking.maps(map, item, column, weight) }
  claim any stretch in map { stretch.position == ranking.exact_position(item) }

  current = Ratio { top: ranking.criteria[column].weight, bottom: 1 }
  prove ranking.position_at(item, column, current) == ranking.exact_position(item)
}

// Returns a weight that's between two others, or equal to them if they're equal.
spec fn mediant(low: Ratio, high: Ratio) -> Ratio {
  Ratio { top: low.top + high.top, bottom: low.bottom + high.bottom }
}

// An item that's at least as good on a criterion stays level or ahead as its weight rises.
proof fn a_lead_lasts(ranking: Ranking, a: Int, b: Int, column: Int, low: Ratio, high: Ratio) {
  require not high.is_below(low)

  spec rate = ranking.exact_merit(a, column) - ranking.exact_merit(b, column)
  spec early = ranking.score_at(a, column, low) - ranking.score_at(b, column, low)
  spec late = ranking.score_at(a, column, high) - ranking.score_at(b, column, high)
  claim if rate >= 0 and early >= 0 { late >= min(early, 1) }

  if rate >= 0 {
    scaling_keeps_order(low.top * high.bottom, high.top * low.bottom, rate)
    prove late * low.bottom >= early * high.bottom
    scaling_keeps_order(late, 0, low.bottom)
  }
}

proof fn wins_in_between(
  ranking: Ranking,
  item: Int,
  column: Int,
  low: Ratio,
  middle: Ratio,
  high: Ratio,
) {
  require not middle.is_below(low), not high.is_below(middle)
  require ranking.wins_at(item, column, low), ranking.wins_at(item, column, high)
  claim ranking.position_at(item, column, middle) == 1

  prove every rival in 0..ranking.items.size {
    not ranking.outranks_at(rival, item, column, middle)
  } by {
    prove not ranking.outranks_at(rival, item, column, low)
    prove not ranking.outranks_at(rival, item, column, high)
    a_lead_lasts(ranking, item, rival, column, low, middle)
    a_lead_lasts(ranking, rival, item, column, middle, high)
  }
}

proof fn earlier_stretches_have_begun(map: [Stretch], at: Int, weight: Ratio) {
  require is_tidy(map), 0 <= at < map.size, map[at].weights.from.has_begun(weight)
  claim every earlier in 0..=at { map[earlier].weights.from.has_begun(weight) }

  if at > 0 { earlier_stretches_have_begun(map, at - 1, weight) }
}

// A weight that's in the stretch, if that has an end.
spec fn Stretch.sample(self) -> Ratio {
  mediant(@weights.from.weight.value(), (@weights.to else @weights.from).weight.value())
}

proof fn the_sample_comes_first(stretch: Stretch, next: Stretch, later: Ratio) {
  require stretch.leads_to(next), next.weights.from.has_begun(later)
  claim stretch.weights.covers(stretch.sample()) and not later.is_below(stretch.sample())

  prove stretch.weights.covers(stretch.sample())
}

// If the item won again in a later stretch, it would also win in the one just after `held`, but
// neighbors have different positions.
proof fn first_place_is_not_regained(
  ranking: Ranking,
  map: [Stretch],
  item: Int,
  column: Int,
  held: Int,
  weight: Ratio,
) {
  require is_tidy(map), every other: Ratio { ranking.maps(map, item, column, other) }
  require 0 <= held < map.size,
    map[held].position == 1,
    every at in 0..held { map[at].position != 1 }
  claim map[held].weights.covers(weight) == ranking.wins_at(item, column, weight)

  a_stretch_has_the_position(ranking, map, item, column, weight)
  if map.find_where(stretch => stretch.weights.covers(weight)) is some(at)
      and at > held
      and map[at].position == 1 {
    (low, middle) = (map[held].sample(), map[held + 1].sample())
    earlier_stretches_have_begun(map, at, weight)

    // These put `low`, `middle` and `weight` in order.
    the_sample_comes_first(map[held + 1], map[held + 2], weight)
    the_sample_comes_first(map[held], map[held + 1], middle)

    a_stretch_has_the_position(ranking, map, item, column, low)
    a_stretch_has_the_position(ranking, map, item, column, middle)
    wins_in_between(ranking, item, column, low, middle, weight)
  }
}
