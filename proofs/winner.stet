// Why the first stretch in which the best item has position 1 is all of the winner's range.
part of whyrank

proof fn only_the_best_can_win(ranking: Ranking, best: Int) {
  require 0 <= best < ranking.items.size
  require every item in 0..ranking.items.size { not ranking.is_listed_above(item, best) }
  claim every item in 0..ranking.items.size {
    if ranking.exact_position(item) == 1 { ranking.exact_position(best) == 1 and best <= item }
  } by {
    prove every rival in 0..ranking.items.size { not ranking.outranks(rival, item) }
  }
}

spec fn wins_on(lines: [ScoreLine], item: Int, ties: Ties, weight: Ratio) -> Bool {
  weight.top >= 0 and position_on(lines, item, ties, weight) == 1
}

proof fn a_stretch_has_the_position(
  map: [Stretch],
  lines: [ScoreLine],
  item: Int,
  ties: Ties,
  weight: Ratio,
) {
  require maps_lines(map, lines, item, ties, weight)
  claim (weight.top >= 0) == any stretch in map { stretch.weights.covers(weight) }
  claim every stretch in map {
    if stretch.weights.covers(weight) { stretch.position == position_on(lines, item, ties, weight) }
  }
}

proof fn the_winner_has_a_stretch(map: [Stretch], lines: [ScoreLine], item: Int, ties: Ties) {
  require every weight: Ratio { maps_lines(map, lines, item, ties, weight) }
  claim every weight: Ratio {
    if wins_on(lines, item, ties, weight) {
      any stretch in map { stretch.position == 1 }
    }
  }
}

// Returns a weight that's between two others, or equal to them if they're equal.
spec fn mediant(low: Ratio, high: Ratio) -> Ratio {
  Ratio { top: low.top + high.top, bottom: low.bottom + high.bottom }
}

proof fn wins_in_between(
  lines: [ScoreLine],
  item: Int,
  ties: Ties,
  low: Ratio,
  middle: Ratio,
  high: Ratio,
) {
  require 0 <= item < lines.size, not middle.is_below(low), not high.is_below(middle)
  require wins_on(lines, item, ties, low), wins_on(lines, item, ties, high)
  claim position_on(lines, item, ties, middle) == 1

  prove every rival in 0..lines.size { not outranks_on(lines, rival, item, ties, middle) } by {
    prove not outranks_on(lines, rival, item, ties, low)
    prove not outranks_on(lines, rival, item, ties, high)
    start = lines[item].intercept.value() - lines[rival].intercept.value()
    rate = lines[item].slope - lines[rival].slope
    a_lead_lasts(start, rate, low, middle)
    a_lead_lasts(-start, -rate, middle, high)
  }
}

// A weight that's in the stretch, if that has an end.
spec fn Stretch.sample(self) -> Ratio {
  mediant(@weights.from.weight.value(), (@weights.to else @weights.from).weight.value())
}

proof fn the_sample_comes_first(stretch: Stretch, next: Stretch, later: Ratio) {
  require stretch.leads_to(next), next.weights.from.has_begun(later)
  claim stretch.weights.covers(stretch.sample()) and not later.is_below(stretch.sample())

  prove stretch.weights.covers(stretch.sample())
}

// If the item won again in a later stretch, it would also win in the one just after `held`, but
// neighbors have different positions.
proof fn first_place_is_not_regained(
  map: [Stretch],
  lines: [ScoreLine],
  item: Int,
  ties: Ties,
  held: Int,
  weight: Ratio,
) {
  require 0 <= item < lines.size
  require is_tidy(map), every other: Ratio { maps_lines(map, lines, item, ties, other) }
  require 0 <= held < map.size,
    map[held].position == 1,
    every at in 0..held { map[at].position != 1 }
  claim map[held].weights.covers(weight) == wins_on(lines, item, ties, weight)

  a_stretch_has_the_position(map, lines, item, ties, weight)
  if map.find_where(stretch => stretch.weights.covers(weight)) is some(at)
      and at > held
      and map[at].position == 1 {
    (low, middle) = (map[held].sample(), map[held + 1].sample())
    earlier_stretches_have_begun(map, at, weight)

    // These put `low`, `middle` and `weight` in order.
    the_sample_comes_first(map[held + 1], map[held + 2], weight)
    the_sample_comes_first(map[held], map[held + 1], middle)

    a_stretch_has_the_position(map, lines, item, ties, low)
    a_stretch_has_the_position(map, lines, item, ties, middle)
    wins_in_between(lines, item, ties, low, middle, weight)
  }
}
