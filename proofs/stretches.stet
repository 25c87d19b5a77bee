// Facts about the stretches of any rank map, and why adding one changes what the map says from that
// weight on, and nowhere else.
part of whyrank

spec fn all_start_before(map: [Stretch], bound: Bound) -> Bool {
  every stretch in map { stretch.weights.from.starts_before(bound) }
}

spec fn all_start_below(map: [Stretch], weight: Ratio) -> Bool {
  every stretch in map { stretch.weights.from.weight.value().is_below(weight) }
}

spec fn is_in_last(map: [Stretch], weight: Ratio) -> Bool {
  map.last() is some(last)
    and last.weights.covers(weight)
    and positions_at(map[..map.size - 1], weight).size == 0
    and positions_at(map, weight) == [last.position]
}

// Whether `after` is `before` with its last stretch ended at `from`, and a new one added.
spec fn is_extended(before: [Stretch], after: [Stretch], from: Bound, position: Int) -> Bool {
  after.size == before.size + 1
    and after[before.size].position == position
    and identical(after[before.size].weights.from, from)
    and after[before.size].weights.to is none
    and if before.last() is some(last) {
      ended = after[before.size - 1]
      identical(after[..before.size - 1], before[..before.size - 1])
        and ended.position == last.position
        and identical(ended.weights.from, last.weights.from)
        and ended.leads_to(after[before.size])
    }
}

proof fn earlier_has_begun(earlier: Bound, later: Bound, weight: Ratio) {
  claim if earlier.starts_before(later) and later.has_begun(weight) { earlier.has_begun(weight) }
}

proof fn stays_begun(bound: Bound, low: Ratio, high: Ratio) {
  claim if bound.has_begun(low) and not high.is_below(low) { bound.has_begun(high) }
}

proof fn earlier_stretches_have_begun(map: [Stretch], at: Int, weight: Ratio) {
  require is_tidy(map), 0 <= at < map.size, map[at].weights.from.has_begun(weight)
  claim every earlier in 0..=at { map[earlier].weights.from.has_begun(weight) }

  if at > 0 { earlier_stretches_have_begun(map, at - 1, weight) }
}

proof fn positions_split(map: [Stretch], at: Int, weight: Ratio) {
  require 0 <= at <= map.size
  claim positions_at(map, weight)
    == positions_at(map[..at], weight) + positions_at(map[at..], weight)
}

proof fn last_adds_its_position(map: [Stretch], weight: Ratio) {
  require map.size > 0

  spec last = map[map.size - 1]
  claim positions_at(map, weight)
    == positions_at(map[..map.size - 1], weight)
      + if last.weights.covers(weight) { [last.position] } else { [] }
}

proof fn only_the_last_reaches(map: [Stretch], from: Bound, weight: Ratio) {
  require map.size > 0, is_tidy(map), all_start_before(map, from), from.has_begun(weight)
  claim is_in_last(map, weight)

  prove every stretch in map { stretch.weights.from.has_begun(weight) } by {
    earlier_has_begun(stretch.weights.from, from, weight)
  }

  prove every at, stretch in map[..map.size - 1] { not stretch.weights.covers(weight) } by {
    prove stretch.leads_to(map[at + 1])
  }

  last_adds_its_position(map, weight)
}

proof fn extending_stays_tidy(before: [Stretch], after: [Stretch], from: Bound, position: Int) {
  require is_tidy(before),
    all_start_before(before, from),
    is_extended(before, after, from, position)
  claim is_tidy(after) and every stretch in after { not from.starts_before(stretch.weights.from) }
}

proof fn extending_keeps_the_rest(
  before: [Stretch],
  after: [Stretch],
  from: Bound,
  position: Int,
  weight: Ratio,
) {
  require is_tidy(before),
    all_start_before(before, from),
    is_extended(before, after, from, position)
  claim positions_at(after, weight)
    == if from.has_begun(weight) { [position] } else { positions_at(before, weight) }

  last_adds_its_position(after, weight)
  if before.size > 0 {
    last_adds_its_position(before, weight)
    last_adds_its_position(after[..before.size], weight)
    if from.has_begun(weight) { only_the_last_reaches(before, from, weight) }
  }
}
