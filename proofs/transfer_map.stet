// Why a giver and taker's map can be cut off at the sum of their weights.
part of whyrank

// A weight above `end` is in no stretch before the one that has `end`. Any other is in none after.
proof fn stretches_keep_to_their_side(map: [Stretch], last: Int, end: Ratio, weight: Ratio) {
  require is_tidy(map), 0 <= last < map.size, map[last].weights.covers(end)
  claim positions_at(if end.is_below(weight) { map[..last] } else { map[last + 1..] }, weight).size
    == 0

  if end.is_below(weight) {
    stays_begun(map[last].weights.from, end, weight)
    earlier_stretches_have_begun(map, last, weight)
    prove every at, stretch in map[..last] { not stretch.weights.covers(weight) } by {
      prove stretch.leads_to(map[at + 1])
    }
  } else {
    prove every at in last + 1..map.size { not map[at].weights.from.has_begun(weight) } by {
      prove map[last].leads_to(map[last + 1])
      stays_begun(map[last + 1].weights.from, weight, end)
      if map[at].weights.from.has_begun(weight) { earlier_stretches_have_begun(map, at, weight) }
    }
  }
}

// Whether `after` is `before` up to the stretch that has `end`, and differs only in where that
// ends.
spec fn is_cut(before: [Stretch], after: [Stretch], last: Int, end: Ratio) -> Bool {
  0 <= last < before.size
    and before[last].weights.covers(end)
    and after.size == last + 1
    and identical(after[..last], before[..last])
    and after[last].position == before[last].position
    and identical(after[last].weights.from, before[last].weights.from)
    and after[last].weights.to is some(to)
    and to.is_included
    and to.weight.value() == end
}

proof fn cutting_stays_tidy(before: [Stretch], after: [Stretch], last: Int, end: Ratio) {
  require is_tidy(before), is_cut(before, after, last, end)
  claim is_tidy_up_to(after, end)
}

proof fn cutting_keeps_the_rest(
  before: [Stretch],
  after: [Stretch],
  last: Int,
  end: Ratio,
  weight: Ratio,
) {
  require is_tidy(before), is_cut(before, after, last, end)
  require after[last].weights.covers(weight)
    == (before[last].weights.covers(weight) and not end.is_below(weight))
  claim positions_at(after, weight)
    == if end.is_below(weight) { [] } else { positions_at(before, weight) }

  stretches_keep_to_their_side(before, last, end, weight)

  // These two maps differ only in their last stretch.
  last_adds_its_position(before[..last + 1], weight)
  last_adds_its_position(after, weight)

  // Without the lemma, this takes a longer search than a caller's release allows.
  positions_split(before, last + 1, weight)
}
