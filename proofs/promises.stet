// Why the positions that the promises speak of are those of a ranking that has really been changed.
part of whyrank

// The search predicts positions from straight lines. This shows that scoring afresh agrees.
proof fn prediction_holds(ranking: Ranking, item: Str, setting: Setting, value: Int) {
  require is_name(item), is_int(value)
  claim if ranking.with_value(setting, value) returns changed {
    (changed.item_index(item) succeeds) == (ranking.item_index(item) succeeds)
      and if ranking.item_index(item) returns at {
        changed.item_index(item) == at
          and changed.exact_position(at) == ranking.position_if(ranking.slot(setting), value, at)
      }
  }

  if ranking.with_value(setting, value) returns changed {
    slot = ranking.slot(setting)
    prove every at in 0..ranking.items.size {
      exact_score(changed.criteria, changed.items[at].attributes)
        == ranking.score_if(slot, value, at)
    } by {
      score_is_a_line(ranking, changed, slot, value, at)
    }
  }
}

proof fn score_is_a_line(ranking: Ranking, changed: Ranking, slot: Slot, value: Int, at: Int) {
  require ranking.becomes(changed, slot, value), 0 <= at < ranking.items.size
  claim exact_score(changed.criteria, changed.items[at].attributes)
    == ranking.score_if(slot, value, at)

  column = match slot {
    :weight(column) | :attribute(_, column) => column
  }

  one_term_differs(
    ranking.criteria,
    ranking.items[at].attributes,
    changed.criteria,
    changed.items[at].attributes,
    column,
  )
}

// Positions after a transfer are predicted from straight lines. This shows that scoring afresh
// agrees.
proof fn transfer_prediction_holds(
  ranking: Ranking,
  item: Str,
  giver: Str,
  taker: Str,
  points: Int,
) {
  require is_name(item), is_name(giver), is_name(taker), is_int(points)
  claim if ranking.with_transfer(giver, taker, points) returns changed {
    (changed.item_index(item) succeeds) == (ranking.item_index(item) succeeds)
      and if ranking.item_index(item) returns at {
        changed.item_index(item) == at
          and changed.exact_position(at)
            == ranking.position_after_transfer(ranking.pair(giver, taker), points, at)
      }
  }

  if ranking.with_transfer(giver, taker, points) returns changed {
    pair = ranking.pair(giver, taker)
    weight = whole(ranking.criteria[pair.taker].weight + points)
    prove every at in 0..ranking.items.size {
      exact_score(changed.criteria, changed.items[at].attributes)
        == ranking.split_score(at, pair, weight)
    } by {
      split_score_is_true(ranking, changed, pair, points, at)
    }
  }
}

proof fn split_score_is_true(ranking: Ranking, changed: Ranking, pair: Pair, points: Int, at: Int) {
  require ranking.is_pair(pair), ranking.becomes_by_transfer(changed, pair, points)
  require 0 <= at < ranking.items.size
  claim exact_score(changed.criteria, changed.items[at].attributes)
    == ranking.split_score(at, pair, whole(ranking.criteria[pair.taker].weight + points))

  attributes = ranking.items[at].attributes
  halfway = ranking.criteria.with_item_at(pair.giver, changed.criteria[pair.giver])
  one_term_differs(ranking.criteria, attributes, halfway, attributes, pair.giver)
  one_term_differs(halfway, attributes, changed.criteria, attributes, pair.taker)
}

proof fn one_term_differs(
  criteria: [Criterion],
  attributes: [Int],
  new_criteria: [Criterion],
  new_attributes: [Int],
  column: Int,
) {
  require 0 <= column < criteria.size
  require attributes.size == criteria.size,
    new_criteria.size == criteria.size,
    new_attributes.size == criteria.size
  require every at in 0..criteria.size {
    at == column
      or exact_points(criteria[at], attributes[at])
        == exact_points(new_criteria[at], new_attributes[at])
  }

  claim exact_score(new_criteria, new_attributes) - exact_score(criteria, attributes)
    == exact_points(new_criteria[column], new_attributes[column])
      - exact_points(criteria[column], attributes[column])

  // Without the lemma, this takes a longer search than a caller's release allows.
  sum_differs_at(
    range_list(0, criteria.size),
    column,
    at => exact_points(criteria[at], attributes[at]),
    at => exact_points(new_criteria[at], new_attributes[at]),
  )
}

// The claims on suggestions and those on rank maps each have their own term for a position.
proof fn whole_weights_agree(ranking: Ranking, item: Size, column: Size, weight: Int) {
  require item < ranking.items.size, column < ranking.criteria.size
  claim ranking.position_at(item, column, whole(weight))
    == ranking.position_if(:weight(column), weight, item)

  prove every at in 0..ranking.items.size {
    ranking.score_at(at, column, whole(weight)) == ranking.score_if(:weight(column), weight, at)
  }
}
