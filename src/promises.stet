// What a caller can count on, in terms of the calls that they'd make. This file is only for proofs,
// and its lemmas are in proofs/.
part of whyrank

// A proof's strings and numbers have no limits, so each promise requires those that it passes to
// code to be ones that a program could hold. Stet infers that here, but not where it's cited.
pub spec fn is_name(name: Str) -> Bool { name.size <= Size.max_items() }
pub spec fn is_int(number: Int) -> Bool { Int.min_value() <= number <= Int.max_value() }

// A suggestion can be applied, and doing so puts the item where it said.
pub proof fn a_suggestion_works(ranking: Ranking, item: Str, wanted: Int, setting: Setting) {
  require is_name(item), is_int(wanted)
  claim if ranking.adjust(item, wanted, setting) returns :change(change) {
    change.position <= wanted
      and ranking.with_value(change.setting, change.to) returns changed
      and changed.position(item) == change.position
  }

  if ranking.adjust(item, wanted, setting) returns :change(change) {
    prediction_holds(ranking, item, change.setting, change.to)
  }
}

pub proof fn the_smallest_change_works(ranking: Ranking, item: Str, wanted: Int) {
  require is_name(item), is_int(wanted)
  claim if ranking.smallest_change(item, wanted) returns :change(change) {
    change.position <= wanted
      and ranking.with_value(change.setting, change.to) returns changed
      and changed.position(item) == change.position
  }

  if ranking.smallest_change(item, wanted) returns :change(change) {
    prediction_holds(ranking, item, change.setting, change.to)
  }
}

pub proof fn each_adjustment_works(ranking: Ranking, item: Str, wanted: Int, at: Size) {
  require is_name(item), is_int(wanted)
  claim if ranking.adjustments(item, wanted) returns all
      and at < all.size
      and all[at].outcome is :change(change) {
    change.position <= wanted
      and ranking.with_value(change.setting, change.to) returns changed
      and changed.position(item) == change.position
  }

  if ranking.adjustments(item, wanted) returns all
      and at < all.size
      and all[at].outcome is :change(change) {
    prediction_holds(ranking, item, change.setting, change.to)
  }
}

// If a caller finds a value that works by themselves, then they weren't told that the setting was
// locked or impossible, and weren't told to move it further.
pub proof fn no_better_value_is_missed(
  ranking: Ranking,
  item: Str,
  wanted: Int,
  setting: Setting,
  value: Int,
) {
  require is_name(item), is_int(wanted), is_int(value)
  claim if ranking.with_value(setting, value) returns changed
      and changed.position(item) returns position
      and position <= wanted
      and ranking.adjust(item, wanted, setting) returns outcome {
    match outcome {
      :already_there => ranking.position(item) <= wanted
      :change(change) => change.distance() <= search.gap(value, change.from)
      :locked | :impossible => false
    }
  }

  prediction_holds(ranking, item, setting, value)
}

// The same, for a caller who may pick any weight or any of the item's own attributes.
pub proof fn no_smaller_change_is_missed(
  ranking: Ranking,
  item: Str,
  wanted: Int,
  setting: Setting,
  value: Int,
) {
  require is_name(item), is_int(wanted), is_int(value)
  require is_open_to(setting, item)
  claim if ranking.with_value(setting, value) returns changed
      and changed.position(item) returns position
      and position <= wanted
      and ranking.smallest_change(item, wanted) returns smallest {
    match smallest {
      :already_there => ranking.position(item) <= wanted
      :change(change) =>
        change.distance() <= search.gap(value, ranking.exact_current(ranking.slot(setting)))
      :locked | :impossible => false
    }
  }

  prediction_holds(ranking, item, setting, value)
}

// Whatever is changed, every locked number stays as it was.
pub proof fn locks_hold(ranking: Ranking, setting: Setting, value: Int) {
  require is_int(value)
  claim if ranking.with_value(setting, value) returns changed {
    every column, criterion in ranking.criteria {
      (if criterion.allowed_weights is :locked {
        changed.criteria[column].weight == criterion.weight
      })
        and every at, item in ranking.items {
          if criterion.allowed_attributes is :locked or item.locked.has(criterion.name) {
            changed.items[at].attributes[column] == item.attributes[column]
          }
        }
    }
  }
}

// No change switches off the last weight. That covers suggestions too, since `with_value` accepts
// each one.
pub proof fn a_weight_remains(ranking: Ranking, setting: Setting, value: Int) {
  require is_int(value)
  require any criterion in ranking.criteria { criterion.weight > 0 }
  claim if ranking.with_value(setting, value) returns changed {
    any criterion in changed.criteria { criterion.weight > 0 }
  }
}

// If a caller really sets a weight, the item has the position that the rank map showed there.
pub proof fn the_rank_map_comes_true(ranking: Ranking, item: Str, criterion: Text, weight: Int) {
  require is_name(item), is_name(criterion), is_int(weight)
  claim if ranking.rank_map(item, criterion) returns map
      and ranking.with_value(:weight(criterion), weight) returns changed {
    positions_at(map, whole(weight)) == [changed.position(item)]
  }

  // This follows, but a caller's proof would need a long search to find it.
  claim if ranking.rank_map(item, criterion) returns map
      and ranking.with_value(:weight(criterion), weight) returns changed {
    every stretch in map {
      if stretch.weights.covers(Fraction(weight).value()) {
        stretch.position == changed.position(item)
      }
    }
  }

  prediction_holds(ranking, item, :weight(criterion), weight)
  if ranking.item_index(item) returns at and ranking.criterion_index(criterion) returns column {
    whole_weights_agree(ranking, at, column, weight)
  }
}

// Below a crossing's weight `falling` scores more, and above it `rising` does.
pub proof fn items_trade_places(ranking: Ranking, criterion: Str, at: Size, weight: Ratio) {
  require is_name(criterion)
  claim if ranking.crossings(criterion) returns crossings and crossings.get(at) is some(crossing) {
    column = ranking.criterion_index(criterion)
    rising = ranking.score_at(ranking.item_index(crossing.rising), column, weight)
    falling = ranking.score_at(ranking.item_index(crossing.falling), column, weight)
    (rising < falling) == weight.is_below(crossing.weight.value())
      and (rising > falling) == crossing.weight.value().is_below(weight)
  }

  if ranking.crossings(criterion) returns crossings and crossings.get(at) is some(crossing) {
    column = ranking.criterion_index(criterion)
    (rising, falling) = (ranking.item_index(crossing.rising), ranking.item_index(crossing.falling))
    prove ranking.has_pair(crossings, rising, falling)
    head_start =
      ranking.score_at(falling, column, whole(0)) - ranking.score_at(rising, column, whole(0))
    rate = ranking.exact_merit(rising, column) - ranking.exact_merit(falling, column)
    a_gap_closes_once(head_start, rate, crossing.weight.value(), weight)
  }
}

// No item is said to pass one that it's above from the start. Any item that comes to be above
// another, as the weight goes from `low` to `high`, is said to pass it.
pub proof fn crossings_are_changes_of_order(
  ranking: Ranking,
  criterion: Str,
  item: Size,
  rival: Size,
  low: Ratio,
  high: Ratio,
) {
  require is_name(criterion)
  require item < ranking.items.size, rival < ranking.items.size, low.top >= 0, low.is_below(high)
  claim if ranking.crossings(criterion) returns crossings {
    column = ranking.criterion_index(criterion)
    if ranking.has_pair(crossings, item, rival) {
      not ranking.is_above_at(item, rival, column, whole(0))
    } else if ranking.is_above_at(item, rival, column, high) {
      ranking.is_above_at(item, rival, column, low)
    }
  }

  if ranking.criterion_index(criterion) returns column {
    start = ranking.score_at(item, column, whole(0)) - ranking.score_at(rival, column, whole(0))
    rate = ranking.exact_merit(item, column) - ranking.exact_merit(rival, column)
    a_lead_lasts(start, rate, whole(0), low)
    a_lead_lasts(-start, -rate, low, high)
  }
}
