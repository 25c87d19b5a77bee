// A caller that cites each promise in src/promises.stet, for any names and numbers, to prove a
// claim in its own words. A release proves them all, though `main` calls none.
import whyrank { Change, Fraction, Outcome, Ranking, Ratio, Setting }

fn position_after(ranking: Ranking, item: Str, change: Change) -> Int {
  ranking.with_value(change.setting, change.to).position(item)
}

pub fn after_adjusting(ranking: Ranking, item: Str, wanted: Int, setting: Setting) -> Int? {
  claim if succeeds and result is some(position) { position <= wanted }

  :change(change) = ranking.adjust(item, wanted, setting) else return none
  proof whyrank.a_suggestion_works(ranking, item, wanted, setting)
  position_after(ranking, item, change)
}

pub fn after_the_smallest(ranking: Ranking, item: Str, wanted: Int) -> Int? {
  claim if succeeds and result is some(position) { position <= wanted }

  :change(change) = ranking.smallest_change(item, wanted) else return none
  proof whyrank.the_smallest_change_works(ranking, item, wanted)
  position_after(ranking, item, change)
}

// A caller's own lemma passes on the limits that its code would meet by itself.
pub proof fn the_smallest_is_accepted(ranking: Ranking, item: Str, wanted: Int) {
  require whyrank.is_name(item), whyrank.is_int(wanted)
  claim if ranking.smallest_change(item, wanted) returns :change(change) {
    ranking.with_value(change.setting, change.to) succeeds
  }

  // The prover can do without this, but citing it is the test.
  whyrank.the_smallest_change_works(ranking, item, wanted)
}

pub fn after_a_listed_one(ranking: Ranking, item: Str, wanted: Int, at: Size) -> Int? {
  claim if succeeds and result is some(position) { position <= wanted }

  adjustments = ranking.adjustments(item, wanted)
  :change(change) = (try adjustments.get(at)).outcome else return none
  proof whyrank.each_adjustment_works(ranking, item, wanted, at)
  position_after(ranking, item, change)
}

// Asks for advice about a setting, if the guess at its value works.
pub fn improved_value(
  ranking: Ranking,
  item: Str,
  wanted: Int,
  setting: Setting,
  guess: Int,
) -> Outcome? {
  claim if succeeds and result is some(outcome) { outcome is :already_there | :change(_) }

  if ranking.with_value(setting, guess).position(item) > wanted { return none }
  proof whyrank.no_better_value_is_missed(ranking, item, wanted, setting, guess)
  ranking.adjust(item, wanted, setting)
}

// Asks for the smallest change, if the guess at one weight works.
pub fn improved_change(
  ranking: Ranking,
  item: Str,
  wanted: Int,
  column: Size,
  guess: Int,
) -> Change? {
  require column < ranking.criteria.size
  claim if succeeds and result is some(change) {
    change.distance() <= (guess - ranking.criteria[column].weight).abs()
  }

  setting = Setting.weight(ranking.criteria[column].name)
  if ranking.with_value(setting, guess).position(item) > wanted { return none }
  :change(change) = ranking.smallest_change(item, wanted) else return none
  proof whyrank.no_smaller_change_is_missed(ranking, item, wanted, setting, guess)
  change
}

pub fn changed(ranking: Ranking, setting: Setting, value: Int) -> Ranking {
  require ranking.criteria.any(criterion => criterion.weight > 0)
  claim if succeeds { result.criteria.any(criterion => criterion.weight > 0) }
  claim if succeeds {
    every at, criterion in ranking.criteria {
      if criterion.allowed_weights is :locked { result.criteria[at].weight == criterion.weight }
    }
  }

  // The prover can do without this, but citing it is the test.
  proof whyrank.a_weight_remains(ranking, setting, value)

  // The same goes for this.
  proof whyrank.locks_hold(ranking, setting, value)
  ranking.with_value(setting, value)
}

pub fn is_map_true(ranking: Ranking, item: Str, criterion: Str, weight: Int, at: Size) -> Bool {
  claim if succeeds { result }

  map = ranking.rank_map(item, criterion)
  position = ranking.with_value(:weight(criterion), weight).position(item)
  proof whyrank.the_rank_map_comes_true(ranking, item, criterion, weight)
  stretch = map.get(at) else return true
  stretch.position == position or not stretch.weights.has(Fraction(weight))
}

pub proof fn the_rising_item_leads_later(
  ranking: Ranking,
  column: Size,
  at: Size,
  rising: Size,
  falling: Size,
  weight: Ratio,
) {
  require column < ranking.criteria.size, rising < ranking.items.size, falling < ranking.items.size
  claim if ranking.crossings(ranking.criteria[column].name) returns crossings
      and crossings.get(at) is some(crossing)
      and crossing.rising == ranking.items[rising].name
      and crossing.falling == ranking.items[falling].name
      and crossing.weight.value().is_below(weight) {
    ranking.score_at(rising, column, weight) > ranking.score_at(falling, column, weight)
  }

  whyrank.items_trade_places(ranking, ranking.criteria[column].name, at, weight)
}

pub proof fn no_lead_is_lost_without_a_crossing(
  ranking: Ranking,
  column: Size,
  item: Size,
  rival: Size,
  low: Ratio,
  high: Ratio,
) {
  require column < ranking.criteria.size, item < ranking.items.size, rival < ranking.items.size
  require low.top >= 0, low.is_below(high)
  claim if ranking.crossings(ranking.criteria[column].name) returns crossings
      and crossings.is_empty()
      and ranking.score_at(item, column, low) < ranking.score_at(rival, column, low) {
    ranking.score_at(item, column, high) <= ranking.score_at(rival, column, high)
  }

  whyrank.crossings_are_changes_of_order(
    ranking,
    ranking.criteria[column].name,
    item,
    rival,
    low,
    high,
  )
}

fn main() { Console.print("proved") }
