// Explains an item's place in a weighted ranking, and finds the smallest change to one weight or
// attribute that would lift it to a wanted position, or the smallest transfer between two weights.
//
// An item's score is the sum of its attributes, each multiplied by its criterion's weight. The
// highest score has position 1. Scores are big integers, so nothing overflows or is rounded.

pub module

// The numbers may be any Ints, so every sum, product and index has to be proved to fit. Each call
// also claims that it never reaches a `panic` line. Some allow "deep recursion", since `big`
// multiplies and divides long numbers by halves. Nothing here is recursive.
must only panic explicitly

part src/explain, src/settings, src/limits, src/score_lines, src/sweep, src/rank_map, src/adjust
part src/transfer, src/find_transfer, src/transfer_map
part src/promises, src/transfer_promises
part proofs/standings, proofs/score_lines, proofs/sweep, proofs/stretches, proofs/rank_map
part proofs/winner, proofs/transfer_map, proofs/promises

import big { Integer }
import json { Json }
import ./src/fraction
import ./src/search

// Any rational number. Only claims can use this.
pub type Ratio = fraction.Ratio

const least_weight = 0

pub type Fraction = fraction.Fraction

// Whether more of something is better, as with a rating, or worse, as with a price.
pub table Better | sign: Int {
  higher         | 1
  lower          | -1
}

// The values that a weight or an attribute may be changed to. Both ends are included. Even a free
// weight can't be negative.
pub type Allowed = free | locked | at_least(Int) | at_most(Int) | between(Int, Int)

// Positions depend only on the ratios between weights, so write 0.35 and 0.65 as 35 and 65.
pub data Criterion {
  name: Text,
  weight: Int,
  better: Better = :higher,
  allowed_weights: Allowed = :free,
  allowed_attributes: Allowed = :free,
}

// An item has one attribute for each criterion, in the criteria's order. `locked` names the
// criteria on which this item's attribute can't change.
pub data Item { name: Text, attributes: List<Int>, locked: List<Text> = [] }

// What happens to items with equal scores. If the middle two of four items tie, the positions are:
// - 1, 2, 3, 4 with `listed_first`, where the item that was listed earlier wins.
// - 1, 2, 2, 4 with `share_better`.
// - 1, 3, 3, 4 with `share_worse`, where an item has to beat a rival outright to pass it.
pub type Ties = listed_first | share_better | share_worse

pub type Problem =
  | no_criteria
  | repeated_criterion(Text)
  | repeated_item(Text)
  | negative_weight(Text)
  | bad_limits(Text)
  | wrong_attribute_count(Text)
  | unknown_item(Text)
  | unknown_criterion(Text)
  | no_such_position(Int)
  | locked(Setting)
  | not_allowed(Setting, Int)
  | same_criterion(Text)
  | too_few_points(Int)
  | weight_too_large(Text)
  | step_too_small(Int)

Problem is Shown {
  fn text(self) -> Text {
    match self {
      :no_criteria => "a ranking needs at least one criterion"
      :repeated_criterion(name) => "there are two criteria called {name}"
      :repeated_item(name) => "there are two items called {name}"
      :negative_weight(name) => "the weight of {name} can't be negative"
      :bad_limits(name) => "the limits on {name} allow no value, or allow a negative weight"
      :wrong_attribute_count(name) => "{name} needs exactly one attribute for each criterion"
      :unknown_item(name) => "there's no item called {name}"
      :unknown_criterion(name) => "there's no criterion called {name}"
      :no_such_position(wanted) => "there's no position {wanted}, since the best is 1"
      :locked(setting) => "{setting} is locked"
      :not_allowed(setting, value) => "{setting} isn't allowed to be {value}"
      :same_criterion(name) => "{name} can't be both the giver and the taker"
      :too_few_points(points) => "a transfer needs at least 1 point, not {points}"
      :weight_too_large(name) => "the weight of {name} can't be larger than {Int.max_value()}"
      :step_too_small(step) => "a step must be at least 1, not {step}"
    }
  }
}

pub type Ranking {
  pub readonly criteria: List<Criterion>,
  pub readonly items: List<Item>,
  pub readonly ties: Ties,
  scores: List<Integer>,
  // Kept so that one weight's limits don't need a search of the others.
  positive_weight_count: Int,
}
  claim every item in @items { item.attributes.size == @criteria.size }
  claim every criterion in @criteria { criterion.weight >= 0 and criterion.has_sound_limits() }
  claim has_distinct_names(@criteria, @items)
  claim not @criteria.is_empty()
  claim @scores.size == @items.size
  claim every at, item in @items {
    @scores[at].value() == exact_score(@criteria, item.attributes)
  }
  claim @positive_weight_count == @criteria.count(criterion => criterion.weight > 0)

pub data Standing is Json { item: Text, position: Int, score: Integer }

pub fn Ranking.new(
  take criteria: List<Criterion>,
  take items: List<Item>,
  ties: Ties = :listed_first,
) -> Ranking fails Problem {
  claim never panics
  claim terminates
  claim succeeds == is_well_formed(old criteria, old items)
  claim if succeeds {
    result.criteria == old criteria and result.items == old items and result.ties == ties
  }

  check_criteria(criteria)
  check_items(items, criteria)
  scored(criteria, items, ties)
}

// Returns 1 plus the number of rivals that are ahead of the item.
pub fn Ranking.position(self, item: Str) -> Int fails Problem {
  claim never panics
  claim terminates
  claim fails == (@item_index(item) fails _)
  claim if succeeds { result == @exact_position(@item_index(item)) }

  @position_of(@item_index(item))
}

// Returns every item, best first. Those with equal scores stay in the order they were listed.
pub fn Ranking.standings(self) -> List<Standing> {
  claim never panics
  claim terminates
  claim result.size == @items.size and @are_standings(result, @best_first())

  order = @best_first()
  groups = order.chunks_by(at => @scores.get(at))
  var standings = List<Standing>()
  for group, tied in groups {
    // The standings so far are right, and end where the score changes.
    invariant @are_standings(standings, order) and @changes_at(order, standings.size)
    invariant identical(groups[group..], order[standings.size..].chunks_by(at => @scores.get(at)))

    above = standings.size
    proof next_tie(self, order, above)
    for within, at in tied {
      invariant standings.size == above + within and @are_standings(standings, order)

      proof position_in_a_tie(self, order, above, above + tied.size, standings.size)
      position = match @ties {
        :listed_first => standings.size + 1
        :share_better => above + 1
        :share_worse => above + tied.size
      }

      standings.push(Standing { item: @items[at].name, position, score: @scores[at] })
    }
  }

  standings
}

// The claims are written in these terms. They share no arithmetic with the code.

pub spec fn exact_score(criteria: [Criterion], attributes: [Int]) -> Int {
  range_list(0, min(criteria.size, attributes.size))
    .sum(at => exact_points(criteria[at], attributes[at]))
}

pub spec fn exact_points(criterion: Criterion, attribute: Int) -> Int {
  points = criterion.weight * attribute
  if criterion.better is :higher { points } else { -points }
}

pub spec fn Ranking.outranks(self, rival: Int, item: Int) -> Bool {
  if not (0 <= rival < @items.size and 0 <= item < @items.size) { return false }
  theirs = exact_score(@criteria, @items[rival].attributes)
  beats(@ties, rival, theirs, item, exact_score(@criteria, @items[item].attributes))
}

pub spec fn beats(ties: Ties, rival: Int, theirs: Int, item: Int, ours: Int) -> Bool {
  rival != item and match ties {
    :listed_first => theirs > ours or (theirs == ours and rival < item)
    :share_better => theirs > ours
    :share_worse => theirs >= ours
  }
}

pub spec fn Ranking.exact_position(self, item: Int) -> Int {
  1 + range_list(0, @items.size).count(rival => @outranks(rival, item))
}

// Whether each standing has the name, position and score of the item at its place in the order.
spec fn Ranking.are_standings(self, standings: [Standing], order: [Int]) -> Bool {
  standings.size <= order.size and every place, standing in standings {
    @items.get(order[place]) is some(item)
      and standing.item == item.name
      and standing.position == @exact_position(order[place])
      and standing.score.value() == exact_score(@criteria, item.attributes)
  }
}

spec fn Ranking.is_best_first(self, order: [Int]) -> Bool {
  is_permutation(order, range_list(0, @items.size))
    and order.size == @items.size
    and (every item in order { 0 <= item < @items.size })
    and order.sorted((a, b) => @is_listed_above(a, b))
}

spec fn Ranking.is_listed_above(self, a: Int, b: Int) -> Bool {
  if not (0 <= a < @items.size and 0 <= b < @items.size) { return false }
  theirs = exact_score(@criteria, @items[a].attributes)
  beats(:listed_first, a, theirs, b, exact_score(@criteria, @items[b].attributes))
}

pub spec fn is_well_formed(criteria: [Criterion], items: [Item]) -> Bool {
  criteria.size > 0
    and has_distinct_names(criteria, items)
    and (every criterion in criteria { criterion.is_well_formed() })
    and every item in items { item.fits(criteria) }
}

spec fn has_distinct_names(criteria: [Criterion], items: [Item]) -> Bool {
  criteria.all_distinct(criterion => criterion.name) and items.all_distinct(item => item.name)
}

spec fn Criterion.is_well_formed(self) -> Bool {
  @weight >= 0
    and (if @allowed_attributes is :between(low, high) { low <= high })
    and match @allowed_weights {
      :free | :locked => true
      :at_least(limit) | :at_most(limit) => limit >= 0
      :between(low, high) => 0 <= low <= high
    }
}

spec fn Item.fits(self, criteria: [Criterion]) -> Bool {
  @attributes.size == criteria.size and every name in @locked {
    any criterion in criteria { criterion.name == name }
  }
}

fn check_criteria(criteria: [Criterion]) fails Problem {
  claim succeeds
    == (criteria.size > 0
      and criteria.all_distinct(criterion => criterion.name)
      and every criterion in criteria { criterion.is_well_formed() })

  if criteria.is_empty() { fail :no_criteria }

  var names = Set<Text>()
  for at, criterion in criteria {
    invariant names.keys() == criteria[..at].map(each => each.name)

    if names.has(criterion.name) { fail :repeated_criterion(criterion.name) }
    names.add(criterion.name)

    // A negative weight would turn `better` around, and a lead on that criterion into a handicap.
    if criterion.weight < least_weight { fail :negative_weight(criterion.name) }

    // Such limits are a mistake, which would otherwise pass for an impossible adjustment.
    if not criterion.has_sound_limits() { fail :bad_limits(criterion.name) }
  }
}

fn check_items(items: [Item], criteria: [Criterion]) fails Problem {
  claim succeeds
    == (items.all_distinct(item => item.name) and every item in items { item.fits(criteria) })

  criterion_names = Set.of(criteria.map(criterion => criterion.name))
  var names = Set<Text>()
  for at, item in items {
    invariant names.keys() == items[..at].map(each => each.name)

    if names.has(item.name) { fail :repeated_item(item.name) }
    names.add(item.name)
    if item.attributes.size != criteria.size { fail :wrong_attribute_count(item.name) }

    // A misspelled lock would leave the attribute free to change.
    for name in item.locked {
      if not criterion_names.has(name) { fail :unknown_criterion(name) }
    }
  }
}

fn check_wanted(wanted: Int) fails Problem {
  if wanted < 1 { fail :no_such_position(wanted) }
}

fn scored(take criteria: List<Criterion>, take items: List<Item>, ties: Ties) -> Ranking {
  proved require not criteria.is_empty()
  proved require has_distinct_names(criteria, items)
  proved require every criterion in criteria {
    criterion.weight >= 0 and criterion.has_sound_limits()
  }

  proved require every item in items { item.attributes.size == criteria.size }

  scores = items.map(item => score(criteria, item.attributes))
  positive_weight_count = criteria.count(criterion => criterion.weight > 0)
  Ranking { criteria, items, ties, scores, positive_weight_count }
}

// Returns the attribute with its sign set so that more is always better.
fn Criterion.merit(self, attribute: Int) -> i128 { i128(attribute) * @better.sign }

fn Criterion.points(self, attribute: Int) -> i128 { @merit(attribute) * @weight }

fn score(criteria: [Criterion], attributes: [Int]) -> Integer {
  require attributes.size == criteria.size
  claim result.value() == exact_score(criteria, attributes)

  var total = Integer.from_int(0)
  for at, criterion in criteria {
    invariant total.value() == exact_score(criteria[..at], attributes[..at])

    total = total.add(Integer.from_i128(criterion.points(attributes[at])))
  }

  total
}

// Whether the rival is ahead of the item when their scores are equal.
fn Ties.favors(self, rival: Int, item: Int) -> Bool {
  match self {
    :listed_first => rival < item
    :share_better => false
    :share_worse => rival != item
  }
}

fn Ranking.item_index(self, name: Str) -> Size fails Problem {
  claim fails == not @items.any(item => item.name == name)
  claim if succeeds { result < @items.size and @items[result].name == name }

  @items.find_where(item => item.name == name) else fail :unknown_item(name)
}

fn Ranking.criterion_index(self, name: Str) -> Size fails Problem {
  claim fails == not @criteria.any(criterion => criterion.name == name)
  claim if succeeds { result < @criteria.size and @criteria[result].name == name }

  @criteria.find_where(criterion => criterion.name == name) else fail :unknown_criterion(name)
}

fn Ranking.is_ahead(self, rival: Size, item: Size) -> Bool {
  require rival < @items.size, item < @items.size
  claim result == @outranks(rival, item)

  order = @scores[rival].compare(@scores[item])
  order > 0 or (order == 0 and @ties.favors(rival, item))
}

fn Ranking.position_of(self, item: Size) -> Int {
  require item < @items.size
  claim result == @exact_position(item)

  var ahead = 0
  for rival in 0..@items.size {
    if @is_ahead(rival, item) { ahead += 1 }
  }

  ahead + 1
}

// Returns the items' indexes, from the highest score to the lowest.
fn Ranking.best_first(self) -> List<Int> {
  claim @is_best_first(result)
  claim every item in 0..@items.size { result.has(item) }

  var order = List.filled_by(@items.size, at => at)
  order.sort_with((a, b) => @scores[a].compare(@scores[b]) > 0)
  order
}
