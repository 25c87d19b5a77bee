// Checks crossings, rank maps and winners' ranges where the small model can't: on numbers that span
// the Ints, other numbers of criteria and longer lists. It scores every item afresh at each weight,
// in big integers, and does its own comparing of fractions.
import big { Integer }
import random
import whyrank { Better, Bound, Criterion, Fraction, Item, Span, Ties }
import ./model { Model }
import ./worlds { WideWorld, World }

// The bottom is positive. It needn't be in lowest terms.
data Ratio { top: Integer, bottom: Integer }

fn whole(number: Int) -> Ratio {
  Ratio { top: Integer.from_int(number), bottom: Integer.from_int(1) }
}

fn ratio_of(weight: Fraction) -> Ratio {
  Ratio { top: weight.numerator, bottom: weight.denominator }
}

fn Ratio.compare(self, other: Ratio) -> Int {
  @top.mul(other.bottom).compare(other.top.mul(@bottom))
}

// No crossing is beyond 2^200, and no two differ by as little as 2^-200.
const far_bits = 200

fn beyond_every_crossing() -> Ratio { Ratio { ..whole(1), top: Integer.from_int(1).shl(far_bits) } }

// Returns the weight, and those just before and after it, unless they're negative.
fn Ratio.with_neighbors(self) -> List<Ratio> {
  [-1, 0, 1]
    .map(step => Ratio { top: @top.shl(far_bits).add_int(step), bottom: @bottom.shl(far_bits) })
    .filter(weight => not weight.top.negative)
}

// The weight that varies. If it has a giver, that has the rest of their sum.
data Axis { column: Int, giver: Int? = none }

// Returns each criterion's weight when the one that varies has this, multiplied by its bottom.
fn factors_at(model: Model, axis: Axis, weight: Ratio) -> List<Integer> {
  var factors = model.criteria.map(criterion => weight.bottom.mul_int(criterion.weight))
  if axis.giver is some(giver) {
    factors[giver] = factors[giver].add(factors[axis.column]).sub(weight.top)
  }

  factors[axis.column] = weight.top
  factors
}

fn is_in_range(model: Model, axis: Axis, weight: Ratio) -> Bool {
  factors_at(model, axis, weight).all(factor => not factor.negative)
}

// Returns every item's score at this weight, multiplied by the weight's bottom.
fn scores_at(model: Model, axis: Axis, weight: Ratio) -> List<Integer> {
  factors = factors_at(model, axis, weight)
  model.items.map(item => {
    var total = Integer.from_int(0)
    for at, criterion in model.criteria {
      points = factors[at].mul_int(item.attributes[at])
      total = if criterion.better is :higher { total.add(points) } else { total.sub(points) }
    }

    total
  })
}

fn position_at(model: Model, axis: Axis, weight: Ratio, item: Int) -> Int {
  position_among(scores_at(model, axis, weight), model.ties, item)
}

fn positions_at(model: Model, axis: Axis, weight: Ratio) -> List<Int> {
  scores = scores_at(model, axis, weight)
  List.filled_by(scores.size, item => position_among(scores, model.ties, item))
}

fn position_among(scores: [Integer], ties: Ties, item: Int) -> Int {
  1 + scores.count(score => score.compare(scores[item]) > 0) + match ties {
    :listed_first => scores[..item].count(score => score == scores[item])
    :share_better => 0
    :share_worse => scores.count(score => score == scores[item]) - 1
  }
}

// Returns the weights at which the item ties with a rival, or a span ends, and those beside them.
// Between those, neither the true position nor the one that was reported can change.
fn weights_to_try(model: Model, axis: Axis, item: Int, spans: [Span]) -> List<Ratio> {
  (at_zero, at_one) = (scores_at(model, axis, whole(0)), scores_at(model, axis, whole(1)))
  var edges: List<Ratio> = [whole(0), beyond_every_crossing()]
  for rival in 0..model.items.size {
    gap = at_zero[item].sub(at_zero[rival])
    rate = gap.sub(at_one[item].sub(at_one[rival]))
    if not rate.is_zero() {
      edges.push(Ratio { top: gap.mul_int(rate.sign()), bottom: rate.abs() })
    }
  }

  for span in spans {
    edges.push(ratio_of(span.from.weight))
    if span.to is some(to) { edges.push(ratio_of(to.weight)) }
  }

  var distinct = List<Ratio>()
  for edge in edges {
    if distinct.all(other => other.compare(edge) != 0) { distinct.push(edge) }
  }

  distinct.flat_map(edge => edge.with_neighbors())
}

// `inward` is 1 for the start of a span, and -1 for its end.
fn is_inside(weight: Ratio, bound: Bound, inward: Int) -> Bool {
  order = weight.compare(ratio_of(bound.weight))
  order == inward or (order == 0 and bound.is_included)
}

// Whether the span has the weight. This also checks that `Span.has` says the same.
fn covers(span: Span, weight: Ratio) -> Bool {
  has_ended = span.to is some(to) and not is_inside(weight, to, -1)
  is_covered = is_inside(weight, span.from, 1) and not has_ended
  expect span.has(Fraction.from_ratio(weight.top, weight.bottom)) == is_covered
  is_covered
}

fn check_rank_map(model: Model, axis: Axis, item: Int) {
  (name, criterion) = (model.items[item].name, model.criteria[axis.column].name)
  map = if axis.giver is some(giver) {
    model.ranking().transfer_rank_map(name, model.criteria[giver].name, criterion)
  } else {
    model.ranking().rank_map(name, criterion)
  }

  var reached = Set<Int>()
  for weight in weights_to_try(model, axis, item, map.map(stretch => stretch.weights)) {
    found = List.filled_by(map.size, at => at).filter(at => covers(map[at].weights, weight))
    if is_in_range(model, axis, weight) {
      expect found.map(at => map[at].position) == [position_at(model, axis, weight, item)]
    } else {
      expect found.is_empty()
    }

    reached.extend(found)
  }

  expect reached.size == map.size
  for at in 1..map.size { expect map[at - 1].position != map[at].position }
}

fn check_winner_range(model: Model, axis: Axis) {
  criterion = model.criteria[axis.column]
  positions = positions_at(model, axis, whole(criterion.weight))
  answer = if axis.giver is some(giver) {
    model.ranking().transfer_winner_range(model.criteria[giver].name, criterion.name)
  } else {
    model.ranking().winner_range(criterion.name)
  }

  expect answer?.winner == positions.find(1).map(at => model.items[at].name)

  if answer is some(range) and positions.find(1) is some(winner) {
    for weight in weights_to_try(model, axis, winner, [range.weights]) {
      does_win = position_at(model, axis, weight, winner) == 1
      expect covers(range.weights, weight) == (is_in_range(model, axis, weight) and does_win)
    }
  }
}

fn check_crossings(model: Model, column: Int) {
  (ranking, criterion) = (model.ranking(), model.criteria[column].name)
  crossings = ranking.crossings(criterion)
  for at in 1..crossings.size {
    expect ratio_of(crossings[at - 1].weight).compare(ratio_of(crossings[at].weight)) <= 0
  }

  start = positions_at(model, Axis { column }, whole(0))
  end = positions_at(model, Axis { column }, beyond_every_crossing())
  for a, rising in model.items {
    own = crossings.filter(each => each.rising == rising.name or each.falling == rising.name)
    expect ranking.crossings_of(rising.name, criterion) == own
    for b, falling in model.items {
      found = own.filter(each => each.rising == rising.name and each.falling == falling.name)
      expect found.size == Int(start[a] >= start[b] and end[a] < end[b])
      for crossing in found {
        pair = Model { criteria: model.criteria, items: [rising, falling], ties: model.ties }
        scores = scores_at(pair, Axis { column }, ratio_of(crossing.weight))
        expect scores[0] == scores[1]
      }
    }
  }
}

test "rank maps are right at every weight, on numbers that span the Ints" (
  world: WideWorld,
  pick: u8,
) {
  for item in 0..world.rows.size {
    check_rank_map(world.model(), Axis { column: pick % world.columns.size }, item)
  }
}

test "winners' ranges are right at every weight, on numbers that span the Ints" (world: WideWorld) {
  for column in 0..world.columns.size { check_winner_range(world.model(), Axis { column }) }
}

test "crossings are right on numbers that span the Ints" (world: WideWorld) {
  for column in 0..world.columns.size { check_crossings(world.model(), column) }
}

fn check_giver_and_taker(model: Model, pick: Int) {
  pairs = model.pairs()
  if pairs.is_empty() { return }

  (giver, taker) = pairs[pick % pairs.size]
  axis = Axis { column: taker, giver }
  check_winner_range(model, axis)
  for item in 0..model.items.size { check_rank_map(model, axis, item) }
}

test "a giver and taker's maps and range are right on numbers that span the Ints" (
  world: WideWorld,
  pick: u8,
) {
  check_giver_and_taker(world.model(), pick)
}

test "a giver and taker's maps and range are right on small numbers, which often tie" (
  world: World,
  pick: u8,
) {
  check_giver_and_taker(world.model(), pick)
}

// std sorts more than 20 items in another way. With a narrow spread, many crossings share a weight.
test "all three are right on a long list" {
  set_time_limit(120s)
  ties = each(Ties.all)
  (criterion_count, spread) = each((1, 3), (2, 3), (12, 1000))
  var rng = random.new(11)
  criteria = List.filled_by(criterion_count, at => Criterion {
    name: "criterion {at}",
    weight: Int.max_value() - rng.below(3),
    better: Better.all[at % 2],
  })

  items = List.filled_by(60, at => Item {
    name: "item {at}",
    attributes: criteria.map(
      _ => (rng.below(2 * spread + 1) - spread) * (Int.max_value() / spread)
    ),
  })

  model = Model { criteria, items, ties }
  check_crossings(model, 0)
  check_winner_range(model, Axis { column: 0 })
  for item in [0, 30, 59] { check_rank_map(model, Axis { column: 0 }, item) }
}

test "first place can hold between two weights that round to the same float" {
  most = Int.max_value()
  criteria = ["x", "y"].map(name => Criterion { name, weight: 1 })
  items = [
    Item { name: "a", attributes: [1 - most, most - 2] },
    Item { name: "b", attributes: [0, 0] },
    Item { name: "c", attributes: [most, 1 - most] },
  ]

  model = Model { criteria, items, ties: each(Ties.all) }
  expect model.ranking().rank_map("b", "x").map(stretch => stretch.position) == [2, 1, 2]
  for item in 0..3 { check_rank_map(model, Axis { column: 0 }, item) }
}
