// Runs every call on a long list whose numbers span the Ints, and checks that the answers agree.
// The number of items may be given as an argument.
import random
import whyrank { Criterion, Fraction, Item, Ranking }

const criterion_count = 10

// Every pair of items may cross, so `crossings` gets a shorter list.
const items_to_cross = 1000

fn any_int(edit rng: random.Rng) -> Int {
  (rng.below(1 << 32) - (1 << 31)) * (1 << 32) + rng.below(1 << 32)
}

fn random_ranking(item_count: Size) -> Ranking {
  var rng = random.new(7)
  criteria =
    List.filled_by(criterion_count, at => Criterion { name: "c{at}", weight: rng.below(1 << 60) })
  items = List.filled_by(item_count, at => Item {
    name: "i{at}",
    attributes: List.filled_by(criterion_count, _ => any_int(edit rng)),
  })

  Ranking.new(criteria, items)
}

fn ensure(holds: Bool, what: Str) {
  if not holds { panic("wrong: {what}") }
}

fn timed<T, E>(name: Str, work: fn() -> T fails E) -> T fails E {
  start = Clock.monotonic()
  answer = work()
  Console.print("{name}: {(Clock.monotonic() - start).ms()} ms")
  answer
}

fn check_change(ranking: Ranking, item: Str, wanted: Int, change: whyrank.Change) {
  position = ranking.with_value(change.setting, change.to).position(item)
  ensure(position == change.position and position <= wanted, "{change}")
  one_less = change.to + if change.to > change.from { -1 } else { 1 }
  ensure(ranking.with_value(change.setting, one_less).position(item) > wanted, "less than {change}")
}

// Returns the whole weights on each side of a bound, if an Int can hold them.
fn weights_around(bound: whyrank.Bound) -> List<Int> {
  division =
    bound.weight.numerator.div_rem_floor(bound.weight.denominator) else panic("no denominator")
  [0, 1].filter_map(step => division.quotient.add_int(step).to_int())
}

fn position_with(ranking: Ranking, item: Str, weight: Int) -> Int {
  ranking.with_value(:weight("c0"), weight).position(item)
}

fn check_map(ranking: Ranking, item: Str, map: [whyrank.Stretch]) {
  edges = [1, 2, 3].flat_map(quarter => weights_around(map[map.size * quarter / 4].weights.from))
  for weight in edges + [0, Int.max_value()] {
    found = map.filter(each => each.weights.has(Fraction(weight))).map(each => each.position)
    ensure(found == [position_with(ranking, item, weight)], "the map at {weight}")
  }
}

fn check_range(ranking: Ranking, range: whyrank.WinnerRange) {
  var edges = weights_around(range.weights.from)
  if range.weights.to is some(to) { edges.append(weights_around(to)) }
  for weight in edges + [0, Int.max_value()] {
    does_win = position_with(ranking, range.winner, weight) == 1
    ensure(range.weights.has(Fraction(weight)) == does_win, "the winner's range at {weight}")
  }
}

// The weights hold so many steps that trying each in turn would never end.
fn check_smallest_transfer(ranking: Ranking, item: Str, wanted: Int, step: Int) {
  Console.print("with a step of {step}")
  :transfer(transfer) = timed(
    "smallest_transfer",
    () => ranking.smallest_transfer(item, wanted, step),
  ) else panic("no transfer works")
  ensure(transfer.points % step == 0, "the step of {transfer}")

  (giver, taker) = (transfer.giver.criterion, transfer.taker.criterion)
  outcome = timed("find_transfer", () => ranking.find_transfer(item, wanted, giver, taker, step))
  ensure(outcome == :transfer(transfer), "the transfer for one giver and taker")

  changed = timed("with_transfer", () => ranking.with_transfer(giver, taker, transfer.points))
  position = changed.position(item)
  ensure(position == transfer.position and position <= wanted, "{transfer}")
  one_less = ranking.with_transfer(giver, taker, transfer.points - step)
  ensure(one_less.position(item) > wanted, "less than {transfer}")

  weight = Fraction(transfer.taker.to)
  map = timed("transfer_rank_map", () => ranking.transfer_rank_map(item, giver, taker))
  ensure(map.first_where(each => each.weights.has(weight))?.position == position, "the pair's map")
  range = timed("transfer_winner_range", () => ranking.transfer_winner_range(giver, taker))
    else panic("there's no winner")
  ensure(range.weights.has(weight) == (changed.position(range.winner) == 1), "the pair's range")
}

fn main() {
  item_count =
    Size.of((Env.args().first()?.to_int()) else 50_000) else panic("a count can't be negative")
  ranking = timed("new", () => random_ranking(item_count))
  standings = timed("standings", () => ranking.standings())
  middle = standings[item_count / 2]
  item = middle.item

  explanation = timed("explain", () => ranking.explain(item))
  ensure(explanation.ahead.size == middle.position - 1, "the rivals ahead")
  leaders = timed("leaders_over", () => ranking.leaders_over(item))
  ensure(
    leaders.size == explanation.ahead.count(rival => rival.lead is :leads_on_all),
    "the leaders",
  )

  weight = Fraction(ranking.criteria[0].weight)
  map = timed("rank_map", () => ranking.rank_map(item, "c0"))
  ensure(map.first_where(each => each.weights.has(weight))?.position == middle.position, "the map")
  range = timed("winner_range", () => ranking.winner_range("c0")) else panic("there's no winner")
  ensure(range.winner == standings[0].item and range.weights.has(weight), "the winner's range")
  check_map(ranking, item, map)
  check_range(ranking, range)

  wanted = item_count / 3
  adjustments = timed("adjustments", () => ranking.adjustments(item, wanted))
  ensure(adjustments[0].outcome is :change(_), "the smallest change")
  for adjustment in adjustments {
    if adjustment.outcome is :change(change) { check_change(ranking, item, wanted, change) }
  }

  for step in [1, 1000] { check_smallest_transfer(ranking, item, wanted, step) }

  few = random_ranking(items_to_cross)
  crossings = timed("crossings", () => few.crossings("c0"))
  own = crossings.filter(each => each.rising == "i0" or each.falling == "i0")
  ensure(own == few.crossings_of("i0", "c0"), "the crossings")
}
