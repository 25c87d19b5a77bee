// A caller that cites each promise in src/transfer_promises.stet, for any names and numbers, to
// prove a claim in its own words. A release proves them all, though `main` calls none.
import whyrank { Fraction, Ranking, TransferOutcome }

pub fn moved(ranking: Ranking, giver: Str, taker: Str, points: Int) -> Ranking {
  claim if succeeds {
    result.criteria.sum(each => each.weight) == ranking.criteria.sum(each => each.weight)
  }

  claim if succeeds {
    every at, criterion in ranking.criteria {
      if criterion.allowed_weights is :locked { result.criteria[at].weight == criterion.weight }
    }
  }

  // The prover can do without this, but citing it is the test.
  proof whyrank.a_transfer_keeps_the_total(ranking, giver, taker, points)

  // The same goes for this.
  proof whyrank.a_transfer_breaks_no_rule(ranking, giver, taker, points)
  ranking.with_transfer(giver, taker, points)
}

pub fn after_a_found_one(
  ranking: Ranking,
  item: Str,
  wanted: Int,
  giver: Str,
  taker: Str,
  step: Int,
) -> Int? {
  claim if succeeds and result is some(position) { position <= wanted }

  :transfer(found) = ranking.find_transfer(item, wanted, giver, taker, step) else return none
  proof whyrank.a_found_transfer_works(ranking, item, wanted, giver, taker, step)
  ranking.with_transfer(giver, taker, found.points).position(item)
}

pub fn after_a_listed_one(ranking: Ranking, item: Str, wanted: Int, step: Int, at: Size) -> Int? {
  claim if succeeds and result is some(position) { position <= wanted }

  options = ranking.transfers(item, wanted, step)
  option = try options.get(at)
  :transfer(found) = option.outcome else return none
  proof whyrank.each_listed_transfer_works(ranking, item, wanted, step, at)
  ranking.with_transfer(option.giver, option.taker, found.points).position(item)
}

pub fn after_the_smallest(ranking: Ranking, item: Str, wanted: Int, step: Int) -> Int? {
  claim if succeeds and result is some(position) { position <= wanted }

  :transfer(found) = ranking.smallest_transfer(item, wanted, step) else return none
  proof whyrank.the_smallest_transfer_works(ranking, item, wanted, step)
  ranking.with_transfer(found.giver.criterion, found.taker.criterion, found.points).position(item)
}

// Asks for the smallest transfer, if the guess at one works and is needed.
pub fn improved(
  ranking: Ranking,
  item: Str,
  wanted: Int,
  giver: Str,
  taker: Str,
  guess: Int,
) -> TransferOutcome? {
  claim if succeeds and result is some(outcome) {
    outcome is :transfer(found) and found.points <= guess
  }

  if ranking.position(item) <= wanted { return none }
  if ranking.with_transfer(giver, taker, guess).position(item) > wanted { return none }
  proof whyrank.no_smaller_transfer_is_missed(ranking, item, wanted, giver, taker, 1, guess)
  ranking.smallest_transfer(item, wanted)
}

pub fn is_map_true(
  ranking: Ranking,
  item: Str,
  giver: Str,
  column: Size,
  points: Int,
  at: Size,
) -> Bool {
  require column < ranking.criteria.size
  claim if succeeds { result }

  taker = ranking.criteria[column].name
  map = ranking.transfer_rank_map(item, giver, taker)
  changed = ranking.with_transfer(giver, taker, points)
  position = changed.position(item)
  proof whyrank.the_transfer_map_comes_true(ranking, item, giver, taker, points)
  stretch = map.get(at) else return true
  stretch.position == position or not stretch.weights.has(Fraction(changed.criteria[column].weight))
}

fn main() { Console.print("proved") }
