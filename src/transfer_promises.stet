// What a caller can count on of transfers, in terms of the calls that they'd make. This file is
// only for proofs, and its lemmas are in proofs/.
part of whyrank

pub proof fn a_transfer_keeps_the_total(ranking: Ranking, giver: Str, taker: Str, points: Int) {
  require is_name(giver), is_name(taker), is_int(points)
  claim if ranking.with_transfer(giver, taker, points) returns changed {
    changed.criteria.sum(each => each.weight) == ranking.criteria.sum(each => each.weight)
  }
}

// A weight that changes is one of the two that were named. It wasn't locked, and is now within its
// limits. Some weight is still above 0.
pub proof fn a_transfer_breaks_no_rule(ranking: Ranking, giver: Str, taker: Str, points: Int) {
  require is_name(giver), is_name(taker), is_int(points)
  claim if ranking.with_transfer(giver, taker, points) returns changed {
    every column, criterion in ranking.criteria {
      weight = changed.criteria[column].weight
      if weight != criterion.weight {
        (criterion.name == giver or criterion.name == taker)
          and criterion.allowed_weights is not :locked
          and criterion.allowed_weights.admits(weight)
      }
    }
  }

  claim if ranking.with_transfer(giver, taker, points) returns changed {
    any criterion in changed.criteria { criterion.weight > 0 }
  }
}

// A suggested transfer is a multiple of the step. It can be made, and that puts the item where it
// said.
pub proof fn a_found_transfer_works(
  ranking: Ranking,
  item: Str,
  wanted: Int,
  giver: Str,
  taker: Str,
  step: Int,
) {
  require is_name(item), is_int(wanted), is_name(giver), is_name(taker), is_int(step)
  claim if ranking.find_transfer(item, wanted, giver, taker, step) returns :transfer(found) {
    found.position <= wanted
      and found.points % step == 0
      and ranking.with_transfer(giver, taker, found.points) returns changed
      and changed.position(item) == found.position
  }

  if ranking.find_transfer(item, wanted, giver, taker, step) returns :transfer(found) {
    transfer_prediction_holds(ranking, item, giver, taker, found.points)
  }
}

pub proof fn each_listed_transfer_works(
  ranking: Ranking,
  item: Str,
  wanted: Int,
  step: Int,
  at: Size,
) {
  require is_name(item), is_int(wanted), is_int(step)
  claim if ranking.transfers(item, wanted, step) returns all
      and at < all.size
      and all[at].outcome is :transfer(found) {
    found.position <= wanted
      and found.points % step == 0
      and ranking.with_transfer(all[at].giver, all[at].taker, found.points) returns changed
      and changed.position(item) == found.position
  }

  if ranking.transfers(item, wanted, step) returns all
      and at < all.size
      and all[at].outcome is :transfer(found) {
    transfer_prediction_holds(ranking, item, all[at].giver, all[at].taker, found.points)
  }
}

pub proof fn the_smallest_transfer_works(ranking: Ranking, item: Str, wanted: Int, step: Int) {
  require is_name(item), is_int(wanted), is_int(step)
  claim if ranking.smallest_transfer(item, wanted, step) returns :transfer(found) {
    (giver, taker) = (found.giver.criterion, found.taker.criterion)
    found.position <= wanted
      and found.points % step == 0
      and ranking.with_transfer(giver, taker, found.points) returns changed
      and changed.position(item) == found.position
  }

  if ranking.smallest_transfer(item, wanted, step) returns :transfer(found) {
    (giver, taker) = (found.giver.criterion, found.taker.criterion)
    transfer_prediction_holds(ranking, item, giver, taker, found.points)
  }
}

// If a caller finds a multiple of the step that works by themselves, then they weren't told that it
// was locked or impossible, and weren't told to move more points.
pub proof fn no_smaller_transfer_is_missed(
  ranking: Ranking,
  item: Str,
  wanted: Int,
  giver: Str,
  taker: Str,
  step: Int,
  points: Int,
) {
  require is_name(item),
    is_int(wanted),
    is_name(giver),
    is_name(taker),
    is_int(step),
    is_int(points)

  spec is_helpful = ranking.with_transfer(giver, taker, points) returns changed
    and step >= 1
    and points % step == 0
    and changed.position(item) returns position
    and position <= wanted
    and ranking.position(item) > wanted

  // These are separate, since a claim is only of use to a caller who makes all of its calls.
  claim if is_helpful {
    ranking.find_transfer(item, wanted, giver, taker, step) returns :transfer(found)
      and found.points <= points
  }

  claim if is_helpful {
    ranking.smallest_transfer(item, wanted, step) returns :transfer(smallest)
      and smallest.points <= points
  }

  transfer_prediction_holds(ranking, item, giver, taker, points)
}

// If a caller really makes a transfer, the item has the position that the map showed at the taker's
// new weight.
pub proof fn the_transfer_map_comes_true(
  ranking: Ranking,
  item: Str,
  giver: Str,
  taker: Str,
  points: Int,
) {
  require is_name(item), is_name(giver), is_name(taker), is_int(points)
  claim if ranking.transfer_rank_map(item, giver, taker) returns map
      and ranking.with_transfer(giver, taker, points) returns changed {
    weight = changed.criteria[ranking.criterion_index(taker)].weight
    positions_at(map, whole(weight)) == [changed.position(item)]
  }

  transfer_prediction_holds(ranking, item, giver, taker, points)
}
