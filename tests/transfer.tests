// Making a transfer.
import whyrank { Ranking }
import ./answers { standings_of }
import ./samples { plane, shop, tender }
import ./worlds { World }

fn weights_of(ranking: Ranking) -> List<Int> { ranking.criteria.map(each => each.weight) }

test "a transfer moves points between two weights, and scores the items again" {
  expect standings_of(tender()) == ["1 a 7700", "2 b 7250", "3 c 7000"]
  changed = tender().with_transfer("price", "quality", 11)
  expect weights_of(changed) == [39, 41, 20]
  expect standings_of(changed) == ["1 b 7415", "2 a 7370", "3 c 7110"]
}

test "a weight that's outside its limits has to end inside them" {
  ranking = tender(quality: :between(45, 60))
  expect ranking.with_transfer("price", "quality", 11) fails :not_allowed(:weight("quality"), 41)
  expect weights_of(ranking.with_transfer("price", "quality", 15)) == [35, 45, 20]
  expect ranking.with_transfer("quality", "price", 1) fails :not_allowed(:weight("quality"), 29)
}

test "the only weight above 0 may give away all of its points, and no more" {
  ranking = shop(quality_weight: 0)
  expect standings_of(ranking.with_transfer("price", "quality", 2)) == ["1 a 18", "2 b 10"]
  expect ranking.with_transfer("price", "quality", 3) fails :not_allowed(:weight("price"), -1)
}

test "a transfer needs a point or more, and two criteria" {
  ranking = shop(quality_weight: 0)
  expect ranking.with_transfer("price", "quality", 0) fails :too_few_points(0)
  expect ranking.with_transfer("price", "quality", -1) fails :too_few_points(-1)
  expect ranking.with_transfer("price", "price", 1) fails :same_criterion("price")
}

test "the total may be larger than an Int, but a weight may not" {
  most = Int.max_value()
  expect plane((most, most), [(1, 0), (0, 1)]).with_transfer("x", "y", 1) fails :weight_too_large(
    "y"
  )
  expect weights_of(plane((most, 1), []).with_transfer("x", "y", most - 1)) == [1, most]
}

test "names are checked first, then points, locks and limits, the giver's before the taker's" {
  locked = tender(price: :locked, quality: :locked)
  expect locked.with_transfer("speed", "size", 0) fails :unknown_criterion("speed")
  expect locked.with_transfer("price", "size", 0) fails :unknown_criterion("size")
  expect locked.with_transfer("size", "size", 0) fails :unknown_criterion("size")
  expect locked.with_transfer("price", "price", 0) fails :same_criterion("price")
  expect locked.with_transfer("price", "quality", 0) fails :too_few_points(0)
  expect locked.with_transfer("quality", "price", 1) fails :locked(:weight("quality"))
  expect tender(quality: :locked).with_transfer("price", "quality", 60) fails :locked(
    :weight("quality")
  )

  limited = tender(price: :at_least(40), quality: :at_most(35))
  expect limited.with_transfer("price", "quality", 11) fails :not_allowed(:weight("price"), 39)
  expect limited.with_transfer("price", "quality", Int.max_value()) fails :not_allowed(
    :weight("price"),
    _,
  )
}

test "just the transfers that the model allows are made, and nothing else changes" (world: World) {
  model = world.model()
  ranking = model.ranking()
  for (giver, taker) in model.pairs() {
    (from, to) = (model.criteria[giver].name, model.criteria[taker].name)
    for points in -1..=5 {
      if model.transferred(giver, taker, points) is some(expected) {
        changed = ranking.with_transfer(from, to, points)
        expect changed.criteria == expected.criteria
        expect changed.items == model.items and changed.ties == model.ties
      } else {
        expect ranking.with_transfer(from, to, points) fails _
      }
    }
  }
}
