// Moving points from one criterion's weight to another's, which keeps the total.
part of whyrank

// The indexes of the criterion that gives the points, and the one that takes them.
type Pair { giver: Size, taker: Size }

// Returns a ranking in which the points have left the giver's weight and joined the taker's. If
// both weights are locked, or both would end where they aren't allowed, the problem names the
// giver.
pub fn Ranking.with_transfer(self, giver: Str, taker: Str, points: Int) -> Ranking fails Problem {
  claim never panics
  claim terminates
  claim succeeds == (@pair(giver, taker) returns pair and @allows_transfer(pair, points))
  claim if succeeds { @becomes_by_transfer(result, @pair(giver, taker), points) }

  pair = @pair(giver, taker)
  if points < 1 { fail :too_few_points(points) }

  (giving, taking) = (@criteria[pair.giver], @criteria[pair.taker])
  (giver_limits, taker_limits) = (giving.transfer_limits(), taking.transfer_limits())
  if giver_limits is :locked { fail :locked(:weight(giver)) }
  if taker_limits is :locked { fail :locked(:weight(taker)) }

  lowered = giving.weight - points
  if not giver_limits.has(lowered) { fail :not_allowed(:weight(giver), lowered) }
  raised = taking.weight.checked_add(points) else fail :weight_too_large(taker)
  if not taker_limits.has(raised) { fail :not_allowed(:weight(taker), raised) }

  var criteria = @criteria
  criteria[pair.giver].weight = lowered
  criteria[pair.taker].weight = raised
  scored(criteria, @items, @ties)
}

spec fn Ranking.is_pair(self, pair: Pair) -> Bool {
  pair.giver < @criteria.size and pair.taker < @criteria.size and pair.giver != pair.taker
}

spec fn Ranking.allows_transfer(self, pair: Pair, points: Int) -> Bool {
  @is_pair(pair)
    and points >= 1
    and @criteria[pair.giver].may_change_by(-points)
    and @criteria[pair.taker].may_change_by(points)
}

spec fn Criterion.may_change_by(self, points: Int) -> Bool {
  0 <= @weight + points <= Int.max_value() and @allowed_weights.admits(@weight + points)
}

// Whether `changed` has the points moved, and is the same in every other way.
spec fn Ranking.becomes_by_transfer(self, changed: Ranking, pair: Pair, points: Int) -> Bool {
  changed.ties == @ties
    and identical(changed.items, @items)
    and changed.criteria.size == @criteria.size
    and every at, criterion in @criteria {
      after = changed.criteria[at]
      gain = if at == pair.taker { points } else if at == pair.giver { -points } else { 0 }
      after == Criterion { ..criterion, weight: after.weight }
        and after.weight == criterion.weight + gain
    }
}

// What an item's score would be if the taker had this weight, and the giver had the rest of their
// sum. Like `score_at`, it's multiplied by the weight's bottom.
spec fn Ranking.split_score(self, item: Int, pair: Pair, weight: Ratio) -> Int {
  moved = weight.top - @exact_current(:weight(pair.taker)) * weight.bottom
  @score_at(item, pair.taker, weight) - @exact_merit(item, pair.giver) * moved
}

spec fn Ranking.split_position(self, item: Int, pair: Pair, weight: Ratio) -> Int {
  1 + range_list(0, @items.size).count(rival => {
    beats(@ties, rival, @split_score(rival, pair, weight), item, @split_score(item, pair, weight))
  })
}

fn Ranking.pair(self, giver: Str, taker: Str) -> Pair fails Problem {
  claim succeeds
    == (@criterion_index(giver) succeeds and @criterion_index(taker) succeeds and giver != taker)
  claim if succeeds {
    @is_pair(result)
      and @criteria[result.giver].name == giver
      and @criteria[result.taker].name == taker
  }

  pair = Pair { giver: @criterion_index(giver), taker: @criterion_index(taker) }
  if pair.giver == pair.taker { fail :same_criterion(giver) }
  pair
}
