// An item's position at every split of two weights' sum, and the splits at which the winner holds.
// Both are told in the taker's weight, while the giver has the rest.
part of whyrank

// Returns the item's positions as the taker's weight goes from 0 to the sum of the two, whatever
// their locks and limits. It's like a `rank_map`, but the last stretch ends at the sum, included.
pub fn Ranking.transfer_rank_map(self, item: Str, giver: Str, taker: Str) -> List<Stretch>
    fails Problem {
  claim never panics except ["deep recursion"]
  claim terminates
  claim fails == (@item_index(item) fails _ or @pair(giver, taker) fails _)
  claim if succeeds { is_tidy_up_to(result, @exact_sum(@pair(giver, taker))) }
  claim if succeeds {
    every weight: Ratio {
      @maps_split(result, @item_index(item), @pair(giver, taker), weight)
    }
  }

  at = @item_index(item)
  pair = @pair(giver, taker)
  lines = @transfer_lines(pair)
  proof lines_give_split_position(self, pair, lines, at)
  map_up_to(map_of(lines, at, @ties), @weight_sum(pair))
}

// Returns the same winner as `winner_range`, and all the taker's weights, from 0 to the sum of the
// two, at which it keeps position 1.
pub fn Ranking.transfer_winner_range(self, giver: Str, taker: Str) -> WinnerRange? fails Problem {
  claim never panics except ["deep recursion"]
  claim terminates
  claim fails == (@pair(giver, taker) fails _)
  claim if succeeds and result is none {
    every item in 0..@items.size { @exact_position(item) != 1 }
  }

  claim if succeeds and result is some(range) {
    @item_index(range.winner) returns winner and @is_winner(winner) and every weight: Ratio {
      range.weights.covers(weight) == @wins_split(winner, @pair(giver, taker), weight)
    }
  }

  pair = @pair(giver, taker)
  winner = try @winner()
  lines = @transfer_lines(pair)
  proof lines_give_split_position(self, pair, lines, winner)
  prove wins_on(lines, winner, @ties, whole(@criteria[pair.taker].weight))
  weights = first_place(lines, winner, @ties).up_to(@weight_sum(pair))
  WinnerRange { winner: @items[winner].name, weights }
}

spec fn Ranking.exact_sum(self, pair: Pair) -> Ratio {
  whole(@exact_current(:weight(pair.giver)) + @exact_current(:weight(pair.taker)))
}

spec fn Ranking.is_split(self, pair: Pair, weight: Ratio) -> Bool {
  weight.top >= 0 and not @exact_sum(pair).is_below(weight)
}

// A weight from 0 to the sum is in just one stretch, which has the item's true position. Any other
// is in none.
spec fn Ranking.maps_split(self, map: [Stretch], item: Int, pair: Pair, weight: Ratio) -> Bool {
  positions_at(map, weight)
    == if @is_split(pair, weight) { [@split_position(item, pair, weight)] } else { [] }
}

spec fn Ranking.wins_split(self, item: Int, pair: Pair, weight: Ratio) -> Bool {
  @is_split(pair, weight) and @split_position(item, pair, weight) == 1
}

// The same as `is_tidy`, except that the last stretch has this weight as its end.
spec fn is_tidy_up_to(map: [Stretch], end: Ratio) -> Bool {
  (every at in 1..map.size { map[at - 1].leads_to(map[at]) })
    and map.last() is some(last)
    and last.weights.covers(end)
    and last.weights.to is some(to)
    and to.weight.value().equals(end)
}

// The sum may be more than an Int holds.
fn Ranking.weight_sum(self, pair: Pair) -> Fraction {
  proved require @is_pair(pair)
  claim result.value() == @exact_sum(pair)

  sum = Integer.from_int(@criteria[pair.giver].weight).add_int(@criteria[pair.taker].weight)
  Fraction.from_ratio(sum, Integer.from_int(1))
}

// Returns the map without the weights that are above `end`.
fn map_up_to(take map: List<Stretch>, end: Fraction) -> List<Stretch> {
  proved require is_tidy(map) and positions_at(map, end.value()).size > 0
  claim is_tidy_up_to(result, end.value())
  claim every weight: Ratio {
    positions_at(result, weight)
      == if end.value().is_below(weight) { [] } else { positions_at(old map, weight) }
  }

  spec before = map
  prove any stretch in map { stretch.weights.covers(end.value()) }
  last = map.find_where(stretch => stretch.weights.has(end)) else panic("no stretch has the end")
  map.truncate(last + 1)
  map[last].weights = map[last].weights.up_to(end)
  proof cutting_stays_tidy(before, map, last, end.value())
  prove every weight: Ratio {
    positions_at(map, weight)
      == if end.value().is_below(weight) { [] } else { positions_at(before, weight) }
  } by {
    cutting_keeps_the_rest(before, map, last, end.value(), weight)
  }

  map
}

// The same, for a span that has begun by then.
fn Span.up_to(self, end: Fraction) -> Span {
  proved require @from.has_begun(end.value())
  claim every weight: Ratio {
    result.covers(weight) == (@covers(weight) and not end.value().is_below(weight))
  }

  if not @has(end) { return self }
  Span { from: @from, to: Bound { weight: end, is_included: true } }
}
