// An item's position at every value of one weight, and the range over which the winner holds.
part of whyrank

// A range of weights. If `to` is none, it has no end. It may hold just one weight, since an item's
// position in a tie can differ from its position on both sides.
pub data Span is Json { from: Bound, to: Bound? }
pub data Bound is Json { weight: Fraction, is_included: Bool }

// The item has this position throughout these weights.
pub data Stretch is Json { position: Int, weights: Span }

pub data WinnerRange is Json { winner: Text, weights: Span }

// Returns the item's positions as the criterion's weight goes up from 0. Every weight is in exactly
// one stretch, and neighboring stretches have different positions.
pub fn Ranking.rank_map(self, item: Str, criterion: Str) -> List<Stretch> fails Problem {
  claim never panics except ["deep recursion"]
  claim terminates
  claim fails == (@item_index(item) fails _ or @criterion_index(criterion) fails _)
  claim if succeeds { is_tidy(result) }
  claim if succeeds {
    every weight: Ratio {
      @maps(result, @item_index(item), @criterion_index(criterion), weight)
    }
  }

  at = @item_index(item)
  column = @criterion_index(criterion)
  lines = @weight_lines(column)
  proof lines_give_position(self, column, lines, at)
  map_of(lines, at, @ties)
}

// Returns the item that has position 1, and all the values of the criterion's weight at which it
// keeps it. If several share position 1, it's the first that was listed. Returns none if no item
// has position 1, because there are no items or the best are tied under `share_worse`.
pub fn Ranking.winner_range(self, criterion: Str) -> WinnerRange? fails Problem {
  claim never panics except ["deep recursion"]
  claim terminates
  claim fails == (@criterion_index(criterion) fails _)
  claim if succeeds and result is none {
    every item in 0..@items.size { @exact_position(item) != 1 }
  }

  claim if succeeds and result is some(range) {
    @item_index(range.winner) returns winner and @is_winner(winner) and every weight: Ratio {
      range.weights.covers(weight) == @wins_at(winner, @criterion_index(criterion), weight)
    }
  }

  column = @criterion_index(criterion)
  winner = try @winner()
  lines = @weight_lines(column)
  proof lines_give_position(self, column, lines, winner)
  prove wins_on(lines, winner, @ties, whole(@criteria[column].weight))
  WinnerRange { winner: @items[winner].name, weights: first_place(lines, winner, @ties) }
}

pub fn Span.has(self, weight: Fraction) -> Bool {
  claim never panics except ["deep recursion"]
  claim terminates
  claim result == @covers(weight.value())

  proof fraction.equals_by_value(weight, @from.weight)
  has_begun = weight.compare(@from.weight) > 0 or (@from.is_included and weight == @from.weight)
  to = @to else return has_begun
  has_begun and (weight.compare(to.weight) < 0 or (to.is_included and weight == to.weight))
}

// What an item's position would be if one criterion had this weight.
pub spec fn Ranking.position_at(self, item: Int, column: Int, weight: Ratio) -> Int {
  1 + range_list(0, @items.size).count(rival => @outranks_at(rival, item, column, weight))
}

spec fn Ranking.outranks_at(self, rival: Int, item: Int, column: Int, weight: Ratio) -> Bool {
  beats(@ties, rival, @score_at(rival, column, weight), item, @score_at(item, column, weight))
}

spec fn Ranking.is_winner(self, item: Int) -> Bool {
  @exact_position(item) == 1 and every earlier in 0..item { @exact_position(earlier) != 1 }
}

spec fn Ranking.wins_at(self, item: Int, column: Int, weight: Ratio) -> Bool {
  weight.top >= 0 and @position_at(item, column, weight) == 1
}

pub spec fn Span.covers(self, weight: Ratio) -> Bool {
  @from.has_begun(weight)
    and if @to is some(to) {
      weight.is_below(to.weight.value()) or (to.is_included and weight.equals(to.weight.value()))
    }
}

spec fn Bound.has_begun(self, weight: Ratio) -> Bool {
  @weight.value().is_below(weight) or (@is_included and weight.equals(@weight.value()))
}

spec fn Bound.starts_before(self, other: Bound) -> Bool {
  @weight.value().is_below(other.weight.value())
    or (@weight.value().equals(other.weight.value()) and @is_included and not other.is_included)
}

// The positions of all the stretches that have this weight.
spec fn positions_at(map: [Stretch], weight: Ratio) -> [Int] {
  map.filter(stretch => stretch.weights.covers(weight)).map(stretch => stretch.position)
}

// A negative weight is in no stretch. Any other is in just one, which has the item's true position.
spec fn Ranking.maps(self, map: [Stretch], item: Int, column: Int, weight: Ratio) -> Bool {
  positions_at(map, weight)
    == if weight.top >= 0 { [@position_at(item, column, weight)] } else { [] }
}

// No stretch is empty, and each ends where the next begins, with a different position. The last has
// no end.
spec fn is_tidy(map: [Stretch]) -> Bool {
  (every at in 1..map.size { map[at - 1].leads_to(map[at]) })
    and if map.last() is some(last) { last.weights.to is none }
}

spec fn Stretch.leads_to(self, next: Stretch) -> Bool {
  start = next.weights.from
  @position != next.position
    and @weights.from.starts_before(start)
    and @weights.to is some(end)
    and identical(end.weight, start.weight)
    and end.is_included != start.is_included
}

fn Ranking.winner(self) -> Size? {
  claim if result is some(winner) {
    winner < @items.size and @is_winner(winner)
  } else {
    every item in 0..@items.size { @exact_position(item) != 1 }
  }

  best = try @best_first().first()
  proof only_the_best_can_win(self, best)
  if @position_of(best) == 1 { best } else { none }
}

// Returns all the weights at which the item has position 1, as the scores follow these lines.
fn first_place(lines: [ScoreLine], item: Size, ties: Ties) -> Span {
  proved require item < lines.size and any weight: Ratio { wins_on(lines, item, ties, weight) }
  claim every weight: Ratio { result.covers(weight) == wins_on(lines, item, ties, weight) }

  // Each rival is ahead on just one side of its crossing, so there's only one such stretch.
  map = map_of(lines, item, ties)
  proof the_winner_has_a_stretch(map, lines, item, ties)
  held = map.find_where(stretch => stretch.position == 1) else panic("the winner is never first")
  prove every weight: Ratio {
    map[held].weights.covers(weight) == wins_on(lines, item, ties, weight)
  } by {
    first_place_is_not_regained(map, lines, item, ties, held, weight)
  }

  map[held].weights
}

fn map_of(lines: [ScoreLine], item: Size, ties: Ties) -> List<Stretch> {
  proved require item < lines.size
  claim is_tidy(result) and every weight: Ratio { maps_lines(result, lines, item, ties, weight) }

  meetings = meetings_with(lines, item)
  proof the_passed_start_ahead(lines, meetings, item, ties)
  map = stretches(meetings, item, ties, position_just_below_zero(lines, item, ties))
  prove every weight: Ratio { maps_lines(map, lines, item, ties, weight) } by {
    meetings_give_position(lines, meetings, item, ties, weight)
  }

  map
}

// Follows the item through its meetings, from the position that it has before any of them.
fn stretches(meetings: [Meeting], item: Size, ties: Ties, start: Int) -> List<Stretch> {
  proved require are_in_order(meetings)
    and every meeting in meetings { meeting.weight.value().top >= 0 }
  proved require meetings.count(meeting => meeting.rising == item) < start <= Size.max_items() + 1
  claim is_tidy(result)
  claim every weight: Ratio { has_swept(result, meetings, item, ties, start, weight) }

  var position = start, map = List<Stretch>()
  zero = Fraction(0)
  proof if meetings.size > 0 { fraction.equals_by_value(meetings[0].weight, zero) }
  if meetings.first()?.weight != zero {
    continue_map(edit map, Bound { weight: zero, is_included: true }, position)
  }

  groups = meetings.chunks_by(meeting => meeting.weight)
  spec var done = 0
  for at, together in groups {
    invariant 0 <= done <= meetings.size
    invariant identical(groups[at..], meetings[done..].chunks_by(meeting => meeting.weight))
    invariant position == position_after(meetings[..done], item, start)
    invariant if 0 < done < meetings.size { meetings[done - 1].is_before(meetings[done]) }
    invariant is_tidy(map)
    invariant if done < meetings.size { all_start_below(map, meetings[done].weight.value()) }
    invariant every weight: Ratio {
      if done > 0 or map.size > 0 or weight.top < 0 {
        has_swept(map, meetings[..done], item, ties, start, weight)
      }
    }

    invariant if done == 0 and map.size == 0 {
      meetings.size > 0 and meetings[0].weight.value().top == 0
    }

    proof next_group(meetings, done)
    proof position_stays_positive(meetings, done, together, item, start)
    position = cross(edit map, together, item, ties, position)
    prove every weight: Ratio {
      has_swept(map, meetings[..done + together.size], item, ties, start, weight)
    } by {
      one_more_group(meetings, done, together, item, ties, start, weight)
    }

    spec done += together.size
  }

  map
}

// Records what happens at one weight, where the item meets these rivals, and returns its position
// after that.
fn cross(
  edit map: List<Stretch>,
  together: [Meeting],
  item: Size,
  ties: Ties,
  position: Int,
) -> Int {
  proved require together.size > 0
    and is_tidy(map)
    and all_start_below(map, together[0].weight.value())
  proved require together.count(meeting => meeting.rising == item)
    < position
    <= 2 * Size.max_items() + 1
  claim result == position_after(together, item, position)
  claim is_tidy(map) and every stretch in map {
    not together[0].weight.value().is_below(stretch.weights.from.weight.value())
  }

  claim every other: Ratio {
    positions_at(map, other)
      == if other.is_below(together[0].weight.value()) {
        positions_at(old map, other)
      } else if other.equals(together[0].weight.value()) {
        [position_among(together, item, ties, position)]
      } else {
        [result]
      }
  }

  weight = together[0].weight
  passed = together.count(meeting => meeting.rising == item)
  lost_ties = together.count(meeting => ties.favors(meeting.rival_of(item), item))

  // This is the position if the item were ahead of all the rivals that it meets here.
  best_case = position - passed
  after = best_case + together.size - passed
  continue_map(edit map, Bound { weight, is_included: true }, best_case + lost_ties)
  continue_map(edit map, Bound { weight, is_included: false }, after)
  after
}

// The sweep starts from here, so that a crossing at 0 is handled like any other.
fn position_just_below_zero(lines: [ScoreLine], item: Size, ties: Ties) -> Int {
  require item < lines.size
  claim result == starting_position(lines, item, ties)

  ours = lines[item]
  var position = 1
  for rival, theirs in lines {
    proof theirs.intercept.equals_by_value(ours.intercept)
    is_ahead = if theirs.intercept != ours.intercept {
      theirs.intercept.compare(ours.intercept) > 0
    } else if theirs.slope != ours.slope {
      theirs.slope < ours.slope
    } else {
      ties.favors(rival, item)
    }

    if is_ahead { position += 1 }
  }

  position
}

// Records the item's position from a weight onward. If that's a change, it ends the last stretch.
fn continue_map(edit map: List<Stretch>, from: Bound, position: Int) {
  proved require is_tidy(map) and all_start_before(map, from)
  claim is_tidy(map) and map.size > 0
  claim every stretch in map { not from.starts_before(stretch.weights.from) }
  claim every weight: Ratio {
    positions_at(map, weight)
      == if from.has_begun(weight) { [position] } else { positions_at(old map, weight) }
  }

  spec before = map
  prove every weight: Ratio {
    if from.has_begun(weight) and map.size > 0 { is_in_last(map, weight) }
  } by {
    only_the_last_reaches(map, from, weight)
  }

  if edit map.last() is some(last) {
    if last.position == position { return }
    last.weights.to = Bound { weight: from.weight, is_included: not from.is_included }
  }

  map.push(Stretch { position, weights: Span { from, to: none } })
  proof extending_stays_tidy(before, map, from, position)
  prove every weight: Ratio {
    positions_at(map, weight)
      == if from.has_begun(weight) { [position] } else { positions_at(before, weight) }
  } by {
    extending_keeps_the_rest(before, map, from, position, weight)
  }
}

fn Meeting.rival_of(self, item: Size) -> Size {
  if @rising == item { @falling } else { @rising }
}

Span is Shown {
  fn text(self) -> Text {
    start = "{if @from.is_included { "at least" } else { "above" }} {@from.weight}"
    to = @to else return start
    if to == @from and to.is_included { return "exactly {to.weight}" }
    "{start} and {if to.is_included { "at most" } else { "below" }} {to.weight}"
  }
}

Stretch is Shown {
  fn text(self) -> Text { "number {@position} if the weight is {@weights}" }
}

WinnerRange is Shown {
  fn text(self) -> Text { "{@winner} wins if the weight is {@weights}" }
}
