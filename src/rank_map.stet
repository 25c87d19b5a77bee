// An item's position at every value of one weight, and the range over which the winner holds.
part of whyrank

// A range of weights. If `to` is none, it has no end. It may hold just one weight, since an item's
// position in a tie can differ from its position on both sides.
pub data Span { from: Bound, to: Bound? }
pub data Bound { weight: Fraction, is_included: Bool }

// The item has this position throughout these weights.
pub data Stretch { position: Int, weights: Span }

pub data WinnerRange { winner: Text, weights: Span }

// Returns the item's positions as the criterion's weight goes up from 0. Every weight is in exactly
// one stretch, and neighboring stretches have different positions.
pub fn Ranking.rank_map(self, item: Str, criterion: Str) -> List<Stretch> fails Problem {
  at = @item_index(item)
  stretches(@score_lines(@slot(:weight(criterion))), at, @ties)
}

// Returns the item that has position 1, and all the values of the criterion's weight at which it
// keeps it. If several share position 1, it's the first that was listed. Returns none if no item
// has position 1, because there are no items or the best are tied under `share_worse`.
pub fn Ranking.winner_range(self, criterion: Str) -> WinnerRange? fails Problem {
  slot = @slot(:weight(criterion))
  best = try @best_first().first()
  if @position_of(best) != 1 { return none }

  // Each rival is ahead on just one side of its crossing, so there's only one such stretch.
  map = stretches(@score_lines(slot), best, @ties)
  held = map.first_where(stretch => stretch.position == 1) else panic("the winner is never first")
  WinnerRange { winner: @items[best].name, weights: held.weights }
}

pub fn Span.has(self, weight: Fraction) -> Bool {
  has_begun = weight.compare(@from.weight) > 0 or (@from.is_included and weight == @from.weight)
  to = @to else return has_begun
  has_begun and (weight.compare(to.weight) < 0 or (to.is_included and weight == to.weight))
}

fn stretches(lines: [ScoreLine], item: Size, ties: Ties) -> List<Stretch> {
  require item < lines.size

  var position = position_just_below_zero(lines, item, ties), map = List<Stretch>()
  meetings = meetings_with(lines, item)
  zero = Fraction(0)
  if meetings.first()?.weight != zero {
    continue_map(edit map, Bound { weight: zero, is_included: true }, position)
  }

  for together in meetings.chunks_by(meeting => meeting.weight) {
    weight = together[0].weight
    passed = together.count(meeting => meeting.rising == item)
    lost_ties = together.count(meeting => ties.favors(meeting.rival_of(item), item))

    // This is the position if the item were ahead of all the rivals that it meets here.
    best_case = Size.of(position - passed) else panic("a rival that's passed was ahead")
    continue_map(edit map, Bound { weight, is_included: true }, best_case + lost_ties)
    position = best_case + together.size - passed
    continue_map(edit map, Bound { weight, is_included: false }, position)
  }

  map
}

// The sweep starts from here, so that a crossing at 0 is handled like any other.
fn position_just_below_zero(lines: [ScoreLine], item: Size, ties: Ties) -> Int {
  require item < lines.size

  ours = lines[item]
  var position = 1
  for rival, theirs in lines {
    is_ahead = if theirs.intercept != ours.intercept {
      theirs.intercept.compare(ours.intercept) > 0
    } else if theirs.slope != ours.slope {
      theirs.slope < ours.slope
    } else {
      ties.favors(rival, item)
    }

    if is_ahead { position += 1 }
  }

  position
}

// Records the item's position from a weight onward. If that's a change, it ends the last stretch.
fn continue_map(edit map: List<Stretch>, from: Bound, position: Int) {
  if edit map.last() is some(last) {
    if last.position == position { return }
    last.weights.to = Bound { weight: from.weight, is_included: not from.is_included }
  }

  map.push(Stretch { position, weights: Span { from, to: none } })
}

fn Meeting.rival_of(self, item: Size) -> Size {
  if @rising == item { @falling } else { @rising }
}

Span is Shown {
  fn text(self) -> Text {
    start = "{if @from.is_included { "at least" } else { "above" }} {@from.weight}"
    to = @to else return start
    if to.weight == @from.weight { return "exactly {to.weight}" }
    "{start} and {if to.is_included { "at most" } else { "below" }} {to.weight}"
  }
}

Stretch is Shown {
  fn text(self) -> Text { "number {@position} if the weight is {@weights}" }
}

WinnerRange is Shown {
  fn text(self) -> Text { "{@winner} wins if the weight is {@weights}" }
}
