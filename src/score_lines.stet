// Scores as straight lines, which every search, crossing and map is worked out from. One number
// varies: a weight, an attribute, or a taker's weight while its giver has the rest of their sum.
part of whyrank

// An item's score is `intercept + slope * value`, where `value` is the number that varies.
type ScoreLine { intercept: Integer, slope: i128 }
  // A score has at most 2^48 terms of at most 2^126, and an intercept is a score less an i128, so
  // this leaves room to spare. It keeps the difference between two intercepts below 2^192, so that
  // the weight at which their lines meet fits in the three limbs that a `Meeting` allows.
  claim -(1 << 190) < @intercept.value() < 1 << 190
  // So the difference between two slopes fits in an i128.
  claim -(1 << 64) <= @slope <= 1 << 64

// Returns each item's score as a function of the value in a slot.
fn Ranking.score_lines(self, slot: Slot) -> List<ScoreLine> {
  proved require @has_slot(slot)
  claim result.size == @items.size
  claim every item, line in result {
    line.slope == @exact_slope(slot, item) and line.intercept.value() == @score_if(slot, 0, item)
  }

  List.filled_by(@items.size, item => {
    slope = match slot {
      :weight(column) => @criteria[column].merit(@items[item].attributes[column])
      :attribute(owner, column) => if owner == item { @criteria[column].points(1) } else { 0 }
    }

    ScoreLine { intercept: @score_without(item, slope * @current(slot)), slope }
  })
}

// The same for a weight, in the terms that crossings and rank maps are claimed in.
fn Ranking.weight_lines(self, column: Size) -> List<ScoreLine> {
  proved require column < @criteria.size
  claim @has_lines(result, column)

  @score_lines(:weight(column))
}

// Returns each item's score as a function of the taker's weight, while the giver has the rest.
fn Ranking.transfer_lines(self, pair: Pair) -> List<ScoreLine> {
  proved require @is_pair(pair)
  claim @has_transfer_lines(result, pair)

  (giver, taker) = (@criteria[pair.giver], @criteria[pair.taker])
  List.filled_by(@items.size, item => {
    attributes = @items[item].attributes
    slope = taker.merit(attributes[pair.taker]) - giver.merit(attributes[pair.giver])
    ScoreLine { intercept: @score_without(item, slope * taker.weight), slope }
  })
}

// Returns a line's intercept. Its limit is proved here, since in the closures that make the lines,
// that takes a longer search than a caller's release allows.
fn Ranking.score_without(self, item: Size, share: i128) -> Integer {
  proved require item < @items.size
  claim result.value() == exact_score(@criteria, @items[item].attributes) - share
  claim -(1 << 190) < result.value() < 1 << 190

  proof score_is_bounded(@criteria, @items[item].attributes)
  @scores[item].sub(Integer.from_i128(share))
}

// Returns each item's margin over this one, as their scores follow these lines. Scores are whole
// numbers, so winning a tie is worth the same as one more point.
fn margins_over(lines: [ScoreLine], item: Size, ties: Ties) -> List<search.Margin> {
  proved require item < lines.size
  claim every value: Int {
    search.ahead_at(result, value) + 1 == position_on(lines, item, ties, whole(value))
  }

  ours = lines[item]
  var margins = List<search.Margin>()
  for rival, theirs in lines {
    invariant every value: Int {
      search.ahead_at(margins, value)
        == range_list(0, rival).count(other => outranks_on(lines, other, item, ties, whole(value)))
    }

    intercept = theirs.intercept.sub(ours.intercept).add_int(Int(ties.favors(rival, item)))
    margins.push(search.Margin { intercept, slope: theirs.slope - ours.slope })
  }

  margins
}

// The claims about lines are written in these terms.

// A whole number, as a value at which a line can be read.
spec fn whole(weight: Int) -> Ratio { Ratio { top: weight, bottom: 1 } }

// The line's height, multiplied by the weight's bottom.
spec fn ScoreLine.at(self, weight: Ratio) -> Int {
  @intercept.value() * weight.bottom + @slope * weight.top
}

spec fn outranks_on(lines: [ScoreLine], rival: Int, item: Int, ties: Ties, weight: Ratio) -> Bool {
  0 <= rival < lines.size
    and 0 <= item < lines.size
    and beats(ties, rival, lines[rival].at(weight), item, lines[item].at(weight))
}

spec fn position_on(lines: [ScoreLine], item: Int, ties: Ties, weight: Ratio) -> Int {
  1 + range_list(0, lines.size).count(rival => outranks_on(lines, rival, item, ties, weight))
}

spec fn Ranking.has_lines(self, lines: [ScoreLine], column: Int) -> Bool {
  0 <= column < @criteria.size and lines.size == @items.size and every item, line in lines {
    line.slope == @exact_merit(item, column)
      and line.intercept.value() == @score_at(item, column, whole(0))
  }
}

spec fn Ranking.has_transfer_lines(self, lines: [ScoreLine], pair: Pair) -> Bool {
  @is_pair(pair) and lines.size == @items.size and every item, line in lines {
    line.slope == @exact_merit(item, pair.taker) - @exact_merit(item, pair.giver)
      and line.intercept.value() == @split_score(item, pair, whole(0))
  }
}
