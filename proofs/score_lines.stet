// Why each kind of score line gives true scores and positions, and how a lead changes along two
// lines.
part of whyrank

proof fn score_is_bounded(criteria: [Criterion], attributes: [Int]) {
  require attributes.size == criteria.size
  require every attribute in attributes { Int.min_value() <= attribute <= Int.max_value() }
  claim -criteria.size * (1 << 126)
    <= exact_score(criteria, attributes)
    <= criteria.size * (1 << 126)

  if criteria.size > 0 {
    last = criteria.size - 1
    score_is_bounded(criteria[..last], attributes[..last])
  }
}

proof fn lines_give_position_if(ranking: Ranking, slot: Slot, lines: [ScoreLine], item: Int) {
  require 0 <= item < lines.size, lines.size == ranking.items.size
  require every at, line in lines {
    line.slope == ranking.exact_slope(slot, at)
      and line.intercept.value() == ranking.score_if(slot, 0, at)
  }

  claim every value: Int {
    position_on(lines, item, ranking.ties, whole(value)) == ranking.position_if(slot, value, item)
  } by {
    prove every at, line in lines { line.at(whole(value)) == ranking.score_if(slot, value, at) }
  }
}

proof fn line_gives_score(
  ranking: Ranking,
  column: Int,
  lines: [ScoreLine],
  item: Int,
  weight: Ratio,
) {
  require ranking.has_lines(lines, column), 0 <= item < lines.size
  claim lines[item].at(weight) == ranking.score_at(item, column, weight)
}

proof fn lines_give_position(ranking: Ranking, column: Int, lines: [ScoreLine], item: Int) {
  require ranking.has_lines(lines, column), 0 <= item < lines.size
  claim every weight: Ratio {
    position_on(lines, item, ranking.ties, weight) == ranking.position_at(item, column, weight)
  } by {
    prove every at, line in lines { line.at(weight) == ranking.score_at(at, column, weight) }
  }
}

proof fn line_gives_split_score(
  ranking: Ranking,
  pair: Pair,
  lines: [ScoreLine],
  item: Int,
  weight: Ratio,
) {
  require ranking.has_transfer_lines(lines, pair), 0 <= item < lines.size
  claim lines[item].at(weight) == ranking.split_score(item, pair, weight)
}

proof fn lines_give_split_position(ranking: Ranking, pair: Pair, lines: [ScoreLine], item: Int) {
  require ranking.has_transfer_lines(lines, pair), 0 <= item < lines.size
  claim every weight: Ratio {
    position_on(lines, item, ranking.ties, weight) == ranking.split_position(item, pair, weight)
  } by {
    prove every at, line in lines { line.at(weight) == ranking.split_score(at, pair, weight) } by {
      line_gives_split_score(ranking, pair, lines, at, weight)
    }
  }
}

// A lead is `start` at weight 0, and grows at a rate. If it doesn't shrink, an item that's level or
// ahead stays so as the weight rises.
proof fn a_lead_lasts(start: Int, rate: Int, low: Ratio, high: Ratio) {
  require not high.is_below(low)

  spec early = start * low.bottom + rate * low.top
  spec late = start * high.bottom + rate * high.top
  claim if rate >= 0 and early >= 0 { late >= min(early, 1) }

  if rate >= 0 {
    scaling_keeps_order(low.top * high.bottom, high.top * low.bottom, rate)
  }
}

// An item is `gap` behind at weight 0, and gains at a rate. It trails before the tie, and leads
// after.
proof fn a_gap_closes_once(gap: Int, rate: Int, tie: Ratio, weight: Ratio) {
  require rate > 0, rate * tie.top == gap * tie.bottom

  spec lead = rate * weight.top - gap * weight.bottom
  claim (lead < 0) == weight.is_below(tie) and (lead == 0) == weight.equals(tie)

  // The lead is the rate times the distance from the tie, so it has that distance's sign.
  prove lead * tie.bottom == (weight.top * tie.bottom - tie.top * weight.bottom) * rate
}
