// Why an item's position can be read from its place in the sorted list.
part of whyrank

// Whether the items at these places have one score, and the next item has another.
spec fn Ranking.is_tie_at(self, order: [Int], start: Int, end: Int) -> Bool {
  0 <= start < end <= order.size
    and (every place in start..end { @score_of(order[place]) == @score_of(order[start]) })
    and @changes_at(order, end)
}

spec fn Ranking.changes_at(self, order: [Int], place: Int) -> Bool {
  if 0 < place < order.size { @score_of(order[place - 1]) != @score_of(order[place]) }
}

spec fn Ranking.score_of(self, item: Int) -> Int {
  if 0 <= item < @items.size { exact_score(@criteria, @items[item].attributes) } else { 0 }
}

proof fn next_tie(ranking: Ranking, order: [Int], done: Int) {
  require every item in order { 0 <= item < ranking.items.size }
  require 0 <= done < order.size

  spec groups = order[done..].chunks_by(at => ranking.scores.get(at))
  spec end = done + groups[0].size
  claim ranking.is_tie_at(order, done, end) and groups[0] == order[done..end]
  claim identical(groups[1..], order[end..].chunks_by(at => ranking.scores.get(at)))

  if end < order.size {
    ranking.scores[order[done]].equals_by_value(ranking.scores[order[end]])
  }
}

proof fn position_in_a_tie(ranking: Ranking, order: [Int], start: Int, end: Int, place: Int) {
  require ranking.is_best_first(order), start <= place < end
  require ranking.changes_at(order, start), ranking.is_tie_at(order, start, end)
  claim ranking.exact_position(order[place]) == match ranking.ties {
    :listed_first => place + 1
    :share_better => start + 1
    :share_worse => end
  }

  item = order[place]
  cut = match ranking.ties {
    :listed_first => place
    :share_better => start
    :share_worse => end
  }

  prove every at, rival in order { ranking.outranks(rival, item) == (at < cut and at != place) }

  prove every size in 0..=order.size {
    order[..size].count(rival => ranking.outranks(rival, item))
      == min(size, cut) - Int(place < min(size, cut))
  }

  prove ranking.exact_position(item)
    == 1 + order[..order.size].count(rival => ranking.outranks(rival, item))
}
