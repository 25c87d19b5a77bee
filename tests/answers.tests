// Short forms of answers, which several tests compare.
import whyrank { Ranking }

// Returns each item's position, name and score, as in "1 Harbor 25".
pub fn standings_of(ranking: Ranking) -> List<Text> {
  ranking.standings().map(each => "{each.position} {each.item} {each.score}")
}

// Returns the points that put b first, or none if that's impossible.
pub fn points_for(ranking: Ranking, giver: Str, taker: Str, step: Int = 1) -> Int? {
  match ranking.find_transfer("b", 1, giver, taker, step) {
    :transfer(found) => found.points
    :impossible => none
    :already_there | :locked => panic("there was nothing to search for")
  }
}
