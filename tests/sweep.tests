import whyrank { Crossing, Ties }
import ./model { parts }
import ./samples { flats, plane }
import ./worlds { World, last_crossing }

fn texts(crossings: [Crossing]) -> List<Text> { crossings.map(crossing => "{crossing}") }

test "crossings are exact fractions, in order" {
  expect texts(flats().crossings("light")) == [
    "Loft passes Cellar at 7/8",
    "Loft passes Garden at 13/3",
    "Loft passes Harbor at 19/4",
    "Garden passes Harbor at 6",
  ]

  expect texts(flats().crossings_of("Garden", "rent")) == ["Garden passes Harbor at 7/3"]
}

test "parallel lines never cross, and a tie at weight 0 is a crossing" {
  expect texts(plane((1, 1), [(1, 2), (1, 2), (1, 9), (3, 9)]).crossings("x"))
    == ["d passes c at 0"]
}

test "an item that's ahead at every weight passes nobody" {
  // At 0 their scores are equal, and a wins the tie.
  ranking = plane((1, 1), [(3, 9), (1, 9)])
  expect ranking.rank_map("a", "x").map(stretch => stretch.position) == [1]
  expect texts(ranking.crossings("x")) == []
  expect texts(ranking.crossings_of(each("a", "b"), "x")) == []
}

test "items that share a position at weight 0 cross there" {
  ties: Ties = each(:share_better, :share_worse)
  expect texts(plane((1, 1), [(3, 9), (1, 9)], ties).crossings("x")) == ["a passes b at 0"]
}

test "a crossing may be far beyond the largest Int" {
  ranking = plane((1, Int.max_value()), [(0, Int.max_value()), (2, Int.min_value())])
  expect texts(ranking.crossings("x"))
    == ["b passes a at 170141183460469231704017187605319778305/2"]
}

test "crossings need names that are listed" {
  expect flats().crossings("view") fails :unknown_criterion("view")
  expect flats().crossings_of("Castle", "rent") fails :unknown_item("Castle")
}

test "there's one crossing for each pair that trades places, where they tie" (world: World) {
  model = world.model()
  ranking = model.ranking()
  for column, criterion in model.criteria {
    crossings = ranking.crossings(criterion.name)
    for at in 1..crossings.size {
      expect crossings[at - 1].weight.compare(crossings[at].weight) <= 0
    }

    start = model.reweighted(column, 0, 1)
    end = model.reweighted(column, last_crossing + 1, 1)
    for a, rising in model.items {
      for b, falling in model.items {
        found =
          crossings.filter(each => each.rising == rising.name and each.falling == falling.name)
        does_pass = start.position(a) >= start.position(b) and end.position(a) < end.position(b)
        expect found.size == Int(does_pass)
        for crossing in found {
          (top, bottom) = parts(crossing.weight)
          there = model.reweighted(column, top, bottom)
          expect there.score(a) == there.score(b)
        }
      }
    }

    for item in model.items {
      own = crossings.filter(each => each.rising == item.name or each.falling == item.name)
      expect ranking.crossings_of(item.name, criterion.name) == own
    }
  }
}
