import whyrank { Allowed, Criterion, Item, Ranking }
import ./samples { flats }
import ./worlds { World }

test "a new weight or attribute moves the item" {
  expect flats().with_value(:weight("light"), 5).position("Loft") == 1
  expect flats().with_value(:attribute("Garden", "light"), 9).position("Garden") == 1
}

test "a locked setting can't be changed" {
  expect flats().with_value(:weight("rent"), 2) fails :locked(:weight("rent"))
  expect flats().with_value(:attribute("Loft", "space"), 3) fails :locked(_)
  expect flats().with_value(:attribute("Garden", "rent"), 5) fails :locked(_)
  expect flats().with_value(:attribute("Loft", "rent"), 5) succeeds
}

test "a value has to be within its limits" {
  expect flats().with_value(:weight("light"), 6) fails :not_allowed(:weight("light"), 6)
  expect flats().with_value(:weight("space"), -1) fails :not_allowed(_, -1)
  expect flats().with_value(:attribute("Loft", "rent"), 0) fails :not_allowed(_, 0)
}

test "a setting has to exist" {
  expect flats().with_value(:weight("view"), 1) fails :unknown_criterion("view")
  expect flats().with_value(:attribute("Castle", "rent"), 1) fails :unknown_item("Castle")
}

test "mistaken limits and misspelled locks are refused" {
  x = Criterion { name: "x", weight: 1 }
  bad: Allowed = each(:between(2, 1), :between(-1, 1), :at_least(-1), :at_most(-1))
  expect Ranking.new([Criterion { ..x, allowed_weights: bad }], []) fails :bad_limits("x")
  expect Ranking.new([Criterion { ..x, allowed_attributes: :between(2, 1) }], []) fails :bad_limits(
    "x"
  )
  expect Ranking.new(
    [x],
    [Item { name: "a", attributes: [1], locked: ["X"] }],
  ) fails :unknown_criterion("X")
}

test "a change is made exactly when the model allows it" (world: World) {
  model = world.model()
  ranking = model.ranking()
  for cell in model.cells() {
    for value in -3..=9 {
      if not model.allows(cell, value) {
        expect ranking.with_value(model.setting(cell), value) fails _
        continue
      }

      var expected = copy model
      expected.set(cell, value)
      changed = ranking.with_value(model.setting(cell), value)
      expect changed.criteria == expected.criteria and changed.items == expected.items
      expect changed.standings() == expected.ranking().standings()
    }
  }
}
