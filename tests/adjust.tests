import whyrank { Adjustment, Criterion, Item, Outcome, Ranking, Setting, Ties }
import ./samples { flats, plane }
import ./worlds { World }

fn new_value(ranking: Ranking, item: Str, wanted: Int, setting: Setting) -> Int? {
  if ranking.adjust(item, wanted, setting) is :change(change) { change.to } else { none }
}

test "a weight or an attribute is moved just far enough" {
  expect "{flats().adjust("Loft", 1, :weight("light"))}"
    == "raise the weight of light from 2 to 5, to be number 1"
  expect "{flats().adjust("Loft", 2, :attribute("Loft", "rent"))}"
    == "lower Loft's rent from 10 to 3, to be number 2"
  expect "{flats().adjust("Garden", 1, :attribute("Harbor", "rent"))}"
    == "raise Harbor's rent from 9 to 14, to be number 1"
}

test "the other outcomes are told apart" {
  expect flats().adjust("Loft", 3, :weight("rent")) is :already_there
  expect flats().adjust("Loft", 99, :weight("space")) is :already_there
  expect flats().adjust("Loft", 1, :weight("rent")) is :locked
  expect flats().adjust("Garden", 1, :attribute("Garden", "rent")) is :locked
  expect flats().adjust("Cellar", 1, :weight("space")) is :impossible

  // A rent of -1 would do it, but that is outside the limits.
  expect flats().adjust("Loft", 1, :attribute("Loft", "rent")) is :impossible
}

test "drawing level is enough only for an item that wins the tie" {
  points = [(0, 0), (5, 0), (0, 0)]
  needed = Ties.all.map(ties => {
    ranking = plane((1, 1), points, ties)
    ["a", "c"].map(
      item => new_value(ranking, item, 1, :attribute(item, "x")) else panic("no change")
    )
  })

  expect needed == [[5, 6], [5, 5], [6, 6]]
}

test "a weight stops before another rival comes through" {
  // b beats a above 9/2, and c beats b above 11/2.
  ranking = plane((0, 1), [(0, 20), (2, 11), (4, 0)])
  expect new_value(ranking, "b", 1, :weight("x")) == 5
  expect new_value(ranking.with_value(:weight("x"), 1000), "b", 1, :weight("x")) == 5
}

test "of two values that are equally near, the lower is suggested" {
  ranking = plane((5, 1), [(1, -4), (0, 0), (-1, 6)], :share_better)
  expect ranking.with_value(:weight("x"), each(4, 6)).position("b") == 2
  expect "{ranking.adjust("b", 2, :weight("x"))}"
    == "lower the weight of x from 5 to 4, to be number 2"
}

test "a weight that's outside its limits is moved inside them, if it's moved at all" {
  ranking = plane((8, 2), [(10, 0), (5, 5)], y: :between(20, 30))
  expect "{ranking.adjust("b", 1, :weight("y"))}"
    == "raise the weight of y from 2 to 20, to be number 1"
  expect ranking.with_value(:weight("y"), 9) fails problem
    and "{problem}" == "the weight of y isn't allowed to be 9"
  expect "{ranking.find_transfer("b", 1, "x", "y")}" == "no allowed transfer works"
}

test "an attribute with no weight can't help" {
  expect plane((0, 1), [(0, 1), (0, 0)]).adjust("b", 1, :attribute("b", "x")) is :impossible
}

test "a change may span all of the Ints, but not go beyond them" {
  (least, most) = (Int.min_value(), Int.max_value())
  ranking = plane((most, most), [(least, 0), (most, 0), (least, 0)])
  :change(change) = ranking.adjust("a", 1, :attribute("a", "x")) else panic("no change")
  expect change.to == most and "{change.distance()}" == "18446744073709551615"
  expect ranking.adjust("c", 1, :attribute("c", "x")) is :impossible
}

test "a question with a wrong name or position is refused" {
  expect flats().adjust("Loft", 0, :weight("light")) fails :no_such_position(0)
  expect flats().adjust("Castle", 1, :weight("light")) fails :unknown_item("Castle")
  expect flats().adjust("Harbor", 1, :weight("view")) fails :unknown_criterion("view")
  expect flats().adjustments("Loft", 0) fails :no_such_position(0)
  expect flats().smallest_change("Castle", 0) fails :unknown_item("Castle")
}

test "a wrong item is refused first, then a wrong criterion, and then a wrong position" {
  ranking = plane((8, 2), [(10, 0), (5, 5)])
  expect ranking.adjust("z", 0, :weight("q")) fails problem
    and "{problem}" == "there's no item called z"
  expect ranking.adjust("b", 0, :weight("q")) fails problem
    and "{problem}" == "there's no criterion called q"
  expect ranking.adjust("a", 0, :weight("x")) fails problem
    and "{problem}" == "there's no position 0, since the best is 1"
}

test "each adjustment is the one that trying every value finds" (world: World, pick: u8) {
  model = world.model()
  if model.items.is_empty() { return }
  ranking = model.ranking()
  at = pick % model.items.size
  for wanted in 1..=model.position(at) {
    for cell in model.cells() {
      outcome = ranking.adjust(model.items[at].name, wanted, model.setting(cell))
      expect outcome == model.adjust(at, wanted, cell)
    }
  }
}

test "adjustments are listed from the smallest to the ones that can't be made" {
  expect flats().adjustments("Garden", 1).map(each => "{each}") == [
    "lower the weight of space from 3 to 1, to be number 1",
    "raise Garden's light from 6 to 9, to be number 1",
    "the weight of light: no allowed value works",
    "the weight of rent: locked",
    "Garden's space: locked",
    "Garden's rent: locked",
  ]
}

test "among changes of one size, weights come before attributes, each in the criteria's order" {
  ranking = plane((1, 1), [(3, 0), (0, 3)])
  expected: List<Text> = [
    "lower the weight of x from 1 to 0, to be number 1",
    "raise the weight of y from 1 to 2, to be number 1",
    "raise b's x from 0 to 1, to be number 1",
    "raise b's y from 3 to 4, to be number 1",
  ]

  expect ranking.adjustments("b", 1).map(each => "{each}") == expected
  expect "{ranking.smallest_change("b", 1)}" == expected[0]
}

test "the smallest change is locked only if every setting is" {
  x = Criterion { name: "x", weight: 1, allowed_weights: :locked }
  items = [Item { name: "a", attributes: [1] }, Item { name: "b", attributes: [0], locked: ["x"] }]
  expect Ranking.new([x], items).smallest_change("b", 1) is :locked
  expect Ranking.new([Criterion { ..x, allowed_weights: :free }], items).smallest_change("b", 1)
    is :impossible
  expect Ranking.new([x], items).smallest_change("a", 1) is :already_there
}

test "the smallest change is the model's smallest, and applying it works" (world: World, pick: u8) {
  model = world.model()
  if model.items.is_empty() { return }
  ranking = model.ranking()
  at = pick % model.items.size
  item = model.items[at].name
  cells = model.cells().filter(cell => cell.owner is none or cell.owner == at)
  for wanted in 1..model.position(at) {
    all = cells.map(cell => Adjustment {
      setting: model.setting(cell),
      outcome: model.adjust(at, wanted, cell),
    })

    changes = all.filter_map(each => if each.outcome is :change(change) { change } else { none })
    helpful = changes
      .sorted_by(change => (change.to - change.from).abs())
      .map(change => Adjustment { setting: change.setting, outcome: :change(change) })
    expect ranking.adjustments(item, wanted)
      == helpful
        + all.filter(each => each.outcome is :impossible)
        + all.filter(each => each.outcome is :locked)

    if changes.min_by(change => (change.to - change.from).abs()) is some(least) {
      expect ranking.smallest_change(item, wanted) == :change(least)
      expect ranking.with_value(least.setting, least.to).position(item) <= wanted
    } else {
      is_all_locked = cells.all(cell => model.is_locked(cell))
      expect ranking.smallest_change(item, wanted)
        == if is_all_locked { Outcome.locked } else { Outcome.impossible }
    }
  }
}
