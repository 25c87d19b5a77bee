import whyrank { Lead, Points }
import ./model { Model }
import ./samples { flats, plane }
import ./worlds { World }

test "an explanation says where each rival gains its lead" {
  expect "{flats().explain("Cellar")}" == """
    Cellar is number 4, with a score of 5 (space +12, light +2, rent -9)
      Harbor is ahead by 20 (space +12, light +8, rent 0), and leads or is level on every criterion
      Garden is ahead by 16 (space +3, light +10, rent +3), and leads on every criterion
      Loft is ahead by 9 (space -6, light +16, rent -1)
    """
}

test "an explanation names the ties that were won and lost" {
  expect "{plane((1, 1), [(1, 2), (1, 2), (2, 1)]).explain("b")}" == """
    b is number 2, with a score of 3 (x +1, y +2), the same as a, c
      a is ahead on a tie (x 0, y 0), and is level on every criterion
    """
}

test "a rival that's level on one criterion doesn't lead on all" {
  expect flats().leaders_over("Cellar") == ["Garden"]
  expect flats().leaders_over("Loft").is_empty()
}

test "a criterion with no weight still counts toward leading on all" {
  expect plane((1, 0), [(1, 5), (2, 4), (2, 6)]).leaders_over("a") == ["c"]
}

test "the widest possible gap is exact" {
  (least, most) = (Int.min_value(), Int.max_value())
  rival = plane((most, most), [(least, least), (most, most)]).explain("a").ahead[0]
  expect "{rival.gaps[0].amount}" == "170141183460469231704017187605319778305"
  expect "{rival.margin}" == "340282366920938463408034375210639556610"
}

test "only a listed item can be explained" {
  expect flats().explain("Castle") fails :unknown_item("Castle")
  expect flats().leaders_over("Castle") fails :unknown_item("Castle")
}

fn amounts(points: [Points]) -> List<(Text, Int)> {
  points.map(each => (each.criterion, each.amount.to_int() else panic("too large")))
}

fn named(model: Model, amount: fn(Int) -> Int) -> List<(Text, Int)> {
  List.filled_by(model.criteria.size, column => (model.criteria[column].name, amount(column)))
}

test "explanations agree with the model" (world: World) {
  model = world.model()
  ranking = model.ranking()
  all = List.filled_by(model.items.size, at => at)
  for at, item in model.items {
    explanation = ranking.explain(item.name)
    score = model.score(at)
    expect explanation.position == model.position(at) and explanation.score.to_int() == score
    expect explanation.points.sum(each => each.amount.to_int() else panic("too large")) == score
    expect amounts(explanation.points) == named(model, column => model.points(at, column))

    tied = all.filter(other => other != at and model.score(other) == score)
    expect explanation.tied_with == tied.map(other => model.items[other].name)

    leaders = all.filter(other => model.wins(other, at) == 3)
    expect ranking.leaders_over(item.name) == leaders.map(other => model.items[other].name)

    others = all.filter(other => other != at).sorted_by(other => -model.score(other))
    expect explanation.ahead.size == model.position(at) - 1
    for place, rival in explanation.ahead {
      other = others[place]
      margin = model.score(other) - score
      expect rival.name == model.items[other].name and rival.margin.to_int() == margin
      expect rival.gaps.sum(gap => gap.amount.to_int() else panic("too large")) == margin
      expect amounts(rival.gaps)
        == named(model, column => model.points(other, column) - model.points(at, column))
      expect rival.lead == match (model.wins(other, at), model.wins(at, other)) {
        (3, 0) => Lead.leads_on_all
        (0, 0) => Lead.level_on_all
        (_, 0) => Lead.leads_or_level_on_all
        else => Lead.trails_on_some
      }
    }
  }
}
