// Why an item is where it is: what its score is made of, and where it loses to each rival above it.
part of whyrank

pub data Explanation is Json {
  item: Text,
  position: Int,
  score: Integer,
  points: List<Points>,   // These add up to the score.
  ahead: List<Rival>,     // The best is first.
  tied_with: List<Text>,  // The other items that have this score, whether or not they're ahead.
}

// One criterion's share of a score, or of the difference between two scores.
pub data Points is Json { criterion: Text, amount: Integer }

pub data Rival is Json {
  name: Text,
  lead: Lead,
  margin: Integer,     // The rival's score minus the item's.
  gaps: List<Points>,  // These add up to the margin. One is negative where the item gains.
}

// How a rival's attributes compare with the item's, whatever the weights are.
pub table Lead          | description: Str {
  leads_on_all          | "leads on every criterion"
  leads_or_level_on_all | "leads or is level on every criterion"
  level_on_all          | "is level on every criterion"
  trails_on_some        | "trails on some criteria"
}

Lead is Json

pub fn Ranking.explain(self, item: Str) -> Explanation fails Problem {
  claim never panics
  claim terminates
  claim fails == (@item_index(item) fails _)
  claim if succeeds { result.position == @exact_position(@item_index(item)) }
  claim if succeeds {
    every rival in result.ahead { @describes(rival, @item_index(item)) }
  }

  claim if succeeds {
    own = @item_index(item)
    rivals = @best_first().filter(rival => @outranks(rival, own))
    result.ahead.map(rival => rival.name) == rivals.map(rival => @items[rival].name)
  }

  claim if succeeds {
    ours = @items[@item_index(item)].attributes
    result.score.value() == exact_score(@criteria, ours)
      and result.points.size == @criteria.size
      and every column, criterion in @criteria {
        result.points[column].is_share(criterion, exact_points(criterion, ours[column]))
      }
  }

  at = @item_index(item)
  ours = @items[at].attributes
  order = @best_first()
  tied = order.filter(other => other != at and @scores[other] == @scores[at])
  Explanation {
    item,
    position: @position_of(at),
    score: @scores[at],
    points: List.filled_by(@criteria.size, column => Points {
      criterion: @criteria[column].name,
      amount: Integer.from_i128(@criteria[column].points(ours[column])),
    }),
    ahead: order.filter(rival => @is_ahead(rival, at)).map(rival => @compared(rival, at)),
    tied_with: tied.map(other => @items[other].name),
  }
}

// Returns the rivals that are strictly better than the item on every criterion, in the order they
// were listed. No weights can lift the item past them, unless all of the weights are 0.
pub fn Ranking.leaders_over(self, item: Str) -> List<Text> fails Problem {
  claim never panics
  claim terminates
  claim fails == (@item_index(item) fails _)
  claim if succeeds {
    ours = @items[@item_index(item)]
    result
      == @items.filter(rival => is_better_on_all(@criteria, rival, ours)).map(rival => rival.name)
  }

  ours = @items[@item_index(item)]
  @items
    .filter(rival => lead_over(@criteria, rival, ours) is :leads_on_all)
    .map(rival => rival.name)
}

pub spec fn is_better_on_all(criteria: [Criterion], rival: Item, item: Item) -> Bool {
  rival.attributes.size == criteria.size
    and item.attributes.size == criteria.size
    and every at, criterion in criteria {
      match criterion.better {
        :higher => rival.attributes[at] > item.attributes[at]
        :lower => rival.attributes[at] < item.attributes[at]
      }
    }
}

// Whether this rival really is ahead, by these amounts, and is said to lead on every criterion
// exactly when it does.
spec fn Ranking.describes(self, rival: Rival, item: Int) -> Bool {
  @item_index(rival.name) returns at
    and @outranks(at, item)
    and (rival.lead is :leads_on_all) == is_better_on_all(@criteria, @items[at], @items[item])
    and rival.has_amounts(@criteria, @items[at].attributes, @items[item].attributes)
}

spec fn Rival.has_amounts(self, criteria: [Criterion], theirs: [Int], ours: [Int]) -> Bool {
  @margin.value() == exact_score(criteria, theirs) - exact_score(criteria, ours)
    and @gaps.size == criteria.size
    and theirs.size == criteria.size
    and ours.size == criteria.size
    and every at, criterion in criteria {
      gap = exact_points(criterion, theirs[at]) - exact_points(criterion, ours[at])
      @gaps[at].is_share(criterion, gap)
    }
}

spec fn Points.is_share(self, criterion: Criterion, amount: Int) -> Bool {
  @criterion == criterion.name and @amount.value() == amount
}

// Returns how much better the rival's attribute is than the item's, before it's weighted.
fn Criterion.advantage(self, theirs: Int, ours: Int) -> i128 { @merit(theirs) - @merit(ours) }

fn lead_over(criteria: [Criterion], rival: Item, item: Item) -> Lead {
  require rival.attributes.size == criteria.size, item.attributes.size == criteria.size
  claim (result is :leads_on_all) == is_better_on_all(criteria, rival, item)

  var level = 0
  for at, criterion in criteria {
    advantage = criterion.advantage(rival.attributes[at], item.attributes[at])
    if advantage < 0 { return :trails_on_some }
    if advantage == 0 { level += 1 }
  }

  if level == 0 { return :leads_on_all }
  if level == criteria.size { :level_on_all } else { :leads_or_level_on_all }
}

fn Ranking.compared(self, rival: Size, item: Size) -> Rival {
  require rival < @items.size, item < @items.size
  claim if @outranks(rival, item) { @describes(result, item) }

  theirs = @items[rival]
  ours = @items[item]
  gaps = List.filled_by(@criteria.size, at => {
    criterion = @criteria[at]
    gap = criterion.points(theirs.attributes[at]) - criterion.points(ours.attributes[at])
    Points { criterion: criterion.name, amount: Integer.from_i128(gap) }
  })

  Rival {
    name: theirs.name,
    lead: lead_over(@criteria, theirs, ours),
    margin: @scores[rival].sub(@scores[item]),
    gaps,
  }
}

Points is Shown {
  fn text(self) -> Text {
    "{@criterion} {if @amount.sign() > 0 { "+" } else { "" }}{@amount}"
  }
}

Rival is Shown {
  fn text(self) -> Text {
    by = if @margin.is_zero() { "on a tie" } else { "by {@margin}" }
    remark = if @lead is :trails_on_some { "" } else { ", and {@lead.description}" }
    "{@name} is ahead {by} ({listed(@gaps)}){remark}"
  }
}

Explanation is Shown {
  fn text(self) -> Text {
    var text = "{@item} is number {@position}, with a score of {@score} ({listed(@points)})"
    if not @tied_with.is_empty() { text.add(", the same as {@tied_with.join(", ")}") }
    for rival in @ahead { text.add("\n  {rival}") }
    text
  }
}

fn listed(points: [Points]) -> Text { points.map(each => "{each}").join(", ") }
