// A slow, plain model of a ranking, for small numbers. It calls none of the package's functions.
import whyrank { Better, Criterion, Fraction, Item, Ranking, Ties }

// The numbers are small so that ties, and several crossings at one weight, are common.
pub type Attribute = Int where -3 <= it <= 3
pub type Weight = Int where 0 <= it <= 4

pub data Column { weight: Weight, better: Better }
pub data Row { attributes: [Attribute; 3] }

// What the tests generate.
pub data World { columns: [Column; 3], rows: List<Row>, ties: Ties } where rows.size <= 7

// In a World, no two items trade places beyond this weight.
pub const last_crossing = 48

pub data Model { criteria: List<Criterion>, items: List<Item>, ties: Ties }

pub fn World.model(self) -> Model {
  criteria = List.filled_by(3, at => Criterion {
    name: "criterion {at}",
    weight: @columns[at].weight,
    better: @columns[at].better,
  })

  items = List.filled_by(@rows.size, at => Item {
    name: "item {at}",
    attributes: @rows[at].attributes.map(attribute => Int(attribute)),
  })

  Model { criteria, items, ties: @ties }
}

pub fn Model.ranking(self) -> Ranking { Ranking.new(@criteria, @items, @ties) }

pub fn Model.score(self, item: Int) -> Int {
  var total = 0
  for at, criterion in @criteria {
    points = criterion.weight * @items[item].attributes[at]
    total += if criterion.better is :higher { points } else { -points }
  }

  total
}

pub fn Model.position(self, item: Int) -> Int {
  scores = List.filled_by(@items.size, at => @score(at))
  higher = scores.count(score => score > scores[item])
  match @ties {
    :listed_first => higher + scores[..item].count(score => score == scores[item]) + 1
    :share_better => higher + 1
    :share_worse => scores.count(score => score >= scores[item])
  }
}

// Counts the criteria on which one item is strictly better than another.
pub fn Model.wins(self, item: Int, other: Int) -> Int {
  var wins = 0
  for at, criterion in @criteria {
    (ours, theirs) = (@items[item].attributes[at], @items[other].attributes[at])
    if criterion.better is :higher and ours > theirs { wins += 1 }
    if criterion.better is :lower and ours < theirs { wins += 1 }
  }

  wins
}

// Gives one criterion the weight top / bottom. To keep to whole numbers, it multiplies every weight
// by bottom, which doesn't change the order.
pub fn Model.reweighted(self, column: Int, top: Int, bottom: Int) -> Model {
  var model = self
  for edit criterion in model.criteria { criterion.weight *= bottom }
  model.criteria[column].weight = top
  model
}

pub fn parts(weight: Fraction) -> (Int, Int) {
  (
    weight.numerator.to_int() else panic("too large"),
    weight.denominator.to_int() else panic("too large"),
  )
}
