// A slow, plain model of a ranking, for small numbers. It calls none of the package's functions.
import whyrank {
  Allowed, Change, Criterion, Fraction, Item, Outcome, Ranking, Setting, Ties, Transfer,
  TransferOption, TransferOutcome, WeightChange,
}

pub data Model { criteria: List<Criterion>, items: List<Item>, ties: Ties }

pub fn Model.ranking(self) -> Ranking { Ranking.new(@criteria, @items, @ties) }

pub fn Model.points(self, item: Int, column: Int) -> Int {
  points = @criteria[column].weight * @items[item].attributes[column]
  if @criteria[column].better is :higher { points } else { -points }
}

pub fn Model.score(self, item: Int) -> Int {
  var total = 0
  for column in 0..@criteria.size { total += @points(item, column) }
  total
}

pub fn Model.position(self, item: Int) -> Int {
  scores = List.filled_by(@items.size, at => @score(at))
  higher = scores.count(score => score > scores[item])
  match @ties {
    :listed_first => higher + scores[..item].count(score => score == scores[item]) + 1
    :share_better => higher + 1
    :share_worse => scores.count(score => score >= scores[item])
  }
}

// Counts the criteria on which one item is strictly better than another.
pub fn Model.wins(self, item: Int, other: Int) -> Int {
  var wins = 0
  for at, criterion in @criteria {
    (ours, theirs) = (@items[item].attributes[at], @items[other].attributes[at])
    if criterion.better is :higher and ours > theirs { wins += 1 }
    if criterion.better is :lower and ours < theirs { wins += 1 }
  }

  wins
}

// Gives one criterion the weight top / bottom. To keep to whole numbers, it multiplies every weight
// by bottom, which doesn't change the order.
pub fn Model.reweighted(self, column: Int, top: Int, bottom: Int) -> Model {
  var model = self
  for edit criterion in model.criteria { criterion.weight *= bottom }
  model.criteria[column].weight = top
  model
}

pub fn parts(weight: Fraction) -> (Int, Int) {
  (
    weight.numerator.to_int() else panic("too large"),
    weight.denominator.to_int() else panic("too large"),
  )
}

// A weight if it has no owner, and otherwise that item's attribute.
pub data Cell { column: Int, owner: Int? }

pub fn Model.cells(self) -> List<Cell> {
  var cells = List.filled_by(@criteria.size, column => Cell { column, owner: none })
  for owner in 0..@items.size {
    for column in 0..@criteria.size { cells.push(Cell { column, owner }) }
  }

  cells
}

pub fn Model.setting(self, cell: Cell) -> Setting {
  criterion = @criteria[cell.column].name
  if cell.owner is some(at) { :attribute(@items[at].name, criterion) } else { :weight(criterion) }
}

pub fn Model.is_locked(self, cell: Cell) -> Bool {
  criterion = @criteria[cell.column]
  owner = cell.owner else return criterion.allowed_weights is :locked
  criterion.allowed_attributes is :locked or @items[owner].locked.has(criterion.name)
}

pub fn Model.allows(self, cell: Cell, value: Int) -> Bool {
  if @is_locked(cell) or (cell.owner is none and value < 0) { return false }
  criterion = @criteria[cell.column]
  if cell.owner is none and value == 0 {
    if @criteria.all(other => other.name == criterion.name or other.weight == 0) { return false }
  }

  admits(
    if cell.owner is none { criterion.allowed_weights } else { criterion.allowed_attributes },
    value,
  )
}

fn admits(limits: Allowed, value: Int) -> Bool {
  match limits {
    :free => true
    :locked => false
    :at_least(low) => value >= low
    :at_most(high) => value <= high
    :between(low, high) => low <= value <= high
  }
}

pub fn Model.set(edit self, cell: Cell, value: Int) {
  if cell.owner is some(at) {
    @items[at].attributes[cell.column] = value
  } else {
    @criteria[cell.column].weight = value
  }
}

// Tries every value, from the nearest outward. In a World, nothing changes beyond these.
pub fn Model.adjust(self, item: Int, wanted: Int, cell: Cell) -> Outcome {
  if @position(item) <= wanted { return :already_there }
  if @is_locked(cell) { return :locked }

  from = if cell.owner is some(at) {
    @items[at].attributes[cell.column]
  } else {
    @criteria[cell.column].weight
  }

  var changed = copy self
  for distance in 1..=100 {
    for to in [from - distance, from + distance] {
      if not @allows(cell, to) { continue }
      changed.set(cell, to)
      position = changed.position(item)
      if position <= wanted {
        return :change(Change { setting: @setting(cell), from, to, position })
      }
    }
  }

  :impossible
}

// Returns every giver and taker, by the giver's place and then the taker's.
pub fn Model.pairs(self) -> List<(Int, Int)> {
  size = @criteria.size
  List.filled_by(size * size, at => (at / size, at % size)).filter(pair => pair.0 != pair.1)
}

// Returns none if the transfer isn't allowed.
pub fn Model.transferred(self, giver: Int, taker: Int, points: Int) -> Model? {
  if points < 1 { return none }

  var changed = self
  changed.criteria[giver].weight -= points
  changed.criteria[taker].weight += points
  for column in [giver, taker] {
    criterion = changed.criteria[column]
    if criterion.weight < 0 or not admits(criterion.allowed_weights, criterion.weight) {
      return none
    }
  }

  changed
}

// Tries every multiple of the step, up to all the points that the giver has.
pub fn Model.find_transfer(
  self,
  item: Int,
  wanted: Int,
  giver: Int,
  taker: Int,
  step: Int,
) -> TransferOutcome {
  if @position(item) <= wanted { return :already_there }
  if [giver, taker].any(column => @criteria[column].allowed_weights is :locked) { return :locked }

  for points in 1..=@criteria[giver].weight {
    if points % step != 0 { continue }
    changed = @transferred(giver, taker, points) else continue
    position = changed.position(item)
    if position > wanted { continue }

    sides = [giver, taker].map(column => WeightChange {
      criterion: @criteria[column].name,
      from: @criteria[column].weight,
      to: changed.criteria[column].weight,
    })

    return :transfer(Transfer { points, giver: sides[0], taker: sides[1], position })
  }

  :impossible
}

// Lists the transfers of 1 point, then of 2 and so on, then the impossible, and then the locked.
// The item mustn't be there already.
pub fn Model.transfers(self, item: Int, wanted: Int, step: Int) -> List<TransferOption> {
  all = @pairs().map(((giver, taker)) => TransferOption {
    giver: @criteria[giver].name,
    taker: @criteria[taker].name,
    outcome: @find_transfer(item, wanted, giver, taker, step),
  })

  var helpful = List<TransferOption>()
  for points in 1..=@criteria.sum(criterion => criterion.weight) {
    helpful += all.filter(each => each.outcome is :transfer(found) and found.points == points)
  }

  helpful
    + all.filter(each => each.outcome is :impossible)
    + all.filter(each => each.outcome is :locked)
}
