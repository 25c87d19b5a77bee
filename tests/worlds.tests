// What the tests generate: a `World` of small numbers, or a `WideWorld` of huge ones.
import whyrank { Allowed, Better, Criterion, Item, Ties }
import ./model { Model }

// The numbers are small so that ties, and several crossings at one weight, are common.
pub type Attribute = Int where -3 <= it <= 3
pub type Weight = Int where 0 <= it <= 4

pub type Limit = free | locked | at_least(Weight) | at_most(Weight) | between(Weight, Weight)

pub data Column { weight: Weight, better: Better, weights: Limit, attributes: Limit }
pub data Row { attributes: [Attribute; 3], has_lock: Bool }

// A ranking of small numbers, with locks and limits.
pub data World { columns: [Column; 3], rows: List<Row>, ties: Ties } where rows.size <= 7

// In a World, no two items trade places beyond this weight.
pub const last_crossing = 48

pub fn World.model(self) -> Model {
  criteria = List.filled_by(3, at => Criterion {
    name: "criterion {at}",
    weight: @columns[at].weight,
    better: @columns[at].better,
    allowed_weights: allowed(@columns[at].weights, 0),
    allowed_attributes: allowed(@columns[at].attributes, -2),
  })

  items = List.filled_by(@rows.size, at => Item {
    name: "item {at}",
    attributes: @rows[at].attributes.map(attribute => Int(attribute)),
    locked: if @rows[at].has_lock { ["criterion {at % 3}"] } else { [] },
  })

  Model { criteria, items, ties: @ties }
}

pub type Extra = Int where 0 <= it <= 8

// A World's own weights are too small to hold many steps of a transfer.
pub fn World.heavier_model(self, extra: [Extra; 3]) -> Model {
  var model = @model()
  for column in 0..3 { model.criteria[column].weight += extra[column] }
  model
}

fn allowed(limit: Limit, offset: Int) -> Allowed {
  match limit {
    :free => :free
    :locked => :locked
    :at_least(low) => :at_least(offset + low)
    :at_most(high) => :at_most(offset + high)
    :between(low, width) => :between(offset + low, offset + low + width)
  }
}

// Most numbers are close to one of a few landmarks, so that even huge ones often tie.
type Offset = Int where 0 <= it <= 2
type WideWeight = small(Offset) | half(Offset) | greatest(Offset) | other(u64)
data WideAttribute { size: WideWeight, is_negative: Bool }

fn WideWeight.number(self) -> Int {
  match self {
    :small(offset) => offset
    :half(offset) => Int.max_value() / 2 + offset
    :greatest(offset) => Int.max_value() - offset
    :other(bits) => Int(bits >> 1)
  }
}

fn WideAttribute.number(self) -> Int {
  if @is_negative { -1 - @size.number() } else { @size.number() }
}

const most_criteria = 5

// A ranking whose numbers span the Ints, with no locks or limits.
pub data WideWorld {
  columns: List<(WideWeight, Better)>,
  rows: List<[WideAttribute; most_criteria]>,
  ties: Ties,
} where 1 <= columns.size <= most_criteria and rows.size <= 6

pub fn WideWorld.model(self) -> Model {
  criteria = List.filled_by(@columns.size, at => Criterion {
    name: "criterion {at}",
    weight: @columns[at].0.number(),
    better: @columns[at].1,
  })

  items = List.filled_by(@rows.size, at => Item {
    name: "item {at}",
    attributes: @rows[at][..@columns.size].map(attribute => attribute.number()),
  })

  Model { criteria, items, ties: @ties }
}
