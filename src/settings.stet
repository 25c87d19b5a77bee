// The numbers that can be changed, what they may be changed to, and making a change.
part of whyrank

// `:weight(criterion)` or `:attribute(item, criterion)`, by their names.
pub type Setting = weight(Text) | attribute(Text, Text)

// The same, by their indexes.
type Slot = weight(Size) | attribute(Size, Size)

// Returns a ranking in which one setting has a new value. This is how a suggestion is applied.
pub fn Ranking.with_value(self, setting: Setting, value: Int) -> Ranking fails Problem {
  claim succeeds == (@slot(setting) returns slot and @allows(slot, value))
  claim if succeeds { @becomes(result, @slot(setting), value) }

  slot = @slot(setting)
  (low, high) = @limits(slot) else fail :locked(setting)
  if not (low <= value <= high) { fail :not_allowed(setting, value) }

  var criteria = @criteria, items = @items
  match slot {
    :weight(column) => criteria[column].weight = value
    :attribute(owner, column) => items[owner].attributes[column] = value
  }

  scored(criteria, items, @ties)
}

spec fn Ranking.has_slot(self, slot: Slot) -> Bool {
  match slot {
    :weight(column) => column < @criteria.size
    :attribute(owner, column) => owner < @items.size and column < @criteria.size
  }
}

spec fn Ranking.is_locked(self, slot: Slot) -> Bool {
  @has_slot(slot) and match slot {
    :weight(column) => @criteria[column].allowed_weights is :locked
    :attribute(owner, column) => @criteria[column].allowed_attributes is :locked
      or @items[owner].locked.has(@criteria[column].name)
  }
}

spec fn Ranking.allows(self, slot: Slot, value: Int) -> Bool {
  @has_slot(slot) and not @is_locked(slot) and match slot {
    :weight(column) => value >= 0 and @criteria[column].allowed_weights.admits(value)
    :attribute(_, column) => @criteria[column].allowed_attributes.admits(value)
  }
}

spec fn Allowed.admits(self, value: Int) -> Bool {
  match self {
    :free => true
    :locked => false
    :at_least(low) => low <= value
    :at_most(high) => value <= high
    :between(low, high) => low <= value <= high
  }
}

// Whether `changed` has the value in that slot, and is the same in every other way.
spec fn Ranking.becomes(self, changed: Ranking, slot: Slot, value: Int) -> Bool {
  @has_slot(slot)
    and changed.ties == @ties
    and changed.criteria.size == @criteria.size
    and changed.items.size == @items.size
    and (every at, criterion in @criteria {
      after = changed.criteria[at]
      after == Criterion { ..criterion, weight: after.weight }
        and after.weight
          == if slot is :weight(column) and column == at { value } else { criterion.weight }
    })
    and every at, item in @items {
      after = changed.items[at]
      after.name == item.name
        and after.locked == item.locked
        and after.attributes
          == if slot is :attribute(owner, column) and owner == at {
            item.attributes.with_item_at(column, value)
          } else {
            item.attributes
          }
    }
}

fn Ranking.slot(self, setting: Setting) -> Slot fails Problem {
  claim if succeeds { @has_slot(result) }

  match setting {
    :weight(criterion) => :weight(@criterion_index(criterion))
    :attribute(item, criterion) => :attribute(@item_index(item), @criterion_index(criterion))
  }
}

// Returns the least and greatest values that a slot may be given, or none if it's locked.
fn Ranking.limits(self, slot: Slot) -> (Int, Int)? {
  match slot {
    :weight(column) => @criteria[column].allowed_weights.limits(least_weight)
    :attribute(owner, column) => {
      criterion = @criteria[column]
      if @items[owner].locked.has(criterion.name) { return none }
      criterion.allowed_attributes.limits(Int.min_value())
    }
  }
}

// `least` is the lower limit where the caller gave none.
fn Allowed.limits(self, least: Int) -> (Int, Int)? {
  match self {
    :free => (least, Int.max_value())
    :locked => none
    :at_least(low) => (low, Int.max_value())
    :at_most(high) => (least, high)
    :between(low, high) => (low, high)
  }
}

fn Allowed.is_sound(self, least: Int) -> Bool {
  (low, high) = @limits(least) else return true
  least <= low <= high
}

fn Criterion.has_sound_limits(self) -> Bool {
  @allowed_weights.is_sound(least_weight) and @allowed_attributes.is_sound(Int.min_value())
}

Setting is Shown {
  fn text(self) -> Text {
    match self {
      :weight(criterion) => "the weight of {criterion}"
      :attribute(item, criterion) => "{item}'s {criterion}"
    }
  }
}
