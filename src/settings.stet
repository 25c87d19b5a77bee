// The numbers that can be changed, and making a change.
part of whyrank

// `:weight(criterion)` or `:attribute(item, criterion)`, by their names.
pub type Setting is Json = weight(Text) | attribute(Text, Text)

// The same, by their indexes.
type Slot = weight(Size) | attribute(Size, Size)

// Returns a ranking in which one setting has a new value. This is how a suggestion is applied.
pub fn Ranking.with_value(self, setting: Setting, value: Int) -> Ranking fails Problem {
  claim never panics
  claim terminates
  claim succeeds == (@slot(setting) returns slot and @allows(slot, value))
  claim if succeeds { @becomes(result, @slot(setting), value) }

  slot = @slot(setting)
  limits = @limits(slot)
  if limits is :locked { fail :locked(setting) }
  if not limits.has(value) { fail :not_allowed(setting, value) }

  var criteria = @criteria, items = @items
  match slot {
    :weight(column) => criteria[column].weight = value
    :attribute(owner, column) => items[owner].attributes[column] = value
  }

  scored(criteria, items, @ties)
}

spec fn Ranking.has_slot(self, slot: Slot) -> Bool {
  match slot {
    :weight(column) => column < @criteria.size
    :attribute(owner, column) => owner < @items.size and column < @criteria.size
  }
}

spec fn Ranking.is_locked(self, slot: Slot) -> Bool {
  @has_slot(slot) and match slot {
    :weight(column) => @criteria[column].allowed_weights is :locked
    :attribute(owner, column) => @criteria[column].allowed_attributes is :locked
      or @items[owner].locked.has(@criteria[column].name)
  }
}

spec fn Ranking.allows(self, slot: Slot, value: Int) -> Bool {
  @has_slot(slot) and not @is_locked(slot) and match slot {
    :weight(column) => (value > 0 or (value == 0 and @has_weight_besides(column)))
      and @criteria[column].allowed_weights.admits(value)
    :attribute(_, column) => @criteria[column].allowed_attributes.admits(value)
  }
}

spec fn Ranking.has_weight_besides(self, column: Int) -> Bool {
  any at, criterion in @criteria { at != column and criterion.weight > 0 }
}

spec fn Allowed.admits(self, value: Int) -> Bool {
  match self {
    :free => true
    :locked => false
    :at_least(low) => low <= value
    :at_most(high) => value <= high
    :between(low, high) => low <= value <= high
  }
}

spec fn Ranking.exact_current(self, slot: Slot) -> Int {
  if not @has_slot(slot) { return 0 }
  match slot {
    :weight(column) => @criteria[column].weight
    :attribute(owner, column) => @items[owner].attributes.get(column) else 0
  }
}

spec fn Ranking.exact_slope(self, slot: Slot, item: Int) -> Int {
  if not (@has_slot(slot) and 0 <= item < @items.size) { return 0 }
  (column, size) = match slot {
    :weight(column) => (column, @items[item].attributes.get(column) else 0)
    :attribute(owner, column) => (column, if owner == item { @criteria[column].weight } else { 0 })
  }

  if @criteria[column].better is :higher { size } else { -size }
}

// What an item's score and position would be with another value in a slot.
spec fn Ranking.score_if(self, slot: Slot, value: Int, item: Int) -> Int {
  if not (0 <= item < @items.size) { return 0 }
  exact_score(@criteria, @items[item].attributes)
    + @exact_slope(slot, item) * (value - @exact_current(slot))
}

spec fn Ranking.position_if(self, slot: Slot, value: Int, item: Int) -> Int {
  1 + range_list(0, @items.size).count(rival => {
    beats(@ties, rival, @score_if(slot, value, rival), item, @score_if(slot, value, item))
  })
}

// Whether `changed` has the value in that slot, and is the same in every other way.
spec fn Ranking.becomes(self, changed: Ranking, slot: Slot, value: Int) -> Bool {
  @has_slot(slot)
    and changed.ties == @ties
    and changed.criteria.size == @criteria.size
    and changed.items.size == @items.size
    and (every at, criterion in @criteria {
      after = changed.criteria[at]
      after == Criterion { ..criterion, weight: after.weight }
        and after.weight
          == if slot is :weight(column) and column == at { value } else { criterion.weight }
    })
    and every at, item in @items {
      after = changed.items[at]
      after.name == item.name
        and after.locked == item.locked
        and after.attributes
          == if slot is :attribute(owner, column) and owner == at {
            item.attributes.with_item_at(column, value)
          } else {
            item.attributes
          }
    }
}

fn Ranking.slot(self, setting: Setting) -> Slot fails Problem {
  claim if succeeds { @has_slot(result) }
  claim if succeeds {
    match setting {
      :weight(criterion) => result is :weight(column) and @criteria[column].name == criterion
      :attribute(item, criterion) => result is :attribute(owner, column)
        and @items[owner].name == item
        and @criteria[column].name == criterion
    }
  }

  claim succeeds == match setting {
    :weight(criterion) => @criterion_index(criterion) succeeds
    :attribute(item, criterion) =>
      @item_index(item) succeeds and @criterion_index(criterion) succeeds
  }

  match setting {
    :weight(criterion) => :weight(@criterion_index(criterion))
    :attribute(item, criterion) => :attribute(@item_index(item), @criterion_index(criterion))
  }
}

fn Ranking.setting(self, slot: Slot) -> Setting {
  proved require @has_slot(slot)
  claim @slot(result) returns found and found == slot

  match slot {
    :weight(column) => :weight(@criteria[column].name)
    :attribute(owner, column) => :attribute(@items[owner].name, @criteria[column].name)
  }
}

fn Ranking.current(self, slot: Slot) -> Int {
  proved require @has_slot(slot)

  match slot {
    :weight(column) => @criteria[column].weight
    :attribute(owner, column) => @items[owner].attributes[column]
  }
}

Setting is Shown {
  fn text(self) -> Text {
    match self {
      :weight(criterion) => "the weight of {criterion}"
      :attribute(item, criterion) => "{item}'s {criterion}"
    }
  }
}
