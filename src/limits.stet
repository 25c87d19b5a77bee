// What a weight or an attribute may be changed to, by itself or in a transfer.
part of whyrank

type Limits =
  | locked
  | empty  // It isn't locked, and yet no value is allowed.
  | within(search.Interval)

// Returns the values that a slot may be given, while everything else stays as it is.
fn Ranking.limits(self, slot: Slot) -> Limits {
  proved require @has_slot(slot)

  match slot {
    :weight(column) => {
      // With every weight at 0, all the items would tie, and nothing would be ranked.
      least = if @are_other_weights_zero(column) { 1 } else { least_weight }
      @criteria[column].allowed_weights.limits(least)
    }
    :attribute(owner, column) => {
      criterion = @criteria[column]
      criterion.attribute_limits(@items[owner].locked.has(criterion.name))
    }
  }
}

// Returns where a transfer may leave this weight. Even the last weight above 0 may go to 0, since
// the taker then has its points.
fn Criterion.transfer_limits(self) -> Limits { @allowed_weights.limits(least_weight) }

fn Criterion.attribute_limits(self, is_locked_by_item: Bool) -> Limits {
  if is_locked_by_item { :locked } else { @allowed_attributes.limits(Int.min_value()) }
}

// Returns the values that are allowed, and are `least` or more.
fn Allowed.limits(self, least: Int) -> Limits {
  match self {
    :free => Limits.between(least, Int.max_value())
    :locked => :locked
    :at_least(low) => Limits.between(max(least, low), Int.max_value())
    :at_most(high) => Limits.between(least, high)
    :between(low, high) => Limits.between(max(least, low), high)
  }
}

fn Limits.between(low: Int, high: Int) -> Limits {
  if low <= high { :within(search.Interval { low, high }) } else { :empty }
}

fn Limits.has(self, value: Int) -> Bool { self is :within(values) and values.has(value) }

fn Ranking.are_other_weights_zero(self, column: Size) -> Bool {
  proved require column < @criteria.size
  claim result == not @has_weight_besides(column)

  @positive_weight_count == Int(@criteria[column].weight > 0)
}

fn Criterion.has_sound_limits(self) -> Bool {
  @allowed_weights.is_sound(least_weight) and @allowed_attributes.is_sound(Int.min_value())
}

// Whether a caller's limits are in order, and none of them is below `least`.
fn Allowed.is_sound(self, least: Int) -> Bool {
  match self {
    :free | :locked => true
    :at_least(limit) | :at_most(limit) => least <= limit
    :between(low, high) => least <= low <= high
  }
}
