// The smallest change to one setting that lifts an item to a wanted position or better.
part of whyrank

pub type Outcome is Json =
  | already_there  // The item has the wanted position or a better one.
  | change(Change)
  | locked
  | impossible  // No allowed value works.

// `position` is where the item would be, which may be better than was wanted.
pub data Change is Json { setting: Setting, from: Int, to: Int, position: Int }

pub data Adjustment is Json { setting: Setting, outcome: Outcome }

// A slot to search, with its limits. They're passed along and not looked up by each search, since
// `limits` reads all of an item's locks, and to do that for each attribute would take quadratic
// time.
type Dial { slot: Slot, limits: Limits }

// Returns the allowed value of one setting that's nearest to its current one and puts the item at
// the wanted position or better. Of two that are equally near, it's the lower. The setting may be
// any weight, or any item's attribute.
pub fn Ranking.adjust(self, item: Str, wanted: Int, setting: Setting) -> Outcome fails Problem {
  claim never panics except ["deep recursion"]
  claim terminates
  claim succeeds == (@item_index(item) returns _ and wanted >= 1 and @slot(setting) returns _)
  claim if succeeds { @answers(result, @item_index(item), wanted, setting) }

  at = @item_index(item)
  slot = @slot(setting)
  check_wanted(wanted)
  @outcome(at, wanted, Dial { slot, limits: @limits(slot) })
}

// Tries each weight, and each of the item's own attributes. The changes come first, from the
// smallest to the largest, then the settings that can't do it, and then the locked ones. Among
// equals, weights come before attributes, each in the criteria's order.
pub fn Ranking.adjustments(self, item: Str, wanted: Int) -> List<Adjustment> fails Problem {
  claim never panics except ["deep recursion"]
  claim terminates
  claim fails == (@item_index(item) fails _ or wanted < 1)
  claim if succeeds { result.size == 2 * @criteria.size }
  claim if succeeds {
    every each in result {
      @answers(each.outcome, @item_index(item), wanted, each.setting)
    }
  }

  claim if succeeds {
    every each in result { is_open_to(each.setting, item) }
  }

  claim if succeeds {
    every criterion in @criteria { has_both_settings(result, criterion.name) }
  }

  claim if succeeds {
    every each in result { result[0].outcome.effort() <= each.outcome.effort() }
  }

  owner = @item_index(item)
  check_wanted(wanted)

  var adjustments = List<Adjustment>()
  for dial in @dials_open_to(owner) {
    outcome = @outcome(owner, wanted, dial)
    adjustments.push(Adjustment { setting: @setting(dial.slot), outcome })
  }

  // Saying where each criterion's two settings are saves the prover a long search for them.
  prove every at, criterion in @criteria {
    adjustments[at].setting == :weight(criterion.name)
      and adjustments[@criteria.size + at].setting == :attribute(item, criterion.name)
  }

  adjustments.sort_by(each => each.outcome.effort())
  adjustments
}

// Returns the smallest change to any weight or any of the item's own attributes. It's `:locked` if
// all of those are, and `:impossible` if some aren't and none of them can do it.
pub fn Ranking.smallest_change(self, item: Str, wanted: Int) -> Outcome fails Problem {
  claim never panics except ["deep recursion"]
  claim terminates
  claim fails == (@item_index(item) fails _ or wanted < 1)
  claim if succeeds {
    (result is :already_there) == (@exact_position(@item_index(item)) <= wanted)
  }

  claim if succeeds and result is not :already_there {
    (result is :locked) == @is_all_locked(@item_index(item))
  }

  claim if succeeds and result is :change(change) {
    is_open_to(change.setting, item) and @answers(result, @item_index(item), wanted, change.setting)
  }

  claim if succeeds and result is not :already_there {
    every setting: Setting {
      if is_open_to(setting, item) and @slot(setting) returns slot {
        every value: Int {
          if @works(slot, value, @item_index(item), wanted) {
            result is :change(change)
              and search.gap(change.to, change.from) <= search.gap(value, @exact_current(slot))
          }
        }
      }
    }
  }

  @adjustments(item, wanted)[0].outcome
}

// How far the setting moves, which may be more than an Int holds.
pub fn Change.distance(self) -> i128 {
  claim never panics
  claim terminates
  claim result == search.gap(@from, @to)

  search.distance(@from, @to)
}

fn Ranking.outcome(self, item: Size, wanted: Int, dial: Dial) -> Outcome {
  proved require item < @items.size and wanted >= 1
  proved require @has_slot(dial.slot) and dial.limits == @limits(dial.slot)
  claim @answers(result, item, wanted, @setting(dial.slot))

  if @position_of(item) <= wanted { return :already_there }

  if dial.limits is :locked { return :locked }
  :within(values) = dial.limits else return :impossible

  slot = dial.slot
  from = @current(slot)
  lines = @score_lines(slot)
  proof lines_give_position_if(self, slot, lines, item)
  margins = margins_over(lines, item, @ties)
  found = search.nearest(margins, values, from, wanted - 1) else return :impossible

  :change(Change { setting: @setting(slot), from, to: found.value, position: found.ahead + 1 })
}

// Returns each weight and then each of the item's attributes, and reads its locks just once.
fn Ranking.dials_open_to(self, item: Size) -> List<Dial> {
  proved require item < @items.size
  claim result.size == 2 * @criteria.size
  claim every at, dial in result {
    dial.slot
        == if at < @criteria.size {
          Slot.weight(at)
        } else {
          Slot.attribute(item, at - @criteria.size)
        }
      and dial.limits == @limits(dial.slot)
  }

  locked = Set.of(@items[item].locked)
  weights = List.filled_by(@criteria.size, column => Dial {
    slot: :weight(column),
    limits: @limits(:weight(column)),
  })

  attributes = List.filled_by(@criteria.size, column => {
    criterion = @criteria[column]
    limits = criterion.attribute_limits(locked.has(criterion.name))
    Dial { slot: :attribute(item, column), limits }
  })

  weights + attributes
}

// Orders outcomes from the most useful to the least.
fn Outcome.effort(self) -> (Int, i128) {
  match self {
    :already_there => (0, 0)
    :change(change) => (1, change.distance())
    :impossible => (2, 0)
    :locked => (3, 0)
  }
}

// Whether a setting is a weight or one of the item's own attributes.
spec fn is_open_to(setting: Setting, item: Str) -> Bool {
  match setting {
    :weight(_) => true
    :attribute(owner, _) => owner == item
  }
}

// Whether every weight is locked, and each of the item's own attributes.
spec fn Ranking.is_all_locked(self, item: Int) -> Bool {
  0 <= item < @items.size and every criterion in @criteria {
    criterion.allowed_weights is :locked
      and (criterion.allowed_attributes is :locked or @items[item].locked.has(criterion.name))
  }
}

spec fn has_both_settings(adjustments: [Adjustment], criterion: Str) -> Bool {
  (any each in adjustments { each.setting is :weight(name) and name == criterion })
    and any each in adjustments { each.setting is :attribute(_, name) and name == criterion }
}

spec fn Ranking.answers(self, outcome: Outcome, item: Int, wanted: Int, setting: Setting) -> Bool {
  (@slot(setting) returns slot and @is_right(outcome, item, wanted, slot))
    and if outcome is :change(change) { change.setting == setting }
}

spec fn Ranking.is_right(self, outcome: Outcome, item: Int, wanted: Int, slot: Slot) -> Bool {
  (outcome is :already_there) == (@exact_position(item) <= wanted) and match outcome {
    :already_there => true
    :locked => @is_locked(slot)
    :impossible => not @is_locked(slot)
      and every value: Int { not @works(slot, value, item, wanted) }
    :change(change) => change.from == @exact_current(slot)
      and @works(slot, change.to, item, wanted)
      and change.position == @position_if(slot, change.to, item)
      and every value: Int {
        if @works(slot, value, item, wanted) {
          search.gap(change.to, change.from) <= search.gap(value, change.from)
        }
      }
  }
}

spec fn Ranking.works(self, slot: Slot, value: Int, item: Int, wanted: Int) -> Bool {
  @allows(slot, value) and @position_if(slot, value, item) <= wanted
}

Change is Shown {
  fn text(self) -> Text {
    "{if @to > @from { "raise" } else { "lower" }} {@setting} from {@from} to {@to}, to be number {@position}"
  }
}

Outcome is Shown {
  fn text(self) -> Text {
    match self {
      :already_there => "no change is needed"
      :change(change) => "{change}"
      :locked => "locked"
      :impossible => "no allowed value works"
    }
  }
}

Adjustment is Shown {
  fn text(self) -> Text {
    if @outcome is :change(change) { "{change}" } else { "{@setting}: {@outcome}" }
  }
}
