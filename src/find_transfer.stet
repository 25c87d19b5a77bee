// The transfer of fewest points that lifts an item to a wanted position or better.
part of whyrank

pub type TransferOutcome is Json =
  | already_there  // The item has the wanted position or a better one.
  | transfer(Transfer)
  | locked      // One of the two weights is, or both are.
  | impossible  // No allowed transfer works.

// `position` is where the item would be, which may be better than was wanted.
pub data Transfer is Json { points: Int, giver: WeightChange, taker: WeightChange, position: Int }

pub data WeightChange is Json { criterion: Text, from: Int, to: Int }

pub data TransferOption is Json { giver: Text, taker: Text, outcome: TransferOutcome }

// Returns the fewest points that may go from the giver's weight to the taker's, and put the item at
// the wanted position or better. Only multiples of `step` count. To make the transfer, call
// `with_transfer`.
pub fn Ranking.find_transfer(
  self,
  item: Str,
  wanted: Int,
  giver: Str,
  taker: Str,
  step: Int = 1,
) -> TransferOutcome fails Problem {
  claim never panics except ["deep recursion"]
  claim terminates
  claim succeeds
    == (@item_index(item) returns _ and wanted >= 1 and @pair(giver, taker) returns _ and step >= 1)
  claim if succeeds {
    @is_right_transfer(result, @item_index(item), wanted, @pair(giver, taker), step)
  }

  at = @item_index(item)
  pair = @pair(giver, taker)
  check_wanted_and_step(wanted, step)
  @transfer_outcome(at, wanted, pair, step)
}

// Tries every giver and taker, both ways round. The transfers come first, from the fewest points to
// the most, then the impossible, and then the locked. Equals go by the giver's place among the
// criteria, and then the taker's. As in `find_transfer`, only multiples of `step` count.
pub fn Ranking.transfers(self, item: Str, wanted: Int, step: Int = 1) -> List<TransferOption>
    fails Problem {
  claim never panics except ["deep recursion"]
  claim terminates
  claim fails == (@item_index(item) fails _ or wanted < 1 or step < 1)
  claim if succeeds { result.size == @criteria.size * (@criteria.size - 1) }
  claim if succeeds {
    every option in result { @is_right_option(option, @item_index(item), wanted, step) }
  }

  claim if succeeds {
    every pair: Pair {
      if @is_pair(pair) {
        any option in result { @is_option_for(option, pair) }
      }
    }
  }

  claim if succeeds {
    every option in result { result[0].outcome.effort() <= option.outcome.effort() }
  }

  at = @item_index(item)
  check_wanted_and_step(wanted, step)

  var options = List<TransferOption>()
  for pair in all_pairs(@criteria.size) {
    outcome = @transfer_outcome(at, wanted, pair, step)
    (giver, taker) = (@criteria[pair.giver].name, @criteria[pair.taker].name)
    options.push(TransferOption { giver, taker, outcome })
  }

  options.sort_by(option => option.outcome.effort())
  options
}

// Returns the first outcome that `transfers` lists. With only one criterion there's none, so it's
// `:impossible`, unless the item is already there.
pub fn Ranking.smallest_transfer(self, item: Str, wanted: Int, step: Int = 1) -> TransferOutcome
    fails Problem {
  claim never panics except ["deep recursion"]
  claim terminates
  claim fails == (@item_index(item) fails _ or wanted < 1 or step < 1)
  claim if succeeds {
    (result is :already_there) == (@exact_position(@item_index(item)) <= wanted)
  }

  claim if succeeds and result is not :already_there {
    (result is :locked)
      == (@criteria.size > 1 and every pair: Pair {
        if @is_pair(pair) { @is_either_locked(pair) }
      })
  }

  claim if succeeds and result is :transfer(transfer) {
    @pair(transfer.giver.criterion, transfer.taker.criterion) returns pair
      and @is_right_transfer(result, @item_index(item), wanted, pair, step)
  }

  claim if succeeds and result is not :already_there {
    every pair: Pair {
      every points: Int {
        if @transfer_works(pair, points, @item_index(item), wanted, step) {
          result is :transfer(transfer) and transfer.points <= points
        }
      }
    }
  }

  position = @position(item)
  check_wanted_and_step(wanted, step)

  if position <= wanted { return :already_there }
  @transfers(item, wanted, step).first()?.outcome else :impossible
}

fn check_wanted_and_step(wanted: Int, step: Int) fails Problem {
  check_wanted(wanted)
  if step < 1 { fail :step_too_small(step) }
}

fn Ranking.transfer_outcome(
  self,
  item: Size,
  wanted: Int,
  pair: Pair,
  step: Int,
) -> TransferOutcome {
  proved require item < @items.size and wanted >= 1 and @is_pair(pair) and step >= 1
  claim @is_right_transfer(result, item, wanted, pair, step)

  if @position_of(item) <= wanted { return :already_there }

  (giver, taker) = (@criteria[pair.giver], @criteria[pair.taker])
  (giver_limits, taker_limits) = (giver.transfer_limits(), taker.transfer_limits())
  if giver_limits is :locked or taker_limits is :locked { return :locked }
  :within(lowered) = giver_limits else return :impossible
  :within(raised) = taker_limits else return :impossible

  fewest = max(1, max(giver.weight - lowered.high, raised.low - taker.weight))
  most = min(giver.weight - lowered.low, raised.high - taker.weight)
  if fewest > most { return :impossible }

  // The search is over the taker's new weight.
  weights = search.Interval { low: taker.weight + fewest, high: taker.weight + most }
  lines = @transfer_lines(pair)
  proof lines_give_split_position(self, pair, lines, item)
  margins = margins_over(lines, item, @ties)
  found =
    search.first_in_steps(margins, weights, taker.weight, step, wanted - 1) else return :impossible

  points = found.value - taker.weight
  :transfer(Transfer {
    points,
    giver: WeightChange { criterion: giver.name, from: giver.weight, to: giver.weight - points },
    taker: WeightChange { criterion: taker.name, from: taker.weight, to: found.value },
    position: found.ahead + 1,
  })
}

// Returns every giver and taker, by the giver's place and then the taker's.
fn all_pairs(criterion_count: Size) -> List<Pair> {
  claim result.size == criterion_count * (criterion_count - 1)
  claim every pair: Pair {
    result.has(pair)
      == (pair.giver < criterion_count
        and pair.taker < criterion_count
        and pair.giver != pair.taker)
  }

  var pairs = List<Pair>()
  for giver in 0..criterion_count {
    for taker in 0..criterion_count {
      invariant pairs.size == giver * (criterion_count - 1) + taker - Int(giver < taker)
      invariant every pair: Pair {
        is_done = pair.giver < giver or (pair.giver == giver and pair.taker < taker)
        pairs.has(pair) == (is_done and pair.taker < criterion_count and pair.giver != pair.taker)
      }

      if giver != taker { pairs.push(Pair { giver, taker }) }
    }
  }

  pairs
}

// Orders outcomes from the most useful to the least.
fn TransferOutcome.effort(self) -> (Int, Int) {
  match self {
    :already_there => (0, 0)
    :transfer(transfer) => (1, transfer.points)
    :impossible => (2, 0)
    :locked => (3, 0)
  }
}

spec fn Ranking.is_option_for(self, option: TransferOption, pair: Pair) -> Bool {
  @pair(option.giver, option.taker) returns found and found == pair
}

spec fn Ranking.is_right_option(
  self,
  option: TransferOption,
  item: Int,
  wanted: Int,
  step: Int,
) -> Bool {
  @pair(option.giver, option.taker) returns pair
    and @is_right_transfer(option.outcome, item, wanted, pair, step)
}

spec fn Ranking.is_right_transfer(
  self,
  outcome: TransferOutcome,
  item: Int,
  wanted: Int,
  pair: Pair,
  step: Int,
) -> Bool {
  (outcome is :already_there) == (@exact_position(item) <= wanted) and match outcome {
    :already_there => true
    :locked => @is_either_locked(pair)
    :impossible => not @is_either_locked(pair)
      and every points: Int { not @transfer_works(pair, points, item, wanted, step) }
    :transfer(transfer) => @has_both_sides(transfer, pair)
      and @transfer_works(pair, transfer.points, item, wanted, step)
      and transfer.position == @position_after_transfer(pair, transfer.points, item)
      and every points: Int {
        if @transfer_works(pair, points, item, wanted, step) { transfer.points <= points }
      }
  }
}

spec fn Ranking.is_either_locked(self, pair: Pair) -> Bool {
  @is_locked(:weight(pair.giver)) or @is_locked(:weight(pair.taker))
}

spec fn Ranking.has_both_sides(self, transfer: Transfer, pair: Pair) -> Bool {
  @is_pair(pair)
    and transfer.giver.changes(@criteria[pair.giver], -transfer.points)
    and transfer.taker.changes(@criteria[pair.taker], transfer.points)
}

spec fn WeightChange.changes(self, criterion: Criterion, points: Int) -> Bool {
  @criterion == criterion.name and @from == criterion.weight and @to == @from + points
}

spec fn Ranking.transfer_works(
  self,
  pair: Pair,
  points: Int,
  item: Int,
  wanted: Int,
  step: Int,
) -> Bool {
  search.is_multiple(points, step)
    and @allows_transfer(pair, points)
    and @position_after_transfer(pair, points, item) <= wanted
}

spec fn Ranking.position_after_transfer(self, pair: Pair, points: Int, item: Int) -> Int {
  @split_position(item, pair, whole(@exact_current(:weight(pair.taker)) + points))
}

WeightChange is Shown {
  fn text(self) -> Text { "{@criterion} ({@from} to {@to})" }
}

Transfer is Shown {
  fn text(self) -> Text {
    "move {@points} from {@giver} to {@taker}, to be number {@position}"
  }
}

TransferOutcome is Shown {
  fn text(self) -> Text {
    match self {
      :already_there => "no transfer is needed"
      :transfer(transfer) => "{transfer}"
      :locked => "locked"
      :impossible => "no allowed transfer works"
    }
  }
}

TransferOption is Shown {
  fn text(self) -> Text {
    if @outcome is :transfer(transfer) { "{transfer}" } else { "{@giver} to {@taker}: {@outcome}" }
  }
}
