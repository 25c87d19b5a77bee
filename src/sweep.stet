// What happens as one weight varies from 0 upward, and the others stay as they are. Each score is
// then a straight line, and two items trade places where their lines cross.
part of whyrank

// Two items have equal scores at this weight, and their order changes. Above it `rising` scores
// more, and below it `falling` does.
pub data Crossing is Json { weight: Fraction, rising: Text, falling: Text }

// Where two items' lines meet, by their indexes. At 0, that may leave their order as it was.
type Meeting { weight: Fraction, rising: Size, falling: Size }
  // A sort is only proved to work if its comparison is sure to return, which takes a limit on size.
  claim @weight.numerator.magnitude.limbs.size <= 3
    and @weight.denominator.magnitude.limbs.size <= 3

// Returns every crossing as the criterion's weight goes up from 0, in order. There may be one for
// each pair of items, so for a long list, use `crossings_of`.
pub fn Ranking.crossings(self, criterion: Str) -> List<Crossing> fails Problem {
  claim never panics except ["deep recursion"]
  claim terminates
  claim fails == (@criterion_index(criterion) fails _)
  claim if succeeds { @are_crossings(result, @criterion_index(criterion)) }
  claim if succeeds {
    every rising in 0..@items.size {
      every falling in 0..@items.size {
        @has_pair(result, rising, falling)
          == @does_pass(rising, falling, @criterion_index(criterion))
      }
    }
  }

  column = @criterion_index(criterion)
  lines = @weight_lines(column)
  meetings = changes_of_order(all_meetings(lines), lines, @ties)
  crossings = @named(meetings)
  proof names_keep_crossings(self, column, lines, meetings, crossings)
  crossings
}

// Returns the crossings that one item takes part in, in order.
pub fn Ranking.crossings_of(self, item: Str, criterion: Str) -> List<Crossing> fails Problem {
  claim never panics except ["deep recursion"]
  claim terminates
  claim fails == (@item_index(item) fails _ or @criterion_index(criterion) fails _)
  claim if succeeds { @are_crossings(result, @criterion_index(criterion)) }
  claim if succeeds {
    every rising in 0..@items.size {
      every falling in 0..@items.size {
        takes_part = rising == @item_index(item) or falling == @item_index(item)
        @has_pair(result, rising, falling)
          == (takes_part and @does_pass(rising, falling, @criterion_index(criterion)))
      }
    }
  }

  at = @item_index(item)
  column = @criterion_index(criterion)
  lines = @weight_lines(column)
  meetings = changes_of_order(meetings_with(lines, at), lines, @ties)
  crossings = @named(meetings)
  proof names_keep_crossings(self, column, lines, meetings, crossings)
  crossings
}

// What an item's score would be if one criterion had this weight. To keep to whole numbers, it's
// multiplied by the weight's bottom, which doesn't change the items' order.
pub spec fn Ranking.score_at(self, item: Int, column: Int, weight: Ratio) -> Int {
  if not (0 <= item < @items.size and 0 <= column < @criteria.size) { return 0 }
  others = exact_score(@criteria, @items[item].attributes)
    - @criteria[column].weight * @exact_merit(item, column)
  others * weight.bottom + @exact_merit(item, column) * weight.top
}

spec fn Ranking.exact_merit(self, item: Int, column: Int) -> Int {
  if not (0 <= item < @items.size and 0 <= column < @criteria.size) { return 0 }
  attribute = @items[item].attributes.get(column) else 0
  if @criteria[column].better is :higher { attribute } else { -attribute }
}

// Whether one item starts level with another or behind it, and gains on it as the weight rises.
spec fn Ranking.does_pass(self, rising: Int, falling: Int, column: Int) -> Bool {
  not @is_above_at(rising, falling, column, whole(0))
    and @exact_merit(rising, column) > @exact_merit(falling, column)
}

// Whether an item is ahead of another at this weight, and doesn't share its position.
spec fn Ranking.is_above_at(self, item: Int, other: Int, column: Int, weight: Ratio) -> Bool {
  @outranks_at(item, other, column, weight) and not @outranks_at(other, item, column, weight)
}

spec fn Ranking.has_pair(self, crossings: [Crossing], rising: Int, falling: Int) -> Bool {
  any crossing in crossings { @is_between(crossing, rising, falling) }
}

spec fn Ranking.is_between(self, crossing: Crossing, rising: Int, falling: Int) -> Bool {
  0 <= rising < @items.size
    and 0 <= falling < @items.size
    and crossing.rising == @items[rising].name
    and crossing.falling == @items[falling].name
}

// Whether they're in order, no pair is there twice, and each pair ties at its weight.
spec fn Ranking.are_crossings(self, crossings: [Crossing], column: Int) -> Bool {
  crossings.sorted((a, b) => a.weight.value().is_below(b.weight.value()))
    and crossings.all_distinct(crossing => (crossing.rising, crossing.falling))
    and every crossing in crossings { @is_tie(crossing, column) }
}

spec fn Ranking.is_tie(self, crossing: Crossing, column: Int) -> Bool {
  weight = crossing.weight.value()
  weight.top >= 0
    and @item_index(crossing.rising) returns rising
    and @item_index(crossing.falling) returns falling
    and @score_at(rising, column, weight) == @score_at(falling, column, weight)
}

// Returns none if the two lines are parallel, or would only meet at a negative weight.
fn meeting_of(lines: [ScoreLine], a: Size, b: Size) -> Meeting? {
  require a < lines.size, b < lines.size
  claim (result is not none) == do_meet(lines, a, b)
  claim if result is some(meeting) {
    meeting.is_on(lines) and (meeting.pair() == (a, b) or meeting.pair() == (b, a))
  }

  if lines[a].slope == lines[b].slope { return none }
  (rising, falling) = if lines[a].slope > lines[b].slope { (a, b) } else { (b, a) }
  head_start = lines[falling].intercept.sub(lines[rising].intercept)
  prove head_start.is_zero() == (head_start.sign() == 0)
  if head_start.sign() < 0 { return none }

  closing_rate = Integer.from_i128(lines[rising].slope).sub(Integer.from_i128(lines[falling].slope))
  weight = Fraction.from_ratio(head_start, closing_rate)
  proof fits_in_three_limbs(weight.numerator.magnitude)
  proof fits_in_three_limbs(weight.denominator.magnitude)
  Meeting { weight, rising, falling }
}

fn all_meetings(lines: [ScoreLine]) -> List<Meeting> {
  claim are_meetings(result, lines) and are_in_order(result)
  claim every a in 0..lines.size {
    every b in 0..lines.size {
      if passes(lines, a, b) { has_meeting(result, a, b) }
    }
  }

  var meetings = List<Meeting>()
  for first in 0..lines.size {
    for second in first + 1..lines.size {
      invariant are_meetings(meetings, lines)
      invariant every meeting in meetings {
        is_tried_before(meeting.rising, meeting.falling, first, second)
      }

      invariant every a in 0..lines.size {
        every b in 0..lines.size {
          if passes(lines, a, b) and is_tried_before(a, b, first, second) {
            has_meeting(meetings, a, b)
          }
        }
      }

      if meeting_of(lines, first, second) is some(meeting) { meetings.push(meeting) }
    }
  }

  sort_by_weight(edit meetings)
  meetings
}

fn meetings_with(lines: [ScoreLine], item: Size) -> List<Meeting> {
  require item < lines.size
  claim are_meetings(result, lines) and are_in_order(result)
  claim every meeting in result { meeting.rising == item or meeting.falling == item }
  claim every rival in 0..lines.size { has_any_meeting(result, lines, item, rival) }

  var meetings = List<Meeting>()
  for rival in 0..lines.size {
    invariant are_meetings(meetings, lines)
    invariant every meeting in meetings {
      (meeting.rising == item and meeting.falling < rival)
        or (meeting.falling == item and meeting.rising < rival)
    }

    invariant every earlier in 0..rival { has_any_meeting(meetings, lines, item, earlier) }

    if meeting_of(lines, item, rival) is some(meeting) { meetings.push(meeting) }
  }

  sort_by_weight(edit meetings)
  meetings
}

fn sort_by_weight(edit meetings: List<Meeting>) {
  claim is_permutation(meetings, old meetings) and are_in_order(meetings)

  prove is_strict_weak_order(meetings, is_earlier)
  meetings.sort_with(is_earlier)
}

fn is_earlier(a: Meeting, b: Meeting) -> Bool {
  claim result == a.is_before(b)

  a.weight.compare(b.weight) < 0
}

fn changes_of_order(take meetings: List<Meeting>, lines: [ScoreLine], ties: Ties) -> List<Meeting> {
  proved require are_meetings(meetings, lines) and are_in_order(meetings)
  claim are_meetings(result, lines) and are_in_order(result)
  claim every a in 0..lines.size {
    every b in 0..lines.size {
      has_meeting(result, a, b)
        == (has_meeting(old meetings, a, b) and not wins_tie_at_zero(lines, a, b, ties))
    }
  }

  meetings.retain(meeting => not wins_tie_at_zero(lines, meeting.rising, meeting.falling, ties))
  meetings
}

// Such an item is above its rival from the start, so it doesn't pass it by pulling away.
fn wins_tie_at_zero(lines: [ScoreLine], item: Size, rival: Size, ties: Ties) -> Bool {
  require item < lines.size, rival < lines.size

  ties is :listed_first
    and item < rival
    and lines[item].intercept.compare(lines[rival].intercept) == 0
}

fn Ranking.named(self, meetings: [Meeting]) -> List<Crossing> {
  proved require every meeting in meetings {
    meeting.rising < @items.size and meeting.falling < @items.size
  }

  claim @are_named(meetings, result)

  meetings.map(meeting => Crossing {
    weight: meeting.weight,
    rising: @items[meeting.rising].name,
    falling: @items[meeting.falling].name,
  })
}

Crossing is Shown {
  fn text(self) -> Text { "{@rising} passes {@falling} at {@weight}" }
}
