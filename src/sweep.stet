// What happens as one weight varies from 0 upward, and the others stay as they are. Each score is
// then a straight line, and two items trade places where their lines cross.
part of whyrank

// Two items have equal scores at this weight. Above it `rising` scores more, and below it `falling`
// does.
pub data Crossing { weight: Fraction, rising: Text, falling: Text }

// The same, with the items' indexes.
type Meeting { weight: Fraction, rising: Size, falling: Size }

// Returns every crossing as the criterion's weight goes up from 0, in order. There may be one for
// each pair of items, so for a long list, use `crossings_of`.
pub fn Ranking.crossings(self, criterion: Str) -> List<Crossing> fails Problem {
  lines = @score_lines(@slot(:weight(criterion)))
  var meetings = List<Meeting>()
  for first in 0..lines.size {
    for second in first + 1..lines.size {
      if meeting_of(lines, first, second) is some(meeting) { meetings.push(meeting) }
    }
  }

  meetings.sort_with(is_earlier)
  meetings.map(meeting => @named(meeting))
}

// Returns the crossings that one item takes part in, in order.
pub fn Ranking.crossings_of(self, item: Str, criterion: Str) -> List<Crossing> fails Problem {
  at = @item_index(item)
  meetings_with(@score_lines(@slot(:weight(criterion))), at).map(meeting => @named(meeting))
}

// Returns none if the two lines are parallel, or would only meet at a negative weight.
fn meeting_of(lines: [ScoreLine], a: Size, b: Size) -> Meeting? {
  require a < lines.size, b < lines.size

  if lines[a].slope == lines[b].slope { return none }
  (rising, falling) = if lines[a].slope > lines[b].slope { (a, b) } else { (b, a) }
  head_start = lines[falling].intercept.sub(lines[rising].intercept)
  if head_start.sign() < 0 { return none }

  closing_rate = Integer.from_i128(lines[rising].slope).sub(Integer.from_i128(lines[falling].slope))
  Meeting { weight: Fraction.from_ratio(head_start, closing_rate), rising, falling }
}

fn meetings_with(lines: [ScoreLine], item: Size) -> List<Meeting> {
  require item < lines.size

  var meetings = List<Meeting>()
  for rival in 0..lines.size {
    if meeting_of(lines, item, rival) is some(meeting) { meetings.push(meeting) }
  }

  meetings.sort_with(is_earlier)
  meetings
}

fn is_earlier(a: Meeting, b: Meeting) -> Bool { a.weight.compare(b.weight) < 0 }

fn Ranking.named(self, meeting: Meeting) -> Crossing {
  rising = @items.get(meeting.rising) else panic("a meeting is between listed items")
  falling = @items.get(meeting.falling) else panic("a meeting is between listed items")
  Crossing { weight: meeting.weight, rising: rising.name, falling: falling.name }
}

Crossing is Shown {
  fn text(self) -> Text { "{@rising} passes {@falling} at {@weight}" }
}
