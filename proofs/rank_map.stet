// Why following an item through its meetings gives its true position at every weight. Each meeting
// shifts the position by -1, 0 or 1, and both the map and the true position add up those shifts.
part of whyrank

// What `Ranking.maps` says, for any lines.
spec fn maps_lines(
  map: [Stretch],
  lines: [ScoreLine],
  item: Int,
  ties: Ties,
  weight: Ratio,
) -> Bool {
  positions_at(map, weight)
    == if weight.top >= 0 { [position_on(lines, item, ties, weight)] } else { [] }
}

// Whether the rival is ahead at weights just below 0.
spec fn starts_ahead(lines: [ScoreLine], rival: Int, item: Int, ties: Ties) -> Bool {
  if not (0 <= rival < lines.size and 0 <= item < lines.size) { return false }
  (theirs, ours) = (lines[rival], lines[item])
  theirs.intercept.value() > ours.intercept.value()
    or (theirs.intercept.value() == ours.intercept.value()
      and beats(ties, rival, -theirs.slope, item, -ours.slope))
}

spec fn starting_position(lines: [ScoreLine], item: Int, ties: Ties) -> Int {
  1 + range_list(0, lines.size).count(rival => starts_ahead(lines, rival, item, ties))
}

spec fn Meeting.other(self, item: Int) -> Int {
  if @rising == item { @falling } else { @rising }
}

spec fn Meeting.is_lost(self, item: Int, ties: Ties) -> Bool {
  beats(ties, @other(item), 0, item, 0)
}

// How far this meeting has moved the item's position, by the time that the sweep is at a weight.
spec fn Meeting.shift(self, item: Int, ties: Ties, weight: Ratio) -> Int {
  if weight.is_below(@weight.value()) { return 0 }
  is_behind = if weight.equals(@weight.value()) { @is_lost(item, ties) } else { @rising != item }
  Int(is_behind) - Int(@rising == item)
}

spec fn shifts(meetings: [Meeting], item: Int, ties: Ties, weight: Ratio) -> Int {
  meetings.sum(meeting => meeting.shift(item, ties, weight))
}

// The item's position while it's tied with these rivals.
spec fn position_among(meetings: [Meeting], item: Int, ties: Ties, start: Int) -> Int {
  start
    - meetings.count(meeting => meeting.rising == item)
    + meetings.count(meeting => meeting.is_lost(item, ties))
}

spec fn position_after(meetings: [Meeting], item: Int, start: Int) -> Int {
  start + meetings.size - 2 * meetings.count(meeting => meeting.rising == item)
}

spec fn has_swept(
  map: [Stretch],
  meetings: [Meeting],
  item: Int,
  ties: Ties,
  start: Int,
  weight: Ratio,
) -> Bool {
  positions_at(map, weight)
    == if weight.top >= 0 { [start + shifts(meetings, item, ties, weight)] } else { [] }
}

// Whether these are the meetings from `done` on that share its weight.
spec fn is_group(meetings: [Meeting], done: Int, together: [Meeting]) -> Bool {
  end = done + together.size
  0 <= done < end <= meetings.size
    and identical(together, meetings[done..end])
    and (every meeting in together { identical(meeting.weight, meetings[done].weight) })
    and if end < meetings.size { meetings[done].is_before(meetings[end]) }
}

proof fn next_group(meetings: [Meeting], done: Int) {
  require are_in_order(meetings), 0 <= done < meetings.size

  spec groups = meetings[done..].chunks_by(meeting => meeting.weight)
  claim is_group(meetings, done, groups[0])
  claim identical(
    groups[1..],
    meetings[done + groups[0].size..].chunks_by(meeting => meeting.weight),
  )

  end = done + groups[0].size
  if end < meetings.size {
    fraction.equals_by_value(meetings[done].weight, meetings[end].weight)
  }
}

proof fn position_stays_positive(
  meetings: [Meeting],
  done: Int,
  together: [Meeting],
  item: Int,
  start: Int,
) {
  require is_group(meetings, done, together),
    meetings.count(meeting => meeting.rising == item) < start

  spec position = position_after(meetings[..done], item, start)
  claim together.count(meeting => meeting.rising == item) < position
  claim position_after(together, item, position)
    == position_after(meetings[..done + together.size], item, start)
}

proof fn shifts_add_up(meetings: [Meeting], item: Int, ties: Ties, weight: Ratio) {
  spec total = shifts(meetings, item, ties, weight)
  claim if every meeting in meetings { weight.is_below(meeting.weight.value()) } { total == 0 }
  claim if every meeting in meetings { weight.equals(meeting.weight.value()) } {
    total == position_among(meetings, item, ties, 0)
  }

  claim if every meeting in meetings { meeting.weight.value().is_below(weight) } {
    total == position_after(meetings, item, 0)
  }

  if meetings.size > 0 {
    shifts_add_up(meetings[..meetings.size - 1], item, ties, weight)
  }
}

proof fn one_more_group(
  meetings: [Meeting],
  done: Int,
  together: [Meeting],
  item: Int,
  ties: Ties,
  start: Int,
  weight: Ratio,
) {
  require are_in_order(meetings), is_group(meetings, done, together)
  require if done > 0 { meetings[done - 1].is_before(meetings[done]) }

  spec here = together[0].weight.value()
  spec position = position_after(meetings[..done], item, start)
  claim start + shifts(meetings[..done + together.size], item, ties, weight)
    == if weight.is_below(here) {
      start + shifts(meetings[..done], item, ties, weight)
    } else if weight.equals(here) {
      position_among(together, item, ties, position)
    } else {
      position_after(together, item, position)
    }

  prove shifts(meetings[..done + together.size], item, ties, weight)
    == shifts(meetings[..done], item, ties, weight) + shifts(together, item, ties, weight)
  shifts_add_up(together, item, ties, weight)
  if not weight.is_below(here) {
    prove every meeting in meetings[..done] { meeting.weight.value().is_below(weight) } by {
      fraction.order_is_linear(meetings[done - 1].weight.value(), here, weight)
      fraction.order_is_linear(meetings[done - 1].weight.value(), weight, meeting.weight.value())
    }

    shifts_add_up(meetings[..done], item, ties, weight)
  }
}

spec fn are_meetings_of(meetings: [Meeting], lines: [ScoreLine], item: Int) -> Bool {
  0 <= item < lines.size
    and are_meetings(meetings, lines)
    and (every meeting in meetings { meeting.rising == item or meeting.falling == item })
    and every rival in 0..lines.size { has_any_meeting(meetings, lines, item, rival) }
}

// If only the rivals that the item meets add to a total, it can be added up by the meetings.
proof fn sum_by_meetings(amounts: [Int], meetings: [Meeting], item: Int) {
  require meetings.all_distinct(meeting => meeting.other(item))
  require every meeting in meetings { 0 <= meeting.other(item) < amounts.size }
  require every rival, amount in amounts {
    amount == 0 or any meeting in meetings { meeting.other(item) == rival }
  }

  decreases meetings.size
  claim amounts.sum() == meetings.sum(meeting => amounts.get(meeting.other(item)) else 0)

  if meetings.last() is some(last) {
    (earlier, rest) = (meetings[..meetings.size - 1], amounts.with_item_at(last.other(item), 0))
    sum_by_meetings(rest, earlier, item)
  }
}

proof fn rivals_meet_once(lines: [ScoreLine], meetings: [Meeting], item: Int) {
  require are_meetings_of(meetings, lines, item)
  claim meetings.all_distinct(meeting => meeting.other(item))
  claim every meeting in meetings { 0 <= meeting.other(item) < lines.size }
  claim every rival in 0..lines.size {
    if do_meet(lines, item, rival) {
      any meeting in meetings { meeting.other(item) == rival }
    }
  }
}

proof fn the_passed_start_ahead(lines: [ScoreLine], meetings: [Meeting], item: Int, ties: Ties) {
  require are_meetings_of(meetings, lines, item)
  claim meetings.count(meeting => meeting.rising == item) < starting_position(lines, item, ties)

  rivals = range_list(0, lines.size)
  amounts = rivals.map(rival => Int(passes(lines, item, rival)))
  rivals_meet_once(lines, meetings, item)
  sum_by_meetings(amounts, meetings, item)

  prove amounts.sum() <= rivals.count(rival => starts_ahead(lines, rival, item, ties))
}

// How far one rival has really moved the item's position, at a weight.
spec fn true_shift(lines: [ScoreLine], rival: Int, item: Int, ties: Ties, weight: Ratio) -> Int {
  if not (0 <= rival < lines.size and 0 <= item < lines.size) { return 0 }
  Int(beats(ties, rival, lines[rival].at(weight), item, lines[item].at(weight)))
    - Int(starts_ahead(lines, rival, item, ties))
}

proof fn shift_is_true(lines: [ScoreLine], meeting: Meeting, item: Int, ties: Ties, weight: Ratio) {
  require meeting.is_on(lines), meeting.rising == item or meeting.falling == item
  claim meeting.shift(item, ties, weight)
    == true_shift(lines, meeting.other(item), item, ties, weight)

  (rising, falling) = (lines[meeting.rising], lines[meeting.falling])
  gap = falling.intercept.value() - rising.intercept.value()
  a_gap_closes_once(gap, rising.slope - falling.slope, meeting.weight.value(), weight)
}

proof fn meetings_give_position(
  lines: [ScoreLine],
  meetings: [Meeting],
  item: Int,
  ties: Ties,
  weight: Ratio,
) {
  require are_meetings_of(meetings, lines, item)
  claim if weight.top >= 0 {
    position_on(lines, item, ties, weight)
      == starting_position(lines, item, ties) + shifts(meetings, item, ties, weight)
  }

  if weight.top >= 0 {
    amounts = range_list(0, lines.size).map(rival => true_shift(lines, rival, item, ties, weight))

    // A rival that the item never meets doesn't shift its position.
    prove every rival, amount in amounts { amount == 0 or do_meet(lines, item, rival) }

    rivals_meet_once(lines, meetings, item)
    sum_by_meetings(amounts, meetings, item)
    prove every meeting in meetings {
      (amounts.get(meeting.other(item)) else 0) == meeting.shift(item, ties, weight)
    } by {
      shift_is_true(lines, meeting, item, ties, weight)
    }

    prove amounts.sum() == shifts(meetings, item, ties, weight)
    true_shifts_add_up(lines, item, ties, weight)
  }
}

proof fn true_shifts_add_up(lines: [ScoreLine], item: Int, ties: Ties, weight: Ratio) {
  require 0 <= item < lines.size
  claim position_on(lines, item, ties, weight)
    == starting_position(lines, item, ties)
      + range_list(0, lines.size).sum(rival => true_shift(lines, rival, item, ties, weight))
}
