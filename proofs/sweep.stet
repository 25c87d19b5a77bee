// The terms and lemmas that src/sweep.stet's helpers are proved with.
part of whyrank

spec fn passes(lines: [ScoreLine], rising: Int, falling: Int) -> Bool {
  0 <= rising < lines.size
    and 0 <= falling < lines.size
    and lines[rising].slope > lines[falling].slope
    and lines[rising].intercept.value() <= lines[falling].intercept.value()
}

spec fn do_meet(lines: [ScoreLine], a: Int, b: Int) -> Bool {
  passes(lines, a, b) or passes(lines, b, a)
}

spec fn Meeting.pair(self) -> (Int, Int) { (@rising, @falling) }

spec fn Meeting.is_on(self, lines: [ScoreLine]) -> Bool {
  passes(lines, @rising, @falling)
    and @weight.value().top >= 0
    and lines[@rising].at(@weight.value()) == lines[@falling].at(@weight.value())
}

spec fn Meeting.is_before(self, other: Meeting) -> Bool {
  @weight.value().is_below(other.weight.value())
}

spec fn are_meetings(meetings: [Meeting], lines: [ScoreLine]) -> Bool {
  meetings.all_distinct(meeting => meeting.pair())
    and every meeting in meetings { meeting.is_on(lines) }
}

spec fn are_in_order(meetings: [Meeting]) -> Bool { meetings.sorted((a, b) => a.is_before(b)) }

spec fn has_meeting(meetings: [Meeting], rising: Int, falling: Int) -> Bool {
  any meeting in meetings { meeting.rising == rising and meeting.falling == falling }
}

// Whether the meeting of two lines is listed, if they have one.
spec fn has_any_meeting(meetings: [Meeting], lines: [ScoreLine], a: Int, b: Int) -> Bool {
  (if passes(lines, a, b) { has_meeting(meetings, a, b) })
    and (if passes(lines, b, a) { has_meeting(meetings, b, a) })
}

spec fn is_tried_before(a: Int, b: Int, first: Int, second: Int) -> Bool {
  min(a, b) < first or (min(a, b) == first and max(a, b) < second)
}

spec fn Ranking.are_named(self, meetings: [Meeting], crossings: [Crossing]) -> Bool {
  crossings.size == meetings.size and every at, meeting in meetings {
    identical(crossings[at].weight, meeting.weight)
      and @is_between(crossings[at], meeting.rising, meeting.falling)
  }
}

proof fn names_keep_crossings(
  ranking: Ranking,
  column: Int,
  lines: [ScoreLine],
  meetings: [Meeting],
  crossings: [Crossing],
) {
  require ranking.has_lines(lines, column), ranking.are_named(meetings, crossings)
  require are_meetings(meetings, lines), are_in_order(meetings)
  claim ranking.are_crossings(crossings, column)
  claim every a in 0..lines.size {
    every b in 0..lines.size {
      ranking.has_pair(crossings, a, b) == has_meeting(meetings, a, b)
        and ranking.does_pass(a, b, column)
          == (passes(lines, a, b) and not wins_tie_at_zero(lines, a, b, ranking.ties))
    }
  }

  prove every at, crossing in crossings { ranking.is_tie(crossing, column) } by {
    line_gives_score(ranking, column, lines, meetings[at].rising, crossing.weight.value())
    line_gives_score(ranking, column, lines, meetings[at].falling, crossing.weight.value())
  }
}

proof fn fits_in_three_limbs(number: big.Nat) {
  require number.value() < 1 << 192
  claim number.limbs.size <= 3

  if number.limbs.size > 3 {
    top = number.limbs.size - 1
    big.value_split_at_limb(number.limbs, top)
  }
}
