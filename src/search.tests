type Small = Int where -9 <= it <= 9
type Digit = Int where 0 <= it <= 9

const all_ints = Interval { low: Int.min_value(), high: Int.max_value() }

fn margin(intercept: Int, slope: Int) -> Margin {
  Margin { intercept: Integer.from_int(intercept), slope }
}

test "a window of one value is found, however wide the limits are" {
  margins = [margin(1_000_000, -1), margin(-1_000_000, 1)]
  expect nearest(margins, all_ints, 0, 0) == Found { value: 1_000_000, ahead: 0 }
}

test "a window between two whole numbers is of no use" {
  expect nearest([margin(23, -10), margin(-27, 10)], all_ints, 0, 0) is none
}

test "of two values that are equally near, the lower is chosen" {
  expect nearest([margin(3, -1), margin(3, 1)], all_ints, 0, 1) == Found { value: -3, ahead: 1 }
}

test "the answer may be at the far end of the Ints" {
  (least, most) = (Int.min_value(), Int.max_value())
  expect nearest([margin(most, -1)], all_ints, least, 0)?.value == most
  beyond = Margin { intercept: Integer.from_int(least).neg(), slope: 1 }
  expect nearest([beyond], all_ints, most, 0)?.value == least
  expect nearest([Margin { ..beyond, slope: -1 }], all_ints, 0, 0) is none
}

test "it agrees with trying every value" (
  lines: List<(Small, Small)>,
  ends: (Small, Small),
  start: Small,
) {
  limits = Interval { low: min(ends.0, ends.1), high: max(ends.0, ends.1) }
  margins = lines.map(((intercept, slope)) => margin(intercept, slope))
  tried = List.filled_by(limits.high - limits.low + 1, offset => {
    value = limits.low + offset
    Found { value, ahead: lines.count(((intercept, slope)) => intercept + slope * value > 0) }
  })

  for room in 0..=lines.size {
    working = tried.filter(found => found.ahead <= room)
    expect nearest(margins, limits, start, room)
      == working.min_by(found => (found.value - start).abs())
  }
}

test "steps that miss one window go on to the next" {
  // One rival is ahead from 11 to 13 and from 22 up, and two are elsewhere.
  margins = [margin(11, -1), margin(-13, 1), margin(22, -1)]
  limits = Interval { low: 1, high: Int.max_value() }
  expect first_in_steps(margins, limits, 0, 4, 1) == Found { value: 12, ahead: 1 }
  expect first_in_steps(margins, limits, 0, 5, 1) == Found { value: 25, ahead: 1 }
  expect first_in_steps(margins, limits, 1, 5, 1) == Found { value: 11, ahead: 1 }
  expect first_in_steps(margins, Interval { low: 1, high: 24 }, 0, 5, 1) is none
}

test "a search in steps agrees with trying every step" (
  lines: List<(Small, Small)>,
  start: Digit,
  offset: Digit,
  width: Digit,
) {
  limits = Interval { low: start + offset, high: start + offset + width }
  margins = lines.map(((intercept, slope)) => margin(9 * intercept, slope))
  tried = List.filled_by(width + 1, at => {
    value = limits.low + at
    Found { value, ahead: lines.count(((intercept, slope)) => 9 * intercept + slope * value > 0) }
  })

  for step in 1..=6 {
    for room in 0..=lines.size {
      expect first_in_steps(margins, limits, start, step, room)
        == tried.first_where(found => (found.value - start) % step == 0 and found.ahead <= room)
    }
  }
}
