// Finds a whole number at which few enough rivals are ahead: the nearest to a given one, or the
// first that's a whole number of steps above it.
//
// Moving a weight can pass one rival and let another through, so the number that are ahead rises
// and falls, and a binary search over the values would miss answers. But each rival is ahead on one
// interval, so the answer is at the start or just outside one of those. That takes n log n time
// for n rivals, however wide the limits are. A search in steps is the same search, once the
// intervals are measured in steps.

import big { Integer }

// Both ends are included.
pub data Interval { low: Int, high: Int } where low <= high

// A rival's margin is `intercept + slope * value`, and it's ahead wherever that's positive.
pub data Margin { intercept: Integer, slope: i128 }

pub data Found { value: Int, ahead: Int }

pub spec fn Margin.is_positive_at(self, value: Int) -> Bool {
  @intercept.value() + @slope * value > 0
}

pub spec fn ahead_at(margins: [Margin], value: Int) -> Int {
  margins.count(margin => margin.is_positive_at(value))
}

pub spec fn gap(a: Int, b: Int) -> Int { max(a - b, b - a) }

pub spec fn is_multiple(number: Int, step: Int) -> Bool { step >= 1 and number % step == 0 }

// Returns the value within the limits that's nearest to `start` and has at most `room` rivals
// ahead. Of two that are equally near, it's the lower.
pub fn nearest(margins: [Margin], limits: Interval, start: Int, room: Int) -> Found? {
  claim if result is some(found) {
    limits.has(found.value)
      and found.ahead == ahead_at(margins, found.value)
      and found.ahead <= room
  }

  claim every value: Int {
    if limits.has(value) and ahead_at(margins, value) <= room {
      result is some(found) and gap(found.value, start) <= gap(value, start)
    }
  }

  nearest_with_room(intervals_ahead(margins, limits), limits, start, room)
}

// Returns the first value within the limits that's a whole number of steps above `start`, and has
// at most `room` rivals ahead. Rounding up the nearest value wouldn't do, since another rival may
// be ahead by then. So this searches over the number of steps.
pub fn first_in_steps(
  margins: [Margin],
  limits: Interval,
  start: Int,
  step: Int,
  room: Int,
) -> Found? {
  proved require 0 <= start <= limits.low and step >= 1
  claim if result is some(found) {
    limits.has(found.value)
      and is_multiple(found.value - start, step)
      and found.ahead == ahead_at(margins, found.value)
      and found.ahead <= room
  }

  claim every value: Int {
    if limits.has(value) and is_multiple(value - start, step) and ahead_at(margins, value) <= room {
      result is some(found) and found.value <= value
    }
  }

  counts = try limits.in_steps(start, step)
  intervals = all_in_steps(intervals_ahead(margins, limits), start, step)
  fewest = nearest_with_room(intervals, counts, 0, room)

  // Each value that works is some number of steps, which the search has covered.
  prove every value: Int {
    if limits.has(value) and is_multiple(value - start, step) and ahead_at(margins, value) <= room {
      fewest is some(found) and start + found.value * step <= value
    }
  } by {
    count = (value - start) / step
    prove counts.has(count) and holding(intervals, count) <= room
  }

  found = try fewest
  Found { ..found, value: start + found.value * step }
}

// Does the work of both searches, given the interval on which each rival is ahead.
fn nearest_with_room(intervals: [Interval], limits: Interval, start: Int, room: Int) -> Found? {
  claim if result is some(found) {
    limits.has(found.value)
      and found.ahead == holding(intervals, found.value)
      and found.ahead <= room
  }

  claim every value: Int {
    if limits.has(value) and holding(intervals, value) <= room {
      result is some(found) and gap(found.value, start) <= gap(value, start)
    }
  }

  lows = intervals.map(interval => interval.low).sorted()
  highs = intervals.map(interval => interval.high).sorted()
  first = start.clamp(limits.low, limits.high)
  values = candidates(intervals, limits, first)

  var best: Found? = none
  for at, value in values {
    invariant if best is some(found) {
      limits.has(found.value)
        and found.ahead == holding(intervals, found.value)
        and found.ahead <= room
    }

    invariant every tried in values[..at] {
      if holding(intervals, tried) <= room {
        best is some(found) and gap(found.value, start) <= gap(tried, start)
      }
    }

    ahead = count_up_to(lows, value) - count_below(highs, value)
    prove ahead == holding(intervals, value) by { begun_minus_ended(intervals, value) }
    if ahead > room { continue }
    if best is some(found) and not is_nearer(value, found.value, start) { continue }
    best = Found { value, ahead }
  }

  prove every value: Int {
    if limits.has(value) and holding(intervals, value) <= room {
      best is some(found) and gap(found.value, start) <= gap(value, start)
    }
  } by {
    a_candidate_is_as_good(intervals, limits, values, first, value)
  }

  best
}

pub fn distance(a: Int, b: Int) -> i128 { (i128(a) - b).abs() }

pub fn Interval.has(self, value: Int) -> Bool { @low <= value <= @high }

// Returns the same intervals, measured in steps from `start`, without those that no step lands in.
fn all_in_steps(intervals: [Interval], start: Int, step: Int) -> List<Interval> {
  proved require 0 <= start and step >= 1 and every interval in intervals { start <= interval.low }
  claim every count: Int {
    holding(result, count) == holding(intervals, start + count * step)
  }

  var measured = List<Interval>()
  for interval in intervals {
    if interval.in_steps(start, step) is some(counts) { measured.push(counts) }
  }

  measured
}

// Returns the numbers of steps from `start` that land in this interval, or none if they all miss.
fn Interval.in_steps(self, start: Int, step: Int) -> Interval? {
  proved require 0 <= start <= @low and step >= 1
  claim every count: Int {
    (result is some(counts) and counts.has(count)) == (@low <= start + count * step <= @high)
  }

  (low, high) = ((@low - start).ceil_div(step), (@high - start) / step)
  if low <= high { Interval { low, high } } else { none }
}

fn is_nearer(a: Int, b: Int, start: Int) -> Bool {
  (distance(a, start), a) < (distance(b, start), b)
}

fn count_up_to(ascending: [Int], value: Int) -> Int {
  proved require ascending.is_sorted()
  claim result == ascending.count(each => each <= value)

  ascending.partition_point(each => each <= value)
}

fn count_below(ascending: [Int], value: Int) -> Int {
  proved require ascending.is_sorted()
  claim result == ascending.count(each => each < value)

  ascending.partition_point(each => each < value)
}

// Returns the first value to try, and each allowed one at which a rival has just dropped behind.
fn candidates(intervals: [Interval], limits: Interval, first: Int) -> List<Int> {
  proved require limits.has(first)
  claim result.has(first) and every value in result { limits.has(value) }
  claim every interval in intervals { has_edges(result, interval, limits) }

  var values: List<Int> = [first]
  for interval in intervals {
    if limits.low < interval.low <= limits.high { values.push(interval.low - 1) }
    if limits.low <= interval.high < limits.high { values.push(interval.high + 1) }
  }

  values
}

// Returns the interval on which each rival is ahead, for those that are anywhere within the limits.
fn intervals_ahead(margins: [Margin], limits: Interval) -> List<Interval> {
  claim every interval in result { limits.low <= interval.low }
  claim every value: Int {
    if limits.has(value) { holding(result, value) == ahead_at(margins, value) }
  }

  var intervals = List<Interval>()
  for margin in margins {
    if margin.positive_within(limits) is some(interval) { intervals.push(interval) }
  }

  intervals
}

// Returns the values within the limits at which the rival is ahead, or none if there aren't any.
fn Margin.positive_within(self, limits: Interval) -> Interval? {
  claim never panics except ["deep recursion"]
  claim every value: Int {
    (result is some(interval) and interval.has(value))
      == (limits.has(value) and @is_positive_at(value))
  }

  match (@at(limits.low).sign() > 0, @at(limits.high).sign() > 0) {
    (false, false) => none
    (true, true) => limits
    (true, false) => {
      high = @positive_edge()
      Interval { low: limits.low, high }
    }
    (false, true) => {
      low = @positive_edge()
      Interval { low, high: limits.high }
    }
  }
}

fn Margin.at(self, value: Int) -> Integer {
  claim result.value() == @intercept.value() + @slope * value

  @intercept.add(Integer.from_i128(@slope).mul_int(value))
}

// Returns the first value at which a rising margin is positive, or the last for a falling one. The
// caller has seen it change sign between two Ints.
fn Margin.positive_edge(self) -> Int {
  proved require @is_positive_at(Int.min_value()) != @is_positive_at(Int.max_value())
  claim never panics except ["deep recursion"]
  claim every value: Int {
    @is_positive_at(value) == if @slope < 0 { value <= result } else { value >= result }
  }

  rate = Integer.from_i128(@slope).abs()
  division =
    @intercept.sub_int(1).div_rem_floor(rate) else panic("a margin that changes has a slope")
  edge = if @slope < 0 { division.quotient } else { division.quotient.neg() }
  prove every value: Int {
    @is_positive_at(value) == if @slope < 0 { value <= edge.value() } else { value >= edge.value() }
  }

  edge.to_int() else panic("the margin changes sign between two Ints")
}

spec fn holding(intervals: [Interval], value: Int) -> Int {
  intervals.count(interval => interval.low <= value <= interval.high)
}

spec fn has_edges(values: [Int], interval: Interval, limits: Interval) -> Bool {
  (if limits.low < interval.low <= limits.high { values.has(interval.low - 1) })
    and (if limits.low <= interval.high < limits.high { values.has(interval.high + 1) })
}

proof fn begun_minus_ended(intervals: [Interval], value: Int) {
  claim holding(intervals, value)
    == intervals.map(interval => interval.low).count(low => low <= value)
      - intervals.map(interval => interval.high).count(high => high < value)
}

// From a value that isn't a candidate, a step toward the first one lets no rival ahead. So stepping
// until we reach a candidate gives one that's no farther away, and has no more rivals ahead.
proof fn a_candidate_is_as_good(
  intervals: [Interval],
  limits: Interval,
  values: [Int],
  first: Int,
  value: Int,
) {
  require limits.low <= first <= limits.high, limits.low <= value <= limits.high, values.has(first)
  require every interval in intervals { has_edges(values, interval, limits) }
  decreases gap(value, first)
  claim any candidate in values {
    min(first, value) <= candidate <= max(first, value)
      and holding(intervals, candidate) <= holding(intervals, value)
  }

  if not values.has(value) {
    next = if value > first { value - 1 } else { value + 1 }

    // An interval that held `next` and not `value` would have made `value` a candidate.
    prove holding(intervals, next) <= holding(intervals, value)
    a_candidate_is_as_good(intervals, limits, values, first, next)
  }
}
