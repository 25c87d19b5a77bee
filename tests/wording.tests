// The words of every kind of problem, outcome and range. Explanations are in explain.tests.
import whyrank { Adjustment, Bound, Change, Fraction, Lead, Outcome, Problem, Span }

fn problem_text(problem: Problem) -> Text { "{problem}" }

test problem_text {
  :no_criteria                   => "a ranking needs at least one criterion"
  :repeated_criterion("rent")    => "there are two criteria called rent"
  :repeated_item("Loft")         => "there are two items called Loft"
  :negative_weight("rent")       => "the weight of rent can't be negative"
  :bad_limits("rent")            => "the limits on rent allow no value, or allow a negative weight"
  :wrong_attribute_count("Loft") => "Loft needs exactly one attribute for each criterion"
  :unknown_item("Castle")        => "there's no item called Castle"
  :unknown_criterion("view")     => "there's no criterion called view"
  :no_such_position(0)           => "there's no position 0, since the best is 1"
}

test "a refused change names its setting" {
  expect problem_text(:locked(:weight("rent"))) == "the weight of rent is locked"
  expect problem_text(:locked(:attribute("Loft", "rent"))) == "Loft's rent is locked"
  expect problem_text(:not_allowed(:attribute("Loft", "rent"), -1))
    == "Loft's rent isn't allowed to be -1"
}

test "a refused transfer says why" {
  expect problem_text(:same_criterion("rent")) == "rent can't be both the giver and the taker"
  expect problem_text(:too_few_points(0)) == "a transfer needs at least 1 point, not 0"
  expect problem_text(:step_too_small(-5)) == "a step must be at least 1, not -5"
  expect problem_text(:weight_too_large("rent"))
    == "the weight of rent can't be larger than 9223372036854775807"
}

// Returns the outcome's words, by itself and in a list of adjustments.
fn outcome_texts(outcome: Outcome) -> (Text, Text) {
  adjustment = Adjustment { setting: :weight("rent"), outcome }
  ("{outcome}", "{adjustment}")
}

test outcome_texts {
  :already_there => ("no change is needed", "the weight of rent: no change is needed")
  :locked        => ("locked", "the weight of rent: locked")
  :impossible    => ("no allowed value works", "the weight of rent: no allowed value works")
}

test "a change says which way it goes, and names its setting once" {
  (to, verb) = each((5, "raise"), (1, "lower"))
  text = "{verb} the weight of rent from 3 to {to}, to be number 2"
  change = Change { setting: :weight("rent"), from: 3, to, position: 2 }
  expect outcome_texts(:change(change)) == (text, text)
}

fn closed(weight: Int) -> Bound { Bound { weight: Fraction(weight), is_included: true } }

fn open(weight: Int) -> Bound { Bound { weight: Fraction(weight), is_included: false } }

fn span_text(from: Bound, to: Bound?) -> Text { "{Span { from, to }}" }

test span_text {
  closed(1), none      => "at least 1"
  open(1), none        => "above 1"
  closed(1), closed(1) => "exactly 1"
  open(1), open(1)     => "above 1 and below 1"
  closed(1), closed(2) => "at least 1 and at most 2"
  closed(1), open(2)   => "at least 1 and below 2"
  open(1), closed(2)   => "above 1 and at most 2"
  open(1), open(2)     => "above 1 and below 2"
}

// Reads a span's words as a person would.
fn is_described_by(words: Str, weight: Int) -> Bool {
  words.split_text(" and ").all(clause => {
    (relation, number) = clause.cut_last(' ')
    limit = number?.to_int() else panic("a clause ends with a number")
    match relation {
      "at least" => weight >= limit
      "above" => weight > limit
      "at most" => weight <= limit
      "below" => weight < limit
      "exactly" => weight == limit
      else => panic("unknown words")
    }
  })
}

test "any span's words describe just the weights that it has" {
  bounds = [1, 3].flat_map(weight => [closed(weight), open(weight)])
  span = Span { from: bounds[each(0..4)], to: bounds.get(each(0..=4)) }
  for weight in 0..=4 {
    expect is_described_by("{span}", weight) == span.has(Fraction(weight))
  }
}

test "each kind of lead has its own words" {
  expect Lead.leads_on_all.description == "leads on every criterion"
  expect Lead.leads_or_level_on_all.description == "leads or is level on every criterion"
  expect Lead.level_on_all.description == "is level on every criterion"
  expect Lead.trails_on_some.description == "trails on some criteria"
}
