// The part of a timeline that `--steps` asks for.

// Both ends are included.
pub type StepRange { pub readonly first: Int, pub readonly last: Int }
  claim 1 <= @first <= @last

pub fn spell_span(first: Int, last: Int) -> Text {
  if first == last { "{first}" } else { "{first}-{last}" }
}

pub StepRange is Shown {
  fn text(self) -> Text { spell_span(@first, @last) }
}

pub StepRange is FromText {
  misfit = "must be A or A-B, in digits, with A at least 1 and B at least A"

  fn read(text: Str) -> StepRange? {
    // A number that's too large to hold is still past the end of any timeline.
    (from, to) = text.cut('-')
    first = try from.parse_size_clamped()
    last = try (to else from).parse_size_clamped()
    if 1 <= first <= last { StepRange { first, last } } else { none }
  }
}

pub data PastTheEnd { step_count: Int }

// Ends the range no later than a timeline does.
pub fn StepRange.fitted_to(self, step_count: Int) -> StepRange {
  // It keeps just those of its steps that the timeline has, and is refused if that leaves none.
  claim fails == (step_count < @first)
  claim if succeeds {
    every step: Int {
      (result.first <= step <= result.last) == (@first <= step <= @last and step <= step_count)
    }
  }

  if @first > step_count { fail PastTheEnd { step_count } }
  StepRange { first: @first, last: min(@last, step_count) }
}

pub fn StepRange.has(self, step: Int) -> Bool { @first <= step <= @last }
