// Finds one value that can stand in for as many others as possible.
import ./pairs { Units }
import ./tolerance { Tolerance }

pub data Span { low: Units = 0, high: Units = 0 }

pub fn Span.joined(self, other: Span) -> Span {
  Span { low: min(@low, other.low), high: max(@high, other.high) }
}

// Whether one value is within the tolerance of all of it.
pub fn Span.fits(self, tolerance: Tolerance) -> Bool { @high - @low <= 2 * tolerance }

pub fn Span.rounds_to_zero(self, tolerance: Tolerance) -> Bool {
  -tolerance <= @low and @high <= tolerance
}

// The span that fits and has the most of these values in it. A tie goes to the first value,
// which is the plain letter's, so that it's the accented one that becomes an exception.
pub fn fullest(values: [Units], tolerance: Tolerance) -> Span {
  require values.size > 0

  whole = Span { low: values.min() else 0, high: values.max() else 0 }
  if whole.fits(tolerance) { return whole }

  sorted = values.sorted()
  var start = 0, best_start = 0, best_end = 0
  for end, high in sorted {
    while high - sorted[start] > 2 * tolerance { start += 1 }
    lead = (end - start) - (best_end - best_start)
    if lead > 0 or (lead == 0 and sorted[start] <= values[0] <= high) {
      (best_start, best_end) = (start, end)
    }
  }

  Span { low: sorted[best_start], high: sorted[best_end] }
}

// It stays as near to the middle value as it can, so that most pairs don't move at all.
pub fn stand_in(values: [Units], tolerance: Tolerance) -> Units {
  require values.size > 0

  span = fullest(values, tolerance)
  if span.low == span.high { return span.low }
  inside = values.filter(value => span.low <= value <= span.high).sorted()
  inside[inside.size / 2].clamp(span.high - tolerance, span.low + tolerance)
}

expect stand_in([-80, -80, -80, -76], 5) == -80
expect stand_in([-80, -80, -80, -70], 5) == -75
expect stand_in([-80, -80, -80, -70], 4) == -80
expect stand_in([0, 30, 31, 32, 90, 90], 1) == 31
expect stand_in([-100, -120], 0) == -100 and stand_in([-120, -100], 0) == -120
