// The quantities that a plan is made of, and the limits that every zone has to meet.

// Quantities are exact whole numbers of hundredths, so no rule depends on rounding.
pub type Amount = Decimal(2)
pub type Positive = Amount where it > 0
pub type NonNegative = Amount where it >= 0

pub type Flow = Positive  // gallons per minute
pub type Rate = Positive  // inches per hour

// How far apart a zone's precipitation rates may be. A percentage is of the lower rate.
pub type Tolerance = percent(NonNegative) | inches_per_hour(NonNegative)

pub type ValveCount = Int where it >= 0

// There's no supply and there are no valves until the designer enters them.
pub data Limits {
  supply: NonNegative = 0,
  valves: ValveCount = 0,
  tolerance: Tolerance = :percent(10),
}

// Whether `high` is no more than the tolerance above `low`.
pub spec fn is_within(tolerance: Tolerance, low: Rate, high: Rate) -> Bool {
  match tolerance {
    :percent(percent) => high.units * 10_000 <= low.units * (10_000 + percent.units)
    :inches_per_hour(spread) => high.units <= low.units + spread.units
  }
}

// Whether heads with these two rates, in either order, may share a zone.
pub fn Tolerance.allows(self, a: Rate, b: Rate) -> Bool {
  claim result == (is_within(self, a, b) and is_within(self, b, a))

  low = i128(min(a.units, b.units))
  spread = i128(max(a.units, b.units)) - low
  match self {
    :percent(percent) => spread * 10_000 <= low * i128(percent.units)
    :inches_per_hour(most) => spread <= i128(most.units)
  }
}

pub fn Tolerance.describe(self) -> Text {
  match self {
    :percent(percent) => "{percent.text().without_trailing_zeros()}%"
    :inches_per_hour(spread) => "{spread} in/h"
  }
}

test "a percentage is of the lower rate, and the limit itself is allowed" {
  tolerance = Tolerance.percent(10)
  expect tolerance.allows(1.00, 1.10) and tolerance.allows(1.10, 1.00)
  expect not tolerance.allows(1.00, 1.11) and not tolerance.allows(1.00, 0.90)
}

test "a tolerance in inches per hour is the same at any rate" {
  tolerance = Tolerance.inches_per_hour(0.20)
  expect tolerance.allows(0.10, 0.30) and tolerance.allows(2.20, 2.00)
  expect not tolerance.allows(2.00, 2.21)
}
