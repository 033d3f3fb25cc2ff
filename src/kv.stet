// A valve's flow coefficient, Kv, is the flow in m³/h that passes it at a pressure drop of one bar:
//
//     Kv = (litres per hour / 1000) / √(pascals / 100,000)
//
// All of the arithmetic here is on whole numbers.
must only panic explicitly

import json { Json }
import sql { Row }

// With no pressure drop there's no Kv. The upper limits are 100 bar and 10,000 m³/h.
pub type Pascals = Int where 1 <= it <= 10_000_000
pub type LitresPerHour = Int where 0 <= it <= 10_000_000

pub type Thousandths = Decimal(3)
pub type DesignKv = Thousandths where 0.001 <= it <= 100_000
pub type Permille = Int where 0 <= it <= 1000

// Six places are enough to write either end of any tolerance band exactly.
pub type DerivedKv = Decimal(6)

pub data Measurement is Json, Row { pressure_drop_pa: Pascals, flow_lph: LitresPerHour }
pub data Design { design_kv: DesignKv, tolerance_permille: Permille }

pub data Verdict is Json, Row { derived_kv: DerivedKv, is_within_tolerance: Bool }

pub fn judge(measured: Measurement, design: Design) -> Verdict {
  Verdict {
    derived_kv: derive(measured, design),
    is_within_tolerance: is_within_tolerance(measured, design),
  }
}

// The spec's rule for the exact Kv, which is seldom a fraction. The rule says that
// design × (1000 − tolerance) ≤ 1000 × Kv ≤ design × (1000 + tolerance). No side is negative, so
// this compares their squares, with Kv in litres per hour, where Kv² = flow² × 100,000 / pascals.
pub spec fn is_exactly_within(measured: Measurement, design: Design) -> Bool {
  low = design.design_kv.units * (1000 - design.tolerance_permille)
  high = design.design_kv.units * (1000 + design.tolerance_permille)
  square = 1000 * 1000 * measured.flow_lph * measured.flow_lph * 100_000
  low * low * measured.pressure_drop_pa <= square <= high * high * measured.pressure_drop_pa
}

pub fn is_within_tolerance(measured: Measurement, design: Design) -> Bool {
  claim result == is_exactly_within(measured, design)

  // A blocked valve never passes, unless the tolerance is the whole of its design value.
  claim if measured.flow_lph == 0 and design.tolerance_permille < 1000 { not result }

  target = design.design_kv.units * 1000
  derived = derive(measured, design).units

  spec low = design.design_kv.units * (1000 - design.tolerance_permille)
  spec high = design.design_kv.units * (1000 + design.tolerance_permille)
  spec square = 100_000_000_000 * measured.flow_lph * measured.flow_lph
  proof rounding_keeps_the_verdict(derived, target, low, high, square, measured.pressure_drop_pa)

  (derived - target).abs() * 1000 <= design.tolerance_permille * target
}

// A root that's rounded away from `target` is in a band around it just when the exact root is.
proof fn rounding_keeps_the_verdict(
  kv: Int,
  target: Int,
  low: Int,
  high: Int,
  square: Int,
  drop: Int,
) {
  require 0 <= low <= target <= high, drop > 0, is_rounded_away(kv, target, square, drop)
  claim (low <= kv <= high) == (low * low * drop <= square <= high * high * drop)
}

// Whether `kv` is √(square / drop), rounded to a whole number in the direction away from `target`.
spec fn is_rounded_away(kv: Int, target: Int, square: Int, drop: Int) -> Bool {
  if kv > target { return (kv - 1) * (kv - 1) * drop < square <= kv * kv * drop }
  if kv < target {
    return kv >= 0 and kv * kv * drop <= square < (kv + 1) * (kv + 1) * drop
  }

  square == kv * kv * drop
}

// Returns the Kv, with its last place rounded away from the design value. So rounding never moves a
// valve into its band, or out of it, and anyone who applies the rule to this figure gets the exact
// verdict.
pub fn derive(measured: Measurement, design: Design) -> DerivedKv {
  claim 0 <= result.units <= root_limit
  claim is_rounded_away(
    result.units,
    design.design_kv.units * 1000,
    100_000_000_000 * measured.flow_lph * measured.flow_lph,
    measured.pressure_drop_pa,
  )

  scaled = i128(measured.flow_lph) * measured.flow_lph * 100_000_000_000
  below = root_of_ratio(scaled, measured.pressure_drop_pa)
  is_exact = i128(below) * below * measured.pressure_drop_pa == scaled
  DerivedKv.units(if is_exact or below < design.design_kv.units * 1000 { below } else { below + 1 })
}

// This is more than the largest Kv that can be measured, in millionths.
const root_limit = 4_000_000_000_000

// Returns √(numerator / denominator), rounded down. The ratio can be too large for `Int.isqrt`.
fn root_of_ratio(numerator: i128, denominator: Pascals) -> Int {
  require 0 <= numerator < i128(root_limit) * root_limit
  claim 0 <= result < root_limit
  claim result * result * denominator <= numerator < (result + 1) * (result + 1) * denominator

  var low = 0, high = root_limit
  while high - low > 1 {
    // The root is at least `low`, and less than `high`.
    invariant low * low * denominator <= numerator < high * high * denominator

    middle = (low + high) / 2
    if i128(middle) * middle * denominator <= numerator { low = middle } else { high = middle }
  }

  low
}
