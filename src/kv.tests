fn measured(pressure_drop_pa: Pascals, flow_lph: LitresPerHour) -> Measurement {
  Measurement { pressure_drop_pa, flow_lph }
}

fn design(design_kv: DesignKv, tolerance_permille: Permille) -> Design {
  Design { design_kv, tolerance_permille }
}

test "Kv is the flow in cubic metres an hour at one bar" {
  expect derive(measured(100_000, 2500), design(2.5, 0)) == 2.5
  expect derive(measured(4000, 500), design(2.5, 0)) == 2.5
  expect derive(measured(4000, 0), design(2.5, 0)) == 0
}

test "the last place is rounded away from the design value" {
  // The exact value is 2.5298221…
  expect derive(measured(10_000, 800), design(2.5, 100)) == 2.529823
  expect derive(measured(10_000, 800), design(2.6, 100)) == 2.529822
}

test "the largest and smallest readings have a Kv" {
  expect derive(measured(1, 10_000_000), design(100_000, 1000)) == 3_162_277.660169
  expect derive(measured(10_000_000, 1), design(0.001, 0)) == 0.0001
}

test "both ends of the band are within tolerance" {
  flow = each(440..560)
  expect is_within_tolerance(measured(4000, flow), design(2.5, 100)) == (450 <= flow <= 550)
}

test "a valve that only rounding would pass is out of tolerance" {
  // These are 2.7500003… and 2.2499996…, and the band is 2.25 to 2.75.
  expect not is_within_tolerance(measured(13_974, 1028), design(2.5, 100))
  expect not is_within_tolerance(measured(49_875, 1589), design(2.5, 100))
}

test "the derived Kv agrees with the formula in floating point" (
  given: Measurement,
  target: Design,
) {
  expected = F64(given.flow_lph) / 1000.0 / (F64(given.pressure_drop_pa) / 100_000.0).sqrt()
  expect (F64(derive(given, target)) - expected).abs() < 0.00000101
}
