// What calibration needs to know about an allowance.
part of bend

// A K-factor of 1, in its units.
const whole = 1_000_000_000_000

// Despite the floats, an allowance is K of the way from the one at 0 to the one at 1.
pub proof fn allowance_grows_evenly(bend: Bend, material: Material) {
  spec least = allowance(bend, Material { thickness: material.thickness, k_factor: 0 })
  spec most = allowance(bend, Material { thickness: material.thickness, k_factor: 1 })
  spec found = allowance(bend, material)
  claim least < most
  claim is_between(found, least, most, material.k_factor.units)

  spec thickness = F64(material.thickness)
  spec k = F64(material.k_factor)
  in_floats(F64(found), F64(least), F64(most), bend.radians(), F64(bend.radius), thickness, k)
  in_steps(Int(found), Int(least), Int(most), material.k_factor.units)
}

// Whether `found` is `k` of the way from `least` to `most`, to a ten-millionth of a millimeter.
pub spec fn is_between(found: Int, least: Int, most: Int, k: Int) -> Bool {
  ((found - least) * whole - k * (most - least)).abs() <= 100_000 * whole
}

proof fn in_floats(
  found: F64,
  least: F64,
  most: F64,
  radians: F64,
  radius: F64,
  thickness: F64,
  k: F64,
) {
  require 1e-5 <= radians <= 3.2, 0.0 <= radius <= 1e5, 0.009 <= thickness <= 1e5, 0.0 <= k <= 1.0
  require 0.0 <= found <= 1e18, 0.0 <= least <= 1e18, 0.0 <= most <= 1e18
  require is_arc(found, radians, radius, thickness, k)
  require is_arc(least, radians, radius, thickness, 0.0)
  require is_arc(most, radians, radius, thickness, 1.0)
  claim most - least >= 10_000.0
  claim (found - least - k * (most - least)).abs() <= 20_000.0
}

proof fn in_steps(found: Int, least: Int, most: Int, k: Int) {
  require 0 <= found <= max_allowance, 0 <= least <= max_allowance, 0 <= most <= max_allowance
  require 0 <= k <= whole, F64(most) - F64(least) >= 10_000.0
  require (F64(found) - F64(least) - F64(k) / 1e12 * (F64(most) - F64(least))).abs() <= 20_000.0
  claim least < most
  claim is_between(found, least, most, k)
}
