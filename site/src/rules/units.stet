// The rules count in whole numbers, so that "touching" has an exact meaning that can be proved.

// A length in millionths of a meter.
pub type Length = Int

// How far something rises over one meter toward the bow.
pub type Slope = Int

pub type Kilograms = Int

pub const millimeter = 1000
pub const meter = 1_000_000
pub const tonne = 1000

pub fn in_meters(length: Length) -> F64 { F64(length) / F64(meter) }

pub fn from_meters(meters: F64) -> Length {
  (meters * F64(meter)).round().to_int() else panic("a length isn't finite")
}

pub fn in_tonnes(weight: Kilograms) -> F64 { F64(weight) / F64(tonne) }

expect in_meters(-1500 * millimeter) == -1.5
expect from_meters(0.25) == 250 * millimeter
expect in_tonnes(12_500) == 12.5
