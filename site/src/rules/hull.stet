// The shape and the weight of a ship's underside.
//
// A place along the ship is measured from amidships, toward the bow. A height is measured from her
// baseline, which is the flat middle part of the keel.
import ./units { Kilograms, Length, Slope, millimeter }

// A fitting hangs `drop` below the keel, and is too weak to stand a ship on.
pub table FittingKind | label: Str     | width: Length     | drop: Length {
  rudder              | "rudder"       | 1600 * millimeter | 480 * millimeter
  sonar_dome          | "sonar dome"   | 1500 * millimeter | 560 * millimeter
  echo_sounder        | "echo sounder" | 1100 * millimeter | 420 * millimeter
  thruster            | "thruster"     | 1300 * millimeter | 620 * millimeter
}

pub data Fitting { kind: FittingKind, at: Length }

pub fn Fitting.aft_edge(self) -> Length { @at - @kind.width / 2 }
pub fn Fitting.fore_edge(self) -> Length { @at + @kind.width / 2 }

pub data Hull {
  length: Length where it > 0,
  // How deep she floats amidships.
  draft: Length,
  // How she floats in still water. It's positive if her stern is the deeper end.
  trim: Slope,
  weight: Kilograms where it > 0,
  fittings: List<Fitting>,
}

// Toward each end, the keel rises by one part in this many.
const keel_gradient = 11

// The keel runs from the heel to the forefoot. Beyond those, the hull is out of any block's reach.
pub fn Hull.heel(self) -> Length { -@length * 2 / 5 }
pub fn Hull.forefoot(self) -> Length { @length * 2 / 5 }

// The keel is flat for this far on each side of amidships.
pub fn Hull.flat_reach(self) -> Length { @length / 4 }

// The keel's height above the baseline. Past an end of the keel, it's the height of that end.
pub fn Hull.keel_rise(self, at: Length) -> Length {
  claim result >= 0

  max(min(at.abs(), @forefoot()) - @flat_reach(), 0) / keel_gradient
}

// The height of a fitting's lowest edge above the baseline.
pub fn Hull.tip_height(self, fitting: Fitting) -> Length {
  @keel_rise(fitting.at) - fitting.kind.drop
}
