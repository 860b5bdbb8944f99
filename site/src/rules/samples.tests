// A ship with round numbers, for tests whose answers are worked out by hand.
import ./berth { Berth }
import ./hull { Fitting, Hull }
import ./units { meter, millimeter, tonne }

// Her keel runs from -12 m to 12 m. Her rudder is from -14.8 m to -13.2 m, and her sonar dome is
// from 2.25 m to 3.75 m.
pub fn sample_hull() -> Hull {
  Hull {
    length: 30 * meter,
    draft: 2500 * millimeter,
    trim: 20 * millimeter,
    weight: 300 * tonne,
    fittings: [
      Fitting { kind: :rudder, at: -14 * meter },
      Fitting { kind: :sonar_dome, at: 3 * meter },
    ],
  }
}

pub fn sample_berth() -> Berth { Berth(sample_hull(), meter) }
