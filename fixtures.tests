// The places, times and plant that most tests use, and short ways to write their values.

import time
import ./cylinder { Tower }
import ./mount { Limits, Pose, Travel }
import ./optics { Position }
import ./sun { Site }
import ./tracer { Plant }

pub const nevada = Site { latitude: 38.24, longitude: -117.36 }
pub const atacama = Site { latitude: -22.77, longitude: -69.48 }

// 2027-12-21 19:47:35 UTC. That's solar noon in Nevada on the shortest day, when the sun is due
// south and 28.3° high.
pub const noon = 1_829_418_455
pub const night = noon + 12 * 3600

// Returns the seconds since 1970.
pub fn utc(when: Str) -> Int { (time.parse(when) else panic("a valid time")).seconds() }

pub const receiver = Position { east: 0.0, north: 0.0, up: 150.0 }
pub const usual_tower = Tower { radius: 5.0, foot: 0.0, top: 146.0 }
pub const wide_tower = Tower { radius: 12.0, foot: 0.0, top: 120.0 }

pub const usual_plant = Plant {
  mirror: Position { east: 0.0, north: 400.0, up: 3.0 },
  receiver,
  tower: usual_tower,
}

pub fn pose(azimuth: F64, elevation: F64) -> Pose { Pose { azimuth, elevation } }

pub fn limits(azimuth: (F64, F64), elevation: (F64, F64)) -> Limits {
  Limits {
    azimuth: Travel { min: azimuth.0, max: azimuth.1 },
    elevation: Travel { min: elevation.0, max: elevation.1 },
  }
}

// With these limits, a mirror can face anywhere above the horizon.
pub const whole_sky = limits((0.0, 360.0), (0.0, 90.0))
