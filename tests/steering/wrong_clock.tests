// Steering can't know that its clock is wrong, so only padding the tower protects it.

import /cylinder { Tower }
import /fixtures { usual_tower }
import /heliostat { Steering }
import /mount { Travel }
import /tracer
import ../rig { lying_flat }

// `is_lit` says whether the beam, traced from the sun at the true time, met the usual tower.
data Tick { answer: Steering, should_track: Bool, is_lit: Bool }

// Runs the mirror that's 900 m east for a day, with a clock that's 90 s fast. Steering is told of
// this tower.
fn day_with_fast_clock(told: Tower) -> List<Tick> {
  var rig = lying_flat(1_829_377_800 + 90, 900.0, 0.0, Travel { min: 0.0, max: 360.0 })
  real = rig.plant
  rig.plant.tower = told

  var ticks = List<Tick>()
  for _ in 0..24 * 3600 / rig.tick {
    before = copy rig
    answer = rig.advance(1)
    beams = tracer.beams(before.time - 90, rig.site, before.motors, rig.motors.angles, rig.tick, 5)
    is_lit = beams.any(beam => real.is_lit_by(beam))
    ticks.push(Tick { answer, should_track: before.aim() is :track(_), is_lit })
  }

  ticks
}

test "a clock that's 90 s fast lights the tower for hours unawares, unless it's padded for that" {
  lit = day_with_fast_clock(usual_tower).filter(tick => tick.is_lit)
  expect lit.count(tick => tick.answer.state == :on_target and tick.answer.is_clear) * 5 > 3 * 3600

  // README.md's padding for 90 s at 912 m is 6.6 m. The top stops at the receiver, and so hides it.
  for tick in day_with_fast_clock(Tower { radius: 11.6, foot: -6.6, top: 150.0 }) {
    expect not tick.is_lit
    if tick.should_track { expect tick.answer.reason == :tower_in_the_way }
  }
}
