// The light on the hill. While time runs fast, days and seasons blur together as they would in a
// long exposure. Each comes into focus once the timeline is slow enough that it won't flicker.
import math { tau }
import ./shapes { ramp }
import ../rules/calendar { Time, day, hour, minute, year }

// All but the angle go from 0 to 1. The angle is 0 at noon.
pub data Light { day_focus: F64, sun_angle: F64, night: F64, dusk: F64, autumn: F64, snow: F64 }

pub fn light_at(time: Time, step: Int) -> Light {
  day_focus = ramp(F64(step), F64(90 * minute), F64(hour / 2))
  year_focus = ramp(F64(step), F64(24 * day), F64(10 * day))
  sun_angle = tau * (F64(time % day) / F64(day) - 0.5)
  date = F64(time % year) / F64(day)
  Light {
    day_focus,
    sun_angle,
    night: day_focus * ramp(sun_angle.cos(), 0.0, -0.45),
    dusk: day_focus * ramp(sun_angle.cos().abs(), 0.8, 0.1),
    autumn: year_focus * ramp((date - 300.0).abs(), 50.0, 15.0),
    snow: year_focus * ramp((date - 195.0).abs(), 135.0, 155.0),
  }
}

expect light_at(0, minute).night == 1.0 and light_at(12 * hour, minute).night == 0.0
expect light_at(0, day).night == 0.0
expect light_at(0, day).snow == 1.0 and light_at(180 * day, day).snow == 0.0
expect light_at(0, year).snow == 0.0
