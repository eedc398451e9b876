// The light on the lake, as the day goes from morning to supper time, through a short moonlit
// night, and round again.
import math { tau }
import shading { Rgb, Vec2, cos, mix, noise, rgb, sin, smoothstep, vec2, white }
import ../day { day_seconds }

// Pale things, such as foam and salt, take a different light from dark ones. That keeps the lake
// from going flat and gray when the sun is low.
pub data Tint { dark: Rgb, pale: Rgb }

const noon: Tint = Tint { dark: white, pale: white }
const sunset: Tint = Tint { dark: rgb(0.78, 0.42, 0.5), pale: rgb(1.1, 0.95, 0.72) }
const sunrise: Tint = Tint { dark: rgb(0.62, 0.62, 0.95), pale: rgb(1.05, 0.95, 0.95) }
const moonlight: Tint = Tint { dark: rgb(0.04, 0.07, 0.36), pale: rgb(0.5, 0.55, 0.95) }

fn Tint.mix(self, other: Tint, amount: F32) -> Tint {
  Tint { dark: @dark.mix(other.dark, amount), pale: @pale.mix(other.pale, amount) }
}

// `shadow` leads from a thing at a height of one to its shadow, and `night` runs from 0.0 by day to
// 1.0 once the twilight has gone.
pub data Daylight { tint: Tint, shadow: Vec2, night: F32 }

// `time` is on the day's clock.
pub fn Daylight.at(time: F32) -> Daylight {
  hour_angle = time / F32(day_seconds) * tau - 1
  (height, westward) = (cos(hour_angle), sin(hour_angle))
  twilight = sunrise.mix(sunset, smoothstep(-0.3, 0.3, westward))
  Daylight {
    tint: twilight
      .mix(noon, smoothstep(-0.3, 0.6, height))
      .mix(moonlight, smoothstep(-0.45, -0.85, height)),
    shadow: vec2(westward, 0.75),
    night: smoothstep(-0.45, -0.72, height),
  }
}

// How a thing of this color looks.
pub fn Daylight.on(self, color: Rgb) -> Rgb {
  color * @tint.dark.mix(@tint.pale, smoothstep(0.15, 0.85, color.g))
}

// The share of the light that gets past the clouds, which drift from west to east.
pub fn through_clouds(at: Vec2, time: F32) -> Rgb {
  drifted = at - vec2(1.3, 0.4) * time
  cloud = smoothstep(0.55, 0.85, noise(drifted * 0.016) * 0.75 + noise(drifted * 0.05) * 0.25)
  white.mix(rgb(0.74, 0.66, 0.82), cloud)
}

// A cloud's shade is lilac, which by night would take the cream out of a storm, so then it's gray.
pub fn Daylight.under_clouds(self, at: Vec2, time: F32) -> Rgb {
  share = through_clouds(at, time)
  share.mix(white * share.r, @night)
}
