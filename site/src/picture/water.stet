// The color of the water, from the ink on it and the prey beneath it.
import graphics { Fragment, Texture }
import shading {
  Rgb, Vec2, abs, floor, fract, mix, noise, saturate, sin, smoothstep, srgb, vec2, white,
}
import ../shore { map_size }
import ./marbling { Marbling }
import ./shot { Shot }

const rose: Rgb = srgb(0xdf5580)
const pink: Rgb = srgb(0xf07d97)
const blush: Rgb = srgb(0xf9a9b2)
const wine: Rgb = srgb(0xa3215a)
const garnet: Rgb = srgb(0x4c0f45)
const coral: Rgb = srgb(0xff8580)
const cream: Rgb = srgb(0xffefdf)
const orchid: Rgb = srgb(0xc470c4)
const lilac: Rgb = srgb(0xe6dcff)
const mint: Rgb = srgb(0xdcf7ea)
const jade: Rgb = srgb(0x62d2c6)
const teal: Rgb = srgb(0x148c9e)

// Moonlight alone would make all water dark and every storm lilac, so night has colors of its own.
const indigo: Rgb = srgb(0x3b4590)
const moonlit: Rgb = srgb(0x5b68b4)
const mulberry: Rgb = srgb(0x42124a)
const abyss: Rgb = srgb(0x16031a)
const ember: Rgb = srgb(0xeb9a70)
const candle: Rgb = srgb(0xffe8bc)
const violet: Rgb = srgb(0x9a66d6)
const wisteria: Rgb = srgb(0xd2b8ff)

// How many bands of color there are to each unit of ink.
const grain_bands: F32 = 10
const stain_bands: F32 = 5
const wake_bands: F32 = 7

// This is already in the light of the hour.
pub fn color_at(pixel: Fragment, streaks: Marbling, bed: Texture, shot: Shot) -> Rgb {
  uv = pixel.position_2d() / map_size
  upstream = uv - streaks.flow.sample(uv).rg() * shot.lag / map_size
  ink = marbling.sample_sharply(streaks.ink, upstream)
  (grain, vein) = terrace(pixel, ink.r * grain_bands)
  (stain, _) = terrace(pixel, ink.g * stain_bands + 0.5)

  (wake, _) = terrace(pixel, ink.b * wake_bands + 0.3)

  deep = marbling.sample_sharply(bed, uv).b
  tone = grain / grain_bands * 0.55 + sin(grain * 2.4) * 0.17
  (storm, green) = (stain / stain_bands, ramp(mint, jade, teal, (wake - 1) / 5))
  day = shot.light.on(by_day(tone, deep, vein, storm).mix(green, saturate(wake)))
  if shot.light.night == 0 { return day }

  night = by_night(tone, deep, vein, storm).mix(shot.light.on(green), saturate(wake))
  day.mix(night, shot.light.night)
}

// The bands of the grain are different pinks, and darken to wine where there's prey below.
// Clockwise storms are coral and cream, and the others are orchid and lilac.
fn by_day(tone: F32, deep: F32, vein: F32, stain: F32) -> Rgb {
  base = ramp(ramp(rose, pink, blush, 0.55 + tone), wine, garnet, richness(deep, tone))
  (faint, full) = if stain > 0 { (coral, cream) } else { (orchid, lilac) }
  stained(base + (base * 0.25 + rose * 0.1) * vein, abs(stain), faint, full)
}

// The skirts of a storm darken with the water, or they would hide where it's rich.
fn by_night(tone: F32, deep: F32, vein: F32, stain: F32) -> Rgb {
  empty = indigo.mix(moonlit, saturate(0.5 + tone))
  darkness = saturate(richness(deep, tone) * 1.4)
  base = ramp(empty, mulberry, abyss, darkness)
  (faint, full) = if stain > 0 { (ember, candle) } else { (violet, wisteria) }
  stained(
    base + (base * 0.25 + indigo * 0.1) * vein,
    abs(stain),
    faint.mix(mulberry, darkness * 0.88),
    full,
  )
}

fn richness(deep: F32, tone: F32) -> F32 { (deep - 0.1) * (0.75 - tone * 0.35) }

fn stained(water: Rgb, strength: F32, faint: Rgb, full: Rgb) -> Rgb {
  water.mix(faint.mix(full, smoothstep(0.25, 0.85, strength)), smoothstep(0, 0.75, strength) * 0.95)
}

// Cuts a slope into level steps with smooth edges. The second number is 1.0 along those edges.
fn terrace(pixel: Fragment, height: F32) -> (F32, F32) {
  width = pixel.width_of(_ => height) + 1e-4
  from_edge = fract(height + 0.5) - 0.5
  level = floor(height + 0.5) - smoothstep(width * 0.7, width * -0.7, from_edge)
  (level, smoothstep(width * 1.1, 0, abs(from_edge)) * smoothstep(0.9, 0.3, width))
}

fn ramp(low: Rgb, middle: Rgb, high: Rgb, amount: F32) -> Rgb {
  low.mix(middle, saturate(amount * 2)).mix(high, saturate(amount * 2 - 1))
}
