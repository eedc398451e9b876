// The salt flats round the lake.
import shading { Rgb, Vec2, abs, floor, noise, saturate, sin, smoothstep, srgb, vec2 }
import ../shore
import ./shot { Shot }

const crust: Rgb = srgb(0xfff6ee)
const damp: Rgb = srgb(0xf6c9c4)
const crack: Rgb = srgb(0xd9a9ac)
const shoals: Rgb = srgb(0xff8a96)
const shallows: Rgb = srgb(0xffd3c4)

// Lays the shore over the color of the water, which has been lit already.
pub fn over(water: Rgb, at: Vec2, shot: Shot) -> Rgb {
  smooth_offshore = shore.offshore(at)
  if smooth_offshore > 10 { return water }

  offshore = smooth_offshore - 0.6 + noise(at * 0.8) * 0.9 + noise(at * 2.9) * 0.3
  lapping = smoothstep(0.75, 1, sin(offshore * 3.2 + shot.time * 1.1 + noise(at * 0.2) * 7))
  near_shore = water
    .mix(shot.light.on(shoals), smoothstep(9, 1, offshore) * 0.55)
    .mix(shot.light.on(shallows), smoothstep(4.5, -1, offshore) * 0.9)
    .mix(shot.light.on(crust), lapping * smoothstep(3, 0, offshore) * 0.6)
  if offshore > 1 { return near_shore }

  near_shore.mix(shot.light.on(flats(at, -offshore, shot)), shot.coverage(offshore))
}

// The lake has left a tide line at each of its old levels, and the dry salt has cracked into
// plates.
fn flats(at: Vec2, inland: F32, shot: Shot) -> Rgb {
  tide = noise(vec2(inland * 0.75 + noise(at * 0.12) * 1.5, 0.5))
  stain = smoothstep(0.45, 0.75, tide) * smoothstep(22, 0, inland) * smoothstep(0.2, 0.9, inland)
  seam = shot.coverage(
    distance_to_crack(at * 0.3 + vec2(noise(at), noise(at + vec2(9, 9))) * 0.12) - 0.025
  )
  crust
      .mix(damp, stain * 0.85 + noise(at * 0.07) * 0.15)
      .mix(crack, seam * smoothstep(1.5, 8, inland) * 0.5)
    * (0.96 + noise(at * 5) * 0.04)
}

// Each square of a grid has one plate's middle in it, and a crack runs halfway between the two
// nearest.
fn distance_to_crack(at: Vec2) -> F32 {
  var nearest: F32 = 9, second: F32 = 9
  for k in 0..9 {
    square = at.map(floor) + vec2(F32(k % 3) - 1, F32(k / 3) - 1)
    middle = square + vec2(noise(square), noise(square + vec2(31, 17)))
    distance = (middle - at).length()
    second = min(second, max(nearest, distance))
    nearest = min(nearest, distance)
  }

  second - nearest
}
