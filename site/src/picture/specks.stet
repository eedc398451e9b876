// The prey at the surface. Each golden speck in the picture is exactly one animal.
import graphics { Texture }
import shading { Quad, Rgb, Rgba, Vec2, smoothstep, srgb, vec2 }
import ../lake { speck_seconds }
import ../prey { Speck }
import ../shore { map_size }
import ./shot { Shot }

const gold: Rgb = srgb(0xffdc4e)
const amber: Rgb = srgb(0xf08a10)

// A speck grows as it rises and shrinks as it dives, and the current draws it out into a dash.
pub fn quad_of(speck: Speck, flow: Texture, shot: Shot) -> Quad {
  velocity = flow.sample(speck.at / map_size).rg()
  age = speck.age + shot.lag
  nearness = smoothstep(-0.1, 0.3, age) * smoothstep(speck_seconds + 0.1, speck_seconds - 1.5, age)
  radius = (0.05 + shot.pixel * 0.55) * nearness
  at = speck.at + velocity * shot.lag
  Quad.stroke(at - velocity * (0.04 * nearness), at + vec2(0.001, 0), radius)
}

// Specks catch whatever light there is, so they glitter at night. From far away each is much less
// than a pixel, and is drawn fainter to make up for its size.
pub fn color_at(uv: Vec2, shot: Shot) -> Rgba {
  distance = (uv * 2 - vec2(1, 1)).length()
  gold.mix(amber, smoothstep(0.45, 0.9, distance))
    .with_alpha(smoothstep(1, 0.7, distance) * min(0.09 / shot.pixel, 1))
}
