// The streak of evening light that each leaver draws behind it. It has no size for a bird that's
// staying.
import shading { Quad, Rgb, Rgba, Vec2, abs, smoothstep, srgb }
import ./plumage { Figure, presence_at }
import ./shot { Shot }

const gleam: Rgb = srgb(0xffd978)

// A trail is as long as the bird flies in this time.
const trail_seconds: F32 = 1.1

// The head of the trail is where `uv.x` is 1.0.
pub fn quad_of(figure: Figure, shot: Shot) -> Quad {
  across = figure.velocity * (trail_seconds / 2 * figure.glory())
  Quad {
    center: figure.at + figure.velocity * shot.lag - across,
    across,
    down: across.normalize_or_zero().perpendicular() * (0.3 + shot.pixel),
  }
}

pub fn color_at(figure: Figure, uv: Vec2) -> Rgba {
  width = smoothstep(0, -0.8, abs(uv.y * 2 - 1) - uv.x)
  gleam.with_alpha(width * uv.x * 0.7 * presence_at(figure.at))
}
