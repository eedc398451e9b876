// The ripples round a swimming bird. A picker sends out rings, and a spinner sends out one spiral,
// since it makes each ripple a little farther round than the last.
import shading { Quad, Rgba, Vec2, abs, cos, mix, saturate, sign, smoothstep, white }
import ./plumage { Figure }
import ./shot { Shot }

fn reach_of(figure: Figure) -> F32 {
  (1.5 + abs(figure.whirl) * 1.3) * smoothstep(0.3, 0, figure.height)
}

pub fn quad_of(figure: Figure, shot: Shot) -> Quad {
  Quad.square(figure.at + figure.velocity * shot.lag, reach_of(figure))
}

pub fn color_at(figure: Figure, at: Vec2, shot: Shot) -> Rgba {
  offset = at - figure.at - figure.velocity * shot.lag
  distance = offset.length()
  behind = offset.y.atan2(offset.x + 1e-5) - figure.heading - figure.turning * shot.lag
  spiral = crest(behind * sign(figure.whirl) + distance * 9, shot)
  rings = crest(distance * 11 - shot.time * 5 + figure.quirk * 50, shot)
  strength = mix(rings * 0.24, spiral * 0.46, saturate(abs(figure.whirl) * 2))

  // Blue ripples would turn a cream storm gray.
  shot.light.on(white)
    .mix(white * 0.7, shot.light.night)
    .with_alpha(strength * smoothstep(1, 0.3, distance / (reach_of(figure) + 0.01)))
}

// Crests that are too fine for the screen's pixels fade away, or they would shimmer.
fn crest(phase: F32, shot: Shot) -> F32 {
  smoothstep(0.92 - shot.pixel * 6, 1, cos(phase)) * smoothstep(0.2, 0.04, shot.pixel)
}
