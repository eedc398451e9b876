// The rings that spread from where the viewer has sown prey.
import shading { Quad, Rgb, Rgba, Vec2, abs, sin, smoothstep, sqrt, srgb }
import ../lake { patch_radius }
import ../world { Splash, splash_seconds }
import ./shot { Shot }

const foam: Rgb = srgb(0xfff3d0)

fn progress(splash: Splash, shot: Shot) -> F32 { min((splash.age + shot.lag) / splash_seconds, 1) }

pub fn quad_of(splash: Splash) -> Quad { Quad.square(splash.at, patch_radius) }

pub fn color_at(splash: Splash, at: Vec2, shot: Shot) -> Rgba {
  done = progress(splash, shot)
  behind_front = sqrt(done) * patch_radius - (at - splash.at).length()
  rings = smoothstep(0.8, 1, sin(behind_front * 4.5)) * smoothstep(0, 0.2, behind_front)
    * smoothstep(4, 0, behind_front)
  foam.with_alpha(rings * (1 - done) * 0.7)
}
