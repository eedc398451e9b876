// The streaks of color that the water carries. They're only for the eye, and no bird heeds them.
//
// The GPU keeps three smooth numbers for each point of the lake, and moves them with the water.
// They only become colors at the screen, as contour lines do on a map, so the streaks stay sharp
// however close the viewer comes.
import gpu
import graphics { Extent, Fragment, Sampler, Texture }
import shading {
  Camera2d, Quad, Rgba, Vec2, abs, cos, exp, floor, mix, noise, rgba, sign, sin, smoothstep,
  transparent, vec2,
}
import ../shore { map_size }
import ../swirl { Swirl }
import ./shapes

pub const whole_map: Camera2d = Camera2d { top_left: Vec2.zero(), size: map_size }
pub const plain: Sampler = Sampler { repeats: false, mipmaps: false }

// The share that fades each second, of the lake's own grain, of the stain that a swirl leaves, and
// of the paddle's wake.
const grain_fading: F32 = 0.05
const stain_fading: F32 = 0.16
const wake_fading: F32 = 0.06

const wake_radius: F32 = 2.4

// In `flow`, red and green are the water's velocity, alpha is how fast deep water is welling up,
// and blue is that times its stain. In `ink`, red is the grain, and green is the stain, which is
// positive from a clockwise swirl and negative from the other kind. Its blue is the paddle's wake.
pub type Marbling { pub readonly flow: Texture, pub readonly ink: Texture, spare_ink: Texture }

// A larger screen gets finer streaks.
pub fn Marbling.new(screen_pixels: Int, time: F32) -> Marbling {
  detail = (F32(screen_pixels).sqrt() / 64).to_int_clamped(8, 20)
  ink = blank(detail)
  ink.redraw(none, (edit pass) => pass.fill_with_alpha(:replace, pixel => {
    rgba(grain_at(pixel.uv * map_size, time), 0, 0, 0)
  }))

  Marbling { flow: blank(detail / 2), ink, spare_ink: blank(detail) }
}

// A texture of the whole map, with `detail` pixels to the width of a cell.
pub fn blank(detail: Int) -> Texture {
  (width, height) = (Extent(shore.columns * detail), Extent(shore.rows * detail))
  graphics.create_texture_by_drawing(width, height, transparent, (edit _) => {}, sampler: plain)
}

// Long wavy bands, which the water is always slowly returning to.
fn grain_at(at: Vec2, time: F32) -> F32 {
  bend = vec2(sin(at.y * 0.11 + time * 0.013), sin(at.x * 0.085 - time * 0.017)) * 7
  noise((at + bend) * vec2(0.04, 0.12)) * 1.4 + noise((at - bend) * vec2(0.07, 0.21)) * 0.6 - 1
}

// Works out the water's motion from the swirls, and from the wind's currents in `bed`.
pub fn Marbling.set_flow(self, bed: Texture, swirls: gpu.Buffer<Swirl>, time: F32) {
  @flow.redraw(none, (edit pass) => {
    pass.camera = whole_map
    pass.fill_with_alpha(:replace, pixel => pixel.sample(bed, pixel.uv) * rgba(1, 1, 0, 0))
    pass.draw_quads(
      swirls,
      :sum,
      source => Quad.square(source.at, source.reach),
      (pixel, source) => flow_from(source, pixel.position_2d(), time),
    )
  })
}

// Deep water comes up in two slowly turning plumes, which the swirl winds into a spiral.
fn flow_from(source: Swirl, at: Vec2, time: F32) -> Rgba {
  (offset, turn) = ((at - source.at) / source.reach, sign(source.spin))
  plumes = cos(offset.y.atan2(offset.x + 1e-5) * turn * 2 + offset.length() * 17 - time * 4.1)
  welling = smoothstep(0.42, 0.15, offset.length()) * source.upwelling
  velocity = source.velocity_at(at)
  rgba(velocity.x, velocity.y, turn * (0.42 + plumes * 0.66) * welling, welling)
}

// Each point takes the ink that was upstream of it.
pub fn Marbling.carry(edit self, seconds: F32, time: F32) {
  (flow, ink) = (@flow, @ink)
  @spare_ink.redraw(none, (edit pass) => pass.fill_with_alpha(:replace, pixel => {
    here = flow.sample(pixel.uv)
    halfway = flow.sample(pixel.uv - here.rg() * (seconds / 2) / map_size)
    carried = sample_sharply(ink, pixel.uv - halfway.rg() * seconds / map_size)
    grain = mix(carried.r, grain_at(pixel.uv * map_size, time), seconds * grain_fading)
    stain = mix(
      here.b / (here.a + 0.001),
      carried.g * (1 - seconds * stain_fading),
      exp(here.a * seconds * -9),
    )
    rgba(grain, stain, carried.b * exp(seconds * -(wake_fading + here.a * 0.3)), 0)
  }))

  swap(edit @ink, edit @spare_ink)
}

// The paddle cuts through the pink, and leaves a streak of clear green water.
pub fn Marbling.add_wake(self, from: Vec2, to: Vec2) {
  @ink.redraw(none, (edit pass) => {
    pass.camera = whole_map
    pass.draw_quads(
      gpu.Buffer.of([Quad.stroke(from, to + vec2(0.001, 0), wake_radius)]),
      :max,
      quad => quad,
      // Red and green are lower than any ink, so the blend leaves those as they are.
      (pixel, _) => rgba(
        -9,
        -9,
        smoothstep(wake_radius, 0, shapes.limb(pixel.position_2d(), from, to, 0, 0)),
        0,
      ),
    )
  })
}

// A plain sample blurs a little each time, which would soon wash out the streaks. This one follows
// a Catmull-Rom curve through the pixels, and leaves out the four corners, which count for little.
pub fn sample_sharply(texture: Texture, uv: Vec2) -> Rgba {
  size = vec2(F32(texture.width), F32(texture.height))
  corner = (uv * size - vec2(0.5, 0.5)).map(floor) + vec2(0.5, 0.5)
  t = uv * size - corner
  before = t.map(x => x * (x * (1 - x * 0.5) - 0.5))
  next = t.map(x => x * (0.5 + x * (2 - x * 1.5)))
  beyond = t.map(x => x * x * (x - 1) * 0.5)
  inner = vec2(1, 1) - before - beyond
  (low, middle, high) =
    ((corner - vec2(1, 1)) / size, (corner + next / inner) / size, (corner + vec2(2, 2)) / size)
  sum = texture.sample(middle) * (inner.x * inner.y)
    + texture.sample(vec2(low.x, middle.y)) * (before.x * inner.y)
    + texture.sample(vec2(high.x, middle.y)) * (beyond.x * inner.y)
    + texture.sample(vec2(middle.x, low.y)) * (inner.x * before.y)
    + texture.sample(vec2(middle.x, high.y)) * (inner.x * beyond.y)
  sum / (inner.x + inner.y - inner.x * inner.y)
}
