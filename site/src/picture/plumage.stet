// A red-necked phalarope from above. Its shapes are measured from the middle of its back, with x
// toward the bill. The two sides are alike, so y is never negative.
import shading {
  Quad, Rgb, Rgba, Vec2, abs, clamp, cos, direction, mix, random, saturate, sin, smoothstep, srgb,
  vec2, white,
}
import ../account { ready_fat }
import ../bird { Bird }
import ../shore { map_size }
import ./shapes { limb, oval }
import ./shot { Shot }

const down: Rgb = srgb(0xfffdf8)
const slate: Rgb = srgb(0x2c2a3d)
const ash: Rgb = srgb(0x6f7088)
const rust: Rgb = srgb(0xd4501e)
const buff: Rgb = srgb(0xe9b872)
const shade: Rgb = srgb(0x5a1846)
const soot: Rgb = srgb(0x1c1a1e)
const sunlit: Rgb = srgb(0xfff6d8)

// A bird fades out of the picture over this distance beyond the map's top or bottom edge.
const fading_span: F32 = 4

// `plumpness` runs from 0.0 for no fat to 1.0 for a ready bird, and `quirk` is a random number that
// sets each bird's size, color and wingbeat.
pub data Figure {
  at: Vec2,
  velocity: Vec2,
  heading: F32,
  turning: F32,
  whirl: F32,
  height: F32,
  gulp: F32,
  plumpness: F32,
  quirk: F32,
}

// Those in the air come last, so they're drawn over the rest, and the leavers are over them all.
pub fn figures_of(birds: [Bird]) -> List<Figure> {
  var afloat = List<Figure>(), aloft = List<Figure>(), leavers = List<Figure>()
  for bird in birds {
    if presence_at(bird.at) == 0 { continue }
    edit layer = if bird.height > 1 { leavers } else if bird.height > 0.1 { aloft } else { afloat }
    layer.push(Figure {
      at: bird.at,
      velocity: bird.velocity,
      heading: bird.heading,
      turning: bird.turning,
      whirl: bird.whirl,
      height: bird.height,
      gulp: bird.gulp,
      plumpness: saturate(F32(bird.account().fat()) / F32(ready_fat)),
      quirk: random(bird.band - 1),
    })
  }

  afloat.append(aloft)
  afloat.append(leavers)
  afloat
}

pub fn presence_at(at: Vec2) -> F32 { saturate(1 - max(-at.y, at.y - map_size.y) / fading_span) }

// Only a leaver climbs this high, up into the last of the sun.
pub fn glory_at(height: F32) -> F32 { smoothstep(1, 1.8, height) }

pub fn Figure.glory(self) -> F32 { glory_at(@height) }

fn Figure.facing(self, shot: Shot) -> Vec2 { direction(@heading + @turning * shot.lag) }

fn Figure.size(self) -> F32 { 0.9 + @quirk * 0.16 + @height * 0.2 + @glory() * 0.15 }

fn Figure.girth(self) -> F32 { mix(0.78, 1.42, @plumpness) }

fn Figure.spread(self) -> F32 { smoothstep(0.02, 0.3, @height) }

// How far its quad reaches from its middle, in its own measure.
fn Figure.extent(self) -> Vec2 {
  vec2(1.15 + @glory() * 0.15, 0.55 + @spread() * 0.85 + @glory() * 0.75)
}

// A spinner swims a tight circle round the middle of its whirlpool.
pub fn Figure.quad(self, shot: Shot) -> Quad {
  (ahead, extent) = (@facing(shot), @extent() * @size())
  center = @at + @velocity * shot.lag - ahead.perpendicular() * (clamp(@whirl, -1, 1) * 0.28)
  Quad { center, across: ahead * extent.x, down: ahead.perpendicular() * extent.y }
}

// By night a swimmer's shadow is larger and darker, which sets the bird off against a pale storm.
fn Figure.night_shade(self, shot: Shot) -> F32 { shot.light.night * (1 - @spread()) }

pub fn Figure.shadow_quad(self, shot: Shot) -> Quad {
  (quad, growth) = (@quad(shot), @night_shade(shot))
  Quad {
    center: quad.center + shot.light.shadow * (0.16 - growth * 0.1 + @height * 3.2),
    across: quad.across * (1 + growth * 0.35),
    down: quad.down * (1 + growth * 0.9),
  }
}

fn Figure.place_of(self, uv: Vec2) -> Vec2 { vec2(uv.x * 2 - 1, abs(uv.y * 2 - 1)) * @extent() }

pub fn Figure.shadow_at(self, uv: Vec2, shot: Shot) -> Rgba {
  at = @place_of(uv)
  outline = min(min(@body(at), @head(at)), @wing(at, shot))
  blur = 0.08 + @height * 0.08 + shot.pixel * 0.5
  depth = (0.4 - min(@height, 1) * 0.12 + @night_shade(shot) * 0.45) * presence_at(@at)

  // A leaver's shadow fades as it climbs. A whole flock's would make empty water look rich.
  shot.light.on(shade).with_alpha(smoothstep(blur, -blur, outline) * depth * (1 - @glory()))
}

pub fn Figure.color_at(self, uv: Vec2, shot: Shot) -> Rgba? {
  at = @place_of(uv)
  (head, wing) = (@head(at), @wing(at, shot))
  bill = limb(at, vec2(0.6, 0), vec2(0.95 + @gulp * 0.14, 0), 0.03, 0.01)
  neck = limb(at, vec2(0.2, 0), vec2(0.42 + @gulp * 0.1, 0), 0.19, 0.135)
  outline = min(min(@body(at), neck), min(head, wing))

  // By night the moon picks out its edge, so that its dark feathers show against dark water.
  rim = (0.03 + min(shot.pixel * 0.2, 0.05)) * shot.light.night

  // A leaver has a dark edge instead, so that its sunlit wings show against pale storms and salt.
  edge = 0.06 + min(shot.pixel * 0.85, 0.25)
  coverage = shot.coverage(min(outline - mix(rim, edge, @glory()), bill))
  if coverage == 0 { return none }

  color = wing_color(at, wing)
    .mix(sunlit, @glory() * shot.coverage(wing + 0.035 - shot.pixel * 0.6))
    .mix(down, shot.coverage(@body(at)))
    .mix(rust.mix(buff, @quirk * @quirk * 0.6), shot.coverage(neck))
    .mix(@back_color(at, shot), shot.coverage(@back(at)))
    .mix(down, shot.coverage(head))
    .mix(slate, shot.coverage(min(head + 0.03, bill)))
    .mix(down, shot.coverage(-outline) * shot.light.night * (1 - @glory()))
    .mix(soot, shot.coverage(shot.pixel * 0.3 - outline) * @glory())
  own_light = max(@glory(), shot.light.night * 0.9)
  shot.light.on(color).mix(color, mix(0.3, 1, own_light)).with_alpha(coverage * presence_at(@at))
}

fn Figure.body(self, at: Vec2) -> F32 {
  girth = @girth()
  min(oval(at, vec2(0.42, 0.3 * girth)), limb(at, vec2(-0.1, 0), vec2(-0.7, 0), 0.28 * girth, 0.04))
}

// The folded wings cover all of the body but a white rim.
fn Figure.back(self, at: Vec2) -> F32 {
  limb(at, vec2(0, 0), vec2(-0.76, 0.025), 0.195 * @girth(), 0.02)
}

// The head darts forward at each catch.
fn Figure.head(self, at: Vec2) -> F32 { oval(at - vec2(0.53 + @gulp * 0.13, 0), vec2(0.16, 0.125)) }

// Two buff stripes run down the back, between rows of feathers.
fn Figure.back_color(self, at: Vec2, shot: Shot) -> Rgb {
  stripe = shot.coverage(limb(at, vec2(0.1, 0.11), vec2(-0.42, 0.045), 0.022, 0.008))
  feathers = sin(at.x * 34 + at.y * 40) * smoothstep(0.06, 0.02, shot.pixel)
  slate
    .mix(ash, saturate(@quirk * 0.3 + at.y * 1.5 + feathers * 0.12))
    .mix(buff, max(stripe, @glory() * 0.3) * 0.85)
}

// A wing bends at the wrist, and looks shorter at the top and the bottom of its beat.
fn Figure.wing(self, at: Vec2, shot: Shot) -> F32 {
  if @spread() == 0 { return 1 }
  beat = shot.time * (19 + @quirk * 6) + @quirk * 90
  span = @spread() * (0.95 + sin(beat) * 0.3) + @glory() * 0.45
  wrist = vec2(0.14 + cos(beat) * 0.06, span * 0.48)
  min(limb(at, vec2(0, 0), wrist, 0.19, 0.145), limb(at, wrist, vec2(-0.3, span), 0.145, 0.02))
}

// A wing darkens toward its tip, and has a white bar along its middle.
fn wing_color(at: Vec2, wing: F32) -> Rgb {
  ash
    .mix(slate, 0.5 + at.y * 0.4)
    .mix(down, smoothstep(-0.1, -0.135, wing) * smoothstep(0.8, 0.4, at.y) * 0.8)
}
