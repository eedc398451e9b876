// Which part of the lake the window shows.
import shading { Camera2d, Vec2, clamp, exp, mix, sqrt, vec2 }
import ./clearing { Panel }
import ./shore { map_size, middle }

// At first the window shows as much as a square with sides this long, whatever its shape.
const first_span: F32 = 66
const close_zoom: F32 = 2.4
const most_zoom: F32 = 4

// A watched bird is kept this far from each panel and from the window's edges. That clears its
// ring, unless it's a leaver, whose ring grows larger as it climbs. In a window that's too crowded
// for that, its body is still kept clear.
const ring_room: F32 = 2
const body_room: F32 = 1

// `window` is its size in the page's pixels. `zoom` eases toward `wanted_zoom`. The view is `nudge`
// away from `center`, and that alone can take it past the map's edge.
pub type Camera {
  center: Vec2 = vec2(152, 70),
  nudge: Vec2 = Vec2.zero(),
  zoom: F32 = 1,
  wanted_zoom: F32 = 1,
  window: Vec2 = vec2(1280, 800),
}

pub fn Camera.new() -> Camera { Camera {} }

fn Camera.pixels_per_unit(self) -> F32 { sqrt(@window.x * @window.y) / first_span * @zoom }

pub fn Camera.shown(self) -> Camera2d {
  size = @window / @pixels_per_unit()
  Camera2d { top_left: @center + @nudge - size / 2, size }
}

// Where a place on the lake is in the window.
pub fn Camera.pixel_of(self, at: Vec2) -> Vec2 {
  (at - @center - @nudge) * @pixels_per_unit() + @window / 2
}

pub fn Camera.place_under(self, pixel: Vec2) -> Vec2 {
  @center + @nudge + (pixel - @window / 2) / @pixels_per_unit()
}

// At this zoom the whole lake just fits.
fn Camera.least_zoom(self) -> F32 {
  share = @shown().size * @zoom / map_size
  min(min(share.x, share.y), 1)
}

fn Camera.limited(self, zoom: F32) -> F32 { clamp(zoom, @least_zoom(), most_zoom) }

pub fn Camera.can_zoom_in(self) -> Bool { @wanted_zoom < most_zoom }

pub fn Camera.can_zoom_out(self) -> Bool { @wanted_zoom > @least_zoom() * 1.001 }

pub fn Camera.resize(edit self, window: Vec2) {
  @window = window.max(vec2(1, 1))
  @wanted_zoom = @limited(@wanted_zoom)
}

// Brings what was at one pixel to another, and magnifies everything about that point.
pub fn Camera.drag(edit self, from: Vec2, to: Vec2, scale: F32) {
  held = @place_under(from)
  @zoom = @limited(@zoom * scale)
  @wanted_zoom = @zoom
  @look_at(@center + held - @place_under(to))
}

pub fn Camera.zoom_by(edit self, scale: F32) { @wanted_zoom = @limited(@wanted_zoom * scale) }

pub fn Camera.close_in(edit self) { @wanted_zoom = max(@wanted_zoom, close_zoom) }

// Eases toward the wanted zoom, and toward whatever is being followed.
pub fn Camera.glide(edit self, seconds: F32, target: Vec2? = none) {
  @zoom = mix(@wanted_zoom, @zoom, exp(seconds * -5))
  @look_at((target else @center).mix(@center, exp(seconds * -3)))
}

// Nudges the view so that a place is clear of the panels. With none, or from farther out than
// `close_in` goes, it eases back.
pub fn Camera.keep_in_sight(edit self, seconds: F32, place: Vec2?, panels: [Panel]) {
  if place is some(at)
      and @wanted_zoom * 1.001 > close_zoom
      and @nudge_for(at, panels) is some(nudge) {
    // This is quick, or a bird in flight would be behind the panel before the view had moved.
    @nudge = nudge.mix(@nudge, exp(seconds * -15))
  } else {
    @nudge = @nudge * exp(seconds * -3)
  }
}

fn Camera.nudge_for(self, at: Vec2, panels: [Panel]) -> Vec2? {
  (now, scale) = (@pixel_of(at), @pixels_per_unit())
  wanted = now + @nudge * scale
  for room in [ring_room, body_room] {
    pixel = clearing.nearest(wanted, now, room * scale, @window, panels) else continue
    return (wanted - pixel) / scale
  }

  none
}

// The view stays on the map, or else has the map in its middle.
fn Camera.look_at(edit self, at: Vec2) {
  slack = (map_size - @shown().size).max(Vec2.zero()) / 2
  @center = at.max(middle - slack).min(middle + slack)
}
