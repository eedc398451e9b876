// Which part of the lake the window shows.
import shading { Camera2d, Vec2, sqrt, vec2 }

// At first the window shows as much as a square with sides this long, whatever its shape.
const first_span: F32 = 66

// `window` is its size in the page's pixels.
pub type Camera {
  pub readonly center: Vec2 = vec2(152, 70),
  pub readonly zoom: F32 = 1,
  window: Vec2 = vec2(1280, 800),
}

pub fn Camera.new() -> Camera { Camera {} }

pub fn Camera.resize(edit self, window: Vec2) { @window = window.max(vec2(1, 1)) }

fn Camera.pixels_per_unit(self) -> F32 { sqrt(@window.x * @window.y) / first_span * @zoom }

pub fn Camera.shown(self) -> Camera2d {
  size = @window / @pixels_per_unit()
  Camera2d { top_left: @center - size / 2, size }
}

// Where a place on the lake is in the window.
pub fn Camera.pixel_of(self, at: Vec2) -> Vec2 { (at - @center) * @pixels_per_unit() + @window / 2 }

pub fn Camera.place_under(self, pixel: Vec2) -> Vec2 {
  @center + (pixel - @window / 2) / @pixels_per_unit()
}
