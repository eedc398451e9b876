test "what's under the fingers stays under them" {
  var camera = Camera()
  held = camera.place_under(vec2(300, 200))
  camera.drag(vec2(300, 200), vec2(420, 260), 1.5)
  expect (camera.pixel_of(held) - vec2(420, 260)).length() < 0.01
  expect camera.zoom == 1.5
}

test "all the way out, the whole lake shows in a window of any shape" {
  var camera = Camera()
  camera.resize(each(vec2(1280, 800), vec2(390, 800), vec2(2400, 600)))
  camera.zoom_by(0)
  camera.glide(10)
  expect camera.can_zoom_in() and not camera.can_zoom_out()
  expect camera.shown().size.x > map_size.x - 0.1 and camera.shown().size.y > map_size.y - 0.1
}

test "no gestures can take the view off the map" (gestures: List<(i16, i16, u8)>) {
  var camera = Camera()
  for (x, y, scale) in gestures {
    camera.drag(vec2(0, 0), vec2(F32(x), F32(y)), F32(scale) / 50)
    expect ((camera.center - middle) / map_size).max_abs_component() < 0.5
    expect 0.3 < camera.zoom <= most_zoom
  }
}

const card = Panel { left: 8, top: 480, right: 352, bottom: 690 }
const south_shore: Vec2 = vec2(156, 153)

fn watching(at: Vec2) -> Camera {
  var camera = Camera()
  camera.resize(vec2(360, 700))
  camera.close_in()
  camera.glide(10, target: at)
  camera.keep_in_sight(10, at, [card])
  camera
}

test "a bird that no panel is near stays in the middle of the window" {
  expect (watching(middle).pixel_of(middle) - vec2(180, 350)).length() < 0.01
}

test "where there's no room for its ring, the bird itself is still kept clear" {
  var camera = watching(south_shore)
  ledger = Panel { left: 8, top: 8, right: 352, bottom: 430 }
  camera.keep_in_sight(10, south_shore, [ledger, card])
  expect 430 + 15 < camera.pixel_of(south_shore).y < 480 - 15
}

test "past the map's edge, a pixel is still over the place that's drawn there" {
  camera = watching(south_shore)
  (view, pixel) = (camera.shown(), camera.pixel_of(south_shore))
  expect view.top_left.y + view.size.y > map_size.y and 440 < pixel.y < 450
  expect (view.top_left + view.size * pixel / vec2(360, 700) - south_shore).length() < 0.01
  expect (camera.place_under(pixel) - south_shore).length() < 0.01
}

test "once the bird is let go, or the view zooms out, it comes back to the map without a jump" {
  var camera = watching(south_shore)
  (place, scale) = each<(Vec2?, F32)>((none, 1), (south_shore, 0.5))
  before = camera.pixel_of(south_shore)
  camera.zoom_by(scale)
  camera.keep_in_sight(1.0 / 60.0, place, [card])
  expect (camera.pixel_of(south_shore) - before).length() < 10
  camera.glide(10, target: place)
  camera.keep_in_sight(10, place, [card])
  expect (camera.shown().top_left.y + camera.shown().size.y - map_size.y).abs() < 0.01
}
