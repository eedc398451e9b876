test "what's under the fingers stays under them" {
  var camera = Camera()
  held = camera.place_under(vec2(300, 200))
  camera.drag(vec2(300, 200), vec2(420, 260), 1.5)
  expect (camera.pixel_of(held) - vec2(420, 260)).length() < 0.01
  expect camera.zoom == 1.5
}

test "all the way out, the whole lake shows in a window of any shape" {
  var camera = Camera()
  camera.resize(each(vec2(1280, 800), vec2(390, 800), vec2(2400, 600)))
  camera.zoom_by(0)
  camera.glide(10)
  expect camera.can_zoom_in() and not camera.can_zoom_out()
  expect camera.shown().size.x > map_size.x - 0.1 and camera.shown().size.y > map_size.y - 0.1
}

test "no gestures can take the view off the map" (gestures: List<(i16, i16, u8)>) {
  var camera = Camera()
  for (x, y, scale) in gestures {
    camera.drag(vec2(0, 0), vec2(F32(x), F32(y)), F32(scale) / 50)
    expect ((camera.center - middle) / map_size).max_abs_component() < 0.5
    expect 0.3 < camera.zoom <= most_zoom
  }
}
