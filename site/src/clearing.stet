// Finds a place in the window that no panel covers. Everything here is in the window's pixels.
import shading { Vec2, vec2 }

pub data Panel { left: F32, top: F32, right: F32, bottom: F32 }

fn Panel.widened(self, by: F32) -> Panel {
  Panel { left: @left - by, top: @top - by, right: @right + by, bottom: @bottom + by }
}

fn Panel.covers(self, pixel: Vec2) -> Bool { @left < pixel.x < @right and @top < pixel.y < @bottom }

// The nearest pixel to `wanted` that has `room` on every side, if there is one. Of two that are
// about as near, it takes the one toward `now`, so that the view doesn't swing to and fro.
pub fn nearest(wanted: Vec2, now: Vec2, room: F32, window: Vec2, panels: [Panel]) -> Vec2? {
  claim if result is some(pixel) {
    room <= pixel.x <= window.x - room
      and room <= pixel.y <= window.y - room
      and every panel in panels {
        not (panel.left - room < pixel.x < panel.right + room
          and panel.top - room < pixel.y < panel.bottom + room)
      }
  }

  // The nearest is level with `wanted` or with some edge, both across and down.
  zones = panels.map(panel => panel.widened(room))
  xs = zones.flat_map(zone => [zone.left, zone.right]) + [wanted.x, room, window.x - room]
  ys = zones.flat_map(zone => [zone.top, zone.bottom]) + [wanted.y, room, window.y - room]
  xs
    .flat_map(x => ys.map(y => vec2(x, y)))
    .filter(pixel => {
      room <= pixel.x <= window.x - room
        and room <= pixel.y <= window.y - room
        and not zones.any(zone => zone.covers(pixel))
    })
    .min_by(pixel => (pixel - wanted).length() + (pixel - now).length() / 2)
}
