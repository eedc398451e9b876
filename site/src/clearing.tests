const window: Vec2 = vec2(400, 300)
const tools = Panel { left: 100, top: 200, right: 300, bottom: 290 }

expect nearest(vec2(200, 100), vec2(50, 250), 20, window, [tools]) == vec2(200, 100)
expect nearest(vec2(200, 230), vec2(200, 230), 20, window, [tools]) == vec2(200, 180)
expect nearest(vec2(-50, 400), vec2(-50, 400), 20, window, []) == vec2(20, 280)

test "a bird that wavers between two ways round a panel stays on the side that it's on" {
  wanted = vec2(each(F32(135), 145), 240)
  expect nearest(wanted, vec2(140, 180), 20, window, [tools])?.y == 180
  expect nearest(wanted, vec2(80, 240), 20, window, [tools])?.x == 80
}

// Everything falls on a grid of 12 by 12, so every place can be tried.
type Line = Int where 0 <= it <= 12

test "if there's room anywhere, the nearest is found" (
  boxes: [(Line, Line, Line, Line); 3],
  x: Line,
  y: Line,
) {
  wanted = vec2(F32(x), F32(y))
  panels = boxes.map(((left, top, width, height)) => Panel {
    left: F32(left),
    top: F32(top),
    right: F32(left + width),
    bottom: F32(top + height),
  })

  clear = List.filled_by(81, k => vec2(F32(2 + k % 9), F32(2 + k / 9))).filter(at => {
    panels.all(
      it => max(it.left - at.x, at.x - it.right) >= 2 or max(it.top - at.y, at.y - it.bottom) >= 2
    )
  })

  expect nearest(wanted, wanted, 2, vec2(12, 12), panels).map(at => (at - wanted).length())
    == clear.map(at => (at - wanted).length()).min()
}
