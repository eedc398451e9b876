import shading { vec2 }

// Some of these places are off the map.
fn place(spot: (u8, u8)) -> Vec2 { vec2(F32(spot.0) * 1.1 - 9, F32(spot.1) * 0.7 - 9) }

test "it finds just what a full search does, once each" (
  spots: List<(u8, u8)>,
  from: (u8, u8),
  radius: u8,
) {
  var found = List<Int>()
  Nearby.of(spots, place).each(place(from), F32(radius), (index, at) => {
    expect at == place(spots[index])
    found.push(index)
  })

  for index, spot in spots {
    gap = place(spot) - place(from)
    times = found.count(other => other == index)
    expect times <= 1
    if gap.length() < F32(radius) - 0.001 { expect times == 1 }
    if gap.length() > F32(radius) + 0.001 { expect times == 0 }
  }
}
