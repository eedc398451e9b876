test "each cell's center is in that cell" {
  for cell in 0..cell_count { expect cell_at(center_of(cell)) == cell }
}

test "a cell reaches right out to its corners" {
  for cell in 0..cell_count {
    for corner in [vec2(-1, -1), vec2(0.99, -1), vec2(-1, 0.99), vec2(0.99, 0.99)] {
      expect cell_at(center_of(cell) + corner) == cell
    }
  }
}

test "most of the map is water, and its whole border is land" {
  expect List.filled_by(cell_count, center_of).count(is_wet) > cell_count * 6 / 10
  for cell in 0..cell_count {
    is_border = cell % columns is 0 | 127 or cell / columns is 0 | 79
    if is_border { expect offshore(center_of(cell)) < 0 }
  }
}

test "no corner of a cell of open water is near the salt" {
  for cell in 0..cell_count {
    center = center_of(cell)
    if not is_open_water[cell] { continue }
    for corner in [vec2(-1, -1), vec2(1, -1), vec2(-1, 1), vec2(1, 1)] {
      expect offshore(center + corner) > margin
    }
  }
}

test "seaward leads down from the top shore, and up from the bottom one" {
  expect seaward(vec2(128, 8)).y > 0.5 and seaward(vec2(128, 152)).y < -0.5
}

test "all of the water has a bed beneath it or right beside it" {
  for cell in 0..cell_count {
    for k in 0..81 {
      at = center_of(cell) + vec2(F32(k % 9 - 4), F32(k / 9 - 4)) * 0.249
      if is_wet(at) {
        expect (center_of(bed_under(at)) - center_of(cell)).length() < 3
      }
    }

    // A cell with no bed is too far inland to have water between those places.
    expect nearest_bed(cell) is not none or offshore(center_of(cell)) < -1.5
  }
}

test "the islands aren't south of the lake, and the salt below the south shore is" {
  for x in 40..216 {
    column = List.filled_by(160, y => vec2(F32(x), F32(y)))
    last_wet = column.find_last_where(is_wet) else panic("there's no water")
    expect not column[..last_wet].any(is_south_of_lake) and is_south_of_lake(column[159])
  }
}
