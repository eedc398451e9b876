// Finds the things that are near a place, without looking at all of them.
import shading { Vec2 }
import ./shore { cell_count, column_at, columns, row_at }

// `order` has the things' numbers, sorted by cell, and each cell's begin at `starts[cell]`.
pub type Nearby { starts: List<Int>, order: List<Int> }

pub fn Nearby.of<T>(things: [T], place: fn(T) -> Vec2) -> Nearby {
  cells = things.map(thing => shore.cell_at(place(thing)))
  var starts = List.filled(cell_count + 1, 0), order = List.filled(things.size, 0)
  for cell in cells { starts[cell] += 1 }
  for cell in 0..cell_count { starts[cell + 1] += starts[cell] }

  // Each entry is now the end of its cell, and is counted back down to the start.
  for number, cell in cells {
    starts[cell] -= 1
    order[starts[cell]] = number
  }

  Nearby { starts, order }
}

// Visits everything within `radius`, and some things that are a little farther.
pub fn Nearby.each(self, at: Vec2, radius: F32, visit: fn(Int)) {
  (left, right) = (column_at(at.x - radius), column_at(at.x + radius))
  for row in row_at(at.y - radius)..=row_at(at.y + radius) {
    for slot in @starts[row * columns + left]..@starts[row * columns + right + 1] {
      visit(@order[slot])
    }
  }
}
