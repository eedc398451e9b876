// Finds the things that are near a place, without looking at all of them.
import shading { Vec2, vec2 }
import ./shore { cell_count, column_at, columns, row_at }

// The things are sorted by cell, and each cell's begin at `starts[cell]`. Their places are kept in
// plain lists of numbers, which a browser reads much faster than it does records.
pub type Nearby { starts: List<i32>, indexes: List<i32>, xs: List<F32>, ys: List<F32> }

pub fn Nearby.of<T>(things: [T], place: fn(T) -> Vec2) -> Nearby {
  var starts = List.filled(cell_count + 1, i32(0)), indexes = List.filled(things.size, i32(0))
  var xs = List.filled(things.size, F32(0)), ys = List.filled(things.size, F32(0))
  for thing in things { starts[shore.cell_at(place(thing))] += 1 }
  for cell in 0..cell_count { starts[cell + 1] += starts[cell] }

  // Each entry is now the end of its cell, and is counted back down to the start.
  for index, thing in things {
    at = place(thing)
    edit entry = starts[shore.cell_at(at)]
    entry -= 1
    (indexes[entry], xs[entry], ys[entry]) = (i32(index), at.x, at.y)
  }

  Nearby { starts, indexes, xs, ys }
}

// Visits everything that's closer than `radius`, with its index and its place.
pub inline fn Nearby.each(self, at: Vec2, radius: F32, visit: fn(Int, Vec2)) {
  (left, right) = (column_at(at.x - radius), column_at(at.x + radius))
  for row in row_at(at.y - radius)..=row_at(at.y + radius) {
    for entry in @starts[row * columns + left]..@starts[row * columns + right + 1] {
      (across, down) = (@xs[entry] - at.x, @ys[entry] - at.y)
      if across * across + down * down < radius * radius {
        visit(@indexes[entry], vec2(@xs[entry], @ys[entry]))
      }
    }
  }
}
