// What lies under the surface, as a small texture for other shaders to read. Red and green are the
// wind's current, and blue is the prey in the deep, where 1.0 is a rich cell.
import gpu
import graphics { Grid, Texture }
import shading { Vec2, rgba }
import ../lake { Lake }
import ../shore { cell_count, columns, rows }

const rich: F32 = 150

data Sounding { current: Vec2, prey: F32 }

pub fn survey(bed: Texture, lake: Lake) {
  soundings = List.filled_by(cell_count, cell => Sounding {
    current: lake.wind.currents[cell],
    prey: F32(lake.prey.deep[cell]) / rich,
  })

  var grid = Grid.filled(columns, rows, soundings[0])
  grid.cells = gpu.Buffer.of(soundings)
  bed.redraw(none, (edit pass) => pass.fill_with_alpha(:replace, pixel => {
    (x, y) = (Int(pixel.column()), Int(pixel.row()))
    here = grid.at(x, y)
    around = grid.at(x - 1, y).prey
      + grid.at(x + 1, y).prey
      + grid.at(x, y - 1).prey
      + grid.at(x, y + 1).prey
    rgba(here.current.x, here.current.y, here.prey * 0.32 + around * 0.17, 0)
  }))
}
