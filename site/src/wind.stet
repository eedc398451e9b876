// The slow currents that the wind drives round the lake.
import shading { Vec2, sin, smoothstep, vec2 }
import ./shore { Cell, cell_count }

// The currents change so slowly that only a few cells need working out at each step.
const cells_per_step = 64

pub type Wind { pub readonly currents: List<Vec2>, next: Cell = 0 }
  where currents.size == cell_count

pub fn Wind.new(time: F32) -> Wind {
  Wind { currents: List.filled_by(cell_count, cell => current_in(cell, time)) }
}

pub fn Wind.step(edit self, time: F32) {
  for _ in 0..cells_per_step {
    @currents[@next] = current_in(@next, time)
    @next = (@next + 1) % cell_count
  }
}

pub fn Wind.current_at(self, at: Vec2) -> Vec2 { @currents[shore.cell_at(at)] }

// Water that runs along the contours of a landscape never piles up. This landscape is level at the
// shore, so the currents follow that too.
fn current_in(cell: Cell, time: F32) -> Vec2 {
  at = shore.center_of(cell)
  vec2(
    height(at + vec2(0, 0.5), time) - height(at - vec2(0, 0.5), time),
    height(at - vec2(0.5, 0), time) - height(at + vec2(0.5, 0), time),
  )
}

fn height(at: Vec2, time: F32) -> F32 {
  gyres = sin(at.x * 0.047 + sin(time * 0.011) * 4) * sin(at.y * 0.058 + time * 0.009)
  meanders = sin(at.x * 0.13 - at.y * 0.06 + time * 0.017) * sin(at.y * 0.15 + at.x * 0.04)
  (gyres * 8 + meanders * 2.2) * smoothstep(0, 18, shore.offshore(at))
}
