// Draws the lake, from the water up to the birds.
import browser
import gpu
import graphics { Frame, RenderPass }
import shading { Camera2d, black, srgb }
import ../lake { Lake }
import ./plumage { Figure }
import ./salt
import ./shot { Shot }

// All that the GPU holds. It can be made again from the lake if the GPU is lost.
pub type Scene { figures: gpu.Buffer<Figure>, time: F32 }

pub fn Scene.new(lake: Lake) -> Scene {
  Scene { figures: gpu.Buffer.of(plumage.figures_of(lake.flock.birds)), time: F32(lake.time) }
}

// Catches up with the lake, after it has taken one or more steps.
pub fn Scene.update(edit self, lake: Lake) {
  @figures = gpu.Buffer.of(plumage.figures_of(lake.flock.birds))
  @time = F32(lake.time)
}

pub fn Scene.draw(self, canvas: HTMLCanvasElement, view: Camera2d, lag: F32) {
  frame = Frame.new(canvas)
  shot = Shot { view, pixel: view.size.y / F32(frame.height), time: @time + lag, lag }
  frame.render_to_screen(black, (edit pass) => {
    pass.camera = view
    pass.fill(pixel => salt.over(srgb(0xf08098), pixel.position_2d(), shot))
    @draw_birds(edit pass, shot)
  })
}

fn Scene.draw_birds(self, edit pass: RenderPass, shot: Shot) {
  pass.draw_quads(
    @figures,
    :alpha,
    figure => figure.shadow_quad(shot),
    (pixel, figure) => figure.shadow_at(pixel.uv, shot),
  )
  pass.draw_quads(
    @figures,
    :alpha,
    figure => figure.quad(shot),
    (pixel, figure) => figure.color_at(pixel.uv, shot),
  )
}
