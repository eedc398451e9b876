// Draws the lake, from the water up to the birds.
import browser
import gpu
import graphics { Frame, RenderPass, Texture }
import shading { black }
import ../lake { Lake }
import ../prey { Speck }
import ../world { Stroke, World }
import ./bed
import ./daylight { Daylight }
import ./halo
import ./marbling { Marbling }
import ./plumage { Figure }
import ./ripples
import ./salt
import ./shot { Shot }
import ./specks
import ./splashes
import ./trails
import ./water

// All that the GPU holds. It can be made again from the lake if the GPU is lost.
pub type Scene {
  streaks: Marbling,
  bed: Texture,
  specks: gpu.Buffer<Speck>,
  figures: gpu.Buffer<Figure>,
  time: F32,
}

// The water is stirred for a few seconds first, so that the first picture is already marbled.
pub fn Scene.new(lake: Lake, canvas: HTMLCanvasElement) -> Scene {
  time = F32(lake.time)
  var scene = Scene {
    streaks: Marbling(Int(canvas.width) * canvas.height, time),
    bed: marbling.blank(1),
    specks: gpu.Buffer.of(List<Speck>()),
    figures: gpu.Buffer.of(List<Figure>()),
    time,
  }

  scene.update(lake, [])
  swirls = gpu.Buffer.of(lake.swirls())
  for round in reverse 0..20 {
    scene.streaks.set_flow(scene.bed, swirls, time - F32(round) * 0.16)
    scene.streaks.carry(0.16, time)
  }

  scene
}

// Catches up with the lake, after it has taken one or more steps with these strokes in them.
pub fn Scene.update(edit self, lake: Lake, strokes: [Stroke]) {
  seconds = F32(lake.time) - @time
  @time = F32(lake.time)
  @specks = gpu.Buffer.of(lake.prey.surface)
  @figures = gpu.Buffer.of(plumage.figures_of(lake.flock.birds))
  bed.survey(@bed, lake)
  @streaks.set_flow(@bed, gpu.Buffer.of(lake.swirls()), @time)
  @streaks.carry(seconds, @time)
  for stroke in strokes { @streaks.add_wake(stroke.from, stroke.to) }
}

pub fn Scene.draw(self, canvas: HTMLCanvasElement, world: World) {
  (frame, view, time) = (Frame.new(canvas), world.camera.shown(), @time + world.lag)
  shot = Shot {
    pixel: view.size.y / F32(frame.height),
    time,
    lag: world.lag,
    light: Daylight.at(world.lake.flock.clock.seconds() + world.lag),
  }

  frame.render_to_screen(black, (edit pass) => {
    pass.camera = view
    @draw_water(edit pass, shot)
    @draw_trails(edit pass, shot)
    draw_splashes(edit pass, world, shot)
    @draw_birds(edit pass, shot)
    draw_ring(edit pass, world, shot)
  })
}

fn Scene.draw_water(self, edit pass: RenderPass, shot: Shot) {
  pass.fill(pixel => {
    at = pixel.position_2d()
    salt.over(water.color_at(pixel, @streaks, @bed, shot), at, shot)
      * shot.light.under_clouds(at, shot.time)
  })

  pass.draw_quads(
    @figures,
    :alpha,
    figure => ripples.quad_of(figure, shot),
    (pixel, figure) => ripples.color_at(figure, pixel.position_2d(), shot),
  )
  pass.draw_quads(
    @specks,
    :alpha,
    speck => specks.quad_of(speck, @streaks.flow, shot),
    (pixel, _) => specks.color_at(pixel.uv, shot),
  )
}

fn Scene.draw_trails(self, edit pass: RenderPass, shot: Shot) {
  pass.draw_quads(
    @figures,
    :alpha,
    figure => trails.quad_of(figure, shot),
    (pixel, figure) => trails.color_at(figure, pixel.uv),
  )
}

fn draw_splashes(edit pass: RenderPass, world: World, shot: Shot) {
  pass.draw_quads(
    gpu.Buffer.of(world.splashes),
    :alpha,
    splashes.quad_of,
    (pixel, splash) => splashes.color_at(splash, pixel.position_2d(), shot),
  )
}

// This goes over the birds, or a flock would hide it.
fn draw_ring(edit pass: RenderPass, world: World, shot: Shot) {
  (some(place), some(bird)) = (world.watched_place(), world.watched_bird()) else return
  pass.draw_quads(
    gpu.Buffer.of([halo.Ring(place, bird.height)]),
    :alpha,
    halo.quad_of,
    (pixel, ring) => halo.color_at(ring, pixel.position_2d(), shot),
  )
}

fn Scene.draw_birds(self, edit pass: RenderPass, shot: Shot) {
  pass.draw_quads(
    @figures,
    :alpha,
    figure => figure.shadow_quad(shot),
    (pixel, figure) => figure.shadow_at(pixel.uv, shot),
  )
  pass.draw_quads(
    @figures,
    :alpha,
    figure => figure.quad(shot),
    (pixel, figure) => figure.color_at(pixel.uv, shot),
  )
}
