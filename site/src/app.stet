// The page: it runs the world, and has the scene draw it on each frame.
import browser
import gpu
import graphics
import page
import shading { vec2 }
import url
import extra/gestures
import extra/zoomable/buttons
import ./bird_card { BirdCard }
import ./clearing { Panel }
import ./controls
import ./controls/keyboard
import ./controls/pointers
import ./controls/toolbar { Toolbar }
import ./day { Second }
import ./ledger { Ledger }
import ./picture/scene { Scene }
import ./world { Report, World, usual_opening }

// Figures that changed on every frame couldn't be read.
const report_ms = 250.0

var screen: HTMLCanvasElement? = none
var has_gpu: Bool? = none
var gpus_lost = 0
var report: Report? = none

// A browser may take its GPU away, as after a long sleep, and then have none for a while.
task find_gpu {
  loop {
    @has_gpu = await gpu.start()
    if @has_gpu == true {
      await gpu.lost()
      (@has_gpu, @gpus_lost) = (none, @gpus_lost + 1)
    }

    await sleep(2s)
  }
}

// The world outlasts the GPU. Only the scene has to be made again.
task play {
  run while @screen is some(canvas)

  address = Window.address()
  seed = seed_in(address) else u32(Random.below(1_000_000))
  var world = World(seed, opens_at: opening_in(address) else usual_opening)
  loop {
    if @has_gpu == true { await show(edit world, canvas) } else { await sleep(20ms) }
  }
}

// An address that ends in "?lake=7" always opens on the same lake.
fn seed_in(address: Str) -> u32? { u32.of(try (try setting_in(address, "lake")).to_int()) }

// One that has "at=95" opens with the day's clock at 95.
fn opening_in(address: Str) -> Second? {
  Second.of(try (try setting_in(address, "at")).parse_digits(10))
}

fn setting_in(address: Str, name: Str) -> Text? {
  (_, query) = address.cut('#').0.cut('?')
  url.find_param(try query, name)
}

// Runs until the GPU is lost. In a hidden tab, a new one may have been found by the next frame.
fn show(edit world: World, canvas: HTMLCanvasElement) {
  graphics.resize_to_display(canvas)
  lost_before = @gpus_lost
  var scene = Scene(world.lake, canvas)
  var last_frame = await Window.next_frame(), next_report = 0.0
  loop {
    now = await Window.next_frame()
    if @gpus_lost != lost_before { return }

    graphics.resize_to_display(canvas)
    world.camera.resize(vec2(F32(canvas.client_width), F32(canvas.client_height)))
    for input in controls.take_inputs() { world.apply(input) }

    seconds = F32(now - replace(edit last_frame, now)) / 1000
    if not controls.is_paused and world.advance(seconds) {
      scene.update(world.lake, world.strokes)
      if world.refusal is some(reason) { controls.show_refusal(reason) }
    }

    world.glide(seconds, if world.watched_place() is none { [] } else { panels() })
    scene.draw(canvas, world)
    if now >= next_report { (@report, next_report) = (world.report(), now + report_ms) }
  }
}

// Where the panels are just now. One that's hidden has no size.
fn panels() -> List<Panel> {
  [".ledger", ".bird", ".hint", ".buttons", ".zoomable-buttons"]
    .filter_map(selector => page.rect(selector))
    .filter(box => box.width > 0.0)
    .map(box => Panel {
      left: F32(box.x),
      top: F32(box.y),
      right: F32(box.x + box.width),
      bottom: F32(box.y + box.height),
    })
}

view Page() {
  <main
    class="light"
    on.pointerdown={pointers.press_anywhere(event)}
    on.keydown={keyboard.press(event)}
    on.keyup={keyboard.lift(event)}
  >
    <canvas
      role="img"
      aria-label="Thousands of phalaropes on a pink salt lake, spinning to draw up their food."
      on.mount={@screen = element}
      on.pointerdown={pointers.press(event)}
      on.pointermove={pointers.move(event)}
      on.pointerup={pointers.lift(event)}
      on.pointercancel={pointers.cancel(event)}
      on.wheel.prevent={controls.pinch_view(gestures.wheel(event, always_zooms: true))}
      on.contextmenu.prevent={}
    ></canvas>
    if @has_gpu == false {
      <p class="glass notice">"This page needs a browser that has WebGPU."</p>
    } else if @report is some(report) {
      <Ledger tally={report.tally} census={report.census} passage={report.passage}/>
      if report.watched is some(watched) {
        <BirdCard bird={watched} on.close={controls.stop_watching()}/>
      }
      <Toolbar is_watching={report.watched is not none}/>
      <buttons.Buttons
        can_zoom_in={report.can_zoom_in}
        can_zoom_out={report.can_zoom_out}
        on.zoom={controls.zoom_by(value)}
      />
    }
  </main>
}
