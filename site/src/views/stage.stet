// The slope, with a second canvas over it for all that moves or can be moved.
import browser
import ../paint/camera
import ../paint/markers
import ../paint/strokes { Pen }
import ../state/clock
import ../state/garden
import ./backdrop { Backdrop }

pub view Stage() {
  <div class="stage">
    <Backdrop/>
    <canvas id="slope" role="img" aria-label="The slope" on.mount={await animate(element)}></canvas>
  </div>
}

fn animate(canvas: HTMLCanvasElement) {
  pen = canvas.get_context("2d") else return
  loop {
    _ = await Window.next_frame()
    strokes.begin_picture(pen, camera.width)
    draw(pen)
  }
}

fn draw(pen: Pen) {
  seeded = clock.years[0].ground
  surface = clock.now.surface
  for laid in garden.plan.pieces { markers.draw_laid(pen, seeded, surface, laid) }
  for bath in clock.spots { markers.draw_mark(pen, surface, bath) }
}
