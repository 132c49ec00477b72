// The slope, with a second canvas over it for all that moves or can be moved.
import browser
import ../paint/camera { Spot }
import ../paint/markers
import ../paint/strokes { Pen }
import ../rules/point { Point }
import ../state/clock
import ../state/hand
import ./backdrop { Backdrop }
import ./layers

pub view Stage() {
  <div class="stage">
    <Backdrop/>
    <canvas
      id="slope"
      role="img"
      aria-label="The slope"
      on.mount={await animate(element)}
      on.pointerdown={if event.button == 0 { hand.press(event.id, place_of(event)) }}
      on.pointermove={hand.move(event.id, place_of(event))}
      on.pointerup={hand.release(event.id)}
      on.pointercancel={hand.let_go()}
    ></canvas>
  </div>
}

fn place_of(event: PointerEvent) -> Point {
  zoom = camera.width / event.width
  camera.pick(clock.now.surface, Spot { x: event.x * zoom, y: event.y * zoom })
}

fn animate(canvas: HTMLCanvasElement) {
  pen = canvas.get_context("2d") else return
  loop {
    _ = await Window.next_frame()
    strokes.begin_picture(pen, camera.width)
    draw(pen)
  }
}

fn draw(pen: Pen) {
  seeded = clock.years[0].ground
  surface = clock.now.surface
  markers.draw_cut(pen, surface, hand.cut_line, layers.crossed)
  if hand.selected is some(laid) { markers.draw_halo(pen, seeded, laid) }
  for laid in hand.preview.pieces { markers.draw_laid(pen, seeded, surface, laid) }
  for bath in clock.spots { markers.draw_mark(pen, surface, bath) }
}
