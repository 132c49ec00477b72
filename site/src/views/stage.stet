// The slope, with a second canvas over it for all that moves or can be moved.
import browser
import ../paint/camera { Spot }
import ../paint/overlay
import ../paint/ripples
import ../paint/scenery
import ../paint/strokes { Pen }
import ../rules/sites
import ../state/clock
import ../state/garden
import ../state/hand { key_step }
import ./backdrop { Backdrop }
import ./layers

live currents = ripples.find(clock.now.value)

pub view Stage() {
  <div class="stage">
    <Backdrop/>
    <canvas
      id="slope"
      role="application"
      tabindex="0"
      aria-label="The slope. Enter lays a piece, and the arrows move it or the cut."
      on.mount={await animate(element)}
      on.pointerdown={if event.button == 0 { hand.press(event.id, spot_under(event)) }}
      on.pointermove={hand.move(event.id, spot_under(event))}
      on.pointerup={hand.release(event.id)}
      on.pointercancel={hand.let_go()}
      on.keydown.enter={hand.lay_in_middle()}
      on.keydown.delete={hand.remove_selected()}
      on.keydown.left.prevent={hand.adjust(:move(-key_step, 0.0))}
      on.keydown.right.prevent={hand.adjust(:move(key_step, 0.0))}
      on.keydown.up.prevent={hand.adjust(:move(0.0, -key_step))}
      on.keydown.down.prevent={hand.adjust(:move(0.0, key_step))}
    ></canvas>
  </div>
}

fn spot_under(event: PointerEvent) -> Spot {
  zoom = camera.width / event.width
  Spot { x: event.x * zoom, y: event.y * zoom }
}

fn animate(canvas: HTMLCanvasElement) {
  pen = canvas.get_context("2d") else return
  loop {
    milliseconds = await Window.next_frame()
    is_calm = Window.matches_media("(prefers-reduced-motion: reduce)")
    strokes.begin_picture(pen, camera.width)
    draw_scenery(pen, if is_calm { 0.0 } else { milliseconds / 1000.0 })
    draw_overlay(pen)
  }
}

fn draw_scenery(pen: Pen, seconds: F64) {
  now = clock.now
  ripples.draw(pen, @currents, seconds)
  scenery.draw_trees(pen, clock.seeded, now.value)
  scenery.draw_spring(pen, camera.on_surface(now.surface, sites.spring(garden.plan.site)), seconds)
  scenery.draw_pool_steam(pen, now.value, seconds)
}

fn draw_overlay(pen: Pen) {
  surface = clock.now.surface
  overlay.draw_cut(pen, surface, hand.cut_line, layers.crossed)
  if hand.selected is some(laid) { overlay.draw_halo(pen, surface, laid) }
  for laid in hand.preview.pieces.sorted_by(other => other.year) {
    if laid.year <= clock.year {
      overlay.draw_laid(pen, clock.years[laid.year..=clock.year], laid)
    }
  }

  for bath in clock.baths { overlay.draw_ring(pen, surface, bath) }
}
