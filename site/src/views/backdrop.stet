// The canvas that has the land and the water. It's painted in a worker, and only when it changes.
import browser
import worker
import ../paint/landscape
import ../state/clock
import ../state/garden

// These are widths in pixels. The rough picture is quick enough to keep up with the clock.
const rough_width = 900
const sharp_width = 1800

// All that the picture depends on.
live subject = (garden.plan, clock.year, clock.is_moving)

pub view Backdrop() {
  <canvas class="backdrop" aria-hidden="true" on.mount={await keep_painted(element)}></canvas>
}

fn keep_painted(canvas: HTMLCanvasElement) {
  pen = canvas.get_context("2d") else return
  var studio =
    await worker.keep(() => landscape.new_painter()) else panic("the painter didn't load")
  loop {
    painted = @subject
    (seeded, now) = (clock.seeded, clock.now.value)
    width: u16 = if clock.is_moving { rough_width } else { sharp_width }
    pixels = await studio.run(painter => landscape.paint(painter, seeded, now, width))
    canvas.width = width
    canvas.height = landscape.height_for(width)
    pen.put_image_data(ImageData(Uint8ClampedArray(pixels), Int(width)), 0, 0)
    await until @subject != painted
  }
}
