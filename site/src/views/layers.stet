// The cut through the layers, and the story of each rim that it crosses.
import browser
import ../paint/section { Frame }
import ../paint/strokes { Pen }
import ../rules/piece { Kind }
import ../rules/rims
import ../rules/sites
import ../rules/story
import ../state/clock
import ../state/garden
import ../state/hand

live cells = hand.cut_line.cells()
live bedrock = sites.bedrock(garden.plan.site)
pub live crossed = rims.along(@cells, garden.plan.pieces, clock.years[..=clock.year])

var canvas_width = 0

// All that the drawing depends on.
live subject = (garden.plan, clock.year, hand.cut_line, @canvas_width)

pub view Layers() {
  <section>
    <canvas
      id="layers"
      role="img"
      aria-label="A cut through the layers"
      on.mount={await keep_drawn(element)}
    ></canvas>
    <div class="legend">
      <span>"Bands of 10 years:"</span>
      <span class="first">"0–100"</span>
      <span class="second">"100–200"</span>
      <span class="third">"200–300"</span>
      <div class="pieces">
        for kind in Kind.all {
          <span class="piece" style.--swatch={section.piece_color(kind)}>{kind.name}</span>
        }
      </div>
    </div>
    <ol>
      for index, rim in @crossed {
        <li><b>"{index + 1}"</b><span class="story">{story.of_rim(rim, clock.year)}</span></li>
      }
    </ol>
    if clock.year == 0 {
      <small class="muted">
        "This is the ground under the dashed line. Start the clock, and it will gain layers."
      </small>
    } else if @crossed.is_empty() {
      <small class="muted">
        "This cut crosses no pool's rim. "
        if hand.tool == :cut { "Click" } else { "Take up Cut, and click" }
        " on one to read its story."
      </small>
    }
  </section>
}

fn keep_drawn(canvas: HTMLCanvasElement) {
  pen = canvas.get_context("2d") else return
  ResizeObserver(_ => @canvas_width = canvas.client_width).observe(canvas)
  loop {
    drawn = @subject
    draw(pen)
    await until @subject != drawn
  }
}

fn draw(pen: Pen) {
  frame = Frame(@cells, @bedrock, clock.now.value)
  strokes.begin_picture(pen, section.width)
  section.draw_layers(pen, frame, @bedrock, garden.plan.pieces, clock.years[..=clock.year])
  section.draw_rulers(pen, frame, hand.cut_line.length())
  section.draw_rim_numbers(pen, frame, clock.now.ground, @crossed)
}
