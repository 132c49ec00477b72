// The buttons that choose a tool and work on the selected piece.
import icons { Icon }
import ../rules/history { last_year }
import ../rules/piece { Kind }
import ../state/clock
import ../state/garden
import ../state/hand { Tool }

table advice(tool: Tool) -> Str {
  :lay(:twig)   => "Click to lay a twig, or drag to set its slant and length. Drag a piece to move it."
  :lay(:pebble) => "Click to lay a pebble. It parts the stream, and may start a small dam."
  :cut          => "Click or drag on the slope to cut through it."
}

// What the tools have to do with the slider's year.
fn timing() -> Text {
  year = clock.wanted_year
  if year == last_year {
    return "Twig or Pebble goes back to year 0. Slide to another year first to lay one there."
  }

  if year == 0 { return "Pieces can be laid in later years too." }
  if hand.tool == :cut {
    return "Twig or Pebble stops the clock, to lay a piece in this year."
  }

  "A piece lands at the end of year {year}, and raises nothing under a pool. Other years' pieces stay put."
}

pub view Tools() {
  live can_turn = hand.selected?.kind == :twig

  <section>
    <div class="tools">
      <div class="segmented" role="group" aria-label="Tool">
        for kind in Kind.all {
          <button
            id={kind.name}
            aria-pressed={hand.tool == :lay(kind)}
            on.click={hand.choose(:lay(kind))}
          >
            if kind == :twig { "Twig " } else { "Pebble " }
            <small>"×{garden.plan.pieces_left(kind)}"</small>
          </button>
        }
        <button aria-pressed={hand.tool == :cut} on.click={hand.choose(:cut)}>"Cut"</button>
      </div>
      <div>
        <Action label="Turn left" is_on={@can_turn} on.press={hand.adjust(:turn(-10))}>
          <Icon name={icons.rotate_ccw}/>
        </Action>
        <Action label="Turn right" is_on={@can_turn} on.press={hand.adjust(:turn(10))}>
          <Icon name={icons.rotate_cw}/>
        </Action>
        <Action label="Remove" is_on={hand.selected is not none} on.press={hand.remove_selected()}>
          <Icon name={icons.x}/>
        </Action>
        <Action label="Undo" is_on={garden.can_undo} on.press={garden.step_back()}>
          <Icon name={icons.undo_2}/>
        </Action>
        <Action label="Redo" is_on={garden.can_redo} on.press={garden.step_forward()}>
          <Icon name={icons.redo_2}/>
        </Action>
      </div>
    </div>
    <small class="muted">"{advice(hand.tool)} {timing()}"</small>
  </section>
}

view Action(label: Str, is_on: Bool, on.press, children: view()) {
  <button
    class="ghost icon small"
    aria-label={label}
    data-tip={label}
    disabled={not is_on}
    on.click={on.press()}
  >
    children()
  </button>
}
