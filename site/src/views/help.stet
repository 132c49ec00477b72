// The keyboard's shortcuts, and the dialog that explains them and the rules.
import widgets/dialog
import widgets/shortcuts { Command }
import ../state/clock
import ../state/garden
import ../state/hand

type Order =
  | play
  | twig
  | pebble
  | cut
  | next
  | left
  | right
  | shorter
  | longer
  | remove
  | let_go
  | undo
  | redo
  | help

const commands: List<Command<Order>> = [
  Command { id: :play, label: "Start or pause the clock", keys: "s" },
  Command { id: :twig, label: "Twig", keys: "t" },
  Command { id: :pebble, label: "Pebble", keys: "p" },
  Command { id: :cut, label: "Cut", keys: "c" },
  Command { id: :next, label: "Take hold of the year's next piece", keys: "n" },
  Command { id: :left, label: "Turn the twig or cut left", keys: "[" },
  Command { id: :right, label: "Turn the twig or cut right", keys: "]" },
  Command { id: :shorter, label: "Make it shorter", keys: "-" },
  Command { id: :longer, label: "Make it longer", keys: "plus" },
  Command { id: :remove, label: "Remove the piece", keys: "backspace" },
  Command { id: :let_go, label: "Let go, or call off a drag", keys: "escape" },
  Command { id: :undo, label: "Undo", keys: "mod+z" },
  Command { id: :redo, label: "Redo", keys: "mod+shift+z" },
  Command { id: :help, label: "Help", keys: "?" },
]

var listener = shortcuts.Listener()
var is_open = false

pub fn hear_key(event: KeyEvent) {
  order = @listener.press(event, commands) else return
  match order {
    :play => clock.play_or_pause()
    :twig => hand.choose(:lay(:twig))
    :pebble => hand.choose(:lay(:pebble))
    :cut => hand.choose(:cut)
    :next => {
      hand.select_next()
      Window.focus("slope")
    }
    :left => hand.adjust(:turn(-10))
    :right => hand.adjust(:turn(10))
    :shorter => hand.adjust(:stretch(-hand.key_step))
    :longer => hand.adjust(:stretch(hand.key_step))
    :remove => hand.remove_selected()
    :let_go => hand.let_go()
    :undo => garden.step_back()
    :redo => garden.step_forward()
    :help => @is_open = true
  }
}

pub view Help() {
  <button class="ghost small" on.click={@is_open = true}>"Help"</button>
  if @is_open {
    <dialog.Dialog class="guide" aria-label="How the terraces grow" on.close={@is_open = false}>
      <div class="columns">
        <Rules/>
        <div class="stack">
          <h2>"Keys"</h2>
          <p>
            "Tab to the slope, then press Enter to lay a piece. The arrows move it, or the cut."
          </p>
          <shortcuts.Sheet commands={commands}/>
        </div>
      </div>
      <footer><button on.click={@is_open = false}>"Close"</button></footer>
    </dialog.Dialog>
  }
}

view Rules() {
  <div class="stack">
    <h2 tabindex="-1" autofocus>"How the terraces grow"</h2>
    <p>
      <b>"A pool overflows at the lowest point of its rim. "</b>
      "The water is thin and quick there, so that point grows fastest, until another is lowest. "
      "That's how a twig becomes a level dam, and how one pool comes to steal another's water."
    </p>
    <p>
      <b>"Stone grows only where water runs, and is never removed. "</b>
      "Nothing grows under a still pool, so a cut shows the whole past, drowned rims and all. "
      "Stone that the water has left turns gray, and a pool that it has left turns green."
    </p>
    <p>
      <b>"Every unit of water is counted. "</b>
      "The spring gives 10,000 a week, and each one either stays in a pool or leaves the slope. "
      "On a challenge, the line under the slider gives each ring all the water in the pool that covers "
      "it, deep enough for a bath or not, and 0 while its gauge shows 0 cm. Rings in one pool share "
      "one figure. “Other pools” are those that cover no ring."
    </p>
    <p>
      <b>"You can lay a piece in any year before 300. "</b>
      "Stop there with Twig or Pebble. A later piece lands at the end of its year, and raises only "
      "ground that holds no water. It can be changed only in that year, so press its mark above the "
      "slider to go back to it. Your allowance is for all years together."
    </p>
    <p>
      "The same pieces always grow the same terraces, but a small move can change a great deal."
    </p>
  </div>
}
