// The keyboard shortcuts, and the sheet that lists them.
import widgets/dialog
import widgets/shortcuts { Command }
import ./model/plan { Year }
import ./state/editing { Tool }
import ./state/viewing

type Action = take_up(Tool) | turn_year(years: Int) | run_fire | undo | redo | list_keys

const commands: List<Command<Action>> = [
  Command { id: :take_up(:look), label: "Look", keys: "l" },
  Command { id: :take_up(:graze), label: "Graze", keys: "g" },
  Command { id: :take_up(:thin), label: "Thin", keys: "t" },
  Command { id: :take_up(:clear), label: "Clear", keys: "c" },
  Command { id: :take_up(:erase), label: "Erase", keys: "e" },
  Command { id: :turn_year(-1), label: "Previous year", keys: "[" },
  Command { id: :turn_year(1), label: "Next year", keys: "]" },
  Command { id: :run_fire, label: "Run or stop the fire", keys: "r" },
  Command { id: :undo, label: "Undo", keys: "mod+z" },
  Command { id: :redo, label: "Redo", keys: "mod+shift+z" },
  Command { id: :list_keys, label: "List the keys", keys: "?" },
]

var listener = shortcuts.Listener()
var is_listing_keys = false

pub fn take_key(event: KeyEvent) {
  chosen = @listener.press(event, commands) else return
  match chosen {
    :take_up(tool) => editing.choose_tool(tool)
    :turn_year(years) => if Year.of(editing.year + years) is some(year) {
      editing.choose_year(year)
    }
    :run_fire => viewing.run_or_stop_fire()
    :undo => editing.undo()
    :redo => editing.redo()
    :list_keys => @is_listing_keys = true
  }
}

pub view KeysButton() {
  <button class="ghost small wide-only" on.click={@is_listing_keys = true}>"Keys"</button>
  if @is_listing_keys {
    <dialog.Dialog aria-label="Keys" on.close={@is_listing_keys = false}>
      <h2>"Keys"</h2>
      <shortcuts.Sheet commands={commands}/>
      <p>
        "On the map, the arrow keys move the brush, and Shift moves it further. Space starts a "
        "stroke and finishes it, and Escape drops it."
      </p>
      <footer><button on.click={@is_listing_keys = false}>"Close"</button></footer>
    </dialog.Dialog>
  }
}
