// The tools above the map, and a line about the one in hand.
import icons { Icon }
import ../model/grid { cells_a_hectare }
import ../model/stroke { Width }
import ../state/document
import ../state/editing { Tool }
import ../state/lines
import ../words

table advice(tool: Tool) -> Str {
  :look  => "Point at the map to read it. Zoom in, and drag to move around."
  :graze => "Goats in grass or brush slow fire to a quarter of its speed. It's cheap, and gone in two years."
  :thin  => "Thinned brush or timber slows fire to a sixth of its speed, and fades over five to ten years."
  :clear => "Drag to cut a strip of bare soil. It stops fire this year, and slows it while it grows back."
  :erase => "Takes this year's work off the plan, and gives back its money."
}

pub view Toolbar() {
  <div class="toolbar">
    <div class="segmented tools" role="group" aria-label="Tool">
      for tool in Tool.all { <ToolButton tool={tool}/> }
    </div>
    <div class="segmented" role="group" aria-label="Brush width">
      for width in Width.all {
        <button
          aria-pressed={width == editing.width}
          disabled={editing.tool == :look}
          on.click={editing.choose_width(width)}
        >
          {width.label}
        </button>
      }
    </div>
    <div class="history">
      <button
        class="ghost icon"
        aria-label="Undo"
        data-tip="Undo"
        disabled={not document.can_undo}
        on.click={editing.undo()}
      >
        <Icon name={icons.undo_2}/>
      </button>
      <button
        class="ghost icon"
        aria-label="Redo"
        data-tip="Redo"
        disabled={not document.can_redo}
        on.click={editing.redo()}
      >
        <Icon name={icons.redo_2}/>
      </button>
    </div>
  </div>
  <p class="advice" role="status">
    <span class.covered={lines.notice is not none}>{advice(editing.tool)}</span>
    if lines.notice is some(notice) { <span class="notice">{notice}</span> }
  </p>
}

view ToolButton(tool: Tool) {
  <button
    aria-label={tool.label}
    aria-pressed={tool == editing.tool}
    on.click={editing.choose_tool(tool)}
  >
    match tool.ink {
      none => <Icon name={icons.hand}/>
      some(:erase) => <Icon name={icons.eraser}/>
      some(:treat(treatment)) => <span class="swatch {treatment.name}"></span>
    }
    {tool.label}
    if tool.ink is some(:treat(treatment)) {
      <small>"{words.dollars(treatment.price * cells_a_hectare)}/ha"</small>
    }
  </button>
}
