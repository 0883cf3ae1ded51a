// The treatments, as the map shows them.
import ../model/stroke { footprint }
import ../model/treatment { Treatment }
import ../state/editing
import ./paths

pub view Hatching() {
  <defs>
    <pattern id="graze" width="5" height="5" patternUnits="userSpaceOnUse">
      <rect width="5" height="5" fill="#c9a6e8"/>
      <circle cx="2.5" cy="2.5" r="0.9" fill="#6b3a99"/>
    </pattern>
    <pattern
      id="thin"
      width="4"
      height="4"
      patternUnits="userSpaceOnUse"
      patternTransform="rotate(45)"
    >
      <rect width="4" height="4" fill="#7fd6d0"/>
      <rect width="1.3" height="4" fill="#0d6b70"/>
    </pattern>
  </defs>
}

pub view FreshWork() {
  live work = editing.draft.seasons[editing.year].work

  for treatment in Treatment.all {
    shape = paths.squares(@work.keys().filter(cell => @work.get(cell) == treatment))

    // The edge is drawn first, so that the fill hides all of it but the outside.
    <g class="fresh {treatment.name}">
      <path class="edge" d={shape}/>
      <path class="fill" d={shape}/>
    </g>
  }
}

pub view Brush() {
  if editing.cursor is some(cell) {
    <path class="brush-tip" d={paths.squares(footprint(cell, editing.width))}/>
  }
}
