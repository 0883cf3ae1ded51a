// The frame that pans and zooms the map, and the ways in which the rest of the page moves it.
import page
import extra/gestures { Motion }
import extra/zoomable { Zoom, Zoomable }
import extra/zoomable/zoom { Extent }
import ../model/grid { Cell }
import ../model/places { Area }
import ./framing { cell_near, showing, showing_all }

const closest_zoom = 4.0

var zoom = Zoom.new()

pub live middle = cell_near(@zoom.x, @zoom.y)

pub fn keep_in_sight(cell: Cell) { @zoom = showing(@zoom, cell) }

pub fn bring_into_view(cells: Area) { @zoom = showing_all(@zoom, cells) }

pub fn box() -> page.Rect {
  page.rect(".zoomable-frame") else panic("the map is in a frame")
}

// `within` is the frame's box, in which the motion was measured.
pub fn follow(motion: Motion, within: page.Rect) {
  across = Extent.new(within.width, within.width)
  down = Extent.new(within.height, within.height)
  @zoom.follow(motion, across, down, closest_zoom)
}

pub view Frame(children: view()) {
  <Zoomable label="Map" most={closest_zoom} zoom={edit @zoom}>children()</Zoomable>
}
