// Plain landscapes, on which a test's answers can be worked out by hand.
import ../model/grid { cell_count }
import ../model/land { Cover, Land }

pub fn level(cover: Cover) -> Land {
  Land { heights: List.filled(cell_count, 100), covers: List.filled(cell_count, cover) }
}
