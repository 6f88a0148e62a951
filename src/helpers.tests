// Short ways to write boxes in tests.
import ./geometry { Rect }
import ./marks { Mark, MarkId }
import ./tiling { Grid }

// Two tiles side by side, which share the columns from 448 up to 512.
pub const two_tiles = Grid { width: 960, height: 500, tile_size: 512, overlap: 64 }

// A box from `left` to `right`. They're all the same height, so areas go by width.
pub fn span(left: Int, right: Int) -> Rect { Rect { left, top: 100, right, bottom: 200 } }

pub fn drawn(tile: Int, labeler: Str, rects: [Rect]) -> List<Mark> {
  List.filled_by(
    rects.size,
    number => Mark(two_tiles, MarkId { tile, labeler, number }, rects[number]),
  )
}
