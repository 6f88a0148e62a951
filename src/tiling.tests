test "tiles overlap, and stop at the picture's edge" {
  grid = Grid { width: 961, height: 960, tile_size: 512, overlap: 64 }
  expect (grid.columns(), grid.rows()) == (3, 2)
  expect grid.tile(0) == Rect { left: 0, top: 0, right: 512, bottom: 512 }
  expect grid.tile(1) == Rect { left: 448, top: 0, right: 960, bottom: 512 }
  expect grid.tile(5) == Rect { left: 896, top: 448, right: 961, bottom: 960 }
}

test "a picture that fits in one tile gets one" {
  grid = Grid { width: each(1, 64, 512), height: each(1, 512), tile_size: 512, overlap: 64 }
  expect grid.tile_count() == 1 and grid.tile(0) == grid.picture()
}

type Pixel = Int where 0 <= it <= 299

test "the tiles that show a rectangle are those that a full search finds" (
  xs: (Pixel, Pixel),
  ys: (Pixel, Pixel),
) {
  grid = Grid { width: 300, height: 300, tile_size: 64, overlap: each(16, 32) }
  rect = Rect {
    left: min(xs.0, xs.1),
    top: min(ys.0, ys.1),
    right: max(xs.0, xs.1) + 1,
    bottom: max(ys.0, ys.1) + 1,
  }

  all = List.filled_by(grid.tile_count(), number => Int(number))
  expect grid.tiles_showing(rect) == all.filter(number => rect.is_mostly_in(grid.tile(number)))
}

test "a margin stops at each of the picture's edges" {
  grid = Grid { width: 100, height: 90, tile_size: 64, overlap: 16 }
  rect = Rect { left: 20, top: 25, right: 75, bottom: 70 }
  expect grid.around(rect, 10) == Rect { left: 10, top: 15, right: 85, bottom: 80 }
  expect grid.around(rect, 32) == grid.picture()
}
