// The routes by which a manager adds pictures and collects the results.
import error
import json { Json }
import server/http { Created, Reply, Request, Response }
import server/verbs { Verbs }
import ./access { Manager }
import ./geometry { Length }
import ./paging
import ./queue { Job }
import ./state { database, Picture, PictureUrl, State }
import ./tiling { Grid, Overlap, TileSize, max_tiles }

const labelers_per_tile = 2

pub fn add_routes(edit router: http.Router<Text>) {
  router.write("POST /pictures", add)
  router.read("GET /pictures", list)
  router.read("GET /pictures/:id", show)
}

data NewPicture is Json {
  url: PictureUrl,
  width: Length,
  height: Length,
  tile_size: TileSize = 512,
  overlap: Overlap = 64,
}

fn NewPicture.grid(self) -> Grid {
  if 2 * @overlap > @tile_size {
    fail error.bad_request("overlap can be at most half of tile_size", code: "bad_overlap")
  }

  grid = Grid { width: @width, height: @height, tile_size: @tile_size, overlap: @overlap }
  if grid.tile_count() > max_tiles {
    fail error.bad_request(
      "that makes over {max_tiles} tiles, so use a larger tile_size",
      code: "too_many_tiles",
    )
  }

  grid
}

data PictureView is Json {
  id: Text,
  url: Text,
  width: Int,
  height: Int,
  tile_size: Int,
  overlap: Int,
  tiles: Int,
  tiles_left: Int,
}

fn view(state: State, id: Str, picture: Picture) -> PictureView {
  Grid { width, height, tile_size, overlap } = picture.grid
  PictureView {
    id,
    url: picture.url,
    width,
    height,
    tile_size,
    overlap,
    tiles: picture.grid.tile_count(),
    tiles_left: state.tile_jobs.count_under(id),
  }
}

fn add(caller: Manager, request: Request, new: NewPicture) -> Response {
  picture = Picture { url: new.url, grid: new.grid() }
  database.write(request, caller, (state, tx) => {
    id = tx.new_id()
    if state.pictures.has_conflict(id, picture) {
      fail error.conflict("a picture with that URL has been added already", code: "duplicate_url")
    }

    state.pictures.insert(id, picture)
    for tile in 0..picture.grid.tile_count() {
      state.tile_jobs.insert((id, tile), Job(labelers_per_tile))
    }

    Created(view(state, id, picture)).respond()
  })
}

fn list(_: Manager, request: Request, wanted: paging.Wanted) -> paging.Page<PictureView> {
  database.read(request, state => {
    paging.reply(
      state.pictures.all()
        .page(wanted.from, wanted.limit, (id, picture) => view(state, id, picture))
    )
  })
}

fn show(_: Manager, request: Request, id: Str) -> PictureView {
  database.read(request, state => view(state, id, error.found(state.pictures.get(id))))
}
